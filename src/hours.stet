// A lobby's opening hours, which follow the clock on its wall.
import time
import tzdata
import zone { Zone }
import ./promises { is_on_the_calendar, is_open_at, ms_per_day }

pub type ZoneName = Text
  where tzdata.load(it) is not none, "must be a time zone, such as America/Chicago"

// Only these may be given to a lobby, though one that's already saved may have any ZoneName.
// Others, such as EST or Etc/GMT+5, needn't follow any wall's clock in summer.
pub fn is_place_or_utc(name: ZoneName) -> Bool {
  name == "UTC" or (name.has('/') and not name.starts_with("Etc/"))
}

pub type Weekday = monday | tuesday | wednesday | thursday | friday | saturday | sunday

const minutes_per_day = 1_440

type MinuteOfDay = Int where 0 <= it <= minutes_per_day

// Written as "08:30". The end of a day is "24:00".
pub data ClockTime { minute: MinuteOfDay }

pub ClockTime is Shown {
  fn text(self) -> Text { "{(@minute / 60).zero_pad(2)}:{(@minute % 60).zero_pad(2)}" }
}

pub ClockTime is FromText {
  misfit = "must be a time from 00:00 to 24:00"

  fn read(text: Str) -> ClockTime? {
    if text == "24:00" { return ClockTime { minute: minutes_per_day } }
    if text.size != 5 { return none }
    parsed = try time.TimeOfDay.parse(text)
    ClockTime { minute: parsed.hour * 60 + parsed.minute }
  }
}

// The lobby is open from `opens` until just before `closes`.
pub data Opening { day: Weekday, opens: ClockTime, closes: ClockTime }
  where opens.minute < closes.minute, "must close later than it opens"

pub type Week = List<Opening> where it.size <= 50

pub type Hours { zone: Zone, week: Week }

pub fn Hours.new(zone_name: ZoneName, take week: Week) -> Hours {
  Hours { zone: tzdata.load(zone_name) else panic("a ZoneName is in the database"), week }
}

pub fn Hours.is_open(self, at: Moment) -> Bool {
  claim if is_on_the_calendar(at) { result == is_open_at(@week, @zone, at) }

  wall = @zone.to_local(at)
  minute = wall.time.hour * 60 + wall.time.minute
  proof reads_the_wall_clock(@zone, at, wall)
  @week.any(opening => {
    Int(opening.day) + 1 == wall.date.weekday()
      and opening.opens.minute <= minute < opening.closes.minute
  })
}

// The library's weekday, hour and minute are those that come from counting milliseconds.
proof fn reads_the_wall_clock(in_zone: Zone, at: Moment, wall: zone.LocalTime) {
  require wall == in_zone.to_local(at)

  spec ms = at.ms() + 1_000 * in_zone.offset_at(at).seconds
  claim if is_on_the_calendar(at) {
    wall.date.weekday() == (ms.floor_div(ms_per_day) + 3).floor_mod(7) + 1
      and wall.time.hour * 60 + wall.time.minute == ms.floor_mod(ms_per_day) / 60_000
  }
}
