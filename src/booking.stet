// Whether routine maintenance can be booked. This spares a technician a trip that's bound to be
// wasted. What keeps the last accessible kiosk open on the day is `Floor.needs`.
part booking_proof

import time
import ./floor { Floor }
import ./hours { Hours }
import ./kiosk { Kiosk, Window }
import ./promises { has_booking, is_on_the_calendar, is_open_all_minute, would_be_covered }

pub const longest_window = 168h

// Returns the first moment of the window at which the lobby would be open without an accessible
// kiosk. Only a kiosk that could cover now is counted on to cover then.
pub fn first_uncovered(floor: Floor, hours: Hours, kiosk: Kiosk, window: Window) -> Moment? {
  claim if result is some(at) {
    kiosk.setup.accessible
      and window.starts <= at < window.ends
      and hours.is_open(at)
      and not would_be_covered(floor, kiosk, at)
  }

  claim every at: Moment {
    if kiosk.setup.accessible
        and is_on_the_calendar(at)
        and window.starts <= at < window.ends
        and is_open_all_minute(hours, at)
        and not would_be_covered(floor, kiosk, at) {
      result is some(first) and first <= at
    }
  }

  if not kiosk.setup.accessible { return none }
  var covers = List<Kiosk>()
  for at, other in floor.kiosks {
    if floor.is_standby[at] and other.id != kiosk.id { covers.push(other) }
  }

  prove every at: Moment {
    would_be_covered(floor, kiosk, at) == any cover in covers { not has_booking(cover, at) }
  }

  moments = turning_points(window, covers)
  prove every at: Moment {
    if window.has(at) and is_on_the_calendar(at) and not would_be_covered(floor, kiosk, at) {
      any start in moments { begins_gap(start, at, window, covers) }
    }
  } by {
    gap_has_a_start(at, window, covers, moments)
  }

  moments.sorted().first_where(at => {
    window.has(at) and hours.is_open(at) and covers.all(cover => cover.is_booked(at))
  })
}

// A gap can only begin as a window starts, or as the lobby opens, which is on a whole minute.
fn turning_points(window: Window, covers: [Kiosk]) -> List<Moment> {
  claim result.has(window.starts) and has_whole_minutes(result, window.starts, window.ends)
  claim every cover in covers {
    every other in cover.windows { result.has(other.starts) }
  }

  var moments = whole_minutes(window)
  moments.push(window.starts)
  for cover in covers { moments.extend(cover.windows.map(other => other.starts)) }
  moments
}

fn whole_minutes(window: Window) -> List<Moment> {
  claim has_whole_minutes(result, window.starts, window.ends)

  var minutes = List<Moment>(), at = Moment.from_ms(window.starts.ms().round_up(60_000))
  while at < window.ends {
    invariant at.ms() > time.max_millis or at.micros().floor_mod(60_000_000) == 0

    minutes.push(at)
    at += 1m
  }

  minutes
}
