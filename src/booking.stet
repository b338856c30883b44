// Whether routine maintenance can be booked. This spares a technician a trip that's bound to be
// wasted. What keeps the last accessible kiosk open on the day is `Floor.needs`.
import ./floor { Floor }
import ./hours { Hours }
import ./kiosk { Kiosk, Window }

pub const longest_window = 168h

// Returns the first moment of the window at which the lobby would be open without an accessible
// kiosk. Only a kiosk that could cover now is counted on to cover then.
pub fn first_uncovered(floor: Floor, hours: Hours, kiosk: Kiosk, window: Window) -> Moment? {
  if not kiosk.setup.accessible { return none }
  var covers = List<Kiosk>()
  for at, other in floor.kiosks {
    if floor.is_standby[at] and other.id != kiosk.id { covers.push(other) }
  }

  // A gap can only begin as a window starts, or as the lobby opens, which is on a whole minute.
  var moments = whole_minutes(window)
  moments.push(window.starts)
  for cover in covers { moments.extend(cover.windows.map(other => other.starts)) }

  moments.sorted().first_where(at => {
    window.has(at) and hours.is_open(at) and covers.all(cover => cover.is_booked(at))
  })
}

fn whole_minutes(window: Window) -> List<Moment> {
  var minutes = List<Moment>(), at = Moment.from_ms(window.starts.ms().round_up(60_000))
  while at < window.ends {
    minutes.push(at)
    at += 1m
  }

  minutes
}
