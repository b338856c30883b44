// Whether routine maintenance can be booked. This spares a technician a trip that's bound to be
// wasted. What keeps an accessible kiosk open on the day is `Floor.needs`.
part booking_proof

import time
import ./cover
import ./floor { Floor }
import ./hours { Hours }
import ./kiosk { Kiosk, Window }
import ./promises { has_booking, is_on_the_calendar, is_open_all_minute, would_be_covered }

pub const longest_window = 168h

// Returns the first moment of the window at which the lobby would be open without cover for this
// kiosk. Only a kiosk that could cover now is counted on to cover then.
pub fn first_uncovered(floor: Floor, hours: Hours, kiosk: Kiosk, window: Window) -> Moment? {
  claim if result is some(at) {
    kiosk.setup.accessible
      and window.starts <= at < window.ends
      and hours.is_open(at)
      and not would_be_covered(floor, kiosk, at)
  }

  claim every at: Moment {
    if kiosk.setup.accessible
        and is_on_the_calendar(at)
        and window.starts <= at < window.ends
        and is_open_all_minute(hours, at)
        and not would_be_covered(floor, kiosk, at) {
      result is some(first) and first <= at
    }
  }

  if not kiosk.setup.accessible { return none }
  moments = turning_points(window, floor.kiosks)
  prove every at: Moment {
    if window.has(at) and is_on_the_calendar(at) and not would_be_covered(floor, kiosk, at) {
      any start in moments { begins_gap(start, at, window, floor, kiosk) }
    }
  } by {
    gap_has_a_start(at, window, floor, kiosk, moments)
  }

  first_without_cover(
    floor,
    kiosk,
    moments.filter(at => window.has(at) and hours.is_open(at)).sorted(),
  )
}

fn first_without_cover(floor: Floor, kiosk: Kiosk, moments: [Moment]) -> Moment? {
  claim result == moments.first_where(at => not would_be_covered(floor, kiosk, at))

  // From one minute to the next the same kiosks are usually on hand, and needn't be judged again.
  var enough: List<Size>? = none, handover_cache = cover.HandoverCache()
  for done, at in moments {
    invariant if enough is some(known) {
      cover.cover_it_all(known, kiosk, floor.kiosks, floor.tasks)
    }

    invariant every earlier in 0..done { would_be_covered(floor, kiosk, moments[earlier]) }

    others = cover.on_hand(kiosk, floor.kiosks, floor.is_standby, at)
    proof cover.those_on_hand_decide(others, kiosk, floor.kiosks, floor.tasks, floor.now, at)
    if enough == others { continue }
    if not cover.is_enough(others, kiosk, floor.kiosks, floor.tasks, edit handover_cache) {
      return at
    }

    enough = others
  }

  none
}

// A gap can only begin as a window starts, or as the lobby opens, which is on a whole minute.
fn turning_points(window: Window, kiosks: [Kiosk]) -> List<Moment> {
  claim result.has(window.starts) and has_whole_minutes(result, window.starts, window.ends)
  claim every kiosk in kiosks {
    every other in kiosk.windows { result.has(other.starts) }
  }

  var moments = whole_minutes(window)
  moments.push(window.starts)
  for kiosk in kiosks { moments.extend(kiosk.windows.map(other => other.starts)) }
  moments
}

fn whole_minutes(window: Window) -> List<Moment> {
  claim has_whole_minutes(result, window.starts, window.ends)

  var minutes = List<Moment>(), at = Moment.from_ms(window.starts.ms().round_up(60_000))
  while at < window.ends {
    invariant at.ms() > time.max_millis or at.micros().floor_mod(60_000_000) == 0

    minutes.push(at)
    at += 1m
  }

  minutes
}
