// Why trying only a window's turning points finds every gap in it.
part of booking

spec fn has_whole_minutes(moments: [Moment], from: Moment, to: Moment) -> Bool {
  every at: Moment {
    if from <= at < to and is_on_the_calendar(at) and at.micros().floor_mod(60_000_000) == 0 {
      moments.has(at)
    }
  }
}

spec fn begins_gap(start: Moment, at: Moment, window: Window, floor: Floor, kiosk: Kiosk) -> Bool {
  window.starts <= start <= at
    and start.ms().floor_div(60_000) == at.ms().floor_div(60_000)
    and not would_be_covered(floor, kiosk, start)
}

// The latest turning point up to `at` is in the same minute, and no booking starts in between.
proof fn gap_has_a_start(
  at: Moment,
  window: Window,
  floor: Floor,
  kiosk: Kiosk,
  moments: [Moment],
) {
  require moments.has(window.starts) and has_whole_minutes(moments, window.starts, window.ends)
  require every listed in floor.kiosks {
    every other in listed.windows { moments.has(other.starts) }
  }

  require is_on_the_calendar(at) and moments.size <= Size.max_items()
  require window.has(at) and not would_be_covered(floor, kiosk, at)
  claim any start in moments { begins_gap(start, at, window, floor, kiosk) }

  if moments.filter(moment => moment <= at).max() is some(start) {
    minute = Moment.from_ms(at.ms().floor_div(60_000) * 60_000)
    prove minute <= at and minute.micros().floor_mod(60_000_000) == 0
    prove every other in floor.kiosks {
      if has_booking(other, at) { has_booking(other, start) }
    }

    prove begins_gap(start, at, window, floor, kiosk)
  }
}
