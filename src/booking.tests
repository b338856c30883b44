import ./samples { floor_at_noon, moment, noon, opening, sample }

fn office_hours() -> Hours {
  Hours("UTC", [opening(:monday, "08:00", "17:00"), opening(:tuesday, "08:00", "17:00")])
}

fn after_noon(starts: Duration, ends: Duration) -> Window {
  Window { starts: noon() + starts, ends: noon() + ends }
}

// Books the first of the kiosks.
fn gap(kiosks: [Kiosk], window: Window, hours: Hours = office_hours()) -> Moment? {
  first_uncovered(floor_at_noon(kiosks), hours, kiosks[0], window)
}

test "the only accessible kiosk can be booked from closing time to opening time, and no longer" {
  kiosks = [sample("a"), sample("b", accessible: false)]
  expect gap(kiosks, after_noon(5h, 20h)) is none
  expect gap(kiosks, after_noon(5h - 1ms, 20h)) == noon() + 5h - 1ms
  expect gap(kiosks, after_noon(5h + 1ms, 20h + 1ms)) == noon() + 20h
}

test "two kiosks can take turns to cover a third, if they leave no gap" {
  first = sample("b", windows: [after_noon(0s, 1h)])
  expect gap([sample("a"), first, sample("c", windows: [after_noon(1h, 2h)])], after_noon(0s, 2h))
    is none
  expect gap(
    [sample("a"), first, sample("c", windows: [after_noon(1h - 5ms, 2h)])],
    after_noon(0s, 2h),
  ) == noon() + 1h - 5ms
}

test "an opening time that the clocks skip still begins a gap" {
  hours = Hours("America/Chicago", [opening(:sunday, "02:30", "04:00")])
  night = Window { starts: moment("2027-03-14T00:00:00Z"), ends: moment("2027-03-15T00:00:00Z") }
  expect gap([sample("a")], night, hours) == moment("2027-03-14T03:00:00-05:00")
}

// Times are in steps of 20 seconds, so most aren't whole minutes.
type Tick = Int where 0 <= it <= 30
data Span { from: Tick, length: Tick }
type Spans = List<Span> where it.size <= 3

data Other {
  accessible: Bool,
  has_audio: Bool,
  has_english: Bool,
  has_spanish: Bool,
  booked: Spans,
}

type Others = List<Other> where it.size <= 3

fn Span.window(self) -> Window { after_noon(20s * @from, 20s * (@from + @length)) }

test "a booking is judged as if each moment were tried" (wanted: Span, others: Others) {
  var kiosks: List<Kiosk> = [sample("a")]
  for at, other in others {
    var broken = List<Str>()
    if not other.has_audio { broken.push("audio") }
    if not other.has_english { broken.push("en") }
    if not other.has_spanish { broken.push("es") }
    kiosks.push(
      sample("other-{at}", other.accessible, broken, other.booked.map(span => span.window()))
    )
  }

  var expected: Moment? = none
  for tick in reverse wanted.from..wanted.from + wanted.length {
    is_open = 6 <= tick < 15 or 21 <= tick < 36
    free = others.filter(other => {
      other.accessible
        and other.has_audio
        and not other.booked.any(span => span.from <= tick < span.from + span.length)
    })

    is_covered = free.any(other => other.has_english) and free.any(other => other.has_spanish)
    if is_open and not is_covered { expected = noon() + 20s * tick }
  }

  hours = Hours("UTC", [opening(:monday, "12:07", "12:12"), opening(:monday, "12:02", "12:05")])
  expect gap(kiosks, wanted.window(), hours) == expected
}
