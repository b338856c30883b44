import ./samples { moment, opening }

test "a time of day reads back" (written: ClockTime) {
  expect ClockTime.read("{written}") == written
}

expect ClockTime.read(each("", "8:00", "08:60", "24:01", "08:00:30", "noon!")) is none

test "a lobby is open from its opening time until just before it closes, in its own zone" {
  hours = Hours("America/Chicago", [opening(:monday, "08:00", "17:00")])
  expect not hours.is_open(moment("2027-03-01T07:59:59.999-06:00"))
  expect hours.is_open(moment("2027-03-01T08:00:00-06:00"))
  expect hours.is_open(moment("2027-03-01T16:59:59.999-06:00"))
  expect not hours.is_open(moment("2027-03-01T17:00:00-06:00"))
  expect not hours.is_open(moment("2027-03-02T12:00:00-06:00"))
}

test "opening hours move with daylight saving time" {
  hours = Hours("America/Chicago", [opening(:monday, "08:00", "17:00")])
  expect not hours.is_open(moment("2027-03-08T13:30:00Z"))
  expect hours.is_open(moment("2027-03-15T13:30:00Z"))
}

test "a lobby can stay open across the end of the week" {
  hours = Hours("UTC", [opening(:monday, "00:00", "02:00"), opening(:sunday, "22:00", "24:00")])
  expect hours.is_open(moment("2027-02-28T23:59:59.999Z"))
  expect hours.is_open(moment("2027-03-01T00:00:00Z"))
}
