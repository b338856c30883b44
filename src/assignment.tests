import ./samples { noon }

test "an assignment lasts from a millisecond to 8 hours" {
  for length in [1ms, 8h, 8h + 999us] { expect may_last_until(noon() + length, noon()) }
  for length in [-1ms, 0s, 999us, 8h + 1ms] { expect not may_last_until(noon() + length, noon()) }
}
