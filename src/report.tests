import ./samples { noon, parts_with }

test "a report is fresh for two minutes, whichever way the clock has moved" {
  report = Report { sequence: 1, heard: noon(), parts: parts_with([]) }
  expect report.is_fresh(noon() + each(0s, 2m)) and report.is_fresh(noon() - 2m)
  expect not report.is_fresh(noon() + 2m + 1ms) and not report.is_fresh(noon() - 2m - 1ms)
}
