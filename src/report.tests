const noon = Moment.from_seconds(1_800_000_000)

fn report_at(heard: Moment) -> Report {
  parts = Parts { scanner: :working, printer: :working, audio: :working, languages: Map() }
  Report { sequence: 1, heard, parts }
}

test "a report is fresh for two minutes, whichever way the clock has moved" {
  report = report_at(noon)
  expect report.is_fresh(noon + each(0s, 2m)) and report.is_fresh(noon - 2m)
  expect not report.is_fresh(noon + 2m + 1ms) and not report.is_fresh(noon - 2m - 1ms)
}
