import json
import ./kiosk { Outage }
import ./mending { Score }
import ./samples { floor_at_noon, noon, sample }
import ./services { all_services, services_of }

fn job_of(floor: Floor, at: Size) -> Job { job_at(floor, at) else panic("that kiosk has a fault") }

test "a job names all that's wrong, and nothing that's absent" {
  var kiosk = sample("a", broken: ["scanner", "audio", "en", "es"])
  kiosk.outage = Outage { reason: "Wet", since: noon() }
  if edit kiosk.report is some(report) {
    report.heard = noon() - 1h
    report.parts.printer = :absent
  }

  floor = floor_at_noon([kiosk, sample("b")])
  expect job_of(floor, 0).mending.fix
    == ["out_of_order", "connection", "scanner", "audio", "language:en", "language:es"]
  expect job_at(floor, 1) is none
}

test "what one job has crossed off, another doesn't bring back" {
  floor = floor_at_noon([
    sample("a", accessible: false, broken: ["en", "es"]),
    sample("b", broken: ["scanner"]),
  ])
  var services = services_of(floor, all_services(floor.tasks))
  restored = job_of(floor, 0).cross_off(floor, edit services)
  expect json.encode(restored) == `{"upload":["en","es"]}`
  expect job_of(floor, 1).mending.score(floor, services)
    == Score { accessible_services: 2, kiosk_services: 2 }
}
