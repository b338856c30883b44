// Times the built server's work list in a county of 1,000 kiosks, and then in the largest that the
// limits allow.
import client
import exec
import json
import settings
import tasks
import web { Http }
import ./shared {
  add_kiosk, check, kiosk_count, languages, largest_task, lobby, log_in, report, send, start,
  task_count, timed,
}

data Sizes { lobbies: Size, kiosks: Size, tasks: Size, languages: Size }

// Each lobby's kiosks.
type County = List<List<web.Client>>

// Writes that arrive together share a sync.
const writers = 32

fn set_up(url: Url, staff: web.Client, sizes: Sizes) -> County {
  for number in 0..sizes.tasks {
    task = largest_task(number, languages[..sizes.languages])
    _ = send(staff, "PUT", "/tasks/t{number}", json.encode(task))
  }

  tasks.map_index(sizes.lobbies, writers, number => {
    _ = send(staff, "PUT", "/lobbies/l{number}", lobby())
    List.filled_by(sizes.kiosks, at => add_kiosk(url, staff, "k{at}-{number}", "l{number}"))
  })
}

fn all_report(county: County, sequence: Int, devices: Str, odd_packs: Str) {
  _ = tasks.map(county, writers, kiosks => report(kiosks, sequence, devices, odd_packs))
}

fn check_list(staff: web.Client, total: Int, best_services: Int) {
  list = json.parse(
    staff.request("/jobs?limit=200", web.Request { max_body: 64 << 20, timeout: 60s }).body
  )
  check(list.at("total").int() == total, "the total is wrong")
  check(list.at("jobs").items().count() == 200, "the list isn't full")
  for job in list.at("jobs").items().list().first_items(100) {
    check(job.at("score").at("services").int() == best_services, "the best jobs aren't first")
  }
}

fn try_usual_county(url: Url, staff: web.Client) {
  county = set_up(url, staff, Sizes { lobbies: 100, kiosks: 10, tasks: 50, languages: 10 })
  all_report(county, 1, devices: "broken", odd_packs: "broken")
  began = Clock.monotonic()
  timed("1,000 jobs", () => check_list(staff, total: 1_000, best_services: 500))
  check(Clock.monotonic() - began < 1s, "the list took a second")
}

fn try_largest_county(url: Url, staff: web.Client) {
  sizes = Sizes { lobbies: 500, kiosks: kiosk_count, tasks: task_count, languages: languages.size }
  county = set_up(url, staff, sizes)
  all_report(county, 1, devices: "broken", odd_packs: "working")
  timed("25,000 jobs", () => check_list(staff, total: 25_000, best_services: 6_000))

  // Each lobby now has a kiosk in maintenance whose cover has fewer parts, so every task is read to
  // see that it's enough.
  for number in 0..task_count {
    var task = largest_task(number)
    task.steps[19].methods[4].needs = []
    _ = send(staff, "PUT", "/tasks/t{number}", json.encode(task))
  }

  all_report(county, 2, devices: "broken", odd_packs: "working")
  booking = json.object().put("ends", Clock.now() + 1h).finish()
  _ = tasks.map_index(county.size, writers, number => {
    _ = send(staff, "POST", "/kiosks/k0-{number}/maintenance", booking)
    report(county[number][..1], 3, devices: "working", odd_packs: "working")
  })

  timed("24,500 jobs, with lesser cover", () => check_list(staff, total: 24_500, best_services: 0))
}

fn main() {
  url = settings.url("URL") else panic("URL isn't set")
  server = start()
  with Http = client.new_pool() {
    staff = log_in(url)
    try_usual_county(url, staff)
    try_largest_county(url, staff)
  }

  check(exec.stop(server, :term, 30s) is :exited(0), "the server didn't stop cleanly")
}
