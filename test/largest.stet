// Runs the built server with the largest lobby and catalog that its limits allow, and checks that
// they're really on the disk.
import exec
import json
import settings
import web
import ./shared {
  add_kiosk, call, check, kiosk_count, languages, largest_task, lobby, log_in, report, send, start,
  task_count, timed,
}

fn check_menu(kiosk: web.Client, list: Str) {
  menu = json.parse(kiosk.get("/kiosk/menu?language={languages[0]}").body)
  check(menu.at(list).items().count() == task_count, "a menu lacks some tasks")
}

// Returns the reply's status.
fn book_a_week(staff: web.Client, number: Int) -> u16? {
  body = json.object().put("ends", Clock.now() + 167h).finish()
  staff.send("/kiosks/k{number}/maintenance", call("POST", body)).status()
}

fn main() {
  url = settings.url("URL") else panic("URL isn't set")
  var server = start()
  staff = log_in(url)

  timed("putting tasks whose methods all list every language", () => {
    for number in 0..task_count {
      var task = largest_task(number)
      for edit step in task.steps { step.methods = List.filled(5, step.methods[4]) }
      _ = send(staff, "PUT", "/tasks/t{number}", json.encode(task))
    }
  })

  _ = send(staff, "PUT", "/lobbies/main", lobby())
  for number in 0..task_count {
    _ = send(staff, "PUT", "/tasks/t{number}", json.encode(largest_task(number)))
  }

  kiosks = List.filled_by(kiosk_count, number => add_kiosk(url, staff, "k{number}", "main"))

  report(kiosks, 1, devices: "broken", odd_packs: "working")
  timed("a menu with nothing on it", () => check_menu(kiosks[0], "elsewhere"))
  timed("a booking with no cover", () => check(book_a_week(staff, 0) == 409, "it was booked"))

  report(kiosks, 2, devices: "broken", odd_packs: "broken")
  timed("repairs", () => {
    ranking = json.parse(staff.get("/lobbies/main/repairs?limit=200").body)
    check(
      ranking.at("repairs").item(0).at("score").at("tasks").int() == task_count,
      "the best repair isn't first",
    )
  })

  report(kiosks, 3, devices: "working", odd_packs: "working")
  timed("a full menu", () => check_menu(kiosks[0], "tasks"))
  soon = json.object().put("starts", Clock.now() + 9m).put("ends", Clock.now() + 1h).finish()
  for number in 1..kiosk_count {
    _ = send(staff, "POST", "/kiosks/k{number}/maintenance", soon)
  }

  timed("a menu with all but one kiosk closing", () => check_menu(kiosks[1], "elsewhere"))
  timed("the list of those kiosks", () => {
    listed = json.parse(staff.get("/lobbies/main/kiosks").body).at("kiosks").items().list()
    closing = listed.count(kiosk => kiosk.at("status").as_text() == "closing")
    check(closing == kiosk_count - 1, "the wrong number are closing")
  })

  timed("booking all but one kiosk", () => {
    for number in 1..kiosk_count {
      check(book_a_week(staff, number) == 201, "a booking was refused")
    }

    check(book_a_week(staff, 0) == 409, "the last kiosk was booked")
  })

  _ = exec.stop(server, :kill, 0s)
  server = start()
  report(kiosks, 4, devices: "working", odd_packs: "working")
  timed("a menu of referrals", () => check_menu(kiosks[1], "elsewhere"))

  // Now the only cover has fewer parts than the rest, so every task is read to see that it's
  // enough.
  for number in 0..task_count {
    var task = largest_task(number)
    task.steps[19].methods[4].needs = []
    _ = send(staff, "PUT", "/tasks/t{number}", json.encode(task))
  }

  report(kiosks[..1], 5, devices: "broken", odd_packs: "working")
  timed("a menu with lesser cover", () => check_menu(kiosks[1], "elsewhere"))
  timed("a booking with lesser cover", () => check(book_a_week(staff, 1) == 201, "it was refused"))
  check(exec.stop(server, :term, 10s) is :exited(0), "the server didn't stop cleanly")
}
