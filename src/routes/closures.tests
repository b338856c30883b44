import tasks
import server/scenarios { TestClient, wait }
import ../office {
  book_for, book_from, hire, install, kiosk_setup, lobby_open_all_day, main_lobby,
  office_with_four_tasks, open_nonstop_office, open_office, send_report, with_server,
}
import ../replies { is_first_booking_suspended, sent_to, statuses }

with scenarios

test "a kiosk that's out of order offers nothing and gets nobody, whatever it reports" {
  with_server(() => {
    (root, tom) = (open_office(), hire("tom", "technician"))
    (a, b) = (install(root, "a", broken: ["scanner"]), install(root, "b", accessible: true))
    expect tom.put("/kiosks/b/out-of-order", `{"reason":"Cracked glass"}`).status() == 204
    send_report(b)
    expect statuses(tom) == ["in_service", "out_of_order"]
    expect sent_to(a) == "desk" and sent_to(b) == "desk"

    expect tom.delete("/kiosks/b/out-of-order").status() == 204
    expect sent_to(a) == "b"
  })
}

// Marks kiosk a out of order, and returns what the lobby's list of kiosks then says of that.
fn mark(staff: TestClient, reason: Str) -> Outage {
  body = json.object().put("reason", reason).finish()
  expect staff.put("/kiosks/a/out-of-order", body).status() == 204
  first_listed(staff).out_of_order else panic("it isn't out of order")
}

fn first_listed(staff: TestClient) -> Listed {
  json.decode<Listing>(staff.get("/lobbies/main/kiosks").body).kiosks[0]
}

test "marking a kiosk again changes the reason, and keeps the time until it has been reopened" {
  with_server(() => {
    _ = install(office_with_four_tasks(), "a")
    (tom, ann) = (hire("tom", "technician"), hire("ann", "technician"))
    first = mark(tom, "Wet")
    wait(1s)
    expect mark(ann, "Cracked glass") == Outage { reason: "Cracked glass", since: first.since }

    expect tom.delete("/kiosks/a/out-of-order").status() == 204
    sent = Clock.now()
    again = mark(tom, "Wet")
    expect sent.ms() <= again.since.ms() <= Clock.now().ms()
  })
}

test "a new kiosk doesn't inherit the closure of one that had its id" {
  with_server(() => {
    root = open_office()
    expect root.put("/kiosks/a/out-of-order", `{"reason":"Flooded"}`).status() == 404
    _ = install(root, "a")
    _ = root.put("/kiosks/a/out-of-order", `{"reason":"Flooded"}`)
    expect book_for(root, "a", 1h).status() == 201
    expect root.delete("/kiosks/a").status() == 204
    _ = root.put("/kiosks/a", kiosk_setup("a"))
    expect statuses(root) == ["silent"]
  })
}

// From when the lobby closes on Monday until it opens on Tuesday.
const overnight = `{"starts":"2027-03-01T17:00:00Z","ends":"2027-03-02T08:00:00Z"}`

test "nobody is sent to a kiosk until its maintenance is over or canceled" {
  with_server(() => {
    (root, tom) = (open_office(), hire("tom", "technician"))
    (a, b) = (install(root, "a", broken: ["scanner"]), install(root, "b"))
    expect book_for(tom, "b", 30s).status() == 201
    expect statuses(tom) == ["in_service", "maintenance"]
    expect sent_to(a) == "desk" and sent_to(b) == "desk"
    wait(30s)
    expect sent_to(a) == "b"

    window = book_for(tom, "b", 1h).text_at("id")
    expect tom.delete("/kiosks/a/maintenance/{window}").status() == 404
    expect tom.delete("/kiosks/b/maintenance/{window}").status() == 204
    expect sent_to(a) == "b"
  })
}

test "the last accessible kiosk can be booked only outside opening hours" {
  with_server(() => {
    root = open_office()
    _ = install(root, "a", accessible: true)
    expect book_for(root, "a", 1h).text_at("error") == "last_accessible_kiosk"
    overrun = root.post("/kiosks/a/maintenance", overnight.replace("T08:00", "T08:01"))
    expect overrun.status() == 409 and overrun.text_at("at") == "2027-03-02T08:00:00.000Z"
    expect root.post("/kiosks/a/maintenance", overnight).status() == 201
  })
}

test "when two technicians race to close the two accessible kiosks, one is refused" {
  with_server(() => {
    (root, ids) = (open_office(), ["a", "b"])
    for id in ids { _ = install(root, id, accessible: true) }
    replies =
      simulate(only: [], () => tasks.map_index(2, at => book_for(root, ids[at], 1h).status()))
    expect replies.sorted() == [201, 409]
  })
}

test "maintenance is suspended while its cover is silent, and resumes afterward" {
  with_server(() => {
    root = open_office()
    (a, b) = (install(root, "a", accessible: true), install(root, "b", accessible: true))
    expect book_for(root, "a", 1h).status() == 201
    wait(121s)
    send_report(a)
    expect statuses(root) == ["in_service", "silent"]
    expect root.get("/lobbies/main/kiosks").json_at("kiosks.0.maintenance.0.suspended") == "true"
    expect sent_to(b, "language=en&accessible=true") == "a"

    send_report(b)
    expect statuses(root) == ["maintenance", "in_service"]
  })
}

test "a kiosk that only does check-in in English doesn't cover for one that does everything" {
  with_server(() => {
    root = open_nonstop_office()
    _ = install(root, "a", accessible: true)
    b = install(root, "b", accessible: true, broken: ["scanner", "printer", "es"])
    refused = book_for(root, "a", 1h)
    expect refused.status() == 409 and refused.text_at("error") == "last_accessible_kiosk"
    shown = b.get("/kiosk/menu?language=es&accessible=true")
    for at in 0..3 { expect shown.text_at("elsewhere.{at}.go_to.id") == "a" }
    expect book_for(root, "b", 1h).status() == 201

    expect root.put("/lobbies/main", lobby_open_all_day([])).status() == 200
    expect book_for(root, "a", 1h).status() == 201
  })
}

test "two kiosks cover for a third between them, but only while neither is booked" {
  with_server(() => {
    root = open_nonstop_office()
    _ = install(root, "a", accessible: true)
    _ = install(root, "b", accessible: true, broken: ["scanner"])
    _ = install(root, "c", accessible: true, broken: ["printer"])
    expect book_for(root, "a", 1h).status() == 201
    expect book_for(root, "b", 1h).status() == 409

    hour = `{"starts":"2027-03-02T10:00:00Z","ends":"2027-03-02T11:00:00Z"}`
    morning = `{"starts":"2027-03-02T09:00:00Z","ends":"2027-03-02T12:00:00Z"}`
    expect root.post("/kiosks/c/maintenance", hour).status() == 201
    refused = root.post("/kiosks/a/maintenance", morning)
    expect refused.status() == 409 and refused.text_at("at") == "2027-03-02T10:00:00.000Z"
  })
}

test "maintenance is suspended while its cover lacks one task, and resumes afterward" {
  with_server(() => {
    root = open_nonstop_office()
    (_, b) = (install(root, "a", accessible: true), install(root, "b", accessible: true))
    expect book_for(root, "a", 1h).status() == 201
    expect statuses(root) == ["maintenance", "in_service"]

    send_report(b, broken: ["scanner"])
    expect statuses(root) == ["in_service", "in_service"] and is_first_booking_suspended(root)
    expect sent_to(b, "language=en&accessible=true") == "a"

    send_report(b)
    expect statuses(root) == ["maintenance", "in_service"] and not is_first_booking_suspended(root)
  })
}

test "bookings are listed by their starts, and only one that's under way is suspended" {
  with_server(() => {
    root = office_with_four_tasks()
    (_, b) = (install(root, "a", accessible: true), install(root, "b", accessible: true))
    ids = [4h, 0s, 2h].map(ahead => book_from(root, "a", Clock.now() + ahead).text_at("id"))
    send_report(b, broken: ["scanner"])

    listed = first_listed(root)
    expect listed.status is :in_service
    expect listed.maintenance.map(booked => booked.id) == [ids[1], ids[2], ids[0]]
    expect listed.maintenance.map(booked => booked.suspended) == [true, false, false]
  })
}

test "a kiosk that's switched off for maintenance is wanted back when its cover loses a task" {
  with_server(() => {
    root = open_nonstop_office()
    (_, b) = (install(root, "a", accessible: true), install(root, "b", accessible: true))
    expect book_for(root, "a", 1h).status() == 201
    wait(3m)
    send_report(b)
    expect statuses(root) == ["maintenance", "in_service"]

    send_report(b, broken: ["scanner"])
    expect statuses(root) == ["silent", "in_service"] and is_first_booking_suspended(root)
    expect sent_to(b, "language=en&accessible=true") == "desk"
    expect root.get("/lobbies/main/repairs").body.contains(`"kiosk":"a","fix":["connection"]`)
  })
}

test "an accessible kiosk without its audio still needs another that offers something" {
  with_server(() => {
    root = open_nonstop_office()
    _ = install(root, "a", accessible: true, broken: ["audio"])
    expect book_for(root, "a", 1h).status() == 409
    _ = install(root, "b", accessible: true, broken: ["scanner", "printer", "es"])
    expect book_for(root, "a", 1h).status() == 201
  })
}

test "overnight maintenance gives way when a manager extends the opening hours" {
  with_server(() => {
    root = open_office()
    a = install(root, "a", accessible: true)
    expect root.post("/kiosks/a/maintenance", overnight).status() == 201
    wait(9h)
    send_report(a)
    expect statuses(root) == ["maintenance"]
    _ = root.put("/lobbies/main", main_lobby.replace("17:00", "20:00"))
    expect statuses(root) == ["in_service"]
  })
}

test "a window can't be over, backward or longer than a week, but may be far away" {
  with_server(() => {
    root = open_office()
    _ = install(root, "a", accessible: true)
    for body in [
      `{"ends":"2027-03-01T08:00:00Z"}`,
      `{"starts":"2027-03-03T00:00:00Z","ends":"2027-03-02T00:00:00Z"}`,
      `{"starts":"2027-03-03T00:00:00Z","ends":"2027-03-10T00:00:01Z"}`,
      `{"starts":"9999-12-31T23:00:00-23:00","ends":"9999-12-31T23:59:59-23:00"}`,
    ] {
      expect root.post("/kiosks/a/maintenance", body).text_at("error") == "bad_window"
    }

    last_hour = `{"starts":"9999-12-31T23:00:00Z","ends":"9999-12-31T23:59:59.999Z"}`
    expect root.post("/kiosks/a/maintenance", last_hour).status() == 201
  })
}

test "a booking from the past starts now, and bookings may overlap or last exactly a week" {
  with_server(() => {
    root = office_with_four_tasks()
    _ = install(root, "a")
    sent = Clock.now()
    first = book_from(root, "a", sent - 24h * 30, 24h * 30 + 1h)
    expect first.status() == 201
    expect sent.ms() <= json.decode<Booked>(first.body).starts.ms() <= Clock.now().ms()
    expect book_from(root, "a", Clock.now() + 24h, 24h * 7).status() == 201
    third = book_for(root, "a", 2h)
    expect third.status() == 201

    for (booked, status) in [(first, "maintenance"), (third, "in_service")] {
      expect root.delete("/kiosks/a/maintenance/{booked.text_at("id")}").status() == 204
      expect statuses(root) == [status]
    }
  })
}

test "only windows that aren't over count toward a kiosk's limit" {
  with_server(() => {
    root = open_office()
    _ = install(root, "a")
    for _ in 0..20 { expect book_for(root, "a", 1m).status() == 201 }
    expect book_for(root, "a", 1m).status() == 409
    wait(1m)
    expect book_for(root, "a", 1m).status() == 201
  })
}
