import tasks
import server/scenarios { kill, start, wait }
import ./office {
  book_from, install, office_with_four_tasks, open_office, send_report, take_job, today, wait_until,
  with_server,
}
import ./replies { is_first_booking_suspended, job_scores, repair_scores, shown, statuses }

with scenarios

test "a kiosk takes no visitors from exactly ten minutes before its maintenance" {
  with_server(() => {
    root = office_with_four_tasks()
    (a, b) = (install(root, "a", accessible: true), install(root, "b", accessible: true))
    c = install(root, "c", accessible: true, broken: ["scanner"])
    everyone = [(a, ""), (b, ""), (c, "scanner")]
    expect book_from(root, "a", today("10:00:00")).status() == 201

    wait_until("09:49:59", everyone)
    expect shown(a) == "in_service: here here here here" and shown(c) == "in_service: here here a a"
    for time in ["09:50:00", "restart", "09:59:59"] {
      if time == "restart" {
        kill()
        start([])
      } else {
        wait_until(time, everyone)
      }

      expect shown(a) == "closing: b b b b" and shown(c) == "in_service: here here b b"
    }

    wait_until("10:00:00", everyone)
    expect shown(a) == "maintenance: b b b b"
    wait_until("11:00:00", everyone)
    expect shown(a) == "in_service: here here here here"
  })
}

test "a booking at short notice closes a kiosk at once, with nothing to fix, until it's canceled" {
  with_server(() => {
    root = office_with_four_tasks()
    (a, _) = (install(root, "a", accessible: true), install(root, "b", accessible: true))
    c = install(root, "c", accessible: true, broken: ["scanner"])
    booked = book_from(root, "a", Clock.now() + 5m)
    expect booked.status() == 201
    expect shown(a) == "closing: b b b b" and shown(root, "/kiosks/a/menu") == shown(a)
    expect statuses(root) == ["closing", "in_service", "in_service"]
    expect not is_first_booking_suspended(root)
    expect repair_scores(root) == ["c [scanner] (0, 0, 0, 4)"]
    refused = take_job(root, "a")
    expect refused.status() == 409 and refused.text_at("error") == "nothing_to_fix"

    expect root.delete("/kiosks/a/maintenance/{booked.text_at("id")}").status() == 204
    expect statuses(root)[0] == "in_service" and shown(c) == "in_service: here here a a"
  })
}

test "what only a closing kiosk could do counts as unavailable" {
  with_server(() => {
    root = office_with_four_tasks()
    (a, b) = (install(root, "a"), install(root, "b", accessible: true, broken: ["scanner"]))
    expect repair_scores(root) == ["b [scanner] (0, 0, 4, 4)"]
      and job_scores(root) == ["b (0, 0, 4, 4)"]
    expect book_from(root, "a", Clock.now() + 5m).status() == 201
    expect shown(a) == "closing: b b desk desk" and shown(b) == "in_service: here here desk desk"
    expect repair_scores(root) == ["b [scanner] (2, 4, 4, 4)"]
      and job_scores(root) == ["b (2, 4, 4, 4)"]
  })
}

test "a closing kiosk's own repair and job are scored as they are during its maintenance" {
  with_server(() => {
    root = office_with_four_tasks()
    a = install(root, "a", broken: ["printer"])
    expect book_from(root, "a", Clock.now() + 5m).status() == 201
    for status in ["closing", "maintenance"] {
      expect shown(a) == "{status}: desk desk desk desk"
      expect repair_scores(root) == ["a [printer] (1, 2, 0, 2)"]
        and job_scores(root) == ["a (1, 2, 0, 2)"]
      expect root.get("/jobs").json_at("jobs.0.fix") == `["printer"]`
      wait(5m)
    }
  })
}

test "being out of order, silent or in maintenance shows ahead of closing" {
  with_server(() => {
    root = office_with_four_tasks()
    (a, b) = (install(root, "a"), install(root, "b", accessible: true))
    both = [(a, ""), (b, "")]
    expect book_from(root, "a", today("10:00:00")).status() == 201

    wait_until("09:51:00", both)
    expect root.put("/kiosks/a/out-of-order", `{"reason":"Wet"}`).status() == 204
    expect statuses(root)[0] == "out_of_order"
    wait_until("09:52:00", both)
    expect root.delete("/kiosks/a/out-of-order").status() == 204
    expect statuses(root)[0] == "closing"

    wait_until("09:53:00", both)
    wait_until("09:56:00", [(b, "")])
    expect statuses(root)[0] == "silent" and job_scores(root) == ["a (0, 0, 0, 8)"]
    expect root.get("/jobs").json_at("jobs.0.fix") == `["connection"]`
    wait_until("10:00:00", [(b, "")])
    expect statuses(root)[0] == "maintenance" and job_scores(root).is_empty()
  })
}

test "a kiosk is closing between two bookings that are five minutes apart" {
  with_server(() => {
    root = office_with_four_tasks()
    (a, b) = (install(root, "a"), install(root, "b", accessible: true))
    expect book_from(root, "a", today("10:00:00")).status() == 201
    expect book_from(root, "a", today("11:05:00"), 55m).status() == 201
    for (time, status) in [
      ("10:58:00", "maintenance"),
      ("11:00:00", "closing"),
      ("11:04:00", "closing"),
      ("11:05:00", "maintenance"),
      ("12:00:00", "in_service"),
    ] {
      wait_until(time, [(a, ""), (b, "")])
      expect statuses(root) == [status, "in_service"]
    }
  })
}

test "the only accessible kiosk, booked from closing time, takes visitors until then" {
  with_server(() => {
    root = open_office()
    a = install(root, "a", accessible: true)
    expect book_from(root, "a", today("17:00:00")).status() == 201
    wait_until("16:59:59", [(a, "")])
    expect shown(a, accessible: true) == "in_service: here" and not is_first_booking_suspended(root)
    wait_until("17:00:00", [(a, "")])
    expect statuses(root) == ["maintenance"]
  })
}

test "two accessible kiosks that take turns leave no gap, and keep to their bookings" {
  with_server(() => {
    root = office_with_four_tasks()
    (a, b) = (install(root, "a", accessible: true), install(root, "b", accessible: true))
    expect book_from(root, "a", today("10:00:00")).status() == 201
    expect book_from(root, "b", today("11:00:00")).status() == 201
    for (time, at_a, at_b) in [
      ("09:50:00", "closing: b b b b", "in_service: here here here here"),
      ("10:59:59", "maintenance: b b b b", "in_service: here here here here"),
      ("11:00:00", "in_service: here here here here", "maintenance: a a a a"),
    ] {
      wait_until(time, [(a, ""), (b, "")])
      expect shown(a, accessible: true) == at_a and shown(b, accessible: true) == at_b
    }
  })
}

test "when both accessible kiosks are booked at once from closing time, just one closes early" {
  with_server(() => {
    (root, ids) = (open_office(), ["a", "b"])
    (a, b) = (install(root, "a", accessible: true), install(root, "b", accessible: true))
    wait_until("16:55:00", [(a, ""), (b, "")])
    replies = simulate(only: [], () => {
      tasks.map_index(2, at => book_from(root, ids[at], today("17:00:00")).status())
    })

    expect replies == [201, 201] and statuses(root) == ["in_service", "closing"]
    send_report(a, broken: ["scanner"])
    expect statuses(root) == ["closing", "in_service"]
  })
}
