import tasks
import server/scenarios {
  TestClient, as_user, checkpoint, count_writes_containing, fill_in_path, served_routes, wait,
}
import ../office {
  hire, install, kiosk_setup, open_nonstop_office, open_office, report_body, send_report,
  with_new_key, with_server,
}
import ../replies { sent_to }

with scenarios

fn scanner_of(staff: TestClient, id: Str) -> Text {
  staff.get("/kiosks/{id}/report").text_at("parts.scanner")
}

test "a kiosk reports for itself alone, and staff can't report for it" {
  with_server(() => {
    root = open_office()
    (a, _) = (install(root, "a"), install(root, "b"))
    send_report(a, broken: ["scanner"])
    expect scanner_of(root, "a") == "broken" and scanner_of(root, "b") == "working"
    expect root.put("/kiosk/report", report_body(1)).status() == 401
    expect a.get("/kiosks/b").status() == 401
  })
}

test "a late report can't hide a fault" {
  with_server(() => {
    root = open_office()
    a = install(root, "a", broken: ["scanner"])
    expect a.put("/kiosk/report", report_body(1)).text_at("error") == "stale_report"
    expect scanner_of(root, "a") == "broken"
  })
}

test "a silent kiosk stays silent until it passes the saved sequence, or gets a new key" {
  with_server(() => {
    root = open_nonstop_office()
    _ = root.put("/kiosks/a", kiosk_setup("a", accessible: true))
    (a, b) = (with_new_key(root, "a"), install(root, "b", accessible: true, broken: ["scanner"]))
    expect a.put("/kiosk/report", report_body(10, broken: ["scanner"])).status() == 204
    wait(3m)
    send_report(b, broken: ["scanner"])
    for sequence in [9, 10, 1] {
      refused = a.put("/kiosk/report", report_body(sequence))
      expect refused.status() == 409 and refused.text_at("error") == "stale_report"
      expect refused.int_at("sequence") == 10
    }

    expect root.get("/lobbies/main/kiosks").text_at("kiosks.0.status") == "silent"
    expect sent_to(b, "language=en&accessible=true") == "desk"
    expect a.put("/kiosk/report", report_body(11)).status() == 204
    expect sent_to(b, "language=en&accessible=true") == "a"
    expect with_new_key(root, "a").put("/kiosk/report", report_body(1)).status() == 204
  })
}

test "of two reports that race, the later one is kept" {
  with_server(() => {
    root = open_office()
    _ = root.put("/kiosks/a", kiosk_setup("a"))
    a = with_new_key(root, "a")
    bodies = [report_body(1), report_body(2, broken: ["scanner"])]
    _ = simulate(only: [], () => tasks.map_index(2, at => a.put("/kiosk/report", bodies[at])))
    expect scanner_of(root, "a") == "broken"
  })
}

test "a key and its report end when the key is replaced or its kiosk is removed" {
  with_server(() => {
    root = open_office()
    first = install(root, "a")
    second = with_new_key(root, "a")
    expect first.put("/kiosk/report", report_body(1)).status() == 401
    expect root.get("/kiosks/a/report").status() == 404
    send_report(second)

    expect root.delete("/kiosks/a").status() == 204
    expect root.post("/kiosks/a/key", "").status() == 404
    _ = root.put("/kiosks/a", kiosk_setup("a"))
    expect second.put("/kiosk/report", report_body(1)).status() == 401
    expect root.get("/kiosks/a/report").status() == 404
  })
}

// Whoever learned a key could report for its kiosk.
test "a key is shown once, and is in no other reply, on the disk or in the log" {
  with_server(() => {
    (root, since) = (open_office(), checkpoint())
    _ = root.put("/kiosks/a", kiosk_setup("a"))
    asker = root.with_header("idempotency-key", "once")
    key = asker.post("/kiosks/a/key", "").text_at("key")
    a = as_user("a").with_header("authorization", "Bearer {key}")
    send_report(a)

    stale = a.put("/kiosk/report", report_body(1))
    expect stale.status() == 409 and not stale.contains(key)
    for (method, pattern) in served_routes() {
      if method != "GET" { continue }
      for path in fill_in_path(pattern, ["a", "main"]) {
        for client in [root, a] { expect not client.get("{path}?language=en").contains(key) }
      }
    }

    expect not asker.post("/kiosks/a/key", "").contains(key)
    expect count_writes_containing(key) == 0 and since.places_reached(key).is_empty()
  })
}

test "a kiosk's key outlasts the manager who made it, and has none of their rights" {
  with_server(() => {
    (root, mia) = (open_office(), hire("mia", "manager"))
    a = install(mia, "a")
    expect a.put("/kiosks/a/out-of-order", `{"reason":"Tired"}`).status() == 401
    expect root.delete("/staff/{root.get("/staff").text_at("staff.1.id")}").status() == 204
    send_report(a, broken: ["scanner"])
    expect scanner_of(root, "a") == "broken"
  })
}
