import tasks
import server/scenarios { TestClient, wait }
import ../main { with_server }
import ../office { install, kiosk_setup, open_office, report_body, send_report, with_new_key }

with scenarios

fn scanner_of(staff: TestClient, id: Str) -> Text {
  staff.get("/kiosks/{id}/report").text_at("parts.scanner")
}

test "a kiosk reports for itself alone, and staff can't report for it" {
  with_server(() => {
    root = open_office()
    (a, _) = (install(root, "a"), install(root, "b"))
    send_report(a, broken: ["scanner"])
    expect scanner_of(root, "a") == "broken" and scanner_of(root, "b") == "working"
    expect root.put("/kiosk/report", report_body(1)).status() == 401
    expect a.get("/kiosks/b").status() == 401
  })
}

test "a late report can't hide a fault, but a silent kiosk may count from the start" {
  with_server(() => {
    root = open_office()
    a = install(root, "a", broken: ["scanner"])
    expect a.put("/kiosk/report", report_body(1)).text_at("error") == "stale_report"
    expect scanner_of(root, "a") == "broken"
    wait(121s)
    expect a.put("/kiosk/report", report_body(1)).status() == 204
  })
}

test "of two reports that race, the later one is kept" {
  with_server(() => {
    root = open_office()
    _ = root.put("/kiosks/a", kiosk_setup("a"))
    a = with_new_key(root, "a")
    bodies = [report_body(1), report_body(2, broken: ["scanner"])]
    _ = simulate(only: [], () => tasks.map_index(2, at => a.put("/kiosk/report", bodies[at])))
    expect scanner_of(root, "a") == "broken"
  })
}

test "a key and its report end when the key is replaced or its kiosk is removed" {
  with_server(() => {
    root = open_office()
    first = install(root, "a")
    second = with_new_key(root, "a")
    expect first.put("/kiosk/report", report_body(1)).status() == 401
    expect root.get("/kiosks/a/report").status() == 404
    send_report(second)

    expect root.delete("/kiosks/a").status() == 204
    expect root.post("/kiosks/a/key", "").status() == 404
    _ = root.put("/kiosks/a", kiosk_setup("a"))
    expect second.put("/kiosk/report", report_body(1)).status() == 401
    expect root.get("/kiosks/a/report").status() == 404
  })
}
