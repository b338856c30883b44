import server/scenarios { TestClient, wait }
import ../main { with_server }
import ../office { install, kiosk_setup, open_office, send_report, with_new_key }

with scenarios

fn offered_count(kiosk: TestClient, language: Str) -> Int {
  kiosk.get("/kiosk/menu?language={language}").int_at("tasks.size")
}

test "a kiosk with a broken printer offers the receipt on screen" {
  with_server(() => {
    root = open_office()
    shown = install(root, "a", broken: ["printer"]).get("/kiosk/menu?language=es")
    expect shown.body
      == `{"status":"in_service","tasks":[{"id":"upload",`
        + `"title":{"language":"es","text":"Subir documentos"},"steps":[`
        + `{"name":"Scan","method":"scanner","substitute":false},`
        + `{"name":"Receipt","method":"on-screen","substitute":true}]}],"elsewhere":[]}`
    expect root.get("/kiosks/a/menu?language=es").body == shown.body
  })
}

test "a kiosk with a broken scanner sends its visitor to the desk, and says if that's closed" {
  with_server(() => {
    a = install(open_office(), "a", broken: ["scanner"])
    expect a.get("/kiosk/menu?language=es").json_at("elsewhere.0.go_to")
      == `{"type":"desk","name":"Help desk",`
        + `"directions":{"language":"es","text":"Ventanilla 1"},"open":true}`
    wait(8h)
    expect a.get("/kiosk/menu?language=es").json_at("elsewhere.0.go_to.open") == "false"
  })
}

test "a broken language pack empties only that language's menu" {
  with_server(() => {
    a = install(open_office(), "a", broken: ["es"])
    expect offered_count(a, "es") == 0 and offered_count(a, "en") == 1
  })
}

test "a visitor whose language nobody has is still given directions, but has to name one" {
  with_server(() => {
    a = install(open_office(), "a")
    expect a.get("/kiosk/menu?language=vi").text_at("elsewhere.0.go_to.directions.language") == "en"
    expect a.get("/kiosk/menu").status() == 400
  })
}

test "a kiosk offers nothing before its first report, or while it's silent" {
  with_server(() => {
    root = open_office()
    _ = root.put("/kiosks/a", kiosk_setup("a"))
    a = with_new_key(root, "a")
    expect offered_count(a, "en") == 0
    send_report(a)
    wait(119s)
    expect offered_count(a, "en") == 1
    wait(2s)
    expect offered_count(a, "en") == 0
    expect a.get("/kiosk/menu?language=en").text_at("status") == "silent"
  })
}
