import server/scenarios { TestClient, kill, start, wait }
import ../office {
  book_from, install, kiosk_setup, main_lobby, office_with_four_tasks, open_office, send_report,
  today, wait_until, with_new_key, with_server,
}
import ../replies { sent_to, shown, statuses }
import ../samples { upload_task }

with scenarios

fn offered_count(kiosk: TestClient, language: Str) -> Int {
  kiosk.get("/kiosk/menu?language={language}").int_at("tasks.size")
}

test "a kiosk with a broken printer offers the receipt on screen" {
  with_server(() => {
    root = open_office()
    reply = install(root, "a", broken: ["printer"]).get("/kiosk/menu?language=es")
    expect reply.body
      == `{"status":"in_service","tasks":[{"id":"upload",`
        + `"title":{"language":"es","text":"Subir documentos"},"steps":[`
        + `{"name":"Scan","method":"scanner","substitute":false},`
        + `{"name":"Receipt","method":"on-screen","substitute":true}]}],"elsewhere":[]}`
    expect root.get("/kiosks/a/menu?language=es").body == reply.body
  })
}

test "a step shows its third method when the first two are broken" {
  with_server(() => {
    root = open_office()
    spoken = `{"name":"read aloud","needs":["audio"]},{"name":"on-screen"`
    expect root.put("/tasks/upload", upload_task.replace(`{"name":"on-screen"`, spoken)).status()
      == 200
    reply = install(root, "a", broken: ["printer", "audio"]).get("/kiosk/menu?language=en")
    expect reply.text_at("tasks.0.steps.1.method") == "on-screen"
  })
}

test "a kiosk with a broken scanner sends its visitor to the desk, and says if that's closed" {
  with_server(() => {
    a = install(open_office(), "a", broken: ["scanner"])
    expect a.get("/kiosk/menu?language=es").json_at("elsewhere.0.go_to")
      == `{"type":"desk","name":"Help desk",`
        + `"directions":{"language":"es","text":"Ventanilla 1"},"open":true}`
    wait(8h)
    expect a.get("/kiosk/menu?language=es").json_at("elsewhere.0.go_to.open") == "false"
  })
}

test "a broken language pack empties only that language's menu" {
  with_server(() => {
    a = install(open_office(), "a", broken: ["es"])
    expect offered_count(a, "es") == 0 and offered_count(a, "en") == 1
  })
}

test "a visitor whose language nobody has is still given directions, but has to name one" {
  with_server(() => {
    a = install(open_office(), "a")
    expect a.get("/kiosk/menu?language=vi").text_at("elsewhere.0.go_to.directions.language") == "en"
    expect a.get("/kiosk/menu").status() == 400
  })
}

// `==` ignores a Map's order, so this change could be taken for no change at all.
test "listing another language first changes the one to fall back on, even after a restart" {
  with_server(() => {
    root = open_office()
    a = install(root, "a")
    swapped = main_lobby.replace(
      `"en":"Window 1","es":"Ventanilla 1"`,
      `"es":"Ventanilla 1","en":"Window 1"`,
    )
    expect root.put("/lobbies/main", swapped).status() == 200
    kill()
    start([])
    expect a.get("/kiosk/menu?language=vi").json_at("elsewhere.0.go_to.directions")
      == `{"language":"es","text":"Ventanilla 1"}`
  })
}

test "a kiosk offers nothing before its first report, or while it's silent" {
  with_server(() => {
    root = open_office()
    _ = root.put("/kiosks/a", kiosk_setup("a"))
    a = with_new_key(root, "a")
    expect offered_count(a, "en") == 0
    send_report(a)
    wait(119s)
    expect offered_count(a, "en") == 1
    wait(2s)
    expect offered_count(a, "en") == 0
    expect a.get("/kiosk/menu?language=en").text_at("status") == "silent"
  })
}

test "a visitor is sent to the kiosk with the fewest substitutes that has their language" {
  with_server(() => {
    root = open_office()
    a = install(root, "a", broken: ["scanner"])
    _ = install(root, "b", broken: ["printer"])
    _ = install(root, "c", broken: ["es"])
    expect sent_to(a) == "c"
    expect a.get("/kiosk/menu?language=es").json_at("elsewhere.0.go_to")
      == `{"type":"kiosk","id":"b","name":"Kiosk b","directions":{"language":"es","text":"Busque b"}}`
  })
}

test "of kiosks that are as good, a visitor is sent to the lowest id, whichever was added first" {
  with_server(() => {
    root = open_office()
    a = install(root, "a", broken: ["scanner"])
    for id in ["k2", "k10", "k3"] { _ = install(root, id) }
    expect sent_to(a) == "k10"
  })
}

test "nobody is sent to a kiosk that has gone silent, or has moved to another lobby" {
  with_server(() => {
    root = open_office()
    (a, b) = (install(root, "a", broken: ["scanner"]), install(root, "b"))
    wait(121s)
    send_report(a, broken: ["scanner"])
    expect sent_to(a) == "desk"
    send_report(b)
    expect sent_to(a) == "b"

    _ = root.put("/lobbies/annex", main_lobby)
    _ = root.put("/kiosks/b", kiosk_setup("b", lobby: "annex"))
    expect sent_to(a) == "desk"
  })
}

test "a visitor who needs an accessible kiosk is sent only to one whose audio works" {
  with_server(() => {
    root = open_office()
    (a, b) = (install(root, "a"), install(root, "b", accessible: true))
    expect sent_to(a, "language=en&accessible=true") == "b"
    send_report(b, broken: ["audio"])
    expect sent_to(a, "language=en&accessible=true") == "desk"
  })
}

test "a misspelt need for an accessible kiosk is refused, and not ignored" {
  with_server(() => {
    root = open_office()
    a = install(root, "a", accessible: true)
    for (client, path) in [(a, "/kiosk/menu"), (root, "/kiosks/a/menu")] {
      refused = client.get("{path}?language=en&accesible=true")
      expect refused.status() == 400 and refused.text_at("message").contains("accesible")
      expect client.get("{path}?language=en&accessible=true").status() == 200
      expect client.get("{path}?language=en").status() == 200
    }
  })
}

test "of several unknown query names, a menu and the work list name the first" {
  with_server(() => {
    root = office_with_four_tasks()
    _ = install(root, "a")
    for path in ["/jobs?zone=1&area=2", "/kiosks/a/menu?language=en&zone=1&area=2"] {
      refused = root.get(path)
      expect refused.status() == 400 and refused.text_at("field") == "zone"
    }
  })
}

// Each way to drop, double or capitalize one letter.
fn misspellings(name: Str) -> List<Text> {
  var found = List<Text>()
  for at in 0..name.size {
    (before, letter, after) = (name[..at], name[at..at + 1], name[at + 1..])
    found.push("{before}{after}")
    found.push("{before}{letter}{letter}{after}")
    found.push("{before}{letter.upper_ascii()}{after}")
  }

  found
}

test "a menu refuses and names any query name that it doesn't know, wherever it comes" {
  with_server(() => {
    root = open_office()
    a = install(root, "a")
    (client, path) = [(a, "/kiosk/menu"), (root, "/kiosks/a/menu")][each(0, 1)]
    others: List<Text> = [
      "id", "limit", "accessible[]", "accessible ", "accessible=true", "español",
    ]
    for name in misspellings("accessible") + misspellings("language") + others {
      sent = name.percent_encode()
      for query in ["{sent}=en", "{sent}=&language=en", "language=en&accessible=true&{sent}"] {
        refused = client.get("{path}?{query}")
        expect refused.status() == 400 and refused.text_at("message").contains(name)
      }
    }

    // Neither an escape nor a spare & makes a name unknown.
    expect client.get("{path}?%61ccessible=true&&language=en&").int_at("elsewhere.size") == 1
  })
}

test "a kiosk that stays open until its maintenance is sent only those who need it" {
  with_server(() => {
    root = office_with_four_tasks()
    expect root.put("/lobbies/main", main_lobby).status() == 200
    (a, b) = (install(root, "a", accessible: true), install(root, "b"))
    c = install(root, "c", broken: ["scanner"])
    everyone = [(a, ""), (b, ""), (c, "scanner")]
    expect book_from(root, "a", today("17:00:00")).status() == 201

    wait_until("16:49:59", everyone)
    expect shown(c) == "in_service: here here a a"
    wait_until("16:50:00", everyone)
    expect shown(c) == "in_service: here here b b"
    expect shown(c, accessible: true) == "in_service: a a a a"
    expect shown(a) == "in_service: here here here here"

    send_report(b, broken: ["scanner"])
    expect shown(c) == "in_service: here here a a"
    expect shown(c, accessible: true) == "in_service: a a a a"
  })
}

test "a kiosk that needs a substitute comes before one whose maintenance is suspended" {
  with_server(() => {
    root = office_with_four_tasks()
    expect root.put("/tasks/with-receipt", upload_task).status() == 201
    (_, b) = (install(root, "a", accessible: true), install(root, "b", accessible: true))
    _ = install(root, "c", broken: ["printer"])
    booked = book_from(root, "a", Clock.now())
    expect statuses(root)[0] == "maintenance"

    send_report(b, broken: ["scanner"])
    expect statuses(root)[0] == "in_service" and shown(b) == "in_service: here here c c c"
    expect shown(b, accessible: true) == "in_service: here here a a a"

    expect root.delete("/kiosks/a/maintenance/{booked.text_at("id")}").status() == 204
    expect shown(b, accessible: each(false, true)) == "in_service: here here a a a"
  })
}
