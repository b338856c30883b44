import tzdata
import server/scenarios { wait }
import ../hours { Weekday }
import ../office {
  book_for, book_from, hire, install, main_lobby, office_with_four_tasks, open_office, send_report,
  signed_in, with_server,
}
import ../replies { repair_scores }
import ../samples { moment, opening }

with scenarios

test "a lobby is saved, listed as open or closed, and removed" {
  with_server(() => {
    root = signed_in("root")
    expect root.put("/lobbies/main", main_lobby).status() == 201
    expect root.get("/lobbies/main").body == main_lobby
    expect root.get("/lobbies").json_at("lobbies.0.open") == "true"
    wait(8h)
    expect root.get("/lobbies").json_at("lobbies.0.open") == "false"

    expect root.delete("/lobbies/main").status() == 204
    expect root.get("/lobbies/main").status() == 404
  })
}

test "a lobby with an unknown zone or impossible hours is refused" {
  with_server(() => {
    root = signed_in("root")
    for (from, to) in [("UTC", "Mars/Olympus"), ("17:00", "08:00"), ("17:00", "25:00")] {
      expect root.put("/lobbies/main", main_lobby.replace(from, to)).status() == 400
    }
  })
}

fn open_daily_in(time_zone: Str) -> Text {
  hours = Weekday.all.map(day => opening(day, "08:00", "17:00"))
  json.encode(Lobby { ..json.decode<Lobby>(main_lobby), hours }).replace("UTC", time_zone)
}

test "a New York lobby can't be put in EST, so its first hour is protected in summer too" {
  with_server(() => {
    root = open_office()
    expect root.put("/lobbies/main", open_daily_in("America/New_York")).status() == 200
    _ = install(root, "a", accessible: true)
    for name in ["EST", "MST", "GMT", "EST5EDT", "Etc/GMT+5", "Mars/Olympus"] {
      refused = root.put("/lobbies/main", open_daily_in(name))
      expect refused.status() == 400
      message = refused.text_at("message")
      expect message.starts_with("time_zone: ") and message.contains("America/Chicago")
      expect root.get("/lobbies/main").text_at("time_zone") == "America/New_York"
    }

    booked = book_from(root, "a", moment("2027-07-01T12:00:00Z"))
    expect booked.status() == 409 and booked.text_at("error") == "last_accessible_kiosk"
    for name in ["UTC", "America/Phoenix", "US/Eastern", "America/Indiana/Knox"] {
      expect root.put("/lobbies/main", open_daily_in(name)).status() == 200
    }
  })
}

const regions: List<Text> = [
  "Africa", "America", "Antarctica", "Arctic", "Asia", "Atlantic", "Australia", "Brazil", "Canada",
  "Chile", "Europe", "Indian", "Mexico", "Pacific", "US",
]

test "of all the zones there are, a lobby takes just UTC and those named for a place in a region" {
  with_server(() => {
    root = signed_in("root")
    for name in tzdata.names() {
      is_right = name == "UTC" or regions.any(region => name.starts_with("{region}/"))
      expect root.put("/lobbies/main", open_daily_in(name)).status()
        == if is_right { 201 } else { 400 }
      expect root.delete("/lobbies/main").status() == if is_right { 204 } else { 404 }
    }
  })
}

test "a technician sees the best repair first, until the kiosk reports that it's done" {
  with_server(() => {
    (root, tom) = (open_office(), hire("tom", "technician"))
    _ = install(root, "a", broken: ["printer", "es"])
    b = install(root, "b", broken: ["scanner", "es"])
    expect tom.get("/lobbies/main/repairs?limit=1").body
      == `{"total":5,"repairs":[`
        + `{"kiosk":"a","fix":["language:es"],`
        + `"score":{"tasks":1,"services":1,"accessible_services":0,"kiosk_services":1},`
        + `"restores":{"upload":["es"]}}]}`

    send_report(b)
    expect tom.get("/lobbies/main/repairs").int_at("repairs.0.score.tasks") == 0
    expect tom.get("/lobbies/annex/repairs").status() == 404
  })
}

test "repairs that tie are in the order of their kiosks' ids, whichever was added first" {
  with_server(() => {
    root = office_with_four_tasks()
    for id in ["k2", "k10", "k3"] { _ = install(root, id, broken: ["scanner"]) }
    expect repair_scores(root) == ["k10", "k2", "k3"].map(id => "{id} [scanner] (2, 4, 0, 4)")
  })
}

test "a lobby's repairs ignore an unknown query name, but not a bad limit" {
  with_server(() => {
    (root, path) = (office_with_four_tasks(), "/lobbies/main/repairs")
    _ = install(root, "a", broken: ["scanner"])
    expect root.get("{path}?zone=1").body == root.get(path).body
    for limit in [0, 201] { expect root.get("{path}?limit={limit}").status() == 400 }
    expect root.get("{path}?limit=200").status() == 200
  })
}

test "a kiosk that's switched off for maintenance needs reconnecting only once that's over" {
  with_server(() => {
    root = open_office()
    _ = install(root, "a")
    b = install(root, "b", broken: ["scanner", "es"])
    expect book_for(root, "a", 1h).status() == 201
    wait(121s)
    send_report(b, broken: ["scanner", "es"])
    during = root.get("/lobbies/main/repairs")
    expect during.text_at("repairs.0.kiosk") == "b" and not during.body.contains("connection")

    wait(1h)
    send_report(b, broken: ["scanner", "es"])
    after = root.get("/lobbies/main/repairs")
    expect after.text_at("repairs.0.kiosk") == "a"
    expect after.json_at("repairs.0.fix") == `["connection"]`
  })
}

test "the county's lobbies can all be listed, and there's no room for another" {
  with_server(() => {
    root = signed_in("root")
    for number in 0..500 {
      expect root.put("/lobbies/l{number}", main_lobby).status() == 201
    }

    expect root.put("/lobbies/another", main_lobby).status() == 409
    expect root.get("/lobbies").int_at("lobbies.size") == 500
  })
}
