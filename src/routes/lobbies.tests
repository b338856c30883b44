import server/scenarios { wait }
import ../main { with_server }
import ../office { book_for, hire, install, main_lobby, open_office, send_report, signed_in }

with scenarios

test "a lobby is saved, listed as open or closed, and removed" {
  with_server(() => {
    root = signed_in("root")
    expect root.put("/lobbies/main", main_lobby).status() == 201
    expect root.get("/lobbies/main").body == main_lobby
    expect root.get("/lobbies").json_at("lobbies.0.open") == "true"
    wait(8h)
    expect root.get("/lobbies").json_at("lobbies.0.open") == "false"

    expect root.delete("/lobbies/main").status() == 204
    expect root.get("/lobbies/main").status() == 404
  })
}

test "a lobby with an unknown zone or impossible hours is refused" {
  with_server(() => {
    root = signed_in("root")
    for (from, to) in [("UTC", "Mars/Olympus"), ("17:00", "08:00"), ("17:00", "25:00")] {
      expect root.put("/lobbies/main", main_lobby.replace(from, to)).status() == 400
    }
  })
}

test "a technician sees the best repair first, until the kiosk reports that it's done" {
  with_server(() => {
    (root, tom) = (open_office(), hire("tom", "technician"))
    _ = install(root, "a", broken: ["printer", "es"])
    b = install(root, "b", broken: ["scanner", "es"])
    expect tom.get("/lobbies/main/repairs?limit=1").body
      == `{"total":5,"repairs":[`
        + `{"kiosk":"a","fix":["language:es"],`
        + `"score":{"tasks":1,"services":1,"accessible_services":0,"kiosk_services":1},`
        + `"restores":{"upload":["es"]}}]}`

    send_report(b)
    expect tom.get("/lobbies/main/repairs").int_at("repairs.0.score.tasks") == 0
    expect tom.get("/lobbies/annex/repairs").status() == 404
  })
}

test "a kiosk that's switched off for maintenance needs reconnecting only once that's over" {
  with_server(() => {
    root = open_office()
    _ = install(root, "a")
    b = install(root, "b", broken: ["scanner", "es"])
    expect book_for(root, "a", 1h).status() == 201
    wait(121s)
    send_report(b, broken: ["scanner", "es"])
    during = root.get("/lobbies/main/repairs")
    expect during.text_at("repairs.0.kiosk") == "b" and not during.body.contains("connection")

    wait(1h)
    send_report(b, broken: ["scanner", "es"])
    after = root.get("/lobbies/main/repairs")
    expect after.text_at("repairs.0.kiosk") == "a"
    expect after.json_at("repairs.0.fix") == `["connection"]`
  })
}

test "the county's lobbies can all be listed, and there's no room for another" {
  with_server(() => {
    root = signed_in("root")
    for number in 0..500 {
      expect root.put("/lobbies/l{number}", main_lobby).status() == 201
    }

    expect root.put("/lobbies/another", main_lobby).status() == 409
    expect root.get("/lobbies").int_at("lobbies.size") == 500
  })
}
