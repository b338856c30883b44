import server/scenarios { wait }
import ../main { with_server }
import ../office { main_lobby, signed_in }

with scenarios

test "a lobby is saved, listed as open or closed, and removed" {
  with_server(() => {
    root = signed_in("root")
    expect root.put("/lobbies/main", main_lobby).status() == 201
    expect root.get("/lobbies/main").body == main_lobby
    expect root.get("/lobbies").json_at("lobbies.0.open") == "true"
    wait(8h)
    expect root.get("/lobbies").json_at("lobbies.0.open") == "false"

    expect root.delete("/lobbies/main").status() == 204
    expect root.get("/lobbies/main").status() == 404
  })
}

test "a lobby with an unknown zone or impossible hours is refused" {
  with_server(() => {
    root = signed_in("root")
    for (from, to) in [("UTC", "Mars/Olympus"), ("17:00", "08:00"), ("17:00", "25:00")] {
      expect root.put("/lobbies/main", main_lobby.replace(from, to)).status() == 400
    }
  })
}
