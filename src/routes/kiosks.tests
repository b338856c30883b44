import server/scenarios
import ../office { kiosk_setup, main_lobby, open_office, with_server }

with scenarios

test "a kiosk belongs to a lobby, which can't be removed until it's empty" {
  with_server(() => {
    root = open_office()
    expect root.put("/kiosks/a", kiosk_setup("a", lobby: "annex")).status() == 400
    expect root.put("/kiosks/a", kiosk_setup("a")).status() == 201
    expect root.get("/kiosks/a").text_at("directions.es") == "Busque a"
    expect root.delete("/lobbies/main").status() == 409

    expect root.delete("/kiosks/a").status() == 204
    expect root.get("/kiosks/a").status() == 404
    expect root.delete("/lobbies/main").status() == 204
  })
}

test "a full lobby takes no other kiosk, whether it's new or moved" {
  with_server(() => {
    root = open_office()
    _ = root.put("/lobbies/annex", main_lobby)
    for number in 0..50 {
      expect root.put("/kiosks/k{number}", kiosk_setup("k")).status() == 201
    }

    expect root.put("/kiosks/a", kiosk_setup("a")).status() == 409
    expect root.put("/kiosks/a", kiosk_setup("a", lobby: "annex")).status() == 201
    expect root.put("/kiosks/a", kiosk_setup("a")).status() == 409
  })
}
