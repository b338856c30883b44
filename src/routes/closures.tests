import server/scenarios { TestClient }
import ../main { with_server }
import ../office { hire, install, kiosk_setup, open_office, send_report }
import ./menus { sent_to }

with scenarios

fn statuses(staff: TestClient) -> List<Text> {
  listing = staff.get("/lobbies/main/kiosks")
  List.filled_by(listing.int_at("kiosks.size"), at => listing.text_at("kiosks.{at}.status"))
}

test "a kiosk that's out of order offers nothing and gets nobody, whatever it reports" {
  with_server(() => {
    (root, tom) = (open_office(), hire("tom", "technician"))
    (a, b) = (install(root, "a", broken: ["scanner"]), install(root, "b", accessible: true))
    expect tom.put("/kiosks/b/out-of-order", `{"reason":"Cracked glass"}`).status() == 204
    send_report(b)
    expect statuses(tom) == ["in_service", "out_of_order"]
    expect sent_to(a) == "desk" and sent_to(b) == "desk"

    expect tom.delete("/kiosks/b/out-of-order").status() == 204
    expect sent_to(a) == "b"
  })
}

test "a new kiosk doesn't inherit the closure of one that had its id" {
  with_server(() => {
    root = open_office()
    expect root.put("/kiosks/a/out-of-order", `{"reason":"Flooded"}`).status() == 404
    _ = install(root, "a")
    _ = root.put("/kiosks/a/out-of-order", `{"reason":"Flooded"}`)
    expect root.delete("/kiosks/a").status() == 204
    _ = root.put("/kiosks/a", kiosk_setup("a"))
    expect statuses(root) == ["silent"]
  })
}
