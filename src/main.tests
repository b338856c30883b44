// Tests of the whole server. Each file in routes/ has the scenes for its own routes.
import json
import server/access_test { Customer }
import server/request_search
import server/scenarios { Reply, TestClient, kill, start }
import ./office {
  book_for, hire, install, main_lobby, office_with_four_tasks, open_office, signed_in, take_job,
  upload_in, with_server,
}
import ./replies { statuses }
import ./samples { upload_task }

test "keys, reports and closures outlast a crash" with scenarios {
  with_server(() => {
    root = open_office()
    a = install(root, "a", broken: ["scanner"])
    for id in ["b", "c", "d"] { _ = install(root, id) }
    _ = root.put("/kiosks/b/out-of-order", `{"reason":"Flooded"}`)
    _ = book_for(root, "c", 1h)
    kill()
    start([])
    expect a.get("/kiosk/menu?language=en").text_at("elsewhere.0.go_to.id") == "d"
  })
}

test "after a restart, tokens and keys work, and every list and menu is as it was" with scenarios {
  with_server(() => {
    (root, tom) = (office_with_four_tasks(), hire("tom", "technician"))
    var reads = List<(TestClient, Text)>()
    for path in ["/jobs", "/lobbies/main/kiosks", "/lobbies/main/repairs"] {
      reads.push((tom, path))
    }

    for (id, broken) in [("a", "scanner"), ("b", ""), ("c", "es"), ("d", "")] {
      reads.push((install(root, id, accessible: true, broken: [broken]), "/kiosk/menu?language=es"))
    }

    expect take_job(tom, "a").status() == 201 and book_for(tom, "d", 1h).status() == 201
    expect tom.put("/kiosks/c/out-of-order", `{"reason":"Wet"}`).status() == 204
    before = reads.map(((client, path)) => client.get(path))

    start([])
    expect statuses(root) == ["in_service", "in_service", "out_of_order", "maintenance"]
    for at, (client, path) in reads {
      after = client.get(path)
      expect after.status() == 200 and after.body == before[at].body
    }
  })
}

// Saved data can have several admins, since earlier versions removed none.
fn add_two_admins() {
  with saved_state.Store = database.open() {
    members.add_admin_from_env("FIRST", "ADMIN_PASSWORD", database, role: Role.admin.rank)
    members.add_admin_from_env("SECOND", "ADMIN_PASSWORD", database, role: Role.admin.rank)
  }
}

fn main_after_two_admins() -> u8 {
  add_two_admins() catch _ { return 1 }
  main()
}

test "several earlier admins all stay until a new one is added, and then all go" with scenarios {
  earlier: List<Str> = ["FIRST=ann", "SECOND=bob", "ADMIN_PASSWORD=bob password"]
  scenarios.run(main_after_two_admins, settings: earlier, () => {
    expect signed_in("bob").get("/staff").int_at("staff.size") == 2
    start(["ADMIN_NAME=bob"])
    expect signed_in("bob").get("/staff").int_at("staff.size") == 2
    start(["ADMIN_NAME=root", "ADMIN_PASSWORD=root password"])
    expect signed_in("root").get("/staff").int_at("staff.size") == 1
  })
}

fn book_once(staff: TestClient, id: Str) -> Reply {
  staff.with_header("idempotency-key", id)
    .post("/kiosks/{id}/maintenance", `{"ends":"2027-03-01T16:00:00Z"}`)
}

// This runs many times, each with a different crash, power loss or disk fault inside `simulate`.
test "whatever fails, an acknowledged booking is kept and a retry doesn't double it"
    with scenarios {
  with_server(() => {
    root = open_office()
    _ = install(root, "a")
    first = simulate(() => book_once(root, "a"))
    if first.end is :status(201) {
      expect root.get("/lobbies/main/kiosks").contains(first.text_at("id"))
    }

    expect book_once(root, "a").status() == 201
    expect root.get("/lobbies/main/kiosks").int_at("kiosks.0.maintenance.size") == 1
  })
}

// All staff serve the whole county, so a "customer" here is just a lobby and its people. This sends
// each write that the tests below couldn't make up.
fn set_up_lobby(name: Str) -> Customer {
  root = signed_in("root")
  (manager, technician) = (hire("{name}-manager", "manager"), hire("{name}-tech", "technician"))
  change =
    json.object().put("password", "{name}-spare password").put("new_password", "a new password")
  _ = hire("{name}-spare", "technician").post("/password", change.finish())
  _ = manager.put("/lobbies/main", main_lobby)
  _ = manager.put("/lobbies/{name}", main_lobby)  // It has no kiosks, so it can be removed.
  _ = manager.put("/tasks/{name}", upload_task)
  _ = manager.put("/tasks/{name}-listed", upload_in([[["en", "es"]]]))

  // The access test replaces the key of a kiosk that it sees in the work list. That mustn't be the
  // one that it signs in as, so another has the best job.
  _ = install(manager, "{name}-0", broken: ["scanner"])
  kiosk = install(manager, "{name}-a", accessible: true, broken: ["printer"])
  _ = install(manager, "{name}-b", accessible: true)
  _ = book_for(technician, "{name}-b", 1h)
  _ = technician.put("/kiosks/{name}-b/out-of-order", `{"reason":"Flooded"}`)
  _ = take_job(technician, "{name}-b")
  _ = kiosk.get("/kiosk/menu?language=en")
  _ = technician.get("/kiosks/{name}-a/menu?language=en")

  Customer {
    people: [root, manager, technician, kiosk],
    refused: [
      (manager, "/staff/*"),
      (technician, "/staff/*"),
      (technician, "POST PUT DELETE /tasks/* /lobbies/* /kiosks/:id /kiosks/:id/key"),
      (kiosk, "/* except /kiosk/* /login /healthz"),
    ],
  }
}

test "each route refuses guests, and roles that may not use it" with scenarios {
  set_time_limit(5m)
  access_test.run(with_server, set_up_lobby, [:shared("/*")])
}

// This is the slowest test. A plain run tries 4 seeds, and `--thorough` tries 128. Each seed starts
// about 100 servers and sends `set_up_lobby` to each twice, which is most of its requests, so keep
// that short. But let it leave every write a way to succeed: with no lobby that can be removed, the
// search starts three times as many servers, and tests no more.
test "no sequence of requests breaks a rule or gets a 500" (seed: request_search.Seed)
    with scenarios {
  set_time_limit(5m)
  request_search.run(with_server, seed, set_up_lobby)
}
