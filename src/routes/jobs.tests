import json
import server/scenarios { TestClient, wait }
import ../hours { Weekday }
import ../main { with_server }
import ../office {
  hire, install, kiosk_setup, lobby_open_all_day, open_nonstop_office, report_body, task_needing,
}
import ../repairs { Score }

with scenarios

fn office_with_four_tasks() -> TestClient {
  root = open_nonstop_office()
  expect root.put("/tasks/renew", task_needing(["scanner"])).status() == 201
  root
}

data County { root: TestClient, n1: TestClient, n2: TestClient, s1: TestClient, e1: TestClient }

// North has lost both of its scanners, south has lost its printer, and east has nothing wrong.
fn County.new() -> County {
  root = office_with_four_tasks()
  for id in ["north", "south", "east"] {
    expect root.put("/lobbies/{id}", lobby_open_all_day(Weekday.all)).status() == 201
  }

  County {
    root,
    n1: install(root, "n1", true, ["scanner"], "north"),
    n2: install(root, "n2", true, ["scanner"], "north"),
    s1: install(root, "s1", true, ["printer"], "south"),
    e1: install(root, "e1", true, [], "east"),
  }
}

const county_jobs: List<Text> = ["n1 (2, 4, 4, 4)", "s1 (1, 2, 2, 2)", "n2 (0, 0, 0, 4)"]

fn fetch(staff: TestClient) -> WorkList { json.decode<WorkList>(staff.get("/jobs").body) }

// Each job's kiosk and score.
fn scores(staff: TestClient) -> List<Text> {
  fetch(staff).jobs.map(row => {
    Score { tasks, services, accessible_services, kiosk_services } = row.score
    "{row.kiosk} {(tasks, services, accessible_services, kiosk_services)}"
  })
}

test "a lobby's second broken scanner brings nothing back, so another lobby's job comes first" {
  with_server(() => {
    _ = County()
    tech = hire("tech1", "technician")
    expect scores(tech) == county_jobs
    expect tech.get("/jobs").json_at("jobs.2.restores") == `{}`
    expect tech.get("/jobs?limit=1").body
      == `{"total":3,"jobs":[{"lobby":"north","kiosk":"n1","fix":["scanner"],`
        + `"score":{"tasks":2,"services":4,"accessible_services":4,"kiosk_services":4},`
        + `"restores":{"renew":["en","es"],"upload":["en","es"]}}]}`
    for at in 0..2 {
      expect tech.get("/lobbies/north/repairs").json_at("repairs.{at}.score")
        == `{"tasks":2,"services":4,"accessible_services":4,"kiosk_services":4}`
    }
  })
}

test "a job at a kiosk that isn't accessible leaves the accessible services to another" {
  with_server(() => {
    root = office_with_four_tasks()
    (a, b) = (install(root, "a"), install(root, "b", accessible: true))
    faults = report_body(Clock.now().ms() + 1, ["scanner", "printer"])
    _ = a.put("/kiosk/report", faults.replace(`,"es":"working"`, ""))
    _ = b.put("/kiosk/report", faults.replace(`"printer":"broken"`, `"printer":"absent"`))
    expect scores(root) == ["a (3, 3, 0, 3)", "b (2, 2, 4, 4)"]
    expect fetch(root).jobs.map(row => row.fix) == [["scanner", "printer"], ["scanner"]]
    expect root.get("/jobs").json_at("jobs.1.restores") == `{"renew":["es"],"upload":["es"]}`
  })
}

test "a kiosk has one job for all of its faults, even if it has never reported" {
  with_server(() => {
    root = office_with_four_tasks()
    _ = install(root, "a", accessible: true, broken: ["scanner", "es"])
    _ = root.put("/kiosks/a/out-of-order", `{"reason":"Flooded"}`)
    _ = root.put("/kiosks/b", kiosk_setup("b", accessible: true))
    wait(121s)
    expect scores(root) == ["a (4, 8, 8, 8)", "b (0, 0, 0, 0)"]
    expect fetch(root).jobs.map(row => row.fix)
      == [["out_of_order", "connection", "scanner", "language:es"], ["connection"]]
  })
}

test "the work list refuses a bad limit, and names any other query name" {
  with_server(() => {
    tech = hire("tech1", "technician")
    for limit in ["0", "201", "many", ""] { expect tech.get("/jobs?limit={limit}").status() == 400 }
    expect tech.get("/jobs?limit=200").status() == 200
    for query in ["lobby=north", "limit=1&lobby"] {
      refused = tech.get("/jobs?{query}")
      expect refused.status() == 400 and refused.text_at("message").contains("lobby")
    }
  })
}
