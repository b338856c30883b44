import json
import tasks
import server/scenarios { TestClient, wait }
import ../hours { Weekday }
import ../main { with_server }
import ../office {
  book_for, hire, install, kiosk_setup, lobby_open_all_day, open_nonstop_office, report_body,
  send_report, take_job, task_needing,
}
import ../repairs { Score }

with scenarios

fn office_with_four_tasks() -> TestClient {
  root = open_nonstop_office()
  expect root.put("/tasks/renew", task_needing(["scanner"])).status() == 201
  root
}

data County { root: TestClient, n1: TestClient, n2: TestClient, s1: TestClient, e1: TestClient }

// North has lost both of its scanners, south has lost its printer, and east has nothing wrong.
fn County.new() -> County {
  root = office_with_four_tasks()
  for id in ["north", "south", "east"] {
    expect root.put("/lobbies/{id}", lobby_open_all_day(Weekday.all)).status() == 201
  }

  County {
    root,
    n1: install(root, "n1", true, ["scanner"], "north"),
    n2: install(root, "n2", true, ["scanner"], "north"),
    s1: install(root, "s1", true, ["printer"], "south"),
    e1: install(root, "e1", true, [], "east"),
  }
}

const county_jobs: List<Text> = ["n1 (2, 4, 4, 4)", "s1 (1, 2, 2, 2)", "n2 (0, 0, 0, 4)"]

fn fetch(staff: TestClient) -> WorkList { json.decode<WorkList>(staff.get("/jobs").body) }

// Each job's kiosk and score.
fn scores(staff: TestClient) -> List<Text> {
  fetch(staff).jobs.map(row => {
    Score { tasks, services, accessible_services, kiosk_services } = row.score
    "{row.kiosk} {(tasks, services, accessible_services, kiosk_services)}"
  })
}

test "a lobby's second broken scanner brings nothing back, so another lobby's job comes first" {
  with_server(() => {
    _ = County()
    tech = hire("tech1", "technician")
    expect scores(tech) == county_jobs
    expect tech.get("/jobs").json_at("jobs.2.restores") == `{}`
    expect tech.get("/jobs?limit=1").body
      == `{"total":3,"jobs":[{"lobby":"north","kiosk":"n1","fix":["scanner"],`
        + `"score":{"tasks":2,"services":4,"accessible_services":4,"kiosk_services":4},`
        + `"restores":{"renew":["en","es"],"upload":["en","es"]}}],"assigned":[]}`
    for at in 0..2 {
      expect tech.get("/lobbies/north/repairs").json_at("repairs.{at}.score")
        == `{"tasks":2,"services":4,"accessible_services":4,"kiosk_services":4}`
    }
  })
}

test "a job at a kiosk that isn't accessible leaves the accessible services to another" {
  with_server(() => {
    root = office_with_four_tasks()
    (a, b) = (install(root, "a"), install(root, "b", accessible: true))
    faults = report_body(Clock.now().ms() + 1, ["scanner", "printer"])
    _ = a.put("/kiosk/report", faults.replace(`,"es":"working"`, ""))
    _ = b.put("/kiosk/report", faults.replace(`"printer":"broken"`, `"printer":"absent"`))
    expect scores(root) == ["a (3, 3, 0, 3)", "b (2, 2, 4, 4)"]
    expect fetch(root).jobs.map(row => row.fix) == [["scanner", "printer"], ["scanner"]]
    expect root.get("/jobs").json_at("jobs.1.restores") == `{"renew":["es"],"upload":["es"]}`
  })
}

test "a kiosk has one job for all of its faults, even if it has never reported" {
  with_server(() => {
    root = office_with_four_tasks()
    _ = install(root, "a", accessible: true, broken: ["scanner", "es"])
    _ = root.put("/kiosks/a/out-of-order", `{"reason":"Flooded"}`)
    _ = root.put("/kiosks/b", kiosk_setup("b", accessible: true))
    wait(121s)
    expect scores(root) == ["a (4, 8, 8, 8)", "b (0, 0, 0, 0)"]
    expect fetch(root).jobs.map(row => row.fix)
      == [["out_of_order", "connection", "scanner", "language:es"], ["connection"]]
  })
}

test "the work list refuses a bad limit, and names any other query name" {
  with_server(() => {
    tech = hire("tech1", "technician")
    for limit in ["0", "201", "many", ""] { expect tech.get("/jobs?limit={limit}").status() == 400 }
    expect tech.get("/jobs?limit=200").status() == 200
    for query in ["lobby=north", "limit=1&lobby"] {
      refused = tech.get("/jobs?{query}")
      expect refused.status() == 400 and refused.text_at("message").contains("lobby")
    }
  })
}

// Each assignment's kiosk, holder and fix.
fn holders(staff: TestClient) -> List<Text> {
  fetch(staff).assigned.map(row => "{row.kiosk} {row.by} [{row.fix.join(" ")}]")
}

test "a job that's taken counts as done, until its holder or a manager releases it" {
  with_server(() => {
    county = County()
    (tech1, tech2) = (hire("tech1", "technician"), hire("tech2", "technician"))
    mia = hire("mia", "manager")
    repairs = mia.get("/lobbies/north/repairs").body
    taken = tech1.put("/kiosks/n2/assignment", `{"until":"2027-03-01T11:00:00+01:00"}`)
    expect taken.status() == 201
    expect taken.body
      == `{"lobby":"north","kiosk":"n2","fix":["scanner"],"by":"tech1",`
        + `"until":"2027-03-01T10:00:00.000Z"}`
    expect scores(tech2) == ["s1 (1, 2, 2, 2)", "n1 (0, 0, 0, 4)"] and fetch(tech2).total == 2
    expect tech2.get("/jobs").json_at("assigned") == "[{taken.body}]"
    for kiosk in [county.n1, county.n2] {
      menu = kiosk.get("/kiosk/menu?language=en")
      expect menu.text_at("elsewhere.1.id") == "upload"
      expect menu.text_at("elsewhere.1.go_to.name") == "Help desk"
    }

    expect mia.get("/lobbies/north/repairs").body == repairs

    for other in [tech2, mia, county.root] {
      refused = take_job(other, "n2", 3h)
      expect refused.status() == 409 and refused.text_at("error") == "already_assigned"
      expect refused.text_at("by") == "tech1" and refused.text_at("until") == taken.text_at("until")
    }

    expect tech2.delete("/kiosks/n2/assignment").status() == 403
    extended = take_job(tech1, "n2", 2h)
    expect extended.status() == 200 and extended.is_time_near("until", 2h)
    expect tech2.get("/jobs").json_at("assigned") == "[{extended.body}]"

    releaser = [mia, tech1, county.root][each(0..3)]
    expect releaser.delete("/kiosks/n2/assignment").status() == 204
    expect scores(tech2) == county_jobs and holders(tech2).is_empty()
    expect releaser.delete("/kiosks/n2/assignment").status() == 404
  })
}

test "an assignment stays while maintenance excuses its kiosk's silence" {
  with_server(() => {
    root = office_with_four_tasks()
    (tech1, tech2) = (hire("tech1", "technician"), hire("tech2", "technician"))
    _ = install(root, "a")
    wait(121s)
    expect scores(root) == ["a (4, 8, 0, 8)"] and fetch(root).jobs[0].fix == ["connection"]
    expect take_job(tech1, "a").status() == 201
    window = book_for(tech1, "a", 1h).text_at("id")
    expect holders(root) == ["a tech1 []"]
    expect take_job(tech1, "a").status() == 200
    expect take_job(tech2, "a").text_at("error") == "already_assigned"

    expect tech1.delete("/kiosks/a/maintenance/{window}").status() == 204
    expect holders(root) == ["a tech1 [connection]"]
  })
}

test "nobody holds more than ten jobs, or takes a kiosk that has none" {
  with_server(() => {
    (root, tech1) = (office_with_four_tasks(), hire("tech1", "technician"))
    for number in 1..=11 {
      _ = install(root, "k{number}", accessible: true, broken: ["printer"])
    }

    _ = install(root, "k12", accessible: true)
    for number in 1..=10 { expect take_job(tech1, "k{number}").status() == 201 }
    for (id, code) in [("k11", "too_many_jobs"), ("k12", "nothing_to_fix")] {
      refused = take_job(tech1, id)
      expect refused.status() == 409 and refused.text_at("error") == code
    }

    expect holders(root).size == 10
    expect take_job(root, "k11", 10s).status() == 201
    expect take_job(tech1, "k1", 10s).status() == 200
    wait(10s)
    expect take_job(tech1, "k11").status() == 201
  })
}

test "a job is taken for up to 8 hours, at a kiosk that exists, and not by a kiosk" {
  with_server(() => {
    County { root, n1, .. } = County()
    for length in [-1m, 0s, 8h + 1s, 9h] {
      for id in ["n1", "unknown"] { expect take_job(root, id, length).status() == 400 }
    }

    for body in [`{}`, `{"until":"soon"}`, `{"until":"9999-12-31T23:59:59-23:00"}`] {
      expect root.put("/kiosks/n1/assignment", body).status() == 400
    }

    expect take_job(root, "unknown").status() == 404
    expect root.delete("/kiosks/unknown/assignment").status() == 404
    expect n1.get("/jobs").status() == 401 and take_job(n1, "n1").status() == 401
    expect take_job(root, "n1", 8h).status() == 201
    expect n1.delete("/kiosks/n1/assignment").status() == 401
  })
}

test "when three technicians race for a job, one gets it and the others are told who" {
  with_server(() => {
    root = County().root
    staff = List.filled_by(3, at => hire("tech{at}", "technician"))
    replies = simulate(only: [], () => tasks.map_index(3, at => take_job(staff[at], "n1")))
    expect replies.map(reply => reply.status()).sorted() == [201, 409, 409]
    for reply in replies {
      expect holders(root) == ["n1 {reply.text_at("by")} [scanner]"]
    }
  })
}
