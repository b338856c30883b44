import tasks
import server/scenarios { TestClient, kill, move_clock, start, wait }
import ../hours { Weekday }
import ../office {
  book_for, book_from, hire, install, kiosk_setup, lobby_open_all_day, office_with_four_tasks,
  open_nonstop_office, report_body, send_report, signed_in, take_job, with_new_key, with_server,
}
import ../replies { holders, job_scores, repair_scores, unassigned, work_list_for }

with scenarios

data County { root: TestClient, n1: TestClient, n2: TestClient, s1: TestClient, e1: TestClient }

// North has lost both of its scanners, south has lost its printer, and east has nothing wrong.
fn County.new() -> County {
  root = office_with_four_tasks()
  for id in ["north", "south", "east"] {
    expect root.put("/lobbies/{id}", lobby_open_all_day(Weekday.all)).status() == 201
  }

  County {
    root,
    n1: install(root, "n1", true, ["scanner"], "north"),
    n2: install(root, "n2", true, ["scanner"], "north"),
    s1: install(root, "s1", true, ["printer"], "south"),
    e1: install(root, "e1", true, [], "east"),
  }
}

const county_jobs: List<Text> = ["n1 (2, 4, 4, 4)", "s1 (1, 2, 2, 2)", "n2 (0, 0, 0, 4)"]

test "a lobby's second broken scanner brings nothing back, so another lobby's job comes first" {
  with_server(() => {
    _ = County()
    tech = hire("tech1", "technician")
    expect job_scores(tech) == county_jobs
    expect tech.get("/jobs").json_at("jobs.2.restores") == `{}`
    expect tech.get("/jobs?limit=1").body
      == `{"total":3,"jobs":[{"lobby":"north","kiosk":"n1","fix":["scanner"],`
        + `"score":{"tasks":2,"services":4,"accessible_services":4,"kiosk_services":4},`
        + `"restores":{"renew":["en","es"],"upload":["en","es"]}}],"assigned":[]}`
    for at in 0..2 {
      expect tech.get("/lobbies/north/repairs").json_at("repairs.{at}.score")
        == `{"tasks":2,"services":4,"accessible_services":4,"kiosk_services":4}`
    }
  })
}

test "a job at a kiosk that isn't accessible leaves the accessible services to another" {
  with_server(() => {
    root = office_with_four_tasks()
    (a, b) = (install(root, "a"), install(root, "b", accessible: true))
    faults = report_body(Clock.now().ms() + 1, ["scanner", "printer"])
    _ = a.put("/kiosk/report", faults.replace(`,"es":"working"`, ""))
    _ = b.put("/kiosk/report", faults.replace(`"printer":"broken"`, `"printer":"absent"`))
    expect job_scores(root) == ["a (3, 3, 0, 3)", "b (2, 2, 4, 4)"]
    expect work_list_for(root).jobs.map(row => row.fix) == [["scanner", "printer"], ["scanner"]]
    expect root.get("/jobs").json_at("jobs.1.restores") == `{"renew":["es"],"upload":["es"]}`
  })
}

test "a kiosk has one job for all of its faults, even if it has never reported" {
  with_server(() => {
    root = office_with_four_tasks()
    _ = install(root, "a", accessible: true, broken: ["scanner", "es"])
    _ = root.put("/kiosks/a/out-of-order", `{"reason":"Flooded"}`)
    _ = root.put("/kiosks/b", kiosk_setup("b", accessible: true))
    wait(121s)
    expect job_scores(root) == ["a (4, 8, 8, 8)", "b (0, 0, 0, 0)"]
    expect work_list_for(root).jobs.map(row => row.fix)
      == [["out_of_order", "connection", "scanner", "language:es"], ["connection"]]
  })
}

test "of two repairs that bring back as much, the one at a kiosk that's due comes second" {
  with_server(() => {
    root = office_with_four_tasks()
    (_, b) = (install(root, "a", broken: ["scanner"]), install(root, "b", broken: ["scanner"]))
    booked = book_from(root, "a", Clock.now(), 144h)
    expect job_scores(root) == ["b (2, 4, 0, 4)", "a (0, 0, 0, 4)"]
    expect repair_scores(root) == ["b [scanner] (2, 4, 0, 4)", "a [scanner] (2, 4, 0, 4)"]

    send_report(b, broken: ["scanner", "audio"])
    expect job_scores(root) == ["b (2, 4, 0, 4)", "a (0, 0, 0, 4)"]
    expect root.delete("/kiosks/a/maintenance/{booked.text_at("id")}").status() == 204
    expect job_scores(root) == ["a (2, 4, 0, 4)", "b (0, 0, 0, 4)"]
  })
}

test "a due kiosk's job follows an equal one in another lobby, and leads one that scores less" {
  with_server(() => {
    root = office_with_four_tasks()
    for (id, part) in [("a", "scanner"), ("b", "scanner"), ("c", "printer")] {
      expect root.put("/lobbies/{id}", lobby_open_all_day(Weekday.all)).status() == 201
      _ = install(root, id, broken: [part], lobby: id)
    }

    expect book_from(root, "a", Clock.now() + 5m).status() == 201
    expect job_scores(root) == ["b (2, 4, 0, 4)", "a (2, 4, 0, 4)", "c (1, 2, 0, 2)"]
  })
}

test "the work list refuses a bad limit, and names any other query name" {
  with_server(() => {
    tech = hire("tech1", "technician")
    for limit in ["0", "201", "many", ""] { expect tech.get("/jobs?limit={limit}").status() == 400 }
    expect tech.get("/jobs?limit=200").status() == 200
    for query in ["lobby=north", "limit=1&lobby"] {
      refused = tech.get("/jobs?{query}")
      expect refused.status() == 400 and refused.text_at("message").contains("lobby")
    }
  })
}

test "a job that's taken counts as done, until its holder or a manager releases it" {
  with_server(() => {
    county = County()
    (tech1, tech2) = (hire("tech1", "technician"), hire("tech2", "technician"))
    mia = hire("mia", "manager")
    repairs = mia.get("/lobbies/north/repairs").body
    taken = tech1.put("/kiosks/n2/assignment", `{"until":"2027-03-01T11:00:00+01:00"}`)
    expect taken.status() == 201
    expect taken.body
      == `{"lobby":"north","kiosk":"n2","fix":["scanner"],"by":"tech1",`
        + `"until":"2027-03-01T10:00:00.000Z"}`
    expect job_scores(tech2) == ["s1 (1, 2, 2, 2)", "n1 (0, 0, 0, 4)"]
      and work_list_for(tech2).total == 2
    expect tech2.get("/jobs").json_at("assigned") == "[{taken.body}]"
    for kiosk in [county.n1, county.n2] {
      menu = kiosk.get("/kiosk/menu?language=en")
      expect menu.text_at("elsewhere.1.id") == "upload"
      expect menu.text_at("elsewhere.1.go_to.name") == "Help desk"
    }

    expect mia.get("/lobbies/north/repairs").body == repairs

    for other in [tech2, mia, county.root] {
      refused = take_job(other, "n2", 3h)
      expect refused.status() == 409 and refused.text_at("error") == "already_assigned"
      expect refused.text_at("by") == "tech1" and refused.text_at("until") == taken.text_at("until")
    }

    expect tech2.delete("/kiosks/n2/assignment").status() == 403
    extended = take_job(tech1, "n2", 2h)
    expect extended.status() == 200 and extended.is_time_near("until", 2h)
    expect tech2.get("/jobs").json_at("assigned") == "[{extended.body}]"

    releaser = [mia, tech1, county.root][each(0..3)]
    expect releaser.delete("/kiosks/n2/assignment").status() == 204
    expect job_scores(tech2) == county_jobs and holders(tech2).is_empty()
    expect releaser.delete("/kiosks/n2/assignment").status() == 404
  })
}

test "an assignment stays while maintenance excuses its kiosk's silence" {
  with_server(() => {
    root = office_with_four_tasks()
    (tech1, tech2) = (hire("tech1", "technician"), hire("tech2", "technician"))
    _ = install(root, "a")
    wait(121s)
    expect job_scores(root) == ["a (4, 8, 0, 8)"]
      and work_list_for(root).jobs[0].fix == ["connection"]
    expect take_job(tech1, "a").status() == 201
    window = book_for(tech1, "a", 1h).text_at("id")
    expect holders(root) == ["a tech1 []"]
    expect take_job(tech1, "a").status() == 200
    expect take_job(tech2, "a").text_at("error") == "already_assigned"

    expect tech1.delete("/kiosks/a/maintenance/{window}").status() == 204
    expect holders(root) == ["a tech1 [connection]"]
  })
}

test "nobody holds more than ten jobs, or takes a kiosk that has none" {
  with_server(() => {
    (root, tech1) = (office_with_four_tasks(), hire("tech1", "technician"))
    for number in 1..=11 {
      _ = install(root, "k{number}", accessible: true, broken: ["printer"])
    }

    _ = install(root, "k12", accessible: true)
    for number in 1..=10 { expect take_job(tech1, "k{number}").status() == 201 }
    for (id, code) in [("k11", "too_many_jobs"), ("k12", "nothing_to_fix")] {
      refused = take_job(tech1, id)
      expect refused.status() == 409 and refused.text_at("error") == code
    }

    expect holders(root).size == 10
    expect take_job(root, "k11", 10s).status() == 201
    expect take_job(tech1, "k1", 10s).status() == 200
    wait(10s)
    expect take_job(tech1, "k11").status() == 201
  })
}

test "an assignment with nothing to fix still counts toward its holder's ten" {
  with_server(() => {
    (root, tech1) = (office_with_four_tasks(), hire("tech1", "technician"))
    expect root.put("/kiosks/n", kiosk_setup("n")).status() == 201
    for number in 1..=10 { _ = install(root, "k{number}", broken: ["printer"]) }
    expect take_job(tech1, "n").status() == 201
    for number in 1..=9 { expect take_job(tech1, "k{number}").status() == 201 }

    expect book_for(tech1, "n", 1h).status() == 201
    expect holders(root).has("n tech1 []")
    refused = take_job(tech1, "k10")
    expect refused.status() == 409 and refused.text_at("error") == "too_many_jobs"
  })
}

test "a job is taken for up to 8 hours, at a kiosk that exists, and not by a kiosk" {
  with_server(() => {
    County { root, n1, .. } = County()
    for length in [-1m, 0s, 8h + 1s, 9h] {
      for id in ["n1", "unknown"] { expect take_job(root, id, length).status() == 400 }
    }

    for body in [`{}`, `{"until":"soon"}`, `{"until":"9999-12-31T23:59:59-23:00"}`] {
      expect root.put("/kiosks/n1/assignment", body).status() == 400
    }

    expect take_job(root, "unknown").status() == 404
    expect root.delete("/kiosks/unknown/assignment").status() == 404
    expect n1.get("/jobs").status() == 401 and take_job(n1, "n1").status() == 401
    expect take_job(root, "n1", 8h).status() == 201
    expect n1.delete("/kiosks/n1/assignment").status() == 401
  })
}

test "when three technicians race for a job, one gets it and the others are told who" {
  with_server(() => {
    root = County().root
    staff = List.filled_by(3, at => hire("tech{at}", "technician"))
    replies = simulate(only: [], () => tasks.map_index(3, at => take_job(staff[at], "n1")))
    expect replies.map(reply => reply.status()).sorted() == [201, 409, 409]
    for reply in replies {
      expect holders(root) == ["n1 {reply.text_at("by")} [scanner]"]
    }
  })
}

test "an assignment ends once there's nothing to fix, and the next fault is a new job" {
  with_server(() => {
    County { root, s1, .. } = County()
    (tech1, tech2) = (hire("tech1", "technician"), hire("tech2", "technician"))
    expect take_job(tech1, "s1").status() == 201
    expect tech1.put("/kiosks/s1/out-of-order", `{"reason":"Open"}`).status() == 204
    send_report(s1)
    expect holders(root) == ["s1 tech1 [out_of_order]"]
    expect tech1.delete("/kiosks/s1/out-of-order").status() == 204
    expect holders(root).is_empty() and not unassigned(root).has("s1")

    send_report(s1, broken: ["printer"])
    expect holders(root).is_empty() and unassigned(root).has("s1")
    expect take_job(tech2, "s1").status() == 201
    send_report(s1)
    expect holders(root).is_empty() and not unassigned(root).has("s1")
  })
}

test "a broken pack that's then left out has no job or repair, though its tasks are still lost" {
  with_server(() => {
    (root, tech1) = (office_with_four_tasks(), hire("tech1", "technician"))
    a = install(root, "a", broken: ["es"])
    expect take_job(tech1, "a").status() == 201
    english_only = report_body(Clock.now().ms() + 1).replace(`,"es":"working"`, "")
    expect a.put("/kiosk/report", english_only).status() == 204

    expect work_list_for(root) == WorkList {} and repair_scores(root).is_empty()
    menu = a.get("/kiosk/menu?language=es")
    for at in 0..4 { expect menu.text_at("elsewhere.{at}.go_to.type") == "desk" }
  })
}

test "an assignment outlasts other faults, a refused report, and a reopening that leaves a fault" {
  with_server(() => {
    County { root, s1, .. } = County()
    expect take_job(root, "s1").status() == 201
    send_report(s1, broken: ["es"])
    expect s1.put("/kiosk/report", report_body(1)).status() == 409
    _ = root.put("/kiosks/s1/out-of-order", `{"reason":"Open"}`)
    _ = root.delete("/kiosks/s1/out-of-order")
    expect holders(root) == ["s1 root [language:es]"]
  })
}

test "reopening a silent kiosk ends its assignment only if maintenance excuses the silence" {
  with_server(() => {
    (root, is_booked) = (office_with_four_tasks(), each(false, true))
    _ = install(root, "a")
    _ = root.put("/kiosks/a/out-of-order", `{"reason":"Open"}`)
    expect take_job(root, "a").status() == 201
    if is_booked { expect book_for(root, "a", 1h).status() == 201 }
    wait(121s)
    expect root.delete("/kiosks/a/out-of-order").status() == 204
    expect holders(root).is_empty() == is_booked
  })
}

test "an assignment outlasts a restart, a key and a name, but not a move, its holder or its time" {
  with_server(() => {
    root = County().root
    (tech1, tech2) = (hire("tech1", "technician"), hire("tech2", "technician"))
    for (staff, id) in [(tech1, "n1"), (tech1, "n2"), (tech2, "s1")] {
      expect take_job(staff, id).status() == 201
    }

    kill()
    start([])
    _ = with_new_key(root, "n1")
    expect root.put("/kiosks/n2", kiosk_setup("renamed", true, "north")).status() == 200
    expect holders(root) == ["n1 tech1 [connection]", "n2 tech1 [scanner]", "s1 tech2 [printer]"]

    for lobby in ["east", "north"] {
      expect root.put("/kiosks/n2", kiosk_setup("n2", true, lobby)).status() == 200
      expect holders(root) == ["n1 tech1 [connection]", "s1 tech2 [printer]"]
    }

    expect root.delete("/staff/{root.get("/staff").text_at("staff.1.id")}").status() == 204
    expect holders(root) == ["s1 tech2 [printer]"]
    expect take_job(root, "n1").status() == 201
    start(["ADMIN_NAME=root2", "ADMIN_PASSWORD=root2 password"])
    expect holders(signed_in("root2")) == ["s1 tech2 [printer]"]

    wait(work_list_for(tech2).assigned[0].until - Clock.now() - 1s)
    expect holders(tech2).size == 1 and not unassigned(tech2).has("s1")
    wait(1s)
    expect holders(tech2).is_empty() and unassigned(tech2).has("s1")
    expect tech2.delete("/kiosks/s1/assignment").status() == 404
  })
}

test "a new kiosk doesn't inherit the assignment of one that had its id" {
  with_server(() => {
    root = County().root
    expect take_job(root, "s1").status() == 201
    expect root.delete("/kiosks/s1").status() == 204
    _ = install(root, "s1", true, ["printer"], "south")
    expect holders(root).is_empty() and job_scores(root) == county_jobs
  })
}

test "an assignment whose time ran out doesn't come back when the clock is set back" {
  with_server(() => {
    root = County().root
    expect take_job(root, "s1").status() == 201
    wait(61m)
    move_clock(-30m)
    expect holders(root).is_empty()
  })
}

test "someone who takes a job just as they're removed doesn't keep it" {
  with_server(() => {
    (root, tech1) = (County().root, hire("tech1", "technician"))
    id = root.get("/staff").text_at("staff.1.id")
    statuses = simulate(only: [], () => tasks.map_index(2, at => {
      (if at == 0 { root.delete("/staff/{id}") } else { take_job(tech1, "n1") }).status()
    }))

    expect statuses == [204, 201] or statuses == [204, 401]
    expect holders(root).is_empty()
  })
}

test "whatever fails as an admin is replaced, their job goes just when they do" {
  with_server(() => {
    (root, tech1) = (open_nonstop_office(), hire("tech1", "technician"))
    _ = root.put("/kiosks/a", kiosk_setup("a"))
    expect take_job(root, "a", 8h).status() == 201
    simulate(() => start(["ADMIN_NAME=root2", "ADMIN_PASSWORD=root2 password"]))
    expect holders(tech1).is_empty() == (root.get("/jobs").status() == 401)
  })
}
