import ./kiosk { Outage, Window }
import ./samples { floor_with, noon, sample, task_needing }
import ./task { Catalog }

fn ranked(kiosks: [Kiosk], needs: [List<Device>]) -> List<Repair> {
  var tasks = Catalog()
  for at, devices in needs { tasks["t{at}"] = Frozen.of(task_needing(devices)) }
  rank(floor_with(kiosks, tasks), 100).repairs
}

// Each repair, and the number of tasks that it brings back.
fn summary(repairs: [Repair]) -> List<Text> {
  repairs.map(repair => "{repair.kiosk} {repair.fix.join("+")} {repair.score.tasks}")
}

test "a lobby in good order needs no repairs" {
  expect ranked([sample("a")], [[:scanner]]).is_empty()
}

test "a task that the lobby has lost outranks two that another kiosk still offers" {
  kiosks = [sample("a", broken: ["scanner", "printer"]), sample("b", broken: ["printer"])]
  repairs = ranked(kiosks, [[:scanner], [:scanner], [:printer]])
  expect summary(repairs) == ["a printer 1", "b printer 1", "a scanner 0"]
  expect json.encode(repairs[0].restores) == `{"t2":["en","es"]}`
  expect repairs[2].score == Score { kiosk_services: 4 }
}

test "of two repairs that give the lobby nothing, the one that gives its own kiosk more is first" {
  kiosks = [sample("a", broken: ["scanner", "printer"]), sample("b")]
  expect summary(ranked(kiosks, [[:scanner], [:printer], [:printer]]))
    == ["a printer 0", "a scanner 0"]
}

test "parts that are only useful together are ranked together" {
  repairs = ranked([sample("a", broken: ["scanner", "printer"])], [[:scanner, :printer]])
  expect summary(repairs) == ["a scanner+printer 1", "a scanner 0", "a printer 0"]
}

test "a language pack brings back the tasks in its language" {
  repairs = ranked([sample("a", broken: ["es"])], [[], [:scanner]])
  expect summary(repairs) == ["a language:es 2"] and repairs[0].score.services == 2
}

test "the accessible kiosk's audio counts even if no task needs it" {
  kiosks = [sample("a", accessible: false, broken: ["audio"]), sample("b", broken: ["audio"])]
  expect summary(ranked(kiosks, [[]])) == ["b audio 0", "a audio 0"]
}

test "the accessible kiosk's audio is ranked together with the other part that it needs" {
  kiosks = [
    sample("a", accessible: false, broken: ["scanner"]),
    sample("b", accessible: false),
    sample("c", broken: ["scanner", "audio"]),
  ]
  repairs = ranked(kiosks, [[:scanner]])
  expect summary(repairs) == ["c scanner+audio 0", "a scanner 0", "c scanner 0", "c audio 0"]
  expect repairs[0].score == Score { accessible_services: 2, kiosk_services: 2 }
}

test "a kiosk that's down is judged by its last report, if it has one" {
  down = Kiosk {
    ..sample("b", broken: ["scanner"]),
    outage: Outage { reason: "Wet", since: noon() },
  }

  expect summary(ranked([Kiosk { ..sample("a"), report: none }, down], [[], [:scanner]]))
    == ["b out_of_order+scanner 2", "b out_of_order 1", "a connection 0"]
}

test "a repair isn't credited with what comes back when maintenance ends" {
  windows = [Window { starts: noon(), ends: noon() + 1h }]
  kiosk = sample("a", accessible: false, broken: ["scanner"], windows: windows)
  expect summary(ranked([kiosk], [[], [:scanner]])) == ["a scanner 1"]
}
