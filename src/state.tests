// These tests break each rule in `State.rules` on purpose. The routes never do, so nothing else
// would notice if a rule were weakened or removed.
import json
import ./office { main_lobby, upload_in }
import ./samples { noon, parts_with, sample, upload }

fn held_by(holder: Str) -> Assignment { Assignment { holder, by: holder, until: noon() + 1h } }

// One lobby and one task, and kiosk "a" with a row in every table.
fn furnished() -> State {
  var state = State {}
  kiosk = sample("a")
  state.tasks.put("upload", Frozen.of(upload()))
  state.lobbies.put("main", json.try_decode<Lobby>(main_lobby) else panic("that's a lobby"))
  state.kiosks.put("a", kiosk.setup)
  state.reports.put("a", kiosk.report else panic("it has reported"))
  state.outages.put("a", Outage { reason: "Wet", since: noon() })
  state.windows.put(("a", "w"), Window { starts: noon(), ends: noon() + 1h })
  state.assignments.put("a", held_by("tom"))
  state
}

// A caller with no role stands for a kiosk.
fn broken_rule(role: Role?, make_edit: fn(edit State)) -> Text? {
  before = furnished()
  var after = copy before, tx = saved_state.fake_tx("someone", noon(), role: role?.rank else 0)
  make_edit(edit after)
  saved_state.run_rules(before, after, edit tx)
  tx.broken_rule.map(broken => "{broken.text()}")
}

test "only a manager describes the office" {
  rule = "only a manager describes the office"
  expect broken_rule(:manager, state => state.tasks.remove("upload")) is none
  expect broken_rule(:technician, state => state.tasks.remove("upload")) == rule
  expect broken_rule(
    :technician,
    state => _ = state.lobbies.update("main", lobby => lobby.hours = []),
  ) == rule
  expect broken_rule(
    :technician,
    state => _ = state.kiosks.update("a", setup => setup.accessible = false),
  ) == rule
}

test "only staff close or reopen a kiosk" {
  rule = "only staff close or reopen a kiosk"
  expect broken_rule(:technician, state => state.outages.remove("a")) is none
  expect broken_rule(none, state => state.outages.remove("a")) == rule
  expect broken_rule(none, state => state.windows.remove(("a", "w"))) == rule
}

test "not even an admin reports for a kiosk" {
  expect broken_rule(:admin, state => _ = state.reports.update("a", report => report.sequence += 1))
    == "only a kiosk reports its own condition"
}

test "a report isn't replaced by an older one, or freshened by a repeat" {
  sequence: Size = each(0, 1)
  broken = broken_rule(none, state => {
    state.reports.put("a", Report { sequence, heard: noon() + 1h, parts: parts_with([]) })
  })

  expect broken == "only a newer report replaces one that's saved"
}

test "only a manager discards a kiosk's report" {
  expect broken_rule(:manager, state => state.reports.remove("a")) is none
  expect broken_rule(each(some(Role.technician), none), state => state.reports.remove("a"))
    == "only a kiosk reports its own condition"
}

test "a kiosk can't lose its lobby" {
  rule = "every kiosk has a lobby, and so a desk"
  expect broken_rule(:manager, state => state.lobbies.remove("main")) == rule
  expect broken_rule(
    :manager,
    state => _ = state.kiosks.update("a", setup => setup.lobby = "annex"),
  ) == rule
}

test "a lobby isn't put in a zone that's only an offset" {
  broken = broken_rule(
    :manager,
    state => _ = state.lobbies.update("main", lobby => lobby.time_zone = "EST"),
  )
  expect broken == "a lobby is put in a place's zone, or UTC"
}

test "a task isn't put with a stray language, or with none that every step has" {
  task = json.decode<Task>(each(upload_in([[["en", "sp"]]]), upload_in([[["en"]], [["es"]]])))
  expect broken_rule(:manager, state => state.tasks.put("upload", Frozen.of(task)))
    == "a task is put with steps that fit its title"
}

test "a removed kiosk leaves no rows behind" {
  forgotten = each("reports", "outages", "windows")
  broken = broken_rule(:manager, state => {
    state.kiosks.remove("a")
    state.assignments.remove("a")
    if forgotten != "reports" { state.reports.remove("a") }
    if forgotten != "outages" { state.outages.remove("a") }
    if forgotten != "windows" { state.windows.remove(("a", "w")) }
  })

  expect broken == "a removed kiosk leaves no rows behind"
}

test "a job is taken only by a member of staff, for themselves, and from nobody" {
  rule = "a job is taken only for oneself, and from nobody"
  for (id, holder, expected) in [
    ("a", "someone", rule),
    ("b", "tom", rule),
    ("unknown", "someone", rule),
    ("b", "someone", "only staff take a job"),
  ] {
    broken = broken_rule(:admin, state => {
      state.kiosks.put("b", sample("b").setup)
      state.assignments.put(id, held_by(holder))
    })

    expect broken == expected
  }
}

test "an assignment ends when its kiosk is moved or removed" {
  is_moved = each(true, false)
  broken = broken_rule(:manager, state => {
    state.reports.remove("a")
    state.outages.remove("a")
    state.windows.remove(("a", "w"))
    state.lobbies.put("annex", state.lobbies.get("main") else panic("it's furnished"))
    if is_moved {
      _ = state.kiosks.update("a", setup => setup.lobby = "annex")
    } else {
      state.kiosks.remove("a")
    }
  })

  expect broken == "an assignment ends when its kiosk leaves the lobby"
}
