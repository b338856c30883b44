// Compares the work list with the plain model, in thousands of small counties.
import random
import ./hours { Weekday }
import ./lobby { Lobby }
import ./model { World, jobs_in, some_county }
import ./office { lobby_open_all_day }
import ./samples { noon }

// Their ids, in order.
fn some_assigned(county: [World], seed: Int) -> List<Text> {
  var rng = random.new(seed + 2)
  county
    .flat_map(world => world.kiosks.map(kiosk => kiosk.id))
    .sorted()
    .filter(_ => rng.below(4) == 0)
}

// Each kiosk that isn't `assigned` has an assignment whose time has just run out.
fn saved(county: [World], assigned: [Text]) -> State {
  var state = State {}
  for id, task in county[0].tasks { state.tasks.put(id, task) }
  for world in county {
    days: List<Weekday> = if world.is_open { [:monday] } else { [] }
    state.lobbies.put(world.kiosks[0].setup.lobby, json.decode<Lobby>(lobby_open_all_day(days)))
    for kiosk in world.kiosks {
      state.kiosks.put(kiosk.id, kiosk.setup)
      if kiosk.report is some(report) { state.reports.put(kiosk.id, report) }
      if kiosk.outage is some(outage) { state.outages.put(kiosk.id, outage) }
      until = if assigned.has(kiosk.id) { noon() + 1ms } else { noon() }
      state.assignments.put(kiosk.id, Assignment { holder: "m1", by: "tom", until })
      for at, window in kiosk.windows { state.windows.put((kiosk.id, "w{at}"), window) }
    }
  }

  state
}

test "each row is the best of the county's jobs that remain, and a limit only cuts off the end" {
  set_time_limit(2m)
  for seed in 0..1_000 {
    county = some_county(seed)
    assigned = some_assigned(county, seed)
    (state, expected) = (saved(county, assigned), jobs_in(county, assigned))
    for limit in [1, 3, 200] {
      list = WorkList(state, noon(), limit)
      expect list.total == expected.size and list.jobs == expected.first_items(limit)
      expect list.assigned.map(row => row.kiosk) == assigned
    }
  }
}

test "a county with no lobbies has no jobs" { expect WorkList(State {}, noon(), 50) == WorkList {} }
