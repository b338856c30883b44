// The stored data, and how to read it.
part state_rules

import server/api_keys
import server/saved_state { Tx }
import server/store
import ./assignment { Assignment }
import ./cover { Findings }
import ./faults { broken_parts }
import ./floor { Floor }
import ./hours { is_place_or_utc }
import ./kiosk { Kiosk, Outage, Setup, Window }
import ./lobby { Lobby }
import ./promises { has_a_fault, is_as_saved, is_broken, is_cut_off, is_fault, is_floor_of }
import ./report { Report }
import ./roles { Role }
import ./task { Catalog, Task }

pub data KioskIndexes { lobby: store.Index<Text> }

pub KioskIndexes is store.Indexes<Text, Setup> {
  fn add_keys(edit self, _id: Text, setup: Setup) { @lobby.add(setup.lobby) }
}

pub data AssignmentIndexes { holder: store.Index<Text>, ends: store.Due }

pub AssignmentIndexes is store.Indexes<Text, Assignment> {
  fn add_keys(edit self, _id: Text, assignment: Assignment) {
    @holder.add(assignment.holder)
    @ends.add(assignment.until)
  }
}

pub type State {
  pub tasks: store.Table<Text, Frozen<Task>> = store.Table(),
  pub lobbies: store.Table<Text, Lobby> = store.Table(),
  pub kiosks: store.Table<Text, Setup, store.InMemory, KioskIndexes> = store.Table(),
  pub reports: store.Table<Text, Report> = store.Table(),          // by kiosk
  pub outages: store.Table<Text, Outage> = store.Table(),          // by kiosk
  pub windows: store.Table<(Text, Text), Window> = store.Table(),  // by kiosk and id

  // By kiosk. Read one with `assignment`, since its time may be up.
  pub assignments: store.Table<Text, Assignment, store.InMemory, AssignmentIndexes> = store.Table(),
}

pub State is store.Tables

pub fn State.kiosk_count(self, lobby: Str) -> Int { @kiosks.count_by(it => it.lobby, lobby) }

pub fn State.kiosk(self, id: Str) -> Kiosk? {
  claim (result is none) == (@kiosks.row(id) is none)
  claim if result is some(kiosk) { kiosk.id == id and is_as_saved(kiosk, self) }

  Kiosk {
    id,
    setup: try @kiosks.get(id),
    report: @reports.get(id),
    outage: @outages.get(id),
    windows: @windows.all().under(id).values(),
  }
}

pub fn State.lobby_of(self, kiosk: Kiosk) -> Lobby {
  @lobbies.get(kiosk.setup.lobby) else panic("every kiosk has a lobby")
}

fn State.kiosk_ids(self, lobby_id: Str) -> List<Text> {
  claim every id in result { @kiosks.row(id) is some(setup) and setup.lobby == lobby_id }
  claim every id: Text {
    if @kiosks.row(id) is some(setup) and setup.lobby == lobby_id { result.has(id) }
  }

  claim every later, id in result {
    every at in 0..later { result[at] < id }
  }

  @kiosks.all_with_key(it => it.lobby, lobby_id).keys()
}

// They're in the order of their ids.
pub fn State.catalog(self) -> Catalog {
  claim every id: Text { identical(result.get(id), @tasks.row(id)) }

  @tasks.all().to_map()
}

pub fn State.floor(self, lobby_id: Str, now: Moment) -> Floor? {
  claim (result is none) == (@lobbies.row(lobby_id) is none)
  claim if result is some(floor) { is_floor_of(floor, self, lobby_id, now) }
  claim if result is some(floor) {
    every at in 1..floor.kiosks.size { floor.kiosks[at - 1].id < floor.kiosks[at].id }
  }

  claim if result is some(floor) {
    every kiosk in floor.kiosks { identical(@kiosk(kiosk.id), some(kiosk)) }
  }

  var findings = Findings {}
  @floor_with(lobby_id, now, @catalog(), edit findings)
}

// For reading many lobbies. Its kiosks are in the order of their ids.
pub fn State.floor_with(
  self,
  lobby_id: Str,
  now: Moment,
  take tasks: Catalog,
  edit findings: Findings,
) -> Floor? {
  proved require every id: Text { identical(tasks.get(id), @tasks.row(id)) }
  proved require findings.hold_for(tasks)
  claim findings.hold_for(old tasks)
  claim if result is some(floor) { identical(floor.tasks, old tasks) }
  claim (result is none) == (@lobbies.row(lobby_id) is none)
  claim if result is some(floor) { is_floor_of(floor, self, lobby_id, now) }
  claim if result is some(floor) {
    every at in 1..floor.kiosks.size { floor.kiosks[at - 1].id < floor.kiosks[at].id }
  }

  claim if result is some(floor) {
    every kiosk in floor.kiosks { identical(@kiosk(kiosk.id), some(kiosk)) }
  }

  lobby = try @lobbies.get(lobby_id)
  kiosks = @kiosk_ids(lobby_id).map(id => @kiosk(id) else panic("the index lists only kiosks"))
  Floor(kiosks, tasks, now, lobby.is_open(now), edit findings)
}

pub fn State.floor_of(self, kiosk: Kiosk, now: Moment) -> Floor {
  @floor(kiosk.setup.lobby, now) else panic("every kiosk has a lobby")
}

pub fn State.assignment(self, kiosk_id: Str, now: Moment) -> Assignment? {
  saved = try @assignments.get(kiosk_id)
  if saved.is_current(now) { saved } else { none }
}

pub fn State.job_count(self, holder: Str, now: Moment) -> Int {
  @assignments.all_with_key(it => it.holder, holder).values().count(held => held.is_current(now))
}

// Ends the kiosk's assignment if there's nothing left to fix. Every report calls this, so the rest
// of the lobby is read only for a kiosk that's silent.
pub fn State.finish_job(edit self, id: Str, now: Moment) {
  claim identical(self, State { ..old self, assignments: @assignments })
  claim @assignments.differs_only_at(old @assignments, id)
  claim @assignments.row(id) is none or @assignments.row(id) == (old @assignments).row(id)
  claim if (old self).kiosk(id) is some(kiosk)
      and (old self).floor(kiosk.setup.lobby, now) is some(floor) {
    @assignments.has(id) == ((old @assignments).has(id) and has_a_fault(kiosk, floor))
  }

  if not @assignments.has(id) { return }
  kiosk = @kiosk(id) else panic("an assignment goes with its kiosk")
  broken = broken_parts(kiosk)

  // These name the fault for each way of returning early.
  prove broken.is_empty() or is_broken(kiosk, broken[0])
  prove if @floor(kiosk.setup.lobby, now) is some(floor) {
    (kiosk.outage is none or is_fault("out_of_order", kiosk, floor))
      and (not is_cut_off(floor, kiosk) or is_fault("connection", kiosk, floor))
  }

  if kiosk.outage is not none or not broken.is_empty() { return }
  if kiosk.is_silent(now) and not @floor_of(kiosk, now).has_maintenance_on(kiosk) { return }
  @assignments.remove(id)
}

pub const database = saved_state.Database<State>.new()
