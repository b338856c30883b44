// The stored data, and the rules that every change to it has to pass.
import server/api_keys
import server/saved_state { Tx }
import server/store
import ./assignment { Assignment }
import ./cover { Findings }
import ./faults { broken_parts }
import ./floor { Floor }
import ./hours { is_place_or_utc }
import ./kiosk { Kiosk, Outage, Setup, Window }
import ./lobby { Lobby }
import ./promises { has_a_fault, is_as_saved, is_broken, is_floor_of }
import ./report { Report }
import ./roles { Role }
import ./task { Catalog, Task }

const max_tasks = 200
const max_lobbies = 500
const max_kiosks_per_lobby = 50
const max_windows_per_kiosk = 20

pub data KioskIndexes { lobby: store.Index<Text> }

pub KioskIndexes is store.Indexes<Text, Setup> {
  fn add_keys(edit self, _id: Text, setup: Setup) { @lobby.add(setup.lobby) }
}

pub data AssignmentIndexes { holder: store.Index<Text>, ends: store.Due }

pub AssignmentIndexes is store.Indexes<Text, Assignment> {
  fn add_keys(edit self, _id: Text, assignment: Assignment) {
    @holder.add(assignment.holder)
    @ends.add(assignment.until)
  }
}

pub type State {
  pub tasks: store.Table<Text, Frozen<Task>> = store.Table(),
  pub lobbies: store.Table<Text, Lobby> = store.Table(),
  pub kiosks: store.Table<Text, Setup, store.InMemory, KioskIndexes> = store.Table(),
  pub reports: store.Table<Text, Report> = store.Table(),          // by kiosk
  pub outages: store.Table<Text, Outage> = store.Table(),          // by kiosk
  pub windows: store.Table<(Text, Text), Window> = store.Table(),  // by kiosk and id

  // By kiosk. Read one with `assignment`, since its time may be up.
  pub assignments: store.Table<Text, Assignment, store.InMemory, AssignmentIndexes> = store.Table(),
}

pub State is store.Tables

pub fn State.kiosk_count(self, lobby: Str) -> Int { @kiosks.count_by(it => it.lobby, lobby) }

pub fn State.kiosk(self, id: Str) -> Kiosk? {
  claim (result is none) == (@kiosks.row(id) is none)
  claim if result is some(kiosk) { kiosk.id == id and is_as_saved(kiosk, self) }

  Kiosk {
    id,
    setup: try @kiosks.get(id),
    report: @reports.get(id),
    outage: @outages.get(id),
    windows: @windows.all().under(id).values(),
  }
}

pub fn State.lobby_of(self, kiosk: Kiosk) -> Lobby {
  @lobbies.get(kiosk.setup.lobby) else panic("every kiosk has a lobby")
}

fn State.kiosk_ids(self, lobby_id: Str) -> List<Text> {
  claim every id in result { @kiosks.row(id) is some(setup) and setup.lobby == lobby_id }
  claim every id: Text {
    if @kiosks.row(id) is some(setup) and setup.lobby == lobby_id { result.has(id) }
  }

  claim every later, id in result {
    every at in 0..later { result[at] < id }
  }

  @kiosks.all_with_key(it => it.lobby, lobby_id).keys()
}

// They're in the order of their ids.
pub fn State.catalog(self) -> Catalog {
  claim every id: Text { identical(result.get(id), @tasks.row(id)) }

  @tasks.all().to_map()
}

pub fn State.floor(self, lobby_id: Str, now: Moment) -> Floor? {
  claim (result is none) == (@lobbies.row(lobby_id) is none)
  claim if result is some(floor) { is_floor_of(floor, self, lobby_id, now) }
  claim if result is some(floor) {
    every at in 1..floor.kiosks.size { floor.kiosks[at - 1].id < floor.kiosks[at].id }
  }

  claim if result is some(floor) {
    every kiosk in floor.kiosks { identical(@kiosk(kiosk.id), some(kiosk)) }
  }

  var findings = Findings {}
  @floor_with(lobby_id, now, @catalog(), edit findings)
}

// For reading many lobbies. Its kiosks are in the order of their ids.
pub fn State.floor_with(
  self,
  lobby_id: Str,
  now: Moment,
  take tasks: Catalog,
  edit findings: Findings,
) -> Floor? {
  proved require every id: Text { identical(tasks.get(id), @tasks.row(id)) }
  proved require findings.hold_for(tasks)
  claim findings.hold_for(old tasks)
  claim if result is some(floor) { identical(floor.tasks, old tasks) }
  claim (result is none) == (@lobbies.row(lobby_id) is none)
  claim if result is some(floor) { is_floor_of(floor, self, lobby_id, now) }
  claim if result is some(floor) {
    every at in 1..floor.kiosks.size { floor.kiosks[at - 1].id < floor.kiosks[at].id }
  }

  claim if result is some(floor) {
    every kiosk in floor.kiosks { identical(@kiosk(kiosk.id), some(kiosk)) }
  }

  lobby = try @lobbies.get(lobby_id)
  kiosks = @kiosk_ids(lobby_id).map(id => @kiosk(id) else panic("the index lists only kiosks"))
  Floor(kiosks, tasks, now, lobby.is_open(now), edit findings)
}

pub fn State.floor_of(self, kiosk: Kiosk, now: Moment) -> Floor {
  @floor(kiosk.setup.lobby, now) else panic("every kiosk has a lobby")
}

pub fn State.assignment(self, kiosk_id: Str, now: Moment) -> Assignment? {
  saved = try @assignments.get(kiosk_id)
  if saved.is_current(now) { saved } else { none }
}

pub fn State.job_count(self, holder: Str, now: Moment) -> Int {
  @assignments.all_with_key(it => it.holder, holder).values().count(held => held.is_current(now))
}

// Ends the kiosk's assignment if there's nothing left to fix. Every report calls this, so the rest
// of the lobby is read only for a kiosk that's silent.
pub fn State.finish_job(edit self, id: Str, now: Moment) {
  claim identical(self, State { ..old self, assignments: @assignments })
  claim @assignments.differs_only_at(old @assignments, id)
  claim @assignments.row(id) is none or @assignments.row(id) == (old @assignments).row(id)
  claim if (old self).kiosk(id) is some(kiosk)
      and (old self).floor(kiosk.setup.lobby, now) is some(floor) {
    @assignments.has(id) == ((old @assignments).has(id) and has_a_fault(kiosk, floor))
  }

  if not @assignments.has(id) { return }
  kiosk = @kiosk(id) else panic("an assignment goes with its kiosk")
  broken = broken_parts(kiosk)
  prove broken.is_empty() or is_broken(kiosk, broken[0])
  if kiosk.outage is not none or not broken.is_empty() { return }
  if kiosk.is_silent(now) and not @floor_of(kiosk, now).has_maintenance_on(kiosk) { return }
  @assignments.remove(id)
}

// To server/api_keys, each kiosk is a team of its own.
fn is_by_kiosk(tx: Tx, id: Str) -> Bool {
  api_keys.list(tx.members, :team(id)).any(key => tx.user_id == "key:{key.id}")
}

pub const database = saved_state.Database<State>.new()

pub State is saved_state.Stored {
  keeps_members = true

  fn rules(before: State, after: State, edit tx: Tx) {
    // A new table won't compile until it's listed here.
    State { tasks, lobbies, kiosks, reports, outages, windows, assignments } = after

    is_manager = tx.role >= Role.manager.rank
    only_managers = tasks.all_changes(before.tasks, (_, _, _) => is_manager)
      and lobbies.all_changes(before.lobbies, (_, _, _) => is_manager)
      and kiosks.all_changes(before.kiosks, (_, _, _) => is_manager)
    tx.guard_rule("only a manager describes the office", only_managers)

    has_lobby = kiosks.all_new_values(before.kiosks, setup => setup.lobby, id => lobbies.has(id))
      and lobbies.all_changes(
        before.lobbies,
        (id, _, _) => lobbies.has(id) or after.kiosk_count(id) == 0,
      )
    kept_has_lobby = tx.keeps_rule("every kiosk has a lobby, and so a desk", has_lobby)
    proved require kept_has_lobby

    has_local_time = lobbies.all_changes(before.lobbies, (_, _, later) => {
      lobby = later else return true
      is_place_or_utc(lobby.time_zone)
    })

    kept_has_local_time = tx.keeps_rule("a lobby is put in a place's zone, or UTC", has_local_time)
    proved require kept_has_local_time

    are_doable = tasks.all_changes(before.tasks, (_, _, later) => {
      task = later else return true
      task.stray_language() is none and task.is_doable()
    })

    kept_are_doable = tx.keeps_rule("a task is put with steps that fit its title", are_doable)
    proved require kept_are_doable

    in_order = reports.all_changes(before.reports, (_, earlier, later) => match (earlier, later) {
      (some(saved), some(report)) => report.sequence > saved.sequence
      else => true
    })

    kept_in_order = tx.keeps_rule("only a newer report replaces one that's saved", in_order)
    proved require kept_in_order

    own_report = reports.all_changes(before.reports, (id, _, report) => {
      if report is none { is_manager } else { is_by_kiosk(tx, id) }
    })

    tx.guard_rule("only a kiosk reports its own condition", own_report)

    is_staff = tx.role >= Role.technician.rank
    only_staff = outages.all_changes(before.outages, (_, _, _) => is_staff)
      and windows.all_changes(before.windows, (_, _, _) => is_staff)
    tx.guard_rule("only staff close or reopen a kiosk", only_staff)

    // Otherwise a new kiosk with the same id would inherit them.
    no_leftovers = kiosks.all_changes(
      before.kiosks,
      (id, _, _) => kiosks.has(id)
        or not (reports.has(id) or outages.has(id) or windows.count_under(id) > 0),
    )
    kept_no_leftovers = tx.keeps_rule("a removed kiosk leaves no rows behind", no_leftovers)
    proved require kept_no_leftovers

    one_holder = assignments.all_changes(before.assignments, (id, earlier, later) => {
      taken = later else return true
      is_stolen = earlier is some(held) and held.holder != taken.holder and held.is_current(tx.now)
      taken.holder == tx.user_id and kiosks.has(id) and not is_stolen
    })

    kept_one_holder = tx.keeps_rule("a job is taken only for oneself, and from nobody", one_holder)
    proved require kept_one_holder

    on_staff = assignments.all_changes(before.assignments, (_, _, later) => {
      taken = later else return true
      tx.members.get(taken.holder) is not none
    })

    tx.guard_rule("only staff take a job", on_staff)

    stays_put = kiosks.all_changes(before.kiosks, (id, earlier, later) => {
      earlier is none or earlier?.lobby == later?.lobby or not assignments.has(id)
    })

    kept_stays_put = tx.keeps_rule("an assignment ends when its kiosk leaves the lobby", stays_put)
    proved require kept_stays_put

    // These have messages, so a request that breaks one gets 409 and not 500.
    tx.guard_rule("tasks fit", tasks.size() <= max_tasks, message: "There are too many tasks.")
    tx.guard_rule(
      "lobbies fit",
      lobbies.size() <= max_lobbies,
      message: "There are too many lobbies.",
    )

    kiosks_fit = kiosks.all_new_values(
      before.kiosks,
      setup => setup.lobby,
      id => after.kiosk_count(id) <= max_kiosks_per_lobby,
    )
    tx.guard_rule("kiosks fit", kiosks_fit, message: "That lobby has too many kiosks.")

    windows_fit = windows.all_changes(
      before.windows,
      ((id, _), _, _) => windows.count_under(id) <= max_windows_per_kiosk,
    )
    tx.guard_rule("windows fit", windows_fit, message: "That kiosk has too many bookings.")
  }
}
