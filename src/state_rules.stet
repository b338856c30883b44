// The rules that every change to the stored data has to pass.
part of state

const max_tasks = 200
const max_lobbies = 500
const max_kiosks_per_lobby = 50
const max_windows_per_kiosk = 20

pub State is saved_state.Stored {
  keeps_members = true

  // For each table, this says what may be saved, then who may save it, and last how many rows fit.
  // Those limits have messages, so a request that breaks one gets 409 and not 500.
  //
  // Leave each `proved require` in this function, or it isn't the routes that have to prove it.
  fn rules(before: State, after: State, edit tx: Tx) {
    // A new table won't compile until it's listed here.
    State { tasks, lobbies, kiosks, reports, outages, windows, assignments } = after
    is_manager = tx.role >= Role.manager.rank
    is_staff = tx.role >= Role.technician.rank

    // ## Tasks
    kept_doable =
      tx.keeps_rule("a task is put with steps that fit its title", steps_fit_titles(before, after))
    proved require kept_doable

    tasks_by_manager = tasks.all_changes(before.tasks, (_, _, _) => is_manager)
    tx.guard_rule("only a manager describes the office", tasks_by_manager)
    tx.guard_rule("tasks fit", tasks.size() <= max_tasks, message: "There are too many tasks.")

    // ## Lobbies
    kept_occupied =
      tx.keeps_rule("every kiosk has a lobby, and so a desk", strands_no_kiosk(before, after))
    proved require kept_occupied
    kept_local_time =
      tx.keeps_rule("a lobby is put in a place's zone, or UTC", puts_local_zones(before, after))
    proved require kept_local_time

    lobbies_by_manager = lobbies.all_changes(before.lobbies, (_, _, _) => is_manager)
    tx.guard_rule("only a manager describes the office", lobbies_by_manager)
    lobbies_fit = lobbies.size() <= max_lobbies
    tx.guard_rule("lobbies fit", lobbies_fit, message: "There are too many lobbies.")

    // ## Kiosks
    has_lobby = kiosks.all_new_values(before.kiosks, setup => setup.lobby, id => lobbies.has(id))
    kept_has_lobby = tx.keeps_rule("every kiosk has a lobby, and so a desk", has_lobby)
    proved require kept_has_lobby
    kept_no_leftovers =
      tx.keeps_rule("a removed kiosk leaves no rows behind", leaves_no_rows(before, after))
    proved require kept_no_leftovers
    kept_stays_put = tx.keeps_rule(
      "an assignment ends when its kiosk leaves the lobby",
      moves_no_job(before, after),
    )
    proved require kept_stays_put

    kiosks_by_manager = kiosks.all_changes(before.kiosks, (_, _, _) => is_manager)
    tx.guard_rule("only a manager describes the office", kiosks_by_manager)
    tx.guard_rule(
      "kiosks fit",
      kiosks_fit(before, after),
      message: "That lobby has too many kiosks.",
    )

    // ## Reports
    kept_in_order =
      tx.keeps_rule("only a newer report replaces one that's saved", sequences_rise(before, after))
    proved require kept_in_order

    own_report = reports.all_changes(before.reports, (id, _, report) => {
      if report is none { is_manager } else { is_by_kiosk(tx, id) }
    })

    tx.guard_rule("only a kiosk reports its own condition", own_report)

    // ## Outages and windows
    only_staff = outages.all_changes(before.outages, (_, _, _) => is_staff)
      and windows.all_changes(before.windows, (_, _, _) => is_staff)
    tx.guard_rule("only staff close or reopen a kiosk", only_staff)
    tx.guard_rule(
      "windows fit",
      windows_fit(before, after),
      message: "That kiosk has too many bookings.",
    )

    // ## Assignments
    one_holder = takes_jobs_fairly(before, after, tx)
    kept_one_holder = tx.keeps_rule("a job is taken only for oneself, and from nobody", one_holder)
    proved require kept_one_holder

    on_staff = assignments.all_changes(before.assignments, (_, _, later) => {
      taken = later else return true
      tx.members.get(taken.holder) is not none
    })

    tx.guard_rule("only staff take a job", on_staff)
  }
}

fn steps_fit_titles(before: State, after: State) -> Bool {
  after.tasks.all_changes(before.tasks, (_, _, later) => {
    task = later else return true
    task.stray_language() is none and task.is_doable()
  })
}

fn strands_no_kiosk(before: State, after: State) -> Bool {
  after.lobbies.all_changes(before.lobbies, (id, _, _) => {
    after.lobbies.has(id) or after.kiosk_count(id) == 0
  })
}

fn puts_local_zones(before: State, after: State) -> Bool {
  after.lobbies.all_changes(before.lobbies, (_, _, later) => {
    lobby = later else return true
    is_place_or_utc(lobby.time_zone)
  })
}

// Otherwise a new kiosk would inherit the rows of a removed one that had its id.
fn leaves_no_rows(before: State, after: State) -> Bool {
  State { kiosks, reports, outages, windows, .. } = after
  kiosks.all_changes(before.kiosks, (id, _, _) => {
    kiosks.has(id) or not (reports.has(id) or outages.has(id) or windows.count_under(id) > 0)
  })
}

fn moves_no_job(before: State, after: State) -> Bool {
  after.kiosks.all_changes(before.kiosks, (id, earlier, later) => {
    earlier is none or earlier?.lobby == later?.lobby or not after.assignments.has(id)
  })
}

fn kiosks_fit(before: State, after: State) -> Bool {
  after.kiosks.all_new_values(
    before.kiosks,
    setup => setup.lobby,
    id => after.kiosk_count(id) <= max_kiosks_per_lobby,
  )
}

fn sequences_rise(before: State, after: State) -> Bool {
  after.reports.all_changes(before.reports, (_, earlier, later) => match (earlier, later) {
    (some(saved), some(report)) => report.sequence > saved.sequence
    else => true
  })
}

// To server/api_keys, each kiosk is a team of its own.
fn is_by_kiosk(tx: Tx, id: Str) -> Bool {
  api_keys.list(tx.members, :team(id)).any(key => tx.user_id == "key:{key.id}")
}

fn windows_fit(before: State, after: State) -> Bool {
  after.windows.all_changes(before.windows, ((id, _), _, _) => {
    after.windows.count_under(id) <= max_windows_per_kiosk
  })
}

fn takes_jobs_fairly(before: State, after: State, tx: Tx) -> Bool {
  after.assignments.all_changes(before.assignments, (id, earlier, later) => {
    taken = later else return true
    is_stolen = earlier is some(held) and held.holder != taken.holder and held.is_current(tx.now)
    taken.holder == tx.user_id and after.kiosks.has(id) and not is_stolen
  })
}
