// What stays true as a lobby's jobs are ranked.
part of work_list

spec fn is_unassigned(job: Job, floor: Floor, state: State) -> Bool {
  is_whole(job, floor) and not is_assigned(state, floor.kiosks[job.mending.kiosk].id, floor.now)
}

// Of the first `count` kiosks, those that are assigned have been crossed off.
spec fn leaves_out_assigned(services: Services, floor: Floor, state: State, count: Int) -> Bool {
  every at, kiosk in floor.kiosks {
    if at < count and is_assigned(state, kiosk.id, floor.now) {
      every language: Text { wants_nothing_from(services, kiosk, floor, language) }
    }
  }
}

spec fn leaves_out(services: Services, floor: Floor, restores: Restores) -> Bool {
  every id: Text {
    every language: Text {
      if is_promised(restores, id, language) { not is_wanted(services, floor, id, language) }
    }
  }
}

spec fn rows_of(ranked: [Ranked]) -> [Row] { ranked.map(entry => entry.row) }

spec fn says_if_due(entry: Ranked, floor: Floor) -> Bool {
  any kiosk in floor.kiosks {
    kiosk.id == entry.row.kiosk and entry.is_due == promises.is_due(kiosk, floor.now)
  }
}

proof fn saved_bookings_decide(entry: Ranked, floor: Floor, state: State, lobby_id: Text) {
  require says_if_due(entry, floor) and promises.are_kiosks_of(floor.kiosks, state, lobby_id)
  claim entry.is_due == is_due_as_saved(state, entry.row.kiosk, floor.now)
}
