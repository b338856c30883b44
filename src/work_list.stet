// The county's work list: its best jobs that nobody holds, and those that are assigned.
part work_list_proof

import json { Json }
import ./assignment { Assignment }
import ./cover { Findings }
import ./faults { faults_of }
import ./floor { Floor }
import ./job { Job, is_sound, is_wanted, is_whole, job_at, wants_nothing_from }
import ./kiosk { Kiosk }
import ./mending { Restores, Score }
import ./promises {
  are_in_order, is_assigned, is_due_as_saved, is_promised, is_floor_of, is_on_floor,
  is_worth_the_trip, promise_nothing_twice,
}
import ./services { Services, all_services, are_all_services, services_of }
import ./state { State }

pub data Row { lobby: Text, kiosk: Text, fix: List<Text>, score: Score, restores: Restores }

pub data Assigned { lobby: Text, kiosk: Text, fix: List<Text>, by: Text, until: Moment }
pub Assigned is Json

pub fn Assigned.new(floor: Floor, kiosk: Kiosk, held: Assignment) -> Assigned {
  proved require is_on_floor(floor, kiosk)

  fix = faults_of(floor, kiosk)
  Assigned { lobby: kiosk.setup.lobby, kiosk: kiosk.id, fix, by: held.by, until: held.until }
}

// `total` and `jobs` leave out those that are assigned.
pub data WorkList { total: Int = 0, jobs: List<Row> = [], assigned: List<Assigned> = [] }
pub WorkList is Json

// A row's place also depends on whether its kiosk is due, which the reply doesn't show.
data Ranked { row: Row, is_due: Bool }

fn into_rows(take ranked: List<Ranked>) -> List<Row> {
  claim identical(result, rows_of(old ranked))

  var rows = List<Row>()
  for entry in take ranked { rows.push(entry.row) }
  rows
}

// A row changes scores only in its own lobby, and only lowers them. So each lobby is ranked alone,
// and sorting their rows together gives the same list as picking from the whole county would.
pub fn WorkList.new(state: State, now: Moment, limit: Size) -> WorkList {
  claim result.jobs.size == min(limit, result.total)
  claim are_in_order(result.jobs, state, now)
  claim promise_nothing_twice(result.jobs)
  claim every row in result.jobs {
    any floor: Floor {
      is_floor_of(floor, state, row.lobby, now) and is_worth_the_trip(row, floor, state)
    }
  }

  tasks = state.catalog()
  all = all_services(tasks)
  var list = WorkList {}, best = List<Ranked>(), findings = Findings {}
  ids = state.lobbies.all().keys()
  for done, id in ids {
    invariant every entry in best { ids[..done].has(entry.row.lobby) }
    invariant every entry in best { entry.is_due == is_due_as_saved(state, entry.row.kiosk, now) }
    invariant are_in_order(rows_of(best), state, now)
    invariant promise_nothing_twice(rows_of(best))
    invariant every entry in best {
      any own: Floor {
        is_floor_of(own, state, entry.row.lobby, now) and is_worth_the_trip(entry.row, own, state)
      }
    }

    floor = state.floor_with(id, now, tasks, edit findings) else panic("that lobby was just listed")
    assigned =
      floor.kiosks.filter_map(kiosk => Assigned(floor, kiosk, try state.assignment(kiosk.id, now)))
    ranked = rank_jobs(floor, all, state)
    prove every entry in ranked {
      entry.is_due == is_due_as_saved(state, entry.row.kiosk, now)
    } by {
      saved_bookings_decide(entry, floor, state, id)
    }

    list.assigned.append(assigned)
    list.total += ranked.size
    best.append(ranked)
    best.sort_by(entry => (entry.row.score.order(entry.is_due, entry.row.fix), entry.row.kiosk[..]))
    best.truncate(limit)
  }

  list.jobs = into_rows(best)
  list.assigned.sort_by(row => row.kiosk[..])
  list
}

// A job that has no row yet, and what it scored when it was last looked at.
data Waiting { job: Job, is_due: Bool, score: Score }

// A row for each of a lobby's unassigned jobs. Each is the best of those left, given the assigned
// ones and the rows above it.
fn rank_jobs(floor: Floor, all: Services, state: State) -> List<Ranked> {
  proved require are_all_services(all, floor.tasks)
  claim every entry in result { is_worth_the_trip(entry.row, floor, state) }
  claim every entry in result { says_if_due(entry, floor) }
  claim promise_nothing_twice(rows_of(result))

  var services = services_of(floor, all), unassigned = List<Job>()
  for at, kiosk in floor.kiosks {
    invariant is_sound(services, floor) and leaves_out_assigned(services, floor, state, at)
    invariant every job in unassigned { is_unassigned(job, floor, state) }

    job = job_at(floor, at) else continue
    if state.assignment(kiosk.id, floor.now) is not none {
      _ = job.cross_off(floor, edit services)
    } else {
      unassigned.push(job)
    }
  }

  var waiting = unassigned.map(job => Waiting {
    job,
    is_due: floor.kiosks[job.mending.kiosk].is_due(floor.now),
    score: job.mending.score(floor, services),
  })

  // Scores only fall, so a leader whose score still stands is the best, with no need to score the
  // rest again. A tie goes to the first, which has the lowest id.
  var ranked = List<Ranked>()
  loop {
    invariant is_sound(services, floor)
      and leaves_out_assigned(services, floor, state, floor.kiosks.size)
    invariant every next in waiting { is_unassigned(next.job, floor, state) }
    invariant every next in waiting {
      next.is_due == promises.is_due(floor.kiosks[next.job.mending.kiosk], floor.now)
    }

    invariant every entry in ranked { is_worth_the_trip(entry.row, floor, state) }
    invariant every entry in ranked { leaves_out(services, floor, entry.row.restores) }

    leader =
      waiting.find_min_by(next => next.score.order(next.is_due, next.job.mending.fix)) else break
    score = waiting[leader].job.mending.score(floor, services)
    if score != waiting[leader].score {
      waiting[leader].score = score
      continue
    }

    Waiting { job, is_due, .. } = waiting.remove(leader)
    kiosk = floor.kiosks[job.mending.kiosk]
    restores = job.cross_off(floor, edit services)
    row = Row { lobby: kiosk.setup.lobby, kiosk: kiosk.id, fix: job.mending.fix, score, restores }
    ranked.push(Ranked { row, is_due })
  }

  ranked
}
