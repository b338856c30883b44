// The county's work list. A job is one visit to one kiosk, to put right all that's wrong with it.
import json { Json }
import ./assignment { Assignment }
import ./cover { Findings }
import ./floor { Floor }
import ./kiosk { Kiosk }
import ./repairs { Job, Restores, Score, faults, whole_job }
import ./services { Services, all_services, services_of }
import ./state { State }

pub data Row { lobby: Text, kiosk: Text, fix: List<Text>, score: Score, restores: Restores }

pub data Assigned { lobby: Text, kiosk: Text, fix: List<Text>, by: Text, until: Moment }
pub Assigned is Json

pub fn Assigned.new(floor: Floor, kiosk: Kiosk, held: Assignment) -> Assigned {
  fix = faults(floor, kiosk)
  Assigned { lobby: kiosk.setup.lobby, kiosk: kiosk.id, fix, by: held.by, until: held.until }
}

// `total` and `jobs` leave out those that are assigned.
pub data WorkList { total: Int = 0, jobs: List<Row> = [], assigned: List<Assigned> = [] }
pub WorkList is Json

// A row changes scores only in its own lobby, and only lowers them. So each lobby is ranked alone,
// and sorting their rows together gives the same list as picking from the whole county would.
pub fn WorkList.new(state: State, now: Moment, limit: Size) -> WorkList {
  tasks = state.catalog()
  all = all_services(tasks)
  var list = WorkList {}, findings = Findings {}
  for id in state.lobbies.all().keys() {
    floor = state.floor_with(id, now, tasks, edit findings) else panic("that lobby was just listed")
    assigned =
      floor.kiosks.filter_map(kiosk => Assigned(floor, kiosk, try state.assignment(kiosk.id, now)))
    rows = rank_jobs(floor, all, assigned.map(row => row.kiosk))
    list.assigned.append(assigned)
    list.total += rows.size
    list.jobs.append(rows)
    list.jobs.sort_by(row => (row.score.order(row.fix), row.kiosk[..]))
    list.jobs.truncate(limit)
  }

  list.assigned.sort_by(row => row.kiosk[..])
  list
}

// A job that has no row yet, and what it scored when it was last looked at.
data Waiting { job: Job, score: Score }

// A row for each of a lobby's jobs, but for those at the `assigned` kiosks. Each is the best of
// those left, given the assigned ones and the rows above it.
fn rank_jobs(floor: Floor, all: Services, assigned: [Text]) -> List<Row> {
  var services = services_of(floor, all), unassigned = List<Job>()
  for at, kiosk in floor.kiosks {
    job = whole_job(floor, at)
    if job.fix.is_empty() { continue }
    if assigned.has(kiosk.id) {
      _ = job.cross_off(floor, edit services)
    } else {
      unassigned.push(job)
    }
  }

  var waiting = unassigned.map(job => Waiting { job, score: job.score(floor, services) })

  // Scores only fall, so a leader whose score still stands is the best, with no need to score the
  // rest again. A tie goes to the first, which has the lowest id.
  var rows = List<Row>()
  loop {
    leader = waiting.find_min_by(next => next.score.order(next.job.fix)) else break
    score = waiting[leader].job.score(floor, services)
    if score != waiting[leader].score {
      waiting[leader].score = score
      continue
    }

    job = waiting.remove(leader).job
    kiosk = floor.kiosks[job.kiosk]
    restores = job.cross_off(floor, edit services)
    rows.push(Row { lobby: kiosk.setup.lobby, kiosk: kiosk.id, fix: job.fix, score, restores })
  }

  rows
}
