// The county's work list. A job is one visit to one kiosk, to put right all that's wrong with it.
import json { Json }
import ./floor { Floor }
import ./repairs { Job, Restores, Score, whole_job }
import ./services { Services, all_services, services_of }
import ./state { State }

pub data Row { lobby: Text, kiosk: Text, fix: List<Text>, score: Score, restores: Restores }

pub data WorkList { total: Int = 0, jobs: List<Row> = [] }
pub WorkList is Json

// A row changes scores only in its own lobby, and only lowers them. So each lobby is ranked alone,
// and sorting their rows together gives the same list as picking from the whole county would.
pub fn WorkList.new(state: State, now: Moment, limit: Size) -> WorkList {
  all = all_services(state.tasks.all().to_map())
  var list = WorkList {}
  for id in state.lobbies.all().keys() {
    floor = state.floor(id, now) else panic("that lobby was just listed")
    rows = rank_jobs(floor, all)
    list.total += rows.size
    list.jobs.append(rows)
    list.jobs.sort_by(row => (row.score.order(row.fix), row.kiosk[..]))
    list.jobs.truncate(limit)
  }

  list
}

// A job that has no row yet, and what it scored when it was last looked at.
data Waiting { job: Job, score: Score }

// A row for each of a lobby's jobs. Each is the best of those left, given the rows above it.
fn rank_jobs(floor: Floor, all: Services) -> List<Row> {
  var services = services_of(floor, all), waiting = List<Waiting>()
  for at in 0..floor.kiosks.size {
    job = whole_job(floor, at)
    if not job.fix.is_empty() {
      waiting.push(Waiting { job, score: job.score(floor, services) })
    }
  }

  // Scores only fall, so a leader whose score still stands is the best, with no need to score the
  // rest again. A tie goes to the first, which has the lowest id.
  var rows = List<Row>()
  loop {
    leader = waiting.find_min_by(next => next.score.order(next.job.fix)) else break
    score = waiting[leader].job.score(floor, services)
    if score != waiting[leader].score {
      waiting[leader].score = score
      continue
    }

    job = waiting.remove(leader).job
    kiosk = floor.kiosks[job.kiosk]
    restores = job.cross_off(floor, edit services)
    rows.push(Row { lobby: kiosk.setup.lobby, kiosk: kiosk.id, fix: job.fix, score, restores })
  }

  rows
}
