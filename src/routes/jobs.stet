// The routes for the county's work list, and for taking its jobs.
import error
import json { Json }
import server/http { Request, Response }
import server/jobs
import server/saved_state { Tx }
import server/verbs { Verbs }
import ../assignment { Assignment, max_jobs_per_holder, may_last_until }
import ../roles { Role, Technician }
import ../state { State, database }
import ../words { Id }
import ../work_list { Assigned, WorkList }
import ./queries { Limited, refuse_other_names }

pub fn add_routes(edit router: http.Router<Text>) {
  // A large county's list takes more than the usual CPU time, and its reports keep the server busy.
  router.with(http.Options { slow: :finish }, group => group.read("GET /jobs", list))
  router.write("PUT /kiosks/:id/assignment", assign)
  router.write("DELETE /kiosks/:id/assignment", release)
  router.background(
    () => jobs.when_due(database, state => state.assignments.times(it => it.ends), expire)
  )
}

fn list(_: Technician, request: Request, query: http.Later<Limited>) -> WorkList {
  refuse_other_names(request, ["limit"], "the work list has no such query name")
  (limit, now) = (query.read().limit, Clock.now())
  database.read(request, state => WorkList(state, now, limit))
}

data NewAssignment is Json { until: Moment }

data AlreadyAssigned is Json { error: Text, message: Text, by: Text, until: Moment }

fn assign(technician: Technician, request: Request, id: Id, new: NewAssignment) -> Response {
  database.write(request, technician.caller, (state, tx) => {
    error.check(
      may_last_until(new.until, tx.now),
      "It must end in the future, and within 8 hours.",
      code: "bad_until",
    )

    kiosk = error.found(state.kiosk(id))
    current = state.assignment(id, tx.now)
    if current is some(held) and held.holder != tx.user_id {
      return http.json(409, json.encode(AlreadyAssigned {
        error: "already_assigned",
        message: "Someone else has taken this job.",
        by: held.by,
        until: held.until,
      }))
    }

    member = tx.members.get(tx.user_id) else panic("the store refuses a removed member's change")
    assignment = Assignment { holder: tx.user_id, by: member.name, until: new.until }
    row = Assigned(state.floor_of(kiosk, tx.now), kiosk, assignment)
    if current is none {
      if row.fix.is_empty() {
        fail error.conflict("This kiosk has nothing to fix.", code: "nothing_to_fix")
      }

      if state.job_count(tx.user_id, tx.now) >= max_jobs_per_holder {
        fail error.conflict("You already hold 10 jobs.", code: "too_many_jobs")
      }
    }

    state.assignments.put(id, assignment)
    http.json_of(if current is none { 201 } else { 200 }, row)
  })
}

fn release(technician: Technician, request: Request, id: Id) -> Response {
  database.write(request, technician.caller, (state, tx) => {
    held = error.found(state.assignment(id, tx.now))
    if held.holder != tx.user_id and tx.role < Role.manager.rank { fail error.forbidden() }
    state.assignments.remove(id)
    http.empty(204)
  })
}

// If the row stayed, setting the server's clock back would revive the assignment.
fn expire(edit state: State, edit _tx: Tx, id: Str) { state.assignments.remove(id) }
