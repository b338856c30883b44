// The routes for the county's work list.
import server/http { Request }
import server/verbs { Verbs }
import ../roles { Technician }
import ../state { database }
import ../work_list { WorkList }
import ./queries { Limited, refuse_other_names }

pub fn add_routes(edit router: http.Router<Text>) { router.read("GET /jobs", list) }

fn list(_: Technician, request: Request, query: http.Later<Limited>) -> WorkList {
  refuse_other_names(request, ["limit"], "the work list has no such query name")
  (limit, now) = (query.read().limit, Clock.now())
  database.read(request, state => WorkList(state, now, limit))
}
