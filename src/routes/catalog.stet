// The routes for the county's tasks, which all lobbies share.
import server/http { Request, Response }
import server/verbs { Verbs }
import ../roles { Manager }
import ../state { database }
import ../task { Task }
import ../words { Id }

pub fn add_routes(edit router: http.Router<Text>) {
  // allow(mass-assignment): a task is all the manager's own description.
  router.write("PUT /tasks/:id", save)
}

fn save(manager: Manager, request: Request, id: Id, task: Task) -> Response {
  database.write(request, manager.caller, (state, _) => {
    status: u16 = if state.tasks.has(id) { 200 } else { 201 }
    state.tasks.put(id, task)
    http.json_of(status, task)
  })
}
