// The routes for the county's tasks, which all lobbies share.
import error
import json { Json }
import server/http { Request, Response }
import server/verbs { Verbs }
import ../roles { Manager, Technician }
import ../state { database }
import ../task { Task }
import ../words { Id, Translations }

pub fn add_routes(edit router: http.Router<Text>) {
  // allow(mass-assignment): a task is all the manager's own description.
  router.write("PUT /tasks/:id", save)
  router.read("GET /tasks", list)
  router.read("GET /tasks/:id", show)
  router.write("DELETE /tasks/:id", remove)
}

fn save(manager: Manager, request: Request, id: Id, task: Task) -> Response {
  database.write(request, manager.caller, (state, _) => {
    if task.stray_language() is some(language) {
      refusal = error.bad_request("a method lists this language, but the title lacks it")
      fail error.with_field(refusal, "title.{language}")
    }

    if not task.is_doable() {
      refusal = error.bad_request("no one language of the title has a method in every step")
      fail error.with_field(refusal, "steps")
    }

    status: u16 = if state.tasks.has(id) { 200 } else { 201 }
    state.tasks.put(id, Frozen.of(task))
    http.json_of(status, task)
  })
}

data Listed { id: Text, title: Translations }
data Listing is Json { tasks: List<Listed> }

fn list(_: Technician, request: Request) -> Listing {
  database.read(request, state => Listing {
    tasks: state.tasks.all().to_list().map(((id, task)) => Listed { id, title: task.title }),
  })
}

fn show(_: Technician, id: Id) -> Task { error.found(database.state().tasks.get(id)) }

fn remove(manager: Manager, request: Request, id: Id) -> Response {
  database.write(request, manager.caller, (state, _) => {
    if not state.tasks.has(id) { fail error.not_found() }
    state.tasks.remove(id)
    http.empty(204)
  })
}
