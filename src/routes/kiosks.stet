// The routes by which staff set up kiosks.
import error
import server/http { Request, Response }
import server/verbs { Verbs }
import ../kiosk { Setup }
import ../roles { Manager, Technician }
import ../state { database }
import ../words { Id }

pub fn add_routes(edit router: http.Router<Text>) {
  // allow(mass-assignment): a setup is all the manager's own description.
  router.write("PUT /kiosks/:id", save)
  router.read("GET /kiosks/:id", show)
  router.write("DELETE /kiosks/:id", remove)
}

fn save(manager: Manager, request: Request, id: Id, setup: Setup) -> Response {
  database.write(request, manager.caller, (state, _) => {
    error.check(state.lobbies.has(setup.lobby), "There is no such lobby.", code: "unknown_lobby")
    status: u16 = if state.kiosks.has(id) { 200 } else { 201 }
    state.kiosks.put(id, setup)
    http.json_of(status, setup)
  })
}

fn show(_: Technician, id: Id) -> Setup { error.found(database.state().kiosks.get(id)) }

fn remove(manager: Manager, request: Request, id: Id) -> Response {
  database.write(request, manager.caller, (state, _) => {
    if not state.kiosks.has(id) { fail error.not_found() }
    state.kiosks.remove(id)
    http.empty(204)
  })
}
