// The routes by which staff set up kiosks.
import error
import server/api_keys
import server/auth
import server/http { Request, Response }
import server/verbs { Verbs }
import ../kiosk { Setup }
import ../report { Report }
import ../roles { Manager, Technician }
import ../state { database }
import ../words { Id }

pub fn add_routes(edit router: http.Router<Text>) {
  // allow(mass-assignment): a setup is all the manager's own description.
  router.write("PUT /kiosks/:id", save)
  router.read("GET /kiosks/:id", show)
  router.write("DELETE /kiosks/:id", remove)
  router.write("POST /kiosks/:id/key", replace_key)
  router.read("GET /kiosks/:id/report", show_report)
}

fn save(manager: Manager, request: Request, id: Id, setup: Setup) -> Response {
  database.write(request, manager.caller, (state, _) => {
    error.check(state.lobbies.has(setup.lobby), "There is no such lobby.", code: "unknown_lobby")
    status: u16 = if state.kiosks.has(id) { 200 } else { 201 }
    if state.kiosks.get(id)?.lobby != setup.lobby { state.assignments.remove(id) }
    state.kiosks.put(id, setup)
    http.json_of(status, setup)
  })
}

fn show(_: Technician, id: Id) -> Setup { error.found(database.state().kiosks.get(id)) }

fn remove(manager: Manager, request: Request, id: Id) -> Response {
  database.write(request, manager.caller, (state, tx) => {
    if not state.kiosks.has(id) { fail error.not_found() }
    state.kiosks.remove(id)
    state.reports.remove(id)
    state.outages.remove(id)
    state.assignments.remove(id)
    _ = state.windows.remove_range(:under(id))
    api_keys.revoke_team_keys(edit tx, id)
    http.empty(204)
  })
}

// The old key may have been stolen, or its machine swapped, so what it reported goes with it.
fn replace_key(manager: Manager, request: Request, id: Id) -> Response {
  token = auth.new_prefixed_token("kiosk_")
  response = database.write(request, manager.caller, (state, tx) => {
    if not state.kiosks.has(id) { fail error.not_found() }
    state.reports.remove(id)
    api_keys.revoke_team_keys(edit tx, id)
    _ = api_keys.add(edit tx, manager.caller, id, token, rights: :team(id))
    http.json(201, `{}`)
  })

  response.with_token("key", token)
}

fn show_report(_: Technician, id: Id) -> Report { error.found(database.state().reports.get(id)) }
