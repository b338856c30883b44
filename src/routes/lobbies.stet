// The routes for lobbies.
import error
import json { Json }
import server/http { Request, Response }
import server/verbs { Verbs }
import ../hours { is_place_or_utc }
import ../lobby { Lobby }
import ../repairs { Ranking }
import ../roles { Manager, Technician }
import ../state { database }
import ../words { Id }
import ./queries { Limited }

pub fn add_routes(edit router: http.Router<Text>) {
  // allow(mass-assignment): a lobby is all the manager's own description.
  router.write("PUT /lobbies/:id", save)
  router.read("GET /lobbies", list)
  router.read("GET /lobbies/:id", show)
  router.write("DELETE /lobbies/:id", remove)
  router.read("GET /lobbies/:id/repairs", rank_repairs)
}

fn save(manager: Manager, request: Request, id: Id, lobby: Lobby) -> Response {
  database.write(request, manager.caller, (state, _) => {
    if not is_place_or_utc(lobby.time_zone) {
      refusal = error.bad_request("must be UTC or a place's time zone, such as America/Chicago")
      fail error.with_field(refusal, "time_zone")
    }

    status: u16 = if state.lobbies.has(id) { 200 } else { 201 }
    state.lobbies.put(id, lobby)
    http.json_of(status, lobby)
  })
}

data Listed { id: Text, name: Text, open: Bool }
data Listing is Json { lobbies: List<Listed> }

fn list(_: Technician, request: Request) -> Listing {
  now = Clock.now()
  database.read(request, state => Listing {
    lobbies: state.lobbies.all()
      .to_list()
      .map(((id, lobby)) => { Listed { id, name: lobby.name, open: lobby.is_open(now) } }),
  })
}

fn show(_: Technician, id: Id) -> Lobby { error.found(database.state().lobbies.get(id)) }

fn remove(manager: Manager, request: Request, id: Id) -> Response {
  database.write(request, manager.caller, (state, _) => {
    if not state.lobbies.has(id) { fail error.not_found() }
    if state.kiosk_count(id) > 0 {
      fail error.conflict("Move or remove the lobby's kiosks first.", code: "has_kiosks")
    }

    state.lobbies.remove(id)
    http.empty(204)
  })
}

fn rank_repairs(_: Technician, request: Request, id: Id, wanted: Limited) -> Ranking {
  now = Clock.now()
  database.read(request, state => repairs.rank(error.found(state.floor(id, now)), wanted.limit))
}
