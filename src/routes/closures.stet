// The routes by which technicians close kiosks, and see which are closed.
import error
import json { Json }
import server/http { Request, Response }
import server/verbs { Verbs }
import ../floor { Status }
import ../kiosk { Outage }
import ../report { Report }
import ../roles { Technician }
import ../state { database }
import ../words { Id, Phrase }

pub fn add_routes(edit router: http.Router<Text>) {
  router.read("GET /lobbies/:id/kiosks", list_kiosks)
  router.write("PUT /kiosks/:id/out-of-order", mark_out_of_order)
  router.write("DELETE /kiosks/:id/out-of-order", reopen)
}

data Listed {
  id: Text,
  name: Text,
  accessible: Bool,
  status: Status,
  report: Report?,
  out_of_order: Outage?,
}

data Listing is Json { open: Bool, kiosks: List<Listed> }

fn list_kiosks(_: Technician, request: Request, id: Id) -> Listing {
  now = Clock.now()
  database.read(request, state => {
    floor = error.found(state.floor(id, now))
    kiosks = floor.kiosks.map(kiosk => Listed {
      id: kiosk.id,
      name: kiosk.setup.name,
      accessible: kiosk.setup.accessible,
      status: floor.status(kiosk),
      report: kiosk.report,
      out_of_order: kiosk.outage,
    })

    Listing { open: floor.is_open, kiosks }
  })
}

data NewOutage is Json { reason: Phrase }

// This is never refused, since a kiosk that's unsafe has to close even if it's the last one.
fn mark_out_of_order(technician: Technician, request: Request, id: Id, new: NewOutage) -> Response {
  database.write(request, technician.caller, (state, tx) => {
    if not state.kiosks.has(id) { fail error.not_found() }
    since = state.outages.get(id)?.since else tx.now
    state.outages.put(id, Outage { reason: new.reason, since })
    tx.allow_when_full()
    http.empty(204)
  })
}

fn reopen(technician: Technician, request: Request, id: Id) -> Response {
  database.write(request, technician.caller, (state, _) => {
    if not state.outages.has(id) { fail error.not_found() }
    state.outages.remove(id)
    http.empty(204)
  })
}
