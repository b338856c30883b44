// The routes by which technicians close kiosks, and see which are closed.
import error
import json { Json }
import time
import server/http { Request, Response }
import server/verbs { Verbs }
import ../booking
import ../floor { Floor, Status }
import ../kiosk { Kiosk, Outage, Window }
import ../promises { is_on_floor }
import ../report { Report }
import ../roles { Technician }
import ../state { State, database }
import ../words { Id, Phrase }

pub fn add_routes(edit router: http.Router<Text>) {
  router.read("GET /lobbies/:id/kiosks", list_kiosks)
  router.write("PUT /kiosks/:id/out-of-order", mark_out_of_order)
  router.write("DELETE /kiosks/:id/out-of-order", reopen)
  router.write("POST /kiosks/:id/maintenance", book)
  router.write("DELETE /kiosks/:id/maintenance/:window", cancel)
}

// It's suspended while its time has come but the lobby can't spare the kiosk.
data Booked is Json { id: Text, starts: Moment, ends: Moment, suspended: Bool }

data Listed {
  id: Text,
  name: Text,
  accessible: Bool,
  status: Status,
  report: Report?,
  out_of_order: Outage?,
  maintenance: List<Booked>,
}

data Listing is Json { open: Bool, kiosks: List<Listed> }

fn list_kiosks(_: Technician, request: Request, id: Id) -> Listing {
  now = Clock.now()
  database.read(request, state => listing(state, error.found(state.floor(id, now))))
}

fn listing(state: State, floor: Floor) -> Listing {
  // A kiosk's menus take their status from the same floor.
  claim result.kiosks.size == floor.kiosks.size and every at, kiosk in floor.kiosks {
    result.kiosks[at].id == kiosk.id and result.kiosks[at].status == floor.status(kiosk)
  }

  kiosks = floor.kiosks.map(kiosk => Listed {
    id: kiosk.id,
    name: kiosk.setup.name,
    accessible: kiosk.setup.accessible,
    status: floor.status(kiosk),
    report: kiosk.report,
    out_of_order: kiosk.outage,
    maintenance: bookings(state, floor, kiosk),
  })

  Listing { open: floor.is_open, kiosks }
}

fn bookings(state: State, floor: Floor, kiosk: Kiosk) -> List<Booked> {
  proved require is_on_floor(floor, kiosk)

  var found = List<Booked>()
  for ((_, id), window) in state.windows.all().under(kiosk.id).to_list() {
    if window.ends <= floor.now { continue }
    suspended = window.has(floor.now) and floor.needs(kiosk)
    found.push(Booked { id, starts: window.starts, ends: window.ends, suspended })
  }

  found.sorted_by(booked => booked.starts)
}

data NewOutage is Json { reason: Phrase }

// This is never refused, since a kiosk that's unsafe has to close even if it's the last one.
fn mark_out_of_order(technician: Technician, request: Request, id: Id, new: NewOutage) -> Response {
  database.write(request, technician.caller, (state, tx) => {
    if not state.kiosks.has(id) { fail error.not_found() }
    since = state.outages.get(id)?.since else tx.now
    state.outages.put(id, Outage { reason: new.reason, since })
    tx.allow_when_full()
    http.empty(204)
  })
}

fn reopen(technician: Technician, request: Request, id: Id) -> Response {
  database.write(request, technician.caller, (state, tx) => {
    if not state.outages.has(id) { fail error.not_found() }
    state.outages.remove(id)
    state.finish_job(id, tx.now)
    http.empty(204)
  })
}

data NewWindow is Json { starts: Moment? = none, ends: Moment }

// The part of it that's still to come.
fn NewWindow.from(self, now: Moment) -> Window {
  window = Window { starts: max(@starts else now, now), ends: @ends }
  error.check(
    window.starts < window.ends,
    "It must end after it starts, and in the future.",
    code: "bad_window",
  )
  error.check(
    window.ends - window.starts <= booking.longest_window,
    "It can last at most 7 days.",
    code: "bad_window",
  )

  // An offset can carry a time past the last year that RFC 3339 and the time zones cover.
  error.check(
    window.ends.ms() <= time.max_millis,
    "It must end by the year 9999.",
    code: "bad_window",
  )
  window
}

data Uncovered is Json { error: Text, message: Text, at: Moment }

fn book(technician: Technician, request: Request, id: Id, new: NewWindow) -> Response {
  database.write(request, technician.caller, (state, tx) => {
    kiosk = error.found(state.kiosk(id))
    window = new.from(tx.now)
    hours = state.lobby_of(kiosk).opening_hours()
    if booking.first_uncovered(state.floor_of(kiosk, tx.now), hours, kiosk, window) is some(at) {
      message = "The lobby would be open without full cover for this accessible kiosk."
      return http.json(409, json.encode(Uncovered { error: "last_accessible_kiosk", message, at }))
    }

    for (key, earlier) in state.windows.all().under(id).to_list() {
      if earlier.ends <= tx.now { state.windows.remove(key) }
    }

    window_id = tx.new_id()
    state.windows.insert((id, window_id), window)
    http.json_of(201, Booked {
      id: window_id,
      starts: window.starts,
      ends: window.ends,
      suspended: false,
    })
  })
}

// This also ends maintenance that's finished early.
fn cancel(technician: Technician, request: Request, id: Id, window: Str) -> Response {
  database.write(request, technician.caller, (state, _) => {
    if not state.windows.has((id, window)) { fail error.not_found() }
    state.windows.remove((id, window))
    http.empty(204)
  })
}
