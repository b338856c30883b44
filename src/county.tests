// Takes the real server and the plain model through the same days in a county with two lobbies, and
// compares their replies after each event. The proofs stop short of the routes, and this doesn't.
import json
import server/scenarios { TestClient, kill, start, wait }
import ./floor { Visitor }
import ./kiosk { Kiosk, Outage, Setup, Window }
import ./lobby { Lobby }
import ./model { World, faults_in, is_covered_by, is_free, jobs_in, menu_in, status_in }
import ./office {
  book_from, hire, kiosk_setup, main_lobby, open_office, send_report, take_job, with_new_key,
  with_server,
}
import ./repairs
import ./report { Report }
import ./samples { moment, noon, parts_with, upload }
import ./work_list { Assigned, WorkList }

// Its clock is 5:30 ahead of the main lobby's, and it has a desk of its own.
const annex_lobby = `{"name":"Annex","time_zone":"Asia/Kolkata",`
  + `"hours":[{"day":"monday","opens":"15:00","closes":"17:00"}],`
  + `"desk":{"name":"Annex desk","directions":{"en":"Upstairs"}}}`

// When each is open on the scene's Monday, in UTC.
table Place | body: Str   | opens: Str | closes: Str {
  main      | main_lobby  | "08:00"    | "17:00"
  annex     | annex_lobby | "09:30"    | "11:30"
}

fn Place.opening(self) -> Window {
  Window { starts: moment("2027-03-01T{@opens}:00Z"), ends: moment("2027-03-01T{@closes}:00Z") }
}

// One id begins with another, to catch rows that are found by a prefix.
type Name = k1 | k10 | k2
type Fault = nothing | scanner | printer | audio | es
type Worker = ann | bob

type Event =
  | set_up(Name, Place, Bool)
  | replace(Name)
  | report(Name, Fault)
  | new_key(Name)
  | close(Name)
  | reopen(Name)
  | book(Name)
  | book_ahead(Name)
  | cancel(Name)
  | assign(Name, Worker)
  | release(Name, Worker)
  | rehire(Worker)
  | fall_silent
  | an_hour_passes
  | crash

type Events = List<Event> where it.size <= 12

const short_notice = 3m
const booking_length = 90m
const job_length = 100m

data Held { by: Worker, until: Moment }

data Known {
  kiosk: Kiosk,
  client: TestClient,
  fault: Fault = :nothing,
  bookings: List<Text> = [],
  held: Held? = none,
}

// It has a kiosk for each Name and a technician for each Worker, in those orders.
data County { root: TestClient, known: List<Known>, workers: List<TestClient> }

fn add_kiosk(root: TestClient, id: Str) -> Known {
  body = kiosk_setup(id, accessible: true)
  expect root.put("/kiosks/{id}", body).status() == 201
  Known { kiosk: Kiosk { id, setup: json.decode<Setup>(body) }, client: with_new_key(root, id) }
}

fn Known.report(edit self, fault: Fault) {
  send_report(@client, [fault.name])
  @fault = fault
  @kiosk.report = Report { sequence: 1, heard: Clock.now(), parts: parts_with([fault.name]) }
}

fn County.new() -> County {
  root = open_office()
  expect root.put("/lobbies/annex", annex_lobby).status() == 201
  var county = County {
    root,
    known: Name.all.map(name => add_kiosk(root, name.name)),
    workers: Worker.all.map(worker => hire(worker.name, "technician")),
  }

  for edit known in county.known { known.report(:nothing) }
  county
}

// Where a time falls for the model, in which it's always noon now.
fn at_noon(at: Moment) -> Moment { noon() + (at - Clock.now()) }

// The lobby as it is now, in the model's terms.
fn County.world(self, place: Place) -> World {
  now = Clock.now()
  var kiosks = @known.map(known => known.kiosk).filter(kiosk => kiosk.setup.lobby == place.name)
  for edit kiosk in kiosks {
    kiosk.windows = kiosk.windows
      .filter(window => now < window.ends)
      .map(window => Window { starts: at_noon(window.starts), ends: at_noon(window.ends) })
    if edit kiosk.report is some(report) {
      report.heard = if now - report.heard <= 2m { noon() } else { noon() - 1h }
    }
  }

  World {
    kiosks,
    tasks: Map.of_pairs([("upload", Frozen.of(upload()))]),
    is_open: place.opening().starts <= now < place.opening().ends,
  }
}

// Cover is thinnest as soon as the lobby is open, or as another booking starts.
fn County.may_book(self, kiosk: Kiosk, window: Window) -> Bool {
  place = Place.from_name(kiosk.setup.lobby) else panic("that's a lobby")
  (world, first) = (@world(place), max(window.starts, place.opening().starts))
  starts = @known.flat_map(known => known.kiosk.windows.map(other => max(other.starts, first)))
  not kiosk.setup.accessible or (starts + [first]).all(at => {
    others = world.kiosks.filter(other => other.id != kiosk.id and is_free(other, at_noon(at)))
    at >= place.opening().ends or is_covered_by(world, kiosk, others)
  })
}

fn County.play(edit self, event: Event) {
  match event {
    :set_up(name, place, accessible) => {
      body = kiosk_setup(name.name, accessible, place.name)
      expect @root.put("/kiosks/{name}", body).status() == 200
      if @known[Int(name)].kiosk.setup.lobby != place.name { @known[Int(name)].held = none }
      @known[Int(name)].kiosk.setup = json.decode<Setup>(body)
    }
    :replace(name) => {
      expect @root.delete("/kiosks/{name}").status() == 204
      @known[Int(name)] = add_kiosk(@root, name.name)
    }
    :report(name, fault) => {
      @known[Int(name)].report(fault)
      @finish(name)
    }
    :new_key(name) => {
      @known[Int(name)].client = with_new_key(@root, name.name)
      @known[Int(name)].kiosk.report = none
    }
    :close(name) => {
      expect @root.put("/kiosks/{name}/out-of-order", `{"reason":"Wet"}`).status() == 204
      @known[Int(name)].kiosk.outage = Outage { reason: "Wet", since: noon() }
    }
    :reopen(name) => {
      status = if @known[Int(name)].kiosk.outage.take() is none { 404 } else { 204 }
      expect @root.delete("/kiosks/{name}/out-of-order").status() == status
      if status == 204 { @finish(name) }
    }
    :book(name) => @book(name, Clock.now())
    :book_ahead(name) => @book(name, Clock.now() + short_notice)
    :cancel(name) => @cancel(name)
    :assign(name, worker) => @assign(name, worker)
    :release(name, worker) => @release(name, worker)
    :rehire(worker) => @rehire(worker)
    :fall_silent => wait(121s)
    :an_hour_passes => {
      wait(1h)
      for edit known in @known { known.report(known.fault) }
      for name in Name.all { @finish(name) }
    }
    :crash => {
      kill()
      start([])
    }
  }

  for edit known in @known {
    if known.held is some(held) and held.until <= Clock.now() { known.held = none }
  }
}

fn County.book(edit self, name: Name, starts: Moment) {
  window = Window { starts, ends: starts + booking_length }
  is_allowed = @may_book(@known[Int(name)].kiosk, window)
  reply = book_from(@root, name.name, starts, booking_length)
  expect reply.status() == if is_allowed { 201 } else { 409 }
  if is_allowed {
    @known[Int(name)].kiosk.windows.push(window)
    @known[Int(name)].bookings.push(reply.text_at("id"))
  }
}

// Cancels its latest booking, unless that's over.
fn County.cancel(edit self, name: Name) {
  edit known = @known[Int(name)]
  id = known.bookings.pop() else return
  if known.kiosk.windows.pop() is some(window) and Clock.now() < window.ends {
    expect @root.delete("/kiosks/{name}/maintenance/{id}").status() == 204
  }
}

fn County.faults(self, kiosk: Kiosk) -> List<Text> {
  world = @world(Place.from_name(kiosk.setup.lobby) else panic("that's a lobby"))
  faults_in(world, world.kiosks.first_where(own => own.id == kiosk.id) else panic("it's there"))
}

fn County.finish(edit self, name: Name) {
  if @faults(@known[Int(name)].kiosk).is_empty() { @known[Int(name)].held = none }
}

fn County.assign(edit self, name: Name, worker: Worker) {
  known = @known[Int(name)]
  status = match known.held {
    some(held) => if held.by == worker { 200 } else { 409 }
    none => if @faults(known.kiosk).is_empty() { 409 } else { 201 }
  }

  until = Clock.now() + job_length
  expect take_job(@workers[Int(worker)], name.name, job_length).status() == status
  if status != 409 { @known[Int(name)].held = Held { by: worker, until } }
}

fn County.release(edit self, name: Name, worker: Worker) {
  status = match @known[Int(name)].held {
    some(held) => if held.by == worker { 204 } else { 403 }
    none => 404
  }

  expect @workers[Int(worker)].delete("/kiosks/{name}/assignment").status() == status
  if status == 204 { @known[Int(name)].held = none }
}

// Removes their account, and gives the name to a new one.
fn County.rehire(edit self, worker: Worker) {
  staff = @root.get("/staff")
  at = if staff.text_at("staff.1.name") == worker.name { 1 } else { 2 }
  expect @root.delete("/staff/{staff.text_at("staff.{at}.id")}").status() == 204
  @workers[Int(worker)] = hire(worker.name, "technician")
  for edit known in @known {
    if known.held?.by == worker { known.held = none }
  }
}

fn County.compare_jobs(self) {
  assigned = @known.filter_map(known => {
    (kiosk, held) = (known.kiosk, try known.held)
    Assigned {
      lobby: kiosk.setup.lobby,
      kiosk: kiosk.id,
      fix: @faults(kiosk),
      by: held.by.name,
      until: held.until,
    }
  })

  jobs = jobs_in(Place.all.map(place => @world(place)), assigned.map(row => row.kiosk))
  expect @root.get("/jobs").body == json.encode(WorkList { total: jobs.size, jobs, assigned })
}

// The model's menus and repairs know nothing of assignments.
fn County.compare(self, place: Place) {
  world = @world(place)
  desk = json.decode<Lobby>(place.body).desk
  listing = @root.get("/lobbies/{place}/kiosks")
  expect listing.json_at("open") == "{world.is_open}"
  expect listing.int_at("kiosks.size") == world.kiosks.size
  for at, kiosk in world.kiosks {
    expect listing.text_at("kiosks.{at}.status") == status_in(world, kiosk).name
    expect listing.int_at("kiosks.{at}.maintenance.size") == kiosk.windows.size
    known = @known.first_where(known => known.kiosk.id == kiosk.id) else panic("it came from there")
    for (language, needs_accessible) in [("en", true), ("es", false)] {
      expected = menu_in(world, desk, kiosk, Visitor { language, needs_accessible })
      query = "language={language}&accessible={needs_accessible}"
      expect known.client.get("/kiosk/menu?{query}").body == json.encode(expected)
      expect @root.get("/kiosks/{kiosk.id}/menu?{query}").body == json.encode(expected)
    }
  }

  // model.tests checks `rank`. This checks that the route gives it the right lobby.
  expect @root.get("/lobbies/{place}/repairs").body == json.encode(repairs.rank(world.floor(), 50))
}

fn play_all(events: [Event]) {
  with_server(() => {
    var county = County()
    for event in events {
      county.play(event)
      for place in Place.all { county.compare(place) }
      county.compare_jobs()
    }
  })
}

test "the server agrees with the model, whatever happens in the county" (events: Events)
    with scenarios {
  set_time_limit(2m)
  play_all(events)
}

// Few of the events above come while a job is held.
test "the server agrees with the model, whatever happens once jobs are taken" (events: Events)
    with scenarios {
  set_time_limit(2m)
  taken: List<Event> = [
    :report(:k1, :scanner),
    :report(:k10, :es),
    :close(:k2),
    :assign(:k1, :ann),
    :assign(:k2, :bob),
  ]
  play_all(taken + events)
}

test "a kiosk can be booked before its first report" with scenarios {
  play_all([:replace(:k1), :book(:k1), :cancel(:k1)])
}

test "a lobby's maintenance follows its own hours and its own kiosks" with scenarios {
  play_all([
    :set_up(:k1, :annex, true),
    :book(:k1),  // Refused, since it would run into the annex's hours.
    :set_up(:k10, :annex, true),
    :book(:k1),
    :set_up(:k10, :main, true),
    :an_hour_passes,  // The annex has opened, and needs k1.
    :book(:k10),
    :report(:k2, :audio),
    :crash,
    :an_hour_passes,
    :an_hour_passes,
    :book(:k1),  // The annex has closed.
    :cancel(:k1),
  ])
}

test "a kiosk that's booked soon closes and opens again as its cover comes and goes"
    with scenarios {
  play_all([
    :book_ahead(:k1),
    :book_ahead(:k10),
    :book(:k2),  // Refused, since the other two will need it.
    :report(:k2, :scanner),
    :crash,
    :close(:k10),
    :set_up(:k1, :annex, true),  // The annex hasn't opened, and can spare it.
    :reopen(:k10),
    :cancel(:k10),
    :fall_silent,
    :an_hour_passes,
  ])
}
