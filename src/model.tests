// Compares menus and repairs with a slow, plain model, in thousands of small lobbies. The model
// shares the program's data types, and none of its functions.
import random { Rng }
import ./booking
import ./floor { Floor, Status, Visitor }
import ./hours { Hours }
import ./kiosk { Kiosk, Outage, Window }
import ./lobby { Desk }
import ./mending { Restores, Score }
import ./menu { Destination, Menu, Offer, OfferedStep, Referral, ToDesk, ToKiosk }
import ./repairs
import ./report { Condition, Device, Parts, Report }
import ./samples { floor_with, noon, opening, sample }
import ./task { Catalog, Method, Step, Task }
import ./words { Translated, Translations }
import ./work_list { Row }

const languages: List<Text> = ["en", "es"]

// It's noon there. A kiosk is silent unless it reported at noon.
pub data World { kiosks: List<Kiosk>, tasks: Catalog, is_open: Bool }

fn World.new(seed: Int) -> World {
  var rng = random.new(seed), world = World { kiosks: [], tasks: Map(), is_open: seed % 4 != 0 }
  for at in 0..=rng.below(3) { world.kiosks.push(some_kiosk(edit rng, "k{at}")) }
  for at in 0..rng.below(5) { world.tasks["t{at}"] = Frozen.of(some_task(edit rng)) }
  world
}

fn some_kiosk(edit rng: Rng, id: Str) -> Kiosk {
  var kiosk = sample(id, accessible: rng.below(2) == 0)
  kiosk.setup.name = "Kiosk {id}"
  kiosk.setup.directions = Map.of_pairs([("vi", "Tìm {id}"), ("en", "Look for {id}")])
  conditions = List.filled_by(
    5,
    _ => [Condition.working, :working, :working, :broken, :broken, :absent][rng.below(6)],
  )
  parts = Parts {
    scanner: conditions[0],
    printer: conditions[1],
    audio: conditions[2],
    languages: Map.of_pairs([("en", conditions[3]), ("es", conditions[4])]),
  }

  heard = if rng.below(6) == 0 { noon() - 1h } else { noon() }
  kiosk.report = if rng.below(12) == 0 { none } else { Report { sequence: 1, heard, parts } }
  if rng.below(8) == 0 { kiosk.outage = Outage { reason: "Wet", since: noon() } }
  if rng.below(4) == 0 {
    kiosk.windows = [Window { starts: noon(), ends: noon() + 1h }]
  }

  while rng.below(3) == 0 {
    starts = noon() + [1ms, 5m, 10m, 10m + 1ms][rng.below(4)]
    kiosk.windows.insert(0, Window { starts, ends: starts + 1h })
  }

  kiosk
}

fn some_task(edit rng: Rng) -> Task {
  var task = Task {
    title: Map.of_pairs([("en", "A task")]),
    steps: List.filled_by(1 + rng.below(2), at => some_step(edit rng, "step {at}")),
  }

  if rng.below(4) > 0 { task.title["es"] = "Una tarea" }
  task
}

// Most have few methods, or hardly a task would ever be unavailable.
fn some_step(edit rng: Rng, name: Str) -> Step {
  count = if rng.below(4) == 0 { 5 } else { 1 + rng.below(2) }
  Step { name, methods: List.filled_by(count, at => some_method(edit rng, "{name}, method {at}")) }
}

fn some_method(edit rng: Rng, name: Str) -> Method {
  var needs = List<Device>()
  for device in Device.all {
    if rng.below(3) == 0 { needs.push(device) }
  }

  var method = Method { name, needs }
  if rng.below(5) == 0 { method.languages = Set.of([languages[rng.below(2)]]) }
  method
}

pub fn World.floor(self) -> Floor { floor_with(@kiosks, @tasks, @is_open) }

// The names of the kiosk's parts that are in this condition.
fn named(kiosk: Kiosk, condition: Condition) -> List<Text> {
  parts = kiosk.report?.parts else return []
  var all: List<(Text, Condition)> = [
    ("scanner", parts.scanner),
    ("printer", parts.printer),
    ("audio", parts.audio),
  ]
  for language, pack in parts.languages { all.push(("language:{language}", pack)) }
  all.filter(part => part.1 == condition).map(part => part.0)
}

fn downtime(kiosk: Kiosk) -> List<Text> {
  var causes = List<Text>()
  if kiosk.outage is not none { causes.push("out_of_order") }
  if kiosk.report?.heard != noon() { causes.push("connection") }
  causes
}

fn usable(step: Step, working: [Text], language: Str) -> List<Method> {
  step.methods.filter(method => {
    method.needs.all(need => working.has(need.name))
      and (method.languages is none or method.languages?.has(language) == true)
  })
}

// What a kiosk that can do the task should print for it.
fn steps_at(kiosk: Kiosk, task: Task, language: Str) -> List<OfferedStep> {
  task.steps.map(step => {
    method = usable(step, named(kiosk, :working), language)[0].name
    OfferedStep { name: step.name, method, substitute: method != step.methods[0].name }
  })
}

// The tasks and languages that the kiosk could offer after these fixes, maintenance aside.
pub fn abilities(
  world: World,
  kiosk: Kiosk,
  accessibly: Bool,
  fix: [Text] = [],
) -> Set<(Text, Text)> {
  var found = Set<(Text, Text)>()
  working = named(kiosk, :working) + fix
  if not downtime(kiosk).all(cause => fix.has(cause)) { return found }
  if accessibly and not (kiosk.setup.accessible and working.has("audio")) { return found }
  for id, task in world.tasks {
    for language in languages {
      is_doable = task.steps.all(step => usable(step, working, language).size > 0)
      if is_doable and task.title.has(language) and working.has("language:{language}") {
        found.add((id, language))
      }
    }
  }

  found
}

pub fn is_covered_by(world: World, kiosk: Kiosk, others: [Kiosk]) -> Bool {
  offered = Set.of(others.flat_map(other => abilities(world, other, true).keys()))
  offered.size > 0 and offered.has_all(abilities(world, kiosk, true, fix: downtime(kiosk)))
}

pub fn is_free(kiosk: Kiosk, at: Moment) -> Bool {
  kiosk.windows.all(window => at < window.starts or window.ends <= at)
}

fn is_due(kiosk: Kiosk) -> Bool {
  kiosk.windows.any(window => window.starts - 10m <= noon() < window.ends)
}

fn status_unless_closing(world: World, kiosk: Kiosk) -> Status {
  can_be_spared = not world.is_open
    or not kiosk.setup.accessible
    or is_covered_by(world, kiosk, world.kiosks.filter(other => is_free(other, noon())))
  if kiosk.outage is not none { return :out_of_order }
  if not is_free(kiosk, noon()) and can_be_spared { return :maintenance }
  if downtime(kiosk).is_empty() { :in_service } else { :silent }
}

// Goes through the bookings of the next ten minutes, and closes each kiosk that can be spared.
fn still_in_service(world: World) -> List<Kiosk> {
  var left = world.kiosks.filter(kiosk => status_unless_closing(world, kiosk) is :in_service)
  bookings = left.reversed().flat_map(kiosk => kiosk.windows.map(window => (window.starts, kiosk)))
  for (starts, kiosk) in bookings.sorted_by(booking => booking.0) {
    if noon() < starts - 10m or starts <= noon() { continue }
    rest = left.filter(other => other.id != kiosk.id)
    if not world.is_open or not kiosk.setup.accessible or is_covered_by(world, kiosk, rest) {
      left = rest
    }
  }

  left
}

pub fn status_in(world: World, kiosk: Kiosk) -> Status {
  status = status_unless_closing(world, kiosk)
  if status is :in_service and not still_in_service(world).has(kiosk) { :closing } else { status }
}

fn offers(world: World, kiosk: Kiosk, accessibly: Bool) -> Set<(Text, Text)> {
  if status_in(world, kiosk) is :in_service { abilities(world, kiosk, accessibly) } else { Set() }
}

fn lobby_offers(world: World, accessibly: Bool) -> Set<(Text, Text)> {
  Set.of(world.kiosks.flat_map(kiosk => offers(world, kiosk, accessibly).keys()))
}

fn said(phrase: Translations, language: Str) -> Translated {
  used = phrase.keys().first_where(listed => listed == language) else phrase.keys()[0]
  Translated { language: used, text: phrase[used] }
}

fn place_for(world: World, desk: Desk, id: Text, visitor: Visitor) -> Destination {
  Visitor { language, needs_accessible } = visitor
  able = world.kiosks.filter(other => offers(world, other, needs_accessible).has((id, language)))
  best = able.min_by(other => {
    substitutes = steps_at(other, world.tasks[id], language).count(step => step.substitute)
    (is_due(other), substitutes, other.id)
  })

  if best is some(to) {
    :kiosk(ToKiosk {
      id: to.id,
      name: to.setup.name,
      directions: said(to.setup.directions, language),
    })
  } else {
    :desk(ToDesk {
      name: desk.name,
      directions: said(desk.directions, language),
      open: world.is_open,
    })
  }
}

pub fn menu_in(world: World, desk: Desk, kiosk: Kiosk, visitor: Visitor) -> Menu {
  here = offers(world, kiosk, visitor.needs_accessible)
  var menu = Menu { status: status_in(world, kiosk), tasks: [], elsewhere: [] }
  for id, task in world.tasks {
    title = said(task.title, visitor.language)
    if here.has((id, visitor.language)) {
      menu.tasks.push(Offer { id, title, steps: steps_at(kiosk, task, visitor.language) })
    } else {
      menu.elsewhere.push(Referral { id, title, go_to: place_for(world, desk, id, visitor) })
    }
  }

  menu
}

test "each task is offered here, or else at a kiosk that offers it, or else at the desk" {
  desk = Desk { name: "Desk", directions: Map.of_pairs([("en", "Window 1")]) }
  visitor = Visitor { language: each("en", "es"), needs_accessible: each(false, true) }
  for seed in 0..1_500 {
    world = World(seed)
    for kiosk in world.kiosks {
      expect Menu(world.floor(), desk, kiosk, visitor) == menu_in(world, desk, kiosk, visitor)
    }
  }
}

test "maintenance never takes away all that an open lobby offers accessibly" {
  for seed in 0..3_000 {
    world = World { ..World(seed), is_open: true }
    floor = world.floor()
    is_served = world.tasks.any((_, task) => languages.any(language => {
      floor.best_kiosk(task, Visitor { language, needs_accessible: true }) is not none
    }))

    expect is_served == world.kiosks.any(kiosk => abilities(world, kiosk, true).size > 0)
  }
}

test "bookings change none of the tasks that an open lobby offers accessibly" {
  visitor = Visitor { language: each("en", "es"), needs_accessible: true }
  for seed in 0..3_000 {
    world = World { ..World(seed), is_open: true }
    unbooked = World { ..world, kiosks: world.kiosks.map(kiosk => Kiosk { ..kiosk, windows: [] }) }
    for _, task in world.tasks {
      expect (world.floor().best_kiosk(task, visitor) is none)
        == (unbooked.floor().best_kiosk(task, visitor) is none)
    }
  }
}

// Few of the other tests' lobbies have several kiosks that could cover, each with faults of its
// own.
fn all_accessible(seed: Int) -> World {
  var world = World { ..World(seed), kiosks: [], is_open: true }, rng = random.new(seed + 1)
  for at in 0..5 {
    var kiosk = some_kiosk(edit rng, "k{at}")
    kiosk.setup.accessible = true
    if at > 0 and edit kiosk.report is some(report) { report.parts.audio = :working }
    world.kiosks.push(kiosk)
  }

  world
}

test "a booking is refused, and maintenance is suspended, just when the others don't cover it all" {
  hours = Hours("UTC", [opening(:monday, "08:00", "17:00")])
  window = Window { starts: noon(), ends: noon() + 2m }
  for seed in 0..3_000 {
    world = all_accessible(seed)
    floor = world.floor()
    for kiosk in world.kiosks {
      // Bookings only begin during this window, so cover is thinnest at its end.
      others = world.kiosks.filter(other => other.id != kiosk.id and is_free(other, noon() + 1m))
      is_allowed = booking.first_uncovered(floor, hours, kiosk, window) is none
      expect is_allowed == is_covered_by(world, kiosk, others)
      expect floor.status(kiosk) == status_in(world, kiosk)
    }
  }
}

// Whoever finishes a kiosk's maintenance switches it back on.
fn after_maintenance(world: World, take kiosk: Kiosk) -> Kiosk {
  is_in_hand = status_unless_closing(world, Kiosk { ..kiosk, outage: none }) is :maintenance
  if not is_in_hand { return kiosk }
  parts = kiosk.report?.parts
    else Parts { scanner: :absent, printer: :absent, audio: :absent, languages: Map() }
  Kiosk { ..kiosk, report: Report { sequence: 1, heard: noon(), parts } }
}

// Every set of broken parts that's one part, or that some visitor needs all of for a service.
fn worthwhile_fixes(world: World, kiosk: Kiosk) -> List<List<Text>> {
  var groups: List<List<Text>> = [[]]
  for part in named(kiosk, :broken) { groups = groups + groups.map(group => group + [part]) }
  groups
    .filter(
      group => group.size <= 1 or [false, true].any(accessibly => {
        abilities(world, kiosk, accessibly, downtime(kiosk) + group).any(service => {
          group.all(spare => {
            rest = downtime(kiosk) + group.filter(part => part != spare)
            not abilities(world, kiosk, accessibly, rest).has(service)
          })
        })
      })
    )
    .map(group => downtime(kiosk) + group)
    .filter(fix => fix.size > 0)
}

fn gained(world: World, kiosk: Kiosk, accessibly: Bool, fix: [Text]) -> Set<(Text, Text)> {
  abilities(world, kiosk, accessibly, fix).difference(abilities(world, kiosk, accessibly))
}

// More is better, and the first matters most.
fn merits(county: [World], id: Str, score: Score, fix: [Text]) -> List<Int> {
  Score { tasks, services, accessible_services, kiosk_services } = score
  serves_at_once = county.any(world => world.kiosks.any(own => own.id == id and not is_due(own)))
  [tasks, services, accessible_services, Int(serves_at_once), -fix.size, kiosk_services]
}

test "a limit cuts off the end of the list, and changes nothing else" {
  for seed in 0..500 {
    floor = World(seed).floor()
    whole = repairs.rank(floor, 1_000).repairs
    for limit in 1..=3 {
      ranking = repairs.rank(floor, limit)
      expect ranking.total == whole.size and ranking.repairs == whole.first_items(limit)
    }
  }
}

test "whatever a kiosk could do for a visitor if it were all mended, some repair brings back" {
  accessibly = each(false, true)
  for seed in 0..3_000 {
    world = World(seed)
    ranked = repairs.rank(world.floor(), 1_000).repairs
    for kiosk in world.kiosks.map(kiosk => after_maintenance(world, kiosk)) {
      own = ranked.filter(repair => repair.kiosk == kiosk.id)
      for service in gained(world, kiosk, accessibly, downtime(kiosk) + named(kiosk, :broken)) {
        expect own.any(repair => gained(world, kiosk, accessibly, repair.fix).has(service))
      }
    }
  }
}

test "repairs are listed, scored and ordered as trying each one would have it" {
  for seed in 0..3_000 {
    world = World(seed)
    ranked = repairs.rank(world.floor(), 1_000).repairs
    listed_merits = ranked.map(repair => merits([world], repair.kiosk, repair.score, repair.fix))
    expect listed_merits.reversed().is_sorted()

    for kiosk in world.kiosks.map(kiosk => after_maintenance(world, kiosk)) {
      own = ranked.filter(repair => repair.kiosk == kiosk.id)
      expect own.map(repair => repair.fix).sorted() == worthwhile_fixes(world, kiosk).sorted()
      for repair in own {
        at_kiosk = gained(world, kiosk, false, repair.fix)
        restored = at_kiosk.difference(lobby_offers(world, false))
        expect repair.score == Score {
          tasks: Set.of(restored.map(service => service.0)).size,
          services: restored.size,
          accessible_services: gained(world, kiosk, true, repair.fix)
            .difference(lobby_offers(world, true)).size,
          kiosk_services: at_kiosk.size,
        }

        expect repair.restores.values().sum(listed => listed.size) == restored.size
        expect restored.all(((id, language)) => repair.restores.get(id)?.has(language) == true)
      }
    }
  }
}

// Up to three lobbies with the same tasks. A kiosk's id says nothing of which one it's in.
pub fn some_county(seed: Int) -> List<World> {
  var rng = random.new(seed + 1)
  kiosks = List.filled_by(1 + rng.below(10), at => {
    var kiosk = some_kiosk(edit rng, "k{at}")
    kiosk.setup.lobby = "l{rng.below(1 + seed % 3)}"
    kiosk
  })

  tasks = World(seed).tasks
  kiosks
    .group_by(kiosk => kiosk.setup.lobby)
    .map((_, own) => World { kiosks: own, tasks, is_open: rng.below(4) > 0 })
}

pub fn faults_in(world: World, kiosk: Kiosk) -> List<Text> {
  downtime(after_maintenance(world, kiosk)) + named(kiosk, :broken)
}

// What the kiosk would gain if all its faults were put right.
fn gained_by_job(world: World, kiosk: Kiosk, accessibly: Bool) -> Set<(Text, Text)> {
  gained(world, after_maintenance(world, kiosk), accessibly, faults_in(world, kiosk))
}

// What the lobby would gain by it, apart from what the jobs at these other kiosks bring back.
fn news_for(world: World, kiosk: Kiosk, accessibly: Bool, others: [Text]) -> Set<(Text, Text)> {
  var news = gained_by_job(world, kiosk, accessibly).difference(lobby_offers(world, accessibly))
  for other in world.kiosks {
    if others.has(other.id) {
      news = news.difference(gained_by_job(world, other, accessibly))
    }
  }

  news
}

fn row_for(world: World, kiosk: Kiosk, others: [Text]) -> Row {
  news = news_for(world, kiosk, false, others)
  var restores = Restores()
  for (id, language) in news.keys().sorted_by(service => service.1) {
    restores.get_or_insert(id, []).push(language)
  }

  score = Score {
    tasks: restores.size,
    services: news.size,
    accessible_services: news_for(world, kiosk, true, others).size,
    kiosk_services: gained_by_job(world, kiosk, false).size,
  }

  Row { lobby: kiosk.setup.lobby, kiosk: kiosk.id, fix: faults_in(world, kiosk), score, restores }
}

// For each row, this scores every job that remains in the whole county.
pub fn jobs_in(county: [World], assigned: [Text]) -> List<Row> {
  var rows = List<Row>()
  loop {
    others = rows.map(row => row.kiosk) + assigned
    remaining = county
      .flat_map(world => world.kiosks.map(kiosk => row_for(world, kiosk, others)))
      .filter(row => row.fix.size > 0 and not others.has(row.kiosk))
    most =
      remaining.map(row => merits(county, row.kiosk, row.score, row.fix)).max() else return rows
    best = remaining.filter(row => merits(county, row.kiosk, row.score, row.fix) == most)
    rows.push(best.sorted_by(row => row.kiosk)[0])
  }
}
