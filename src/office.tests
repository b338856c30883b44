// What scenes share: the server, its people, and the things that they do.
import json
import server/scenarios { Reply, TestClient, anonymous, as_user, wait }
import ./hours { Weekday }
import ./lobby { Lobby }
import ./main
import ./samples { condition, moment, opening, task_needing, upload, upload_task }
import ./task { Method, Step, Task }
import ./words { Language }

// Runs the real server on a simulated network, disk and clock, which starts just after 09:00 UTC on
// Monday 2027-03-01.
pub fn with_server(scene: fn()) {
  scenarios.run(main.main, settings: ["ADMIN_NAME=root", "ADMIN_PASSWORD=root password"], scene)
}

pub fn signed_in(name: Str) -> TestClient {
  as_user(name)
    .with_login(anonymous().post("/login", "name={name}&password={name}+password", :form))
}

pub fn new_member(name: Str, role: Str) -> Text {
  json.object().put("name", name).put("password", "{name} password").put("role", role).finish()
}

pub fn hire(name: Str, role: Str) -> TestClient {
  expect signed_in("root").post("/staff", new_member(name, role)).status() == 201
  signed_in(name)
}

// A scene starts an hour after it opens.
pub const main_lobby = `{"name":"Main lobby","time_zone":"UTC","hours":[`
  + `{"day":"monday","opens":"08:00","closes":"17:00"},`
  + `{"day":"tuesday","opens":"08:00","closes":"17:00"}],`
  + `"desk":{"name":"Help desk","directions":{"en":"Window 1","es":"Ventanilla 1"}}}`

// Saves the main lobby and the upload task, and returns the admin.
pub fn open_office() -> TestClient {
  root = signed_in("root")
  expect root.put("/lobbies/main", main_lobby).status() == 201
  expect root.put("/tasks/upload", upload_task).status() == 201
  root
}

// Upload, with its title in English and Spanish. Each step has a method that needs the scanner for
// each of its lists of languages. An empty list stands for a method that lists none.
pub fn upload_in(steps: [List<List<Language>>]) -> Text {
  described = steps.map(lists => Step { name: "Scan", methods: lists.map(scanning_in) })
  json.encode(Task { ..upload(), steps: described })
}

fn scanning_in(listed: List<Language>) -> Method {
  var method = Method { name: "scanner", needs: [:scanner] }
  if not listed.is_empty() { method.languages = Set.of(listed) }
  method
}

pub fn lobby_open_all_day(days: [Weekday]) -> Text {
  hours = days.map(day => opening(day, "00:00", "24:00"))
  json.encode(Lobby { ..json.decode<Lobby>(main_lobby), hours })
}

// Saves a main lobby that never closes and three tasks, and returns the admin.
pub fn open_nonstop_office() -> TestClient {
  root = signed_in("root")
  expect root.put("/lobbies/main", lobby_open_all_day(Weekday.all)).status() == 201
  expect root.put("/tasks/check-in", json.encode(task_needing([]))).status() == 201
  expect root.put("/tasks/upload", json.encode(task_needing([:scanner]))).status() == 201
  expect root.put("/tasks/letter", json.encode(task_needing([:printer]))).status() == 201
  root
}

pub fn office_with_four_tasks() -> TestClient {
  root = open_nonstop_office()
  expect root.put("/tasks/renew", json.encode(task_needing([:scanner]))).status() == 201
  root
}

pub fn kiosk_setup(id: Str, accessible: Bool = false, lobby: Str = "main") -> Text {
  json.object()
    .put("lobby", lobby)
    .put("name", "Kiosk {id}")
    .put("accessible", accessible)
    .object("directions", json.object().put("en", "Look for {id}").put("es", "Busque {id}"))
    .finish()
}

pub fn with_new_key(manager: TestClient, id: Str) -> TestClient {
  key = manager.post("/kiosks/{id}/key", "").text_at("key")
  as_user(id).with_header("authorization", "Bearer {key}")
}

// A kiosk with English and Spanish, in which everything works that isn't listed.
pub fn report_body(sequence: Int, broken: [Str] = []) -> Text {
  var parts = json.object(), packs = json.object()
  for name in ["scanner", "printer", "audio"] {
    parts = parts.put(name, condition(name, broken).name)
  }

  for name in ["en", "es"] { packs = packs.put(name, condition(name, broken).name) }
  json.object().put("sequence", sequence).object("parts", parts.object("languages", packs)).finish()
}

pub fn send_report(kiosk: TestClient, broken: [Str] = []) {
  wait(1ms)  // The time is the report's sequence.
  expect kiosk.put("/kiosk/report", report_body(Clock.now().ms(), broken)).status() == 204
}

// A time on the scene's Monday.
pub fn today(time: Str) -> Moment { moment("2027-03-01T{time}Z") }

// Waits until that millisecond. These kiosks report just before it, with these parts broken.
pub fn wait_until(time: Str, reporting: [(TestClient, Str)]) {
  wait(today(time) - Clock.now() - 500ms)
  for (kiosk, broken) in reporting { send_report(kiosk, [broken]) }
  wait(Duration.from_ms(today(time).ms() - Clock.now().ms()))  // It would round a fraction down.
  expect Clock.now().ms() == today(time).ms()
}

// Returns a kiosk that has just reported.
pub fn install(
  manager: TestClient,
  id: Str,
  accessible: Bool = false,
  broken: [Str] = [],
  lobby: Str = "main",
) -> TestClient {
  expect manager.put("/kiosks/{id}", kiosk_setup(id, accessible, lobby)).status() == 201
  kiosk = with_new_key(manager, id)
  send_report(kiosk, broken)
  kiosk
}

// Asks for maintenance that starts now.
pub fn book_for(staff: TestClient, id: Str, length: Duration) -> Reply {
  staff.post("/kiosks/{id}/maintenance", json.object().put("ends", Clock.now() + length).finish())
}

pub fn book_from(staff: TestClient, id: Str, starts: Moment, length: Duration = 1h) -> Reply {
  body = json.object().put("starts", starts).put("ends", starts + length).finish()
  staff.post("/kiosks/{id}/maintenance", body)
}

pub fn take_job(staff: TestClient, id: Str, length: Duration = 1h) -> Reply {
  staff.put("/kiosks/{id}/assignment", json.object().put("until", Clock.now() + length).finish())
}
