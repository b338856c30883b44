// The people and things that scenes share.
import json
import server/scenarios { TestClient, anonymous, as_user }

pub fn signed_in(name: Str) -> TestClient {
  as_user(name)
    .with_login(anonymous().post("/login", "name={name}&password={name}+password", :form))
}

pub fn new_member(name: Str, role: Str) -> Text {
  json.object().put("name", name).put("password", "{name} password").put("role", role).finish()
}

pub fn hire(name: Str, role: Str) -> TestClient {
  expect signed_in("root").post("/staff", new_member(name, role)).status() == 201
  signed_in(name)
}

// It needs a scanner, and its receipt is printed if that's possible.
pub const upload_task = `{"title":{"en":"Upload documents","es":"Subir documentos"},"steps":[`
  + `{"name":"Scan","methods":[{"name":"scanner","needs":["scanner"]}]},`
  + `{"name":"Receipt","methods":[{"name":"paper","needs":["printer"]},`
  + `{"name":"on-screen","needs":[]}]}]}`

// A scene starts an hour after it opens.
pub const main_lobby = `{"name":"Main lobby","time_zone":"UTC","hours":[`
  + `{"day":"monday","opens":"08:00","closes":"17:00"},`
  + `{"day":"tuesday","opens":"08:00","closes":"17:00"}],`
  + `"desk":{"name":"Help desk","directions":{"en":"Window 1","es":"Ventanilla 1"}}}`

// Saves the main lobby and the upload task, and returns the admin.
pub fn open_office() -> TestClient {
  root = signed_in("root")
  expect root.put("/lobbies/main", main_lobby).status() == 201
  expect root.put("/tasks/upload", upload_task).status() == 201
  root
}

pub fn kiosk_setup(id: Str, accessible: Bool = false, lobby: Str = "main") -> Text {
  json.object()
    .put("lobby", lobby)
    .put("name", "Kiosk {id}")
    .put("accessible", accessible)
    .object("directions", json.object().put("en", "Look for {id}").put("es", "Busque {id}"))
    .finish()
}
