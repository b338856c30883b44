// The people and things that scenes share.
import server/scenarios { TestClient, anonymous, as_user }

pub fn log_in(name: Str) -> TestClient {
  as_user(name)
    .with_login(anonymous().post("/login", "name={name}&password={name}+password", :form))
}

// It needs a scanner, and its receipt is printed if that's possible.
pub const upload_task = `{"title":{"en":"Upload documents","es":"Subir documentos"},"steps":[`
  + `{"name":"Scan","methods":[{"name":"scanner","needs":["scanner"]}]},`
  + `{"name":"Receipt","methods":[{"name":"paper","needs":["printer"]},`
  + `{"name":"on-screen","needs":[]}]}]}`
