// What the scripts share: running the built server, and the largest things that it accepts.
import exec
import json
import settings
import web

pub const task_count = 200
pub const kiosk_count = 50
pub const languages: List<Text> = List.filled_by(30, number => "language-{number.zero_pad(7)}")
const longest_phrase: Text = "x".repeat(500)

pub fn start() -> exec.Child {
  program = settings.program("PROGRAM") else panic("PROGRAM isn't set")
  options = exec.Start {
    output: :pipe,
    settings: [
      exec.EnvVar { name: "ADMIN_NAME", value: "root" },
      exec.EnvVar { name: "ADMIN_PASSWORD", value: "a long password" },
    ],
    overrides: exec.any_environment(),
  }

  :started(server) = exec.start(program, options) else panic("the server didn't start")
  if Exec.stream(server, :output)?.next() is none { panic("the server didn't start") }
  server
}

pub fn call(method: Str, body: Str) -> web.Request {
  web.Request { method, body: :bytes("application/json", body.bytes) }
}

pub fn send(api: web.Client, method: Str, path: Url, body: Str) -> json.Doc {
  response = api.request(path, call(method, body))
  json.parse(if response.body.is_empty() { "null".bytes } else { response.body })
}

pub fn with_token(url: Url, token: Str) -> web.Client {
  web.Client { site: web.site(url), auth: web.bearer_from_secret(copy token, url) }
}

pub fn log_in(url: Url) -> web.Client {
  login = `{"name":"root","password":"a long password"}`
  reply = send(web.Client { site: web.site(url) }, "POST", "/login", login)
  with_token(url, reply.at("token").text())
}

fn translations() -> Map<Text, Text> { Map.of(languages, language => (language, longest_phrase)) }

pub data Method { name: Text = longest_phrase, needs: List<Text>, languages: List<Text> }
pub data Step { name: Text = longest_phrase, methods: List<Method> }
pub data Task { title: Map<Text, Text>, steps: List<Step> }
pub Task is json.Json

// It's as slow as can be to judge: in all but the last of its languages, only each step's last
// method will do, and it takes the last step to find that a device is needed.
pub fn largest_task(number: Int, spoken: [Text] = languages) -> Task {
  last_needs: List<List<Text>> = [["scanner"], ["printer"], ["scanner", "printer"]]
  steps = List.filled_by(20, step => {
    needs: List<Text> = if step == 19 { last_needs[number % 3] } else { [] }
    narrow = Method { needs: needs + ["audio"], languages: spoken.last_items(1) }
    Step { methods: List.filled(4, narrow) + [Method { needs, languages: spoken }] }
  })

  Task { title: Map.of(spoken, language => (language, longest_phrase)), steps }
}

pub fn lobby() -> Text {
  days = ["monday", "tuesday", "wednesday", "thursday", "friday", "saturday", "sunday"]
  hours = List.filled_by(50, at => Map.of_pairs([
    ("day", days[at % 7]),
    ("opens", "00:00"),
    ("closes", "24:00"),
  ]))
  json.object()
    .put("name", longest_phrase)
    .put("time_zone", "America/Chicago")
    .put("hours", hours)
    .object("desk", json.object().put("name", longest_phrase).put("directions", translations()))
    .finish()
}

// Returns a client that has its key.
pub fn add_kiosk(url: Url, staff: web.Client, id: Str, lobby_id: Str) -> web.Client {
  setup = json.object()
    .put("lobby", lobby_id)
    .put("name", longest_phrase)
    .put("accessible", true)
    .put("directions", translations())
  _ = send(staff, "PUT", "/kiosks/{id}", setup.finish())
  with_token(url, send(staff, "POST", "/kiosks/{id}/key", "").at("key").text())
}

// Has each kiosk report the same: a condition for its scanner and printer, and one for every
// second language pack.
pub fn report(kiosks: [web.Client], sequence: Int, devices: Str, odd_packs: Str) {
  var packs = json.object()
  for at, language in languages {
    packs = packs.put(language, if at % 2 == 0 { "working" } else { odd_packs })
  }

  parts = json.object().put("scanner", devices).put("printer", devices).put("audio", "working")
  body = json.object()
    .put("sequence", sequence)
    .object("parts", parts.object("languages", packs))
    .finish()
  for kiosk in kiosks { _ = send(kiosk, "PUT", "/kiosk/report", body) }
}

pub fn timed<E>(name: Str, work: fn() fails E) {
  began = Clock.monotonic()
  work()
  Console.print("{name}: {Clock.monotonic() - began}")
}

pub fn check(holds: Bool, what: Literal) {
  if not holds { panic(what) }
}
