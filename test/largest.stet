// Runs the built server with the largest lobby and catalog that its limits allow, and checks that
// they're really on the disk.
import exec
import json
import settings
import web

const task_count = 200
const kiosk_count = 50
const languages: List<Text> = List.filled_by(30, number => "language-{number.zero_pad(7)}")
const longest_phrase: Text = "x".repeat(500)

fn start() -> exec.Child {
  program = settings.program("PROGRAM") else panic("PROGRAM isn't set")
  options = exec.Start {
    output: :pipe,
    settings: [
      exec.EnvVar { name: "ADMIN_NAME", value: "root" },
      exec.EnvVar { name: "ADMIN_PASSWORD", value: "a long password" },
    ],
    overrides: exec.any_environment(),
  }

  :started(server) = exec.start(program, options) else panic("the server didn't start")
  if Exec.stream(server, :output)?.next() is none { panic("the server didn't start") }
  server
}

fn call(method: Str, body: Str) -> web.Request {
  web.Request { method, body: :bytes("application/json", body.bytes) }
}

fn send(api: web.Client, method: Str, path: Url, body: Str) -> json.Doc {
  response = api.request(path, call(method, body))
  json.parse(if response.body.is_empty() { "null".bytes } else { response.body })
}

fn with_token(url: Url, token: Str) -> web.Client {
  web.Client { site: web.site(url), auth: web.bearer_from_secret(copy token, url) }
}

fn translations() -> Map<Text, Text> { Map.of(languages, language => (language, longest_phrase)) }

data Method { name: Text = longest_phrase, needs: List<Text>, languages: List<Text> }
data Step { name: Text = longest_phrase, methods: List<Method> }
data Task is json.Json { title: Map<Text, Text>, steps: List<Step> }

// It's as slow as can be to judge: only each step's last method is in any of the task's languages,
// and it takes the last step to find that a device is needed.
fn largest_task(number: Int) -> Task {
  foreign = Method {
    needs: ["audio"],
    languages: languages.map(language => language.replace("lang", "lung")),
  }

  needs: List<List<Text>> = [["scanner"], ["printer"], ["scanner", "printer"]]
  steps = List.filled_by(20, step => {
    last = Method { needs: if step == 19 { needs[number % 3] } else { [] }, languages }
    Step { methods: List.filled(4, foreign) + [last] }
  })

  Task { title: translations(), steps }
}

fn lobby() -> Text {
  days = ["monday", "tuesday", "wednesday", "thursday", "friday", "saturday", "sunday"]
  hours = List.filled_by(50, at => Map.of_pairs([
    ("day", days[at % 7]),
    ("opens", "00:00"),
    ("closes", "24:00"),
  ]))
  json.object()
    .put("name", longest_phrase)
    .put("time_zone", "America/Chicago")
    .put("hours", hours)
    .object("desk", json.object().put("name", longest_phrase).put("directions", translations()))
    .finish()
}

// Has each kiosk report the same: a condition for its scanner and printer, and one for every
// second language pack.
fn report(kiosks: [web.Client], sequence: Int, devices: Str, odd_packs: Str) {
  var packs = json.object()
  for at, language in languages {
    packs = packs.put(language, if at % 2 == 0 { "working" } else { odd_packs })
  }

  parts = json.object().put("scanner", devices).put("printer", devices).put("audio", "working")
  body = json.object()
    .put("sequence", sequence)
    .object("parts", parts.object("languages", packs))
    .finish()
  for kiosk in kiosks { _ = send(kiosk, "PUT", "/kiosk/report", body) }
}

fn timed<E>(name: Str, work: fn() fails E) {
  began = Clock.monotonic()
  work()
  Console.print("{name}: {Clock.monotonic() - began}")
}

fn check(holds: Bool, what: Literal) {
  if not holds { panic(what) }
}

fn check_menu(kiosk: web.Client, list: Str) {
  menu = json.parse(kiosk.get("/kiosk/menu?language={languages[0]}").body)
  check(menu.at(list).items().count() == task_count, "a menu lacks some tasks")
}

// Returns the reply's status.
fn book_a_week(staff: web.Client, number: Int) -> u16? {
  body = json.object().put("ends", Clock.now() + 167h).finish()
  staff.send("/kiosks/k{number}/maintenance", call("POST", body)).status()
}

fn main() {
  url = settings.url("URL") else panic("URL isn't set")
  var server = start()
  login = `{"name":"root","password":"a long password"}`
  staff = with_token(
    url,
    send(web.Client { site: web.site(url) }, "POST", "/login", login).at("token").text(),
  )

  _ = send(staff, "PUT", "/lobbies/main", lobby())
  for number in 0..task_count {
    _ = send(staff, "PUT", "/tasks/t{number}", json.encode(largest_task(number)))
  }

  setup = json.object()
    .put("lobby", "main")
    .put("name", longest_phrase)
    .put("accessible", true)
    .put("directions", translations())
    .finish()
  kiosks = List.filled_by(kiosk_count, number => {
    _ = send(staff, "PUT", "/kiosks/k{number}", setup)
    with_token(url, send(staff, "POST", "/kiosks/k{number}/key", "").at("key").text())
  })

  report(kiosks, 1, devices: "broken", odd_packs: "working")
  timed("a menu with nothing on it", () => check_menu(kiosks[0], "elsewhere"))
  timed("a booking with no cover", () => check(book_a_week(staff, 0) == 409, "it was booked"))

  report(kiosks, 2, devices: "broken", odd_packs: "broken")
  timed("repairs", () => {
    ranking = json.parse(staff.get("/lobbies/main/repairs?limit=200").body)
    check(
      ranking.at("repairs").item(0).at("score").at("tasks").int() == task_count,
      "the best repair isn't first",
    )
  })

  report(kiosks, 3, devices: "working", odd_packs: "working")
  timed("a full menu", () => check_menu(kiosks[0], "tasks"))
  timed("booking all but one kiosk", () => {
    for number in 1..kiosk_count {
      check(book_a_week(staff, number) == 201, "a booking was refused")
    }

    check(book_a_week(staff, 0) == 409, "the last kiosk was booked")
  })

  _ = exec.stop(server, :kill, 0s)
  server = start()
  report(kiosks, 4, devices: "working", odd_packs: "working")
  timed("a menu of referrals", () => check_menu(kiosks[1], "elsewhere"))

  // Now the only cover has fewer parts than the rest, so every task is read to see that it's
  // enough.
  for number in 0..task_count {
    var task = largest_task(number)
    task.steps[19].methods[4].needs = []
    _ = send(staff, "PUT", "/tasks/t{number}", json.encode(task))
  }

  report(kiosks[..1], 5, devices: "broken", odd_packs: "working")
  timed("a menu with lesser cover", () => check_menu(kiosks[1], "elsewhere"))
  timed("a booking with lesser cover", () => check(book_a_week(staff, 1) == 201, "it was refused"))
  check(exec.stop(server, :term, 10s) is :exited(0), "the server didn't stop cleanly")
}
