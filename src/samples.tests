// The plain values that tests share: times, tasks, kiosks and floors.
import json
import time
import ./cover { Findings }
import ./floor { Floor }
import ./hours { ClockTime, Opening, Weekday }
import ./kiosk { Kiosk, Setup, Window }
import ./report { Condition, Device, Parts, Report }
import ./task { Catalog, Method, Step, Task }
import ./words { Translations }

pub fn moment(text: Str) -> Moment { time.parse(text) else panic("that's a time") }

// A Monday.
pub fn noon() -> Moment { moment("2027-03-01T12:00:00Z") }

fn clock(text: Str) -> ClockTime { ClockTime.read(text) else panic("that's a time of day") }

pub fn opening(day: Weekday, opens: Str, closes: Str) -> Opening {
  Opening { day, opens: clock(opens), closes: clock(closes) }
}

// It needs a scanner, and its receipt is printed if that's possible.
pub const upload_task = `{"title":{"en":"Upload documents","es":"Subir documentos"},"steps":[`
  + `{"name":"Scan","methods":[{"name":"scanner","needs":["scanner"]}]},`
  + `{"name":"Receipt","methods":[{"name":"paper","needs":["printer"]},`
  + `{"name":"on-screen","needs":[]}]}]}`

pub fn upload() -> Task {
  json.try_decode<Task>(upload_task) else panic("that's a task")
}

// A task in English and Spanish, which has no substitutes.
pub fn task_needing(devices: [Device]) -> Task {
  Task {
    title: Map.of_pairs([("en", "A task"), ("es", "Una tarea")]),
    steps: [Step { name: "step", methods: [Method { name: "method", needs: devices }] }],
  }
}

// English and Spanish are installed, and everything works that isn't listed.
pub fn parts_with(broken: [Str]) -> Parts {
  Parts {
    scanner: condition("scanner", broken),
    printer: condition("printer", broken),
    audio: condition("audio", broken),
    languages: Map.of_pairs([("en", condition("en", broken)), ("es", condition("es", broken))]),
  }
}

pub fn condition(part: Str, broken: [Str]) -> Condition {
  if broken.has(part) { :broken } else { :working }
}

// It reported at noon.
pub fn sample(
  id: Str,
  accessible: Bool = true,
  broken: [Str] = [],
  windows: [Window] = [],
) -> Kiosk {
  directions: Translations = Map.of_pairs([("en", "By the door")])
  Kiosk {
    id,
    setup: Setup { lobby: "main", name: "A kiosk", accessible, directions },
    report: Report { sequence: 1, heard: noon(), parts: parts_with(broken) },
    windows,
  }
}

pub fn floor_with(kiosks: [Kiosk], tasks: Catalog, is_open: Bool = true) -> Floor {
  var findings = Findings {}
  Floor(kiosks, tasks, noon(), is_open, edit findings)
}

pub fn floor_at_noon(kiosks: [Kiosk], is_open: Bool = true) -> Floor {
  floor_with(kiosks, Map.of_pairs([("upload", Frozen.of(upload()))]), is_open)
}
