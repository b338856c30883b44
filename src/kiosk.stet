// One kiosk.
import json { Json }
import ./promises
import ./report { Report }
import ./task { Plan, Task }
import ./words { Id, Phrase, Translations }

// What a manager says about a kiosk. `directions` tell a visitor how to find it in its lobby.
pub data Setup { lobby: Id, name: Phrase, accessible: Bool, directions: Translations }
pub Setup is Json

// A technician has taken the kiosk out of service until further notice.
pub data Outage { reason: Phrase, since: Moment }
pub Outage is Json

// A time that's booked for routine maintenance. It's over at `ends`.
pub data Window { starts: Moment, ends: Moment }

pub fn Window.has(self, at: Moment) -> Bool { @starts <= at < @ends }

// All that's known about a kiosk. It has no report until it has been heard from.
pub data Kiosk {
  id: Text,
  setup: Setup,
  report: Report? = none,
  outage: Outage? = none,
  windows: List<Window> = [],
}

pub fn Kiosk.is_silent(self, now: Moment) -> Bool { not (@report?.is_fresh(now) else false) }

pub fn Kiosk.is_booked(self, at: Moment) -> Bool { @windows.any(window => window.has(at)) }

const time_to_finish = 10m

// When its next booking starts, if that's too soon for a visitor to be sure of finishing.
pub fn Kiosk.booked_soon_at(self, now: Moment) -> Moment? {
  claim (result is not none) == promises.is_booked_soon(self, now)

  var soonest: Moment? = none
  for window in @windows {
    if 0s < window.starts - now <= time_to_finish {
      soonest = min(window.starts, soonest else window.starts)
    }
  }

  soonest
}

// It's booked soon, or one of its bookings is under way, even if that's suspended.
pub fn Kiosk.is_due(self, now: Moment) -> Bool {
  claim result == promises.is_due(self, now)

  @is_booked(now) or @booked_soon_at(now) is not none
}

// Without its audio, a kiosk is no use to a visitor who can't see the screen.
pub fn Kiosk.is_accessible(self) -> Bool {
  @setup.accessible and @report is some(report) and report.parts.audio is :working
}

// How it would do the task, going by its last report.
pub fn Kiosk.plan(self, task: Task, language: Str) -> Plan? {
  report = try @report
  task.plan(report.parts, language)
}
