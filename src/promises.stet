// The terms that the claims use, written from the spec's words. They call none of the code that
// they judge, so keep them apart from it however alike they look.
import time
import tzdata
import zone { Zone }
import ./floor { Floor, Visitor }
import ./hours { Hours, Opening, Weekday }
import ./kiosk { Kiosk }
import ./lobby { Desk, Lobby }
import ./mending { Restores, Score }
import ./menu { Destination, Menu, Offer, OfferedStep, Referral }
import ./repairs { Repair }
import ./report { Condition, Parts }
import ./state { State }
import ./task { Catalog, Method, Step, Task }
import ./words { Translated, Translations }
import ./work_list { Row }

// ## Tasks

pub spec fn method_works(method: Method, parts: Parts, language: Str) -> Bool {
  (if method.needs.has(:scanner) { parts.scanner is :working })
    and (if method.needs.has(:printer) { parts.printer is :working })
    and (if method.needs.has(:audio) { parts.audio is :working })
    and (if method.languages is some(languages) { languages.has(language) })
}

pub spec fn every_step_works(task: Task, parts: Parts, language: Str) -> Bool {
  every step in task.steps {
    any method in step.methods { method_works(method, parts, language) }
  }
}

// Every step has a working method in this language.
pub spec fn can_finish(task: Task, parts: Parts, language: Str) -> Bool {
  task.title.has(language)
    and parts.languages.get(language) is some(:working)
    and every_step_works(task, parts, language)
}

pub spec fn title_has_every_method_language(task: Task) -> Bool {
  every step in task.steps {
    every method in step.methods {
      if method.languages is some(listed) {
        every language in listed { task.title.has(language) }
      }
    }
  }
}

// Every device works, and so does the pack for each of the task's languages.
pub spec fn is_fully_working(parts: Parts, task: Task) -> Bool {
  parts.scanner is :working
    and parts.printer is :working
    and parts.audio is :working
    and every language, _ in task.title { parts.languages.get(language) is some(:working) }
}

// The chosen method works, and none that the manager prefers does.
pub spec fn is_best_method(step: Step, chosen: Int, parts: Parts, language: Str) -> Bool {
  0 <= chosen < step.methods.size
    and method_works(step.methods[chosen], parts, language)
    and every at in 0..chosen { not method_works(step.methods[at], parts, language) }
}

// ## Opening hours

pub const ms_per_day = 86_400_000

// From 1970 until shortly before the calendar ends in 9999, leaving room for any zone's offset.
pub spec fn is_on_the_calendar(at: Moment) -> Bool {
  0 <= at.ms() <= time.max_millis - 8 * ms_per_day
}

// 1970-01-01 was a Thursday.
spec fn days_after_thursday(day: Weekday) -> Int {
  match day {
    :thursday => 0
    :friday => 1
    :saturday => 2
    :sunday => 3
    :monday => 4
    :tuesday => 5
    :wednesday => 6
  }
}

// The clock on the wall shows a day and time that's within one of the openings.
pub spec fn is_open_at(week: [Opening], zone: Zone, at: Moment) -> Bool {
  wall = at.ms() + 1_000 * zone.offset_at(at).seconds
  any opening in week {
    wall.floor_div(ms_per_day).floor_mod(7) == days_after_thursday(opening.day)
      and opening.opens.minute * 60_000 <= wall.floor_mod(ms_per_day)
      and wall.floor_mod(ms_per_day) < opening.closes.minute * 60_000
  }
}

pub spec fn is_open_all_minute(hours: Hours, at: Moment) -> Bool {
  every other: Moment {
    if other.ms().floor_div(60_000) == at.ms().floor_div(60_000) { hours.is_open(other) }
  }
}

pub spec fn keeps_hours_of(is_open: Bool, lobby: Lobby, now: Moment) -> Bool {
  if is_on_the_calendar(now) {
    tzdata.load(lobby.time_zone) is some(zone) and is_open == is_open_at(lobby.hours, zone, now)
  }
}

// ## Maintenance and cover

pub spec fn is_reporting(kiosk: Kiosk, now: Moment) -> Bool {
  kiosk.report is some(report) and now - report.heard <= 120s and report.heard - now <= 120s
}

pub spec fn has_booking(kiosk: Kiosk, at: Moment) -> Bool {
  any window in kiosk.windows { window.starts <= at and at < window.ends }
}

// One of its bookings has yet to start, and will within ten minutes.
pub spec fn is_booked_soon(kiosk: Kiosk, now: Moment) -> Bool {
  any window in kiosk.windows { now < window.starts and window.starts - now <= 600s }
}

// It may be switched off before a visitor has finished, even if its maintenance is suspended now.
pub spec fn is_due(kiosk: Kiosk, now: Moment) -> Bool {
  has_booking(kiosk, now) or is_booked_soon(kiosk, now)
}

// Maintenance aside, a visitor who needs an accessible kiosk could finish some task at this one.
pub spec fn serves_accessibly(kiosk: Kiosk, tasks: Catalog, now: Moment) -> Bool {
  kiosk.setup.accessible
    and kiosk.outage is none
    and is_reporting(kiosk, now)
    and kiosk.report is some(report)
    and report.parts.audio is :working
    and any _, task in tasks {
      any language, _ in task.title { can_finish(task, report.parts, language) }
    }
}

// Going by its last report, a visitor who needs an accessible kiosk could finish the task at this
// one.
pub spec fn does_accessibly(kiosk: Kiosk, task: Task, language: Str) -> Bool {
  kiosk.setup.accessible
    and kiosk.report is some(report)
    and report.parts.audio is :working
    and can_finish(task, report.parts, language)
}

// It's another kiosk, which could cover now, and isn't booked at that time.
pub spec fn is_on_hand(
  other: Kiosk,
  kiosk: Kiosk,
  tasks: Catalog,
  now: Moment,
  at: Moment,
) -> Bool {
  other.id != kiosk.id and serves_accessibly(other, tasks, now) and not has_booking(other, at)
}

// Some kiosks are on hand, and between them they do every task that this one does for visitors who
// need an accessible kiosk, in every language that it does.
pub spec fn is_covered(
  kiosk: Kiosk,
  kiosks: [Kiosk],
  tasks: Catalog,
  now: Moment,
  at: Moment,
) -> Bool {
  (any other in kiosks { is_on_hand(other, kiosk, tasks, now, at) }) and every _, task in tasks {
    every language, _ in task.title {
      if does_accessibly(kiosk, task, language) {
        any other in kiosks {
          is_on_hand(other, kiosk, tasks, now, at) and does_accessibly(other, task, language)
        }
      }
    }
  }
}

pub spec fn would_be_covered(floor: Floor, kiosk: Kiosk, at: Moment) -> Bool {
  is_covered(kiosk, floor.kiosks, floor.tasks, floor.now, at)
}

// ## A kiosk's status

pub spec fn is_on_floor(floor: Floor, kiosk: Kiosk) -> Bool {
  any listed in floor.kiosks { identical(listed, kiosk) }
}

pub spec fn is_in_maintenance(floor: Floor, kiosk: Kiosk) -> Bool {
  has_booking(kiosk, floor.now)
    and (if kiosk.setup.accessible and floor.is_open { would_be_covered(floor, kiosk, floor.now) })
}

// It's in service, or else would be if it weren't closing.
pub spec fn is_up(floor: Floor, kiosk: Kiosk) -> Bool {
  is_reporting(kiosk, floor.now) and kiosk.outage is none and not is_in_maintenance(floor, kiosk)
}

// `Floor.status` claims that the floor's closing kiosks are just those that `should_close`.
pub spec fn is_in_service(floor: Floor, kiosk: Kiosk) -> Bool {
  is_up(floor, kiosk) and not floor.closing_ids.has(kiosk.id)
}

spec fn takes_over(floor: Floor, other: Kiosk, kiosk: Kiosk) -> Bool {
  other.id != kiosk.id
    and is_in_service(floor, other)
    and serves_accessibly(other, floor.tasks, floor.now)
}

// The kiosks that are in service cover this one.
pub spec fn can_be_spared(floor: Floor, kiosk: Kiosk) -> Bool {
  (any other in floor.kiosks { takes_over(floor, other, kiosk) }) and every _, task in floor.tasks {
    every language, _ in task.title {
      if does_accessibly(kiosk, task, language) {
        any other in floor.kiosks {
          takes_over(floor, other, kiosk) and does_accessibly(other, task, language)
        }
      }
    }
  }
}

pub spec fn should_close(floor: Floor, kiosk: Kiosk) -> Bool {
  is_up(floor, kiosk)
    and is_booked_soon(kiosk, floor.now)
    and (if kiosk.setup.accessible and floor.is_open { can_be_spared(floor, kiosk) })
}

// ## Menus

// A visitor who walked up to this kiosk now could finish the task.
pub spec fn is_ready_for(floor: Floor, kiosk: Kiosk, task: Task, visitor: Visitor) -> Bool {
  is_in_service(floor, kiosk)
    and kiosk.report is some(report)
    and can_finish(task, report.parts, visitor.language)
    and (if visitor.needs_accessible { kiosk.setup.accessible and report.parts.audio is :working })
}

// How many of the task's steps the kiosk can't do by the preferred method.
pub spec fn substitutes_at(kiosk: Kiosk, task: Task, language: Str) -> Int {
  report = kiosk.report else return task.steps.size
  task.steps.count(step => not method_works(step.methods[0], report.parts, language))
}

// Of the kiosks at these positions, one that isn't due comes first, then the one that needs fewer
// substitutes, and then the earlier.
pub spec fn is_as_good(floor: Floor, one: Int, other: Int, task: Task, language: Str) -> Bool {
  (a, b) = (floor.kiosks[one], floor.kiosks[other])
  if is_due(a, floor.now) != is_due(b, floor.now) { return is_due(b, floor.now) }
  (at_a, at_b) = (substitutes_at(a, task, language), substitutes_at(b, task, language))
  at_a < at_b or (at_a == at_b and one <= other)
}

// The kiosk at this position is ready, and is as good as any other that is.
pub spec fn is_best_kiosk(floor: Floor, best: Int, task: Task, visitor: Visitor) -> Bool {
  0 <= best < floor.kiosks.size
    and is_ready_for(floor, floor.kiosks[best], task, visitor)
    and every at, other in floor.kiosks {
      if is_ready_for(floor, other, task, visitor) {
        is_as_good(floor, best, at, task, visitor.language)
      }
    }
}

// It's in the visitor's language if the phrase comes in that, and otherwise in the first one
// listed.
pub spec fn is_translation(shown: Translated, phrase: Translations, language: Str) -> Bool {
  phrase.get(shown.language) is some(text)
    and shown.text == text
    and shown.language == if phrase.has(language) { language } else { phrase.entry_list()[0].key }
}

// The id, name and directions are all those of the best kiosk at which the visitor could finish
// the task. If there's no such kiosk, they're the desk's.
pub spec fn is_right_place(
  place: Destination,
  floor: Floor,
  desk: Desk,
  task: Task,
  visitor: Visitor,
) -> Bool {
  match place {
    :kiosk(to) => any at, kiosk in floor.kiosks {
      is_best_kiosk(floor, at, task, visitor)
        and to.id == kiosk.id
        and to.name == kiosk.setup.name
        and is_translation(to.directions, kiosk.setup.directions, visitor.language)
    }
    :desk(to) => to.name == desk.name
      and is_translation(to.directions, desk.directions, visitor.language)
      and to.open == floor.is_open
      and every kiosk in floor.kiosks { not is_ready_for(floor, kiosk, task, visitor) }
  }
}

pub spec fn times_listed(menu: Menu, task_id: Str) -> Int {
  menu.tasks.count(offer => offer.id == task_id)
    + menu.elsewhere.count(referral => referral.id == task_id)
}

// Each of the task's steps is shown, in order, with the name of the best method that works.
pub spec fn shows_best_methods(
  shown: [OfferedStep],
  task: Task,
  parts: Parts,
  language: Str,
) -> Bool {
  shown.size == task.steps.size and every at, step in task.steps {
    shown[at].name == step.name and any chosen, method in step.methods {
      is_best_method(step, chosen, parts, language)
        and shown[at].method == method.name
        and shown[at].substitute == (chosen > 0)
    }
  }
}

pub spec fn is_right_offer(offer: Offer, floor: Floor, kiosk: Kiosk, visitor: Visitor) -> Bool {
  floor.tasks.get(offer.id) is some(task)
    and is_translation(offer.title, task.title, visitor.language)
    and is_ready_for(floor, kiosk, task, visitor)
    and kiosk.report is some(report)
    and shows_best_methods(offer.steps, task, report.parts, visitor.language)
}

pub spec fn is_right_referral(
  referral: Referral,
  floor: Floor,
  desk: Desk,
  kiosk: Kiosk,
  visitor: Visitor,
) -> Bool {
  floor.tasks.get(referral.id) is some(task)
    and is_translation(referral.title, task.title, visitor.language)
    and not is_ready_for(floor, kiosk, task, visitor)
    and is_right_place(referral.go_to, floor, desk, task, visitor)
}

// If it's to a kiosk that's due, then every kiosk that offers the visitor the task is due.
pub spec fn avoids_due_kiosks(referral: Referral, floor: Floor, visitor: Visitor) -> Bool {
  floor.tasks.get(referral.id) is some(task) and every kiosk in floor.kiosks {
    if referral.go_to is :kiosk(to) and to.id == kiosk.id and is_due(kiosk, floor.now) {
      every other in floor.kiosks {
        if is_ready_for(floor, other, task, visitor) { is_due(other, floor.now) }
      }
    }
  }
}

// ## What's saved

// The kiosk has all that's saved under its id, and nothing else.
pub spec fn is_as_saved(kiosk: Kiosk, state: State) -> Bool {
  identical(state.kiosks.row(kiosk.id), some(kiosk.setup))
    and identical(state.reports.row(kiosk.id), kiosk.report)
    and state.outages.row(kiosk.id) == kiosk.outage
    and (every window in kiosk.windows {
      any key: (Text, Text) { key.0 == kiosk.id and state.windows.row(key) == window }
    })
    and every key: (Text, Text) {
      if key.0 == kiosk.id and state.windows.row(key) is some(window) { kiosk.windows.has(window) }
    }
}

// They're all of this lobby's kiosks, and no others.
pub spec fn are_kiosks_of(kiosks: [Kiosk], state: State, lobby_id: Str) -> Bool {
  (every kiosk in kiosks { kiosk.setup.lobby == lobby_id and is_as_saved(kiosk, state) })
    and every id: Text {
      if state.kiosks.row(id) is some(setup) and setup.lobby == lobby_id {
        any kiosk in kiosks { kiosk.id == id }
      }
    }
}

pub spec fn is_floor_of(floor: Floor, state: State, lobby_id: Str, now: Moment) -> Bool {
  floor.now == now
    and are_kiosks_of(floor.kiosks, state, lobby_id)
    and (every id: Text { identical(floor.tasks.get(id), state.tasks.row(id)) })
    and state.lobbies.row(lobby_id) is some(lobby)
    and keeps_hours_of(floor.is_open, lobby, now)
}

// Going by the saved rows alone, the kiosk is in this lobby, has been heard from, isn't out of
// order, and won't fail the visitor partway through the task.
pub spec fn is_worth_the_walk(
  state: State,
  lobby_id: Str,
  kiosk_id: Str,
  task_id: Str,
  visitor: Visitor,
  now: Moment,
) -> Bool {
  state.kiosks.row(kiosk_id) is some(setup)
    and setup.lobby == lobby_id
    and state.outages.row(kiosk_id) is none
    and state.reports.row(kiosk_id) is some(report)
    and now - report.heard <= 120s
    and state.tasks.row(task_id) is some(task)
    and can_finish(task, report.parts, visitor.language)
    and (if visitor.needs_accessible { setup.accessible })
}

// ## Faults

pub spec fn names_pack(name: Str, language: Str) -> Bool {
  name.bytes == "language:".bytes + language.bytes
}

// The kiosk's last report has a broken part with this name.
pub spec fn is_broken(kiosk: Kiosk, name: Text) -> Bool {
  kiosk.report is some(report)
    and ((name == "scanner" and report.parts.scanner is :broken)
      or (name == "printer" and report.parts.printer is :broken)
      or (name == "audio" and report.parts.audio is :broken)
      or any language, pack in report.parts.languages {
        pack is :broken and names_pack(name, language)
      })
}

// It's silent, and routine maintenance doesn't explain why.
pub spec fn is_cut_off(floor: Floor, kiosk: Kiosk) -> Bool {
  not is_reporting(kiosk, floor.now) and not is_in_maintenance(floor, kiosk)
}

spec fn is_blocker(name: Text, kiosk: Kiosk, floor: Floor) -> Bool {
  (name == "out_of_order" and kiosk.outage is not none)
    or (name == "connection" and is_cut_off(floor, kiosk))
}

pub spec fn is_fault(name: Text, kiosk: Kiosk, floor: Floor) -> Bool {
  is_broken(kiosk, name) or is_blocker(name, kiosk, floor)
}

pub spec fn has_a_fault(kiosk: Kiosk, floor: Floor) -> Bool {
  any name: Text { is_fault(name, kiosk, floor) }
}

// There's something to do, and all of it is really wrong with the kiosk.
pub spec fn names_only_faults(fix: [Text], kiosk: Kiosk, floor: Floor) -> Bool {
  fix.size > 0 and every name in fix { is_fault(name, kiosk, floor) }
}

pub spec fn names_all_faults(fix: [Text], kiosk: Kiosk, floor: Floor) -> Bool {
  every name: Text { fix.has(name) == is_fault(name, kiosk, floor) }
}

// ## Repairs

// Some kiosk in the lobby offers the task in this language now.
pub spec fn is_available(floor: Floor, task: Task, language: Text) -> Bool {
  any kiosk in floor.kiosks { is_ready_for(floor, kiosk, task, Visitor { language }) }
}

spec fn after_fix(condition: Condition, is_fixed: Bool) -> Condition {
  if condition is :broken and is_fixed { :working } else { condition }
}

pub spec fn fixes_pack(fix: [Text], language: Str) -> Bool {
  any name in fix { names_pack(name, language) }
}

pub spec fn with_devices_fixed(parts: Parts, fix: [Text]) -> Parts {
  Parts {
    ..parts,
    scanner: after_fix(parts.scanner, fix.has("scanner")),
    printer: after_fix(parts.printer, fix.has("printer")),
    audio: after_fix(parts.audio, fix.has("audio")),
  }
}

// Maintenance aside, the kiosk could do the task once the things that `fix` names were put right.
pub spec fn works_after(
  fix: [Text],
  kiosk: Kiosk,
  task: Task,
  language: Str,
  floor: Floor,
) -> Bool {
  (kiosk.outage is none or fix.has("out_of_order"))
    and (not is_cut_off(floor, kiosk) or fix.has("connection"))
    and kiosk.report is some(report)
    and report.parts.languages.get(language) is some(pack)
    and after_fix(pack, fixes_pack(fix, language)) is :working
    and every_step_works(task, with_devices_fixed(report.parts, fix), language)
}

pub spec fn works_now(kiosk: Kiosk, task: Task, language: Str, floor: Floor) -> Bool {
  kiosk.outage is none
    and not is_cut_off(floor, kiosk)
    and kiosk.report is some(report)
    and can_finish(task, report.parts, language)
}

// The lobby lacks the task in this language, and it's the fix that would change that.
pub spec fn brings_back(
  fix: [Text],
  kiosk: Kiosk,
  floor: Floor,
  task: Task,
  language: Text,
) -> Bool {
  not is_available(floor, task, language)
    and not works_now(kiosk, task, language, floor)
    and works_after(fix, kiosk, task, language, floor)
}

pub spec fn tasks_brought_back(fix: [Text], kiosk: Kiosk, floor: Floor) -> Int {
  floor.tasks.entry_list().count(entry => {
    any language, _ in entry.value.title { brings_back(fix, kiosk, floor, entry.value, language) }
  })
}

// It mends this part and no other, and gets the kiosk back if it's cut off or out of order.
pub spec fn mends_just(fix: [Text], part: Text, kiosk: Kiosk, floor: Floor) -> Bool {
  every name: Text {
    fix.has(name) == (name == part or is_blocker(name, kiosk, floor))
  }
}

// The repair is listed, or else the list is full of others that bring back at least as many tasks.
pub spec fn is_listed_or_beaten(
  fix: [Text],
  kiosk: Kiosk,
  floor: Floor,
  listed: [Repair],
  limit: Int,
) -> Bool {
  (any repair in listed { repair.kiosk == kiosk.id and repair.fix == fix })
    or (listed.size == limit
      and every repair in listed { repair.score.tasks >= tasks_brought_back(fix, kiosk, floor) })
}

// All that decides a repair's place in its list, or a job's.
pub spec data Standing { score: Score, is_due: Bool, to_fix: Int }

// The first thing in which they differ decides.
pub spec fn may_come_before(upper: Standing, lower: Standing) -> Bool {
  (a, b) = (upper.score, lower.score)
  if a.tasks != b.tasks { return a.tasks > b.tasks }
  if a.services != b.services { return a.services > b.services }
  if a.accessible_services != b.accessible_services {
    return a.accessible_services > b.accessible_services
  }

  if upper.is_due != lower.is_due { return lower.is_due }
  if upper.to_fix != lower.to_fix { return upper.to_fix < lower.to_fix }
  a.kiosk_services >= b.kiosk_services
}

pub spec fn repair_standing(repair: Repair, floor: Floor) -> Standing {
  Standing {
    score: repair.score,
    is_due: any kiosk in floor.kiosks { kiosk.id == repair.kiosk and is_due(kiosk, floor.now) },
    to_fix: repair.fix.size,
  }
}

// ## Jobs

pub spec fn are_in_order(rows: [Row], state: State, now: Moment) -> Bool {
  every at, lower in rows {
    every above in 0..at {
      may_come_before(job_standing(rows[above], state, now), job_standing(lower, state, now))
    }
  }
}

spec fn job_standing(row: Row, state: State, now: Moment) -> Standing {
  Standing {
    score: row.score,
    is_due: is_due_as_saved(state, row.kiosk, now),
    to_fix: row.fix.size,
  }
}

pub spec fn is_due_as_saved(state: State, kiosk_id: Text, now: Moment) -> Bool {
  any key: (Text, Text) {
    key.0 == kiosk_id
      and state.windows.row(key) is some(window)
      and if window.starts <= now { now < window.ends } else { window.starts - now <= 600s }
  }
}

// The lobby lacks the task in this language, and putting the whole kiosk right would change that.
pub spec fn job_brings_back(kiosk: Kiosk, floor: Floor, task: Task, language: Text) -> Bool {
  task.title.has(language)
    and not is_available(floor, task, language)
    and not works_now(kiosk, task, language, floor)
    and kiosk.report is some(report)
    and report.parts.languages.get(language) is some(:working | :broken)
    and every_step_works(task, all_mended(report.parts), language)
}

pub spec fn all_mended(parts: Parts) -> Parts {
  Parts {
    ..parts,
    scanner: after_fix(parts.scanner, true),
    printer: after_fix(parts.printer, true),
    audio: after_fix(parts.audio, true),
  }
}

pub spec fn is_assigned(state: State, kiosk_id: Str, now: Moment) -> Bool {
  state.assignments.row(kiosk_id) is some(held) and now.ms() < held.until.ms()
}

pub spec fn is_promised(restores: Restores, task_id: Text, language: Text) -> Bool {
  restores.get(task_id) is some(languages) and languages.has(language)
}

spec fn share_no_service(one: Restores, other: Restores) -> Bool {
  every id: Text {
    every language: Text {
      not (is_promised(one, id, language) and is_promised(other, id, language))
    }
  }
}

pub spec fn promise_nothing_twice(rows: [Row]) -> Bool {
  every at, row in rows {
    every elsewhere, other in rows {
      if at != elsewhere and row.lobby == other.lobby {
        share_no_service(row.restores, other.restores)
      }
    }
  }
}

// The row is the whole job of a kiosk that nobody has taken. That job would bring back each service
// that the row promises, and no assigned job would.
pub spec fn is_worth_the_trip(row: Row, floor: Floor, state: State) -> Bool {
  any kiosk in floor.kiosks {
    kiosk.id == row.kiosk
      and kiosk.setup.lobby == row.lobby
      and not is_assigned(state, kiosk.id, floor.now)
      and row.fix.size > 0
      and names_all_faults(row.fix, kiosk, floor)
      and every id: Text {
        every language: Text {
          if is_promised(row.restores, id, language) {
            floor.tasks.get(id) is some(task)
              and job_brings_back(kiosk, floor, task, language)
              and not is_on_its_way(state, floor, task, language)
          }
        }
      }
  }
}

spec fn is_on_its_way(state: State, floor: Floor, task: Task, language: Text) -> Bool {
  any kiosk in floor.kiosks {
    is_assigned(state, kiosk.id, floor.now) and job_brings_back(kiosk, floor, task, language)
  }
}
