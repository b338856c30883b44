// The terms that the claims use, written from the spec's words. They call none of the code that
// they judge, so keep them apart from it however alike they look.
import ./floor { Floor, Visitor }
import ./kiosk { Kiosk }
import ./menu { Destination, OfferedStep }
import ./report { Parts }
import ./task { Catalog, Method, Step, Task }

pub spec fn method_works(method: Method, parts: Parts, language: Str) -> Bool {
  (if method.needs.has(:scanner) { parts.scanner is :working })
    and (if method.needs.has(:printer) { parts.printer is :working })
    and (if method.needs.has(:audio) { parts.audio is :working })
    and (if method.languages is some(languages) { languages.has(language) })
}

// Every step has a working method in this language.
pub spec fn can_finish(task: Task, parts: Parts, language: Str) -> Bool {
  task.title.has(language)
    and parts.languages.get(language) is some(:working)
    and every step in task.steps {
      any method in step.methods { method_works(method, parts, language) }
    }
}

// The chosen method works, and none that the manager prefers does.
pub spec fn is_best_method(step: Step, chosen: Int, parts: Parts, language: Str) -> Bool {
  0 <= chosen < step.methods.size
    and method_works(step.methods[chosen], parts, language)
    and every at in 0..chosen { not method_works(step.methods[at], parts, language) }
}

// Each of the task's steps is shown, in order, with the name of the best method that works.
pub spec fn shows_best_methods(
  shown: [OfferedStep],
  task: Task,
  parts: Parts,
  language: Str,
) -> Bool {
  shown.size == task.steps.size and every at, step in task.steps {
    shown[at].name == step.name and any chosen, method in step.methods {
      is_best_method(step, chosen, parts, language)
        and shown[at].method == method.name
        and shown[at].substitute == (chosen > 0)
    }
  }
}

pub spec fn is_reporting(kiosk: Kiosk, now: Moment) -> Bool {
  kiosk.report is some(report) and now - report.heard <= 120s and report.heard - now <= 120s
}

pub spec fn has_booking(kiosk: Kiosk, at: Moment) -> Bool {
  any window in kiosk.windows { window.starts <= at and at < window.ends }
}

// Maintenance aside, a visitor who needs an accessible kiosk could finish some task at this one.
pub spec fn serves_accessibly(kiosk: Kiosk, tasks: Catalog, now: Moment) -> Bool {
  kiosk.setup.accessible
    and kiosk.outage is none
    and is_reporting(kiosk, now)
    and kiosk.report is some(report)
    and report.parts.audio is :working
    and any _, task in tasks {
      any language, _ in task.title { can_finish(task, report.parts, language) }
    }
}

pub spec fn is_covered(kiosks: [Kiosk], tasks: Catalog, now: Moment) -> Bool {
  any kiosk in kiosks {
    serves_accessibly(kiosk, tasks, now) and not has_booking(kiosk, now)
  }
}

pub spec fn is_in_maintenance(floor: Floor, kiosk: Kiosk) -> Bool {
  has_booking(kiosk, floor.now)
    and (if kiosk.setup.accessible and floor.is_open {
      is_covered(floor.kiosks, floor.tasks, floor.now)
    })
}

pub spec fn is_in_service(floor: Floor, kiosk: Kiosk) -> Bool {
  is_reporting(kiosk, floor.now) and kiosk.outage is none and not is_in_maintenance(floor, kiosk)
}

// A visitor who walked up to this kiosk now could finish the task.
pub spec fn is_ready_for(floor: Floor, kiosk: Kiosk, task: Task, visitor: Visitor) -> Bool {
  is_in_service(floor, kiosk)
    and kiosk.report is some(report)
    and can_finish(task, report.parts, visitor.language)
    and (if visitor.needs_accessible { kiosk.setup.accessible and report.parts.audio is :working })
}

// A kiosk at which the visitor could finish the task, or the desk if there's none.
pub spec fn is_right_place(place: Destination, floor: Floor, task: Task, visitor: Visitor) -> Bool {
  match place {
    :kiosk(to) => any kiosk in floor.kiosks {
      kiosk.id == to.id and is_ready_for(floor, kiosk, task, visitor)
    }
    :desk(_) => every kiosk in floor.kiosks { not is_ready_for(floor, kiosk, task, visitor) }
  }
}
