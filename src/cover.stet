// Which kiosks could stand in for an accessible one that's closed.
import ./kiosk { Kiosk }
import ./promises { can_finish, serves_accessibly }
import ./report { LanguagePacks, Parts }
import ./task { Catalog }
import ./words { Language }

// For each kiosk, whether it's serving visitors who need an accessible one, leaving aside its own
// maintenance.
pub fn standbys(kiosks: [Kiosk], tasks: Catalog, now: Moment) -> List<Bool> {
  claim result.size == kiosks.size
  claim every at, kiosk in kiosks { result[at] == serves_accessibly(kiosk, tasks, now) }

  var found = List<Bool>(), known = Known()
  for done, kiosk in kiosks {
    invariant is_right(known, tasks) and found.size == done
    invariant every at in 0..done { found[at] == serves_accessibly(kiosks[at], tasks, now) }

    is_up = kiosk.is_accessible() and kiosk.outage is none and not kiosk.is_silent(now)
    if is_up and kiosk.report is some(report) {
      found.push(offers_a_task(report.parts, tasks, edit known))
    } else {
      found.push(false)
    }
  }

  found
}

// All that decides whether a kiosk with working audio has a task in one language. Learning that it
// has none means reading every step of every task, so kiosks that are alike share the answer.
data Outfit { has_scanner: Bool, has_printer: Bool, language: Language }

type Known = Map<Outfit, Bool>

fn Outfit.parts(self) -> Parts {
  var languages: LanguagePacks = Map()
  languages[@language] = :working
  Parts {
    scanner: if @has_scanner { :working } else { :broken },
    printer: if @has_printer { :working } else { :broken },
    audio: :working,
    languages,
  }
}

spec fn is_right(known: Known, tasks: Catalog) -> Bool {
  every outfit, has_task in known {
    has_task == any _, task in tasks { can_finish(task, outfit.parts(), outfit.language) }
  }
}

fn offers_a_task(parts: Parts, tasks: Catalog, edit known: Known) -> Bool {
  proved require parts.audio is :working and is_right(known, tasks)
  claim is_right(known, tasks)
  claim result == any _, task in tasks {
    any language, _ in task.title { can_finish(task, parts, language) }
  }

  for language, condition in parts.languages {
    invariant is_right(known, tasks)
    invariant every tried, _ in parts.languages {
      _rest.has(tried) or every _, task in tasks { not can_finish(task, parts, tried) }
    }

    if condition is not :working { continue }
    outfit = Outfit {
      has_scanner: parts.scanner is :working,
      has_printer: parts.printer is :working,
      language,
    }

    if not known.has(outfit) { known[outfit] = has_a_task(outfit, tasks) }
    if known.get(outfit) == true { return true }
  }

  false
}

fn has_a_task(outfit: Outfit, tasks: Catalog) -> Bool {
  parts = outfit.parts()
  tasks.any((_, task) => task.plan(parts, outfit.language) is not none)
}
