// Which kiosks could stand in for an accessible one that's closed, and whether they're enough.
part cover_proof

import ./kiosk { Kiosk }
import ./promises {
  can_finish, does_accessibly, has_booking, is_covered, is_on_hand, serves_accessibly,
}
import ./report { LanguagePacks, Parts }
import ./task { Catalog, Task }
import ./words { Language }

// What's been learned by reading the tasks. It holds in any lobby that has the same ones.
pub data Findings {
  outfit_cache: OutfitCache = OutfitCache(),
  handover_cache: HandoverCache = HandoverCache(),
}

pub spec fn Findings.hold_for(self, tasks: Catalog) -> Bool {
  outfit_cache_fits(@outfit_cache, tasks) and handover_cache_fits(@handover_cache, tasks)
}

// For each kiosk, whether it's serving visitors who need an accessible one, leaving aside its own
// maintenance.
pub fn standbys(
  kiosks: [Kiosk],
  tasks: Catalog,
  now: Moment,
  edit outfit_cache: OutfitCache,
) -> List<Bool> {
  proved require outfit_cache_fits(outfit_cache, tasks)
  claim outfit_cache_fits(outfit_cache, tasks)
  claim result.size == kiosks.size
  claim every at, kiosk in kiosks { result[at] == serves_accessibly(kiosk, tasks, now) }

  var found = List<Bool>()
  for done, kiosk in kiosks {
    invariant outfit_cache_fits(outfit_cache, tasks) and found.size == done
    invariant every at in 0..done { found[at] == serves_accessibly(kiosks[at], tasks, now) }

    is_eligible = kiosk.is_accessible() and kiosk.outage is none and not kiosk.is_silent(now)
    if is_eligible and kiosk.report is some(report) {
      found.push(offers_a_task(report.parts, tasks, edit outfit_cache))
    } else {
      found.push(false)
    }
  }

  found
}

// All that decides whether a kiosk with working audio has a task in one language. Learning that it
// has none means reading every step of every task, so kiosks that are alike share the answer.
pub type Outfit { has_scanner: Bool, has_printer: Bool, language: Language }

// Whether each outfit that's been tried has a task.
pub type OutfitCache = Map<Outfit, Bool>

fn Outfit.new(parts: Parts, language: Language) -> Outfit {
  Outfit {
    has_scanner: parts.scanner is :working,
    has_printer: parts.printer is :working,
    language,
  }
}

fn Outfit.parts(self) -> Parts {
  var languages: LanguagePacks = Map()
  languages[@language] = :working
  Parts {
    scanner: if @has_scanner { :working } else { :broken },
    printer: if @has_printer { :working } else { :broken },
    audio: :working,
    languages,
  }
}

pub spec fn outfit_cache_fits(outfit_cache: OutfitCache, tasks: Catalog) -> Bool {
  every outfit, has_task in outfit_cache {
    has_task == any _, task in tasks { can_finish(task, outfit.parts(), outfit.language) }
  }
}

fn offers_a_task(parts: Parts, tasks: Catalog, edit outfit_cache: OutfitCache) -> Bool {
  proved require parts.audio is :working and outfit_cache_fits(outfit_cache, tasks)
  claim outfit_cache_fits(outfit_cache, tasks)
  claim result == any _, task in tasks {
    any language, _ in task.title { can_finish(task, parts, language) }
  }

  for language, condition in parts.languages {
    invariant outfit_cache_fits(outfit_cache, tasks)
    invariant every tried, _ in parts.languages {
      _rest.has(tried) or every _, task in tasks { not can_finish(task, parts, tried) }
    }

    if condition is not :working { continue }
    outfit = Outfit(parts, language)
    if not outfit_cache.has(outfit) { outfit_cache[outfit] = has_a_task(outfit, tasks) }
    if outfit_cache.get(outfit) == true { return true }
  }

  false
}

fn has_a_task(outfit: Outfit, tasks: Catalog) -> Bool {
  parts = outfit.parts()
  tasks.any((_, task) => task.plan(parts, outfit.language) is not none)
}

// The positions of the other standbys that aren't booked at that time.
pub fn on_hand(kiosk: Kiosk, kiosks: [Kiosk], is_standby: [Bool], at: Moment) -> List<Size> {
  proved require is_standby.size == kiosks.size
  claim every position in result { position < kiosks.size }
  claim every position, other in kiosks {
    result.has(position)
      == (is_standby[position] and not has_booking(other, at) and other.id != kiosk.id)
  }

  var found = List<Size>()
  for position, other in kiosks {
    if is_standby[position] and not other.is_booked(at) and other.id != kiosk.id {
      found.push(position)
    }
  }

  found
}

// One language's tasks, passing from a kiosk that closes to those that stay open.
pub type Handover { from: Outfit, to: List<Outfit> }

// Whether each handover that's been tried keeps every task.
pub type HandoverCache = Map<Handover, Bool>

// Whether the standbys at these positions, between them, offer all that the kiosk could to visitors
// who need an accessible one. There has to be one even if it could offer nothing.
pub fn is_enough(
  others: [Size],
  kiosk: Kiosk,
  kiosks: [Kiosk],
  tasks: Catalog,
  edit handover_cache: HandoverCache,
) -> Bool {
  proved require are_accessible(others, kiosks) and handover_cache_fits(handover_cache, tasks)
  claim handover_cache_fits(handover_cache, tasks)
  claim result == cover_it_all(others, kiosk, kiosks, tasks)

  if others.is_empty() { return false }
  if not kiosk.is_accessible() { return true }
  report = kiosk.report else return true
  for language, condition in report.parts.languages {
    invariant handover_cache_fits(handover_cache, tasks)
    invariant every done, _ in report.parts.languages {
      _rest.has(done) or cover_language(others, kiosk, kiosks, tasks, done)
    }

    if condition is not :working { continue }
    handover = Handover {
      from: Outfit(report.parts, language),
      to: outfits_among(others, kiosks, language),
    }

    prove loses_no_task(handover, tasks) == cover_language(others, kiosk, kiosks, tasks, language)
    if not handover_cache.has(handover) {
      handover_cache[handover] = handover.keeps_every_task(tasks)
    }

    if handover_cache.get(handover) == false { return false }
  }

  true
}

// Each outfit that one of these standbys has all of, with the fullest first.
fn outfits_among(others: [Size], kiosks: [Kiosk], language: Language) -> List<Outfit> {
  proved require are_accessible(others, kiosks)
  claim every task: Task {
    one_does(others, kiosks, task, language)
      == any outfit in result { can_finish(task, outfit.parts(), language) }
  }

  outfits = [
    Outfit { has_scanner: true, has_printer: true, language },
    Outfit { has_scanner: true, has_printer: false, language },
    Outfit { has_scanner: false, has_printer: true, language },
    Outfit { has_scanner: false, has_printer: false, language },
  ]
  outfits.filter(outfit => others.any(at => outfit.is_in(kiosks[at])))
}

fn Outfit.is_in(self, kiosk: Kiosk) -> Bool {
  kiosk.report is some(report)
    and (not @has_scanner or report.parts.scanner is :working)
    and (not @has_printer or report.parts.printer is :working)
    and report.parts.speaks(@language)
}

// The tasks only have to be read if no one kiosk has all that the closed one does.
fn Handover.keeps_every_task(self, tasks: Catalog) -> Bool {
  claim result == loses_no_task(self, tasks)

  if @to.has(@from) { return true }
  (closed, open) = (@from.parts(), @to.map(outfit => outfit.parts()))
  tasks.all((_, task) => {
    open.any(parts => task.plan(parts, @from.language) is not none)
      or task.plan(closed, @from.language) is none
  })
}
