// Why comparing outfits agrees with the plain terms in promises.stet.
part of cover

pub spec fn are_on_hand(
  others: [Size],
  kiosk: Kiosk,
  kiosks: [Kiosk],
  tasks: Catalog,
  now: Moment,
  at: Moment,
) -> Bool {
  (every position in others { position < kiosks.size }) and every position, other in kiosks {
    others.has(position) == is_on_hand(other, kiosk, tasks, now, at)
  }
}

pub spec fn are_accessible(others: [Size], kiosks: [Kiosk]) -> Bool {
  every at in others { at < kiosks.size and kiosks[at].is_accessible() }
}

spec fn one_does(others: [Size], kiosks: [Kiosk], task: Task, language: Str) -> Bool {
  any at in others {
    at < kiosks.size and does_accessibly(kiosks[at], task, language)
  }
}

spec fn cover_language(
  others: [Size],
  kiosk: Kiosk,
  kiosks: [Kiosk],
  tasks: Catalog,
  language: Str,
) -> Bool {
  every _, task in tasks {
    if does_accessibly(kiosk, task, language) { one_does(others, kiosks, task, language) }
  }
}

pub spec fn cover_it_all(others: [Size], kiosk: Kiosk, kiosks: [Kiosk], tasks: Catalog) -> Bool {
  others.size > 0
    and if kiosk.report is some(report) {
      every language, _ in report.parts.languages {
        cover_language(others, kiosk, kiosks, tasks, language)
      }
    }
}

pub proof fn those_on_hand_decide(
  others: [Size],
  kiosk: Kiosk,
  kiosks: [Kiosk],
  tasks: Catalog,
  now: Moment,
  at: Moment,
) {
  require are_on_hand(others, kiosk, kiosks, tasks, now, at)
  claim are_accessible(others, kiosks)
  claim if cover_it_all(others, kiosk, kiosks, tasks) { is_covered(kiosk, kiosks, tasks, now, at) }
  claim if is_covered(kiosk, kiosks, tasks, now, at) { cover_it_all(others, kiosk, kiosks, tasks) }
}

spec fn loses_no_task(handover: Handover, tasks: Catalog) -> Bool {
  every _, task in tasks {
    if can_finish(task, handover.from.parts(), handover.from.language) {
      any outfit in handover.to { can_finish(task, outfit.parts(), handover.from.language) }
    }
  }
}

pub spec fn handover_cache_fits(handover_cache: HandoverCache, tasks: Catalog) -> Bool {
  every handover, keeps_every_task in handover_cache {
    keeps_every_task == loses_no_task(handover, tasks)
  }
}
