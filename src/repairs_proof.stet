// Why each candidate for the list names just what it mends, and no broken part lacks one.
part of repairs

proof fn names_what_it_mends(mending: Mending, floor: Floor, blocked_by: [Text], mended: [Text]) {
  require mending.fix == blocked_by + mended
    and are_names_of(mended, mending.devices, mending.packs)
  require has_only_parts(mended, mending.packs)
  require floor.kiosks.get(mending.kiosk) is some(kiosk)
    and are_blockers_of(blocked_by, kiosk, floor)
    and kiosk.report is some(report)
    and (mending.devices & set_of(report.parts, :broken)) == mending.devices
    and every language in mending.packs { report.parts.languages.get(language) is some(:broken) }
  claim mending.fix.is_empty() or is_well_named(mending, floor)

  prove are_names_of(mending.fix, mending.devices, mending.packs)
  prove every name in mended { is_broken(floor.kiosks[mending.kiosk], name) }

  // Without this, the proof needs the longer search.
  prove if floor.kiosks[mending.kiosk].report is some(report) {
    set_of(with_devices_fixed(report.parts, mending.fix), :working)
      == (set_of(report.parts, :working) | mending.devices)
  } by {
    cases mending.devices
  }
}

spec fn has_each_part(candidates: [Mending], floor: Floor, at: Int) -> Bool {
  floor.kiosks.get(at) is some(kiosk) and every part: Text {
    if is_broken(kiosk, part) {
      any mending in candidates {
        mending.kiosk == at and mends_just(mending.fix, part, kiosk, floor)
      }
    }
  }
}

// If they come to one broken part, that has a candidate.
spec fn has_tried(
  candidates: [Mending],
  kiosk: Kiosk,
  floor: Floor,
  devices: Int,
  pack: Text?,
) -> Bool {
  every part: Text {
    if is_one_part(part, devices, pack) and is_broken(kiosk, part) {
      any mending in candidates { mends_just(mending.fix, part, kiosk, floor) }
    }
  }
}

spec fn has_tried_all(candidates: [Mending], kiosk: Kiosk, floor: Floor, packs: [Text?]) -> Bool {
  every pack in packs {
    every devices in 0..8 { has_tried(candidates, kiosk, floor, devices, pack) }
  }
}

proof fn no_part_is_missed(
  candidates: [Mending],
  floor: Floor,
  at: Size,
  parts: Parts,
  packs: [Text?],
) {
  require floor.kiosks.get(at) is some(kiosk)
    and kiosk.report is some(report)
    and identical(report.parts, parts)
  require has_tried_all(candidates, floor.kiosks[at], floor, packs)
    and every mending in candidates { mending.kiosk == at }
  require packs.has(none) and every language, pack in parts.languages {
    if pack is :broken { packs.has(some(language)) }
  }

  claim has_each_part(candidates, floor, at)

  kiosk = floor.kiosks[at]

  // Each device was tried alone.
  prove has_tried(candidates, kiosk, floor, 1, none)
    and has_tried(candidates, kiosk, floor, 2, none)
    and has_tried(candidates, kiosk, floor, 4, none)

  // So was each pack.
  prove every language, pack in parts.languages {
    if pack is :broken { has_tried(candidates, kiosk, floor, 0, some(language)) }
  }
}
