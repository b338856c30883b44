// Ranks a lobby's repairs by the services that they would bring back.
part repairs_proof

import json { Json }
import ./faults {
  are_blockers_of, are_names_of, blockers, broken_packs, has_only_parts, is_one_part, part_names,
}
import ./floor { Floor }
import ./kiosk { Kiosk, Setup }
import ./mending { Mending, Restores, Score, is_well_named }
import ./promises {
  is_broken, is_listed_or_beaten, may_come_before, mends_just, names_only_faults, repair_standing,
  tasks_brought_back, with_devices_fixed,
}
import ./report { Device, Parts }
import ./services { Services, all_services, bit, devices_in, includes, services_of, set_of }

pub data Repair { kiosk: Text, fix: List<Text>, score: Score, restores: Restores }

pub data Ranking { total: Int, repairs: List<Repair> }
pub Ranking is Json

// Returns the best `limit` repairs.
pub fn rank(floor: Floor, limit: Size) -> Ranking {
  claim result.repairs.size == min(limit, result.total)
  claim every lower in 0..result.repairs.size {
    every upper in 0..lower {
      may_come_before(
        repair_standing(result.repairs[upper], floor),
        repair_standing(result.repairs[lower], floor),
      )
    }
  }

  // A repair's `tasks` is how many the work that it names would really bring back.
  claim every repair in result.repairs {
    any kiosk in floor.kiosks {
      kiosk.id == repair.kiosk
        and repair.score.tasks == tasks_brought_back(repair.fix, kiosk, floor)
    }
  }

  // Nobody is sent to mend what isn't broken.
  claim every repair in result.repairs {
    any kiosk in floor.kiosks {
      kiosk.id == repair.kiosk and names_only_faults(repair.fix, kiosk, floor)
    }
  }

  // No broken part is overlooked.
  claim every kiosk in floor.kiosks {
    every part: Text {
      if is_broken(kiosk, part) {
        any fix: List<Text> {
          mends_just(fix, part, kiosk, floor)
            and is_listed_or_beaten(fix, kiosk, floor, result.repairs, limit)
        }
      }
    }
  }

  services = services_of(floor, all_services(floor.tasks))
  var scored =
    all_candidates(floor, services).map(mending => (mending, mending.score(floor, services)))
  scored.sort_by(
    ((mending, score)) => score.order(floor.kiosks[mending.kiosk].is_due(floor.now), mending.fix)
  )

  repairs = scored.first_items(limit).map(((mending, score)) => Repair {
    kiosk: floor.kiosks[mending.kiosk].id,
    fix: mending.fix,
    score,
    restores: mending.restores(floor, services),
  })

  prove every (mending, _) in scored {
    is_listed_or_beaten(mending.fix, floor.kiosks[mending.kiosk], floor, repairs, limit)
  }

  Ranking { total: scored.size, repairs }
}

fn all_candidates(floor: Floor, services: Services) -> List<Mending> {
  claim every mending in result { is_well_named(mending, floor) }
  claim every at in 0..floor.kiosks.size { has_each_part(result, floor, at) }

  var candidates = List<Mending>()
  for at in 0..floor.kiosks.size { candidates.append(candidates_at(floor, at, services)) }
  candidates
}

// Each broken part is a repair. So is a group of them that some service needs all of, since
// otherwise a task that has lost both its scanner and its printer would make each look worthless.
fn candidates_at(floor: Floor, at: Size, services: Services) -> List<Mending> {
  claim every mending in result { mending.kiosk == at and is_well_named(mending, floor) }
  claim has_each_part(result, floor, at)

  kiosk = floor.kiosks[at]
  blocked_by = blockers(floor, kiosk)
  report = kiosk.report else {
    return if blocked_by.is_empty() { [] } else { [Mending { kiosk: at, fix: blocked_by }] }
  }

  broken = devices_in(report.parts, :broken)

  var candidates = List<Mending>()
  packs = packs_to_mend(report.parts)
  for done, pack in packs {
    // Every set of devices has been tried with each earlier pack.
    invariant has_tried_all(candidates, kiosk, floor, packs[..done])

    for devices in 0..8 {
      invariant every tried in 0..devices { has_tried(candidates, kiosk, floor, tried, pack) }

      if (devices & broken) != devices { continue }
      chosen: List<Text> = if pack is some(language) { [language] } else { [] }
      mended = part_names(devices, chosen)
      mending = Mending { kiosk: at, devices, packs: chosen, fix: blocked_by + mended }
      proof names_what_it_mends(mending, floor, blocked_by, mended)
      prove every part: Text {
        if is_one_part(part, devices, pack) {
          mended.size == 1 and mends_just(mending.fix, part, kiosk, floor)
        }
      }

      if mending.fix.is_empty() { continue }
      if mended.size <= 1 or is_needed_whole(mending, kiosk.setup, report.parts, services) {
        candidates.push(mending)
      }
    }
  }

  proof no_part_is_missed(candidates, floor, at, report.parts, packs)
  candidates
}

// Each broken one, after the choice of mending none. No service needs two.
fn packs_to_mend(parts: Parts) -> List<Text?> {
  claim every pack in result {
    if pack is some(language) { parts.languages.get(language) is some(:broken) }
  }

  claim result.has(none)
  claim every language, condition in parts.languages {
    if condition is :broken { result.has(some(language)) }
  }

  var packs: List<Text?> = [none]
  for language in broken_packs(parts) { packs.push(language) }
  packs
}

fn is_needed_whole(mending: Mending, setup: Setup, parts: Parts, services: Services) -> Bool {
  after = devices_in(parts, :working) | mending.devices

  // A visitor who needs an accessible kiosk needs its audio, whatever the task.
  maybe_spare = Device.all.filter(device => {
    includes(mending.devices, device) and not (setup.accessible and device is :audio)
  })

  for language, _ in parts.languages {
    is_relevant = if mending.packs.is_empty() {
      parts.speaks(language)
    } else {
      mending.packs.has(language)
    }

    if not is_relevant { continue }
    for service in services.get(language) else continue {
      has_spare = maybe_spare.any(device => service.works_with[after ^ bit(device)])
      if service.works_with[after] and not has_spare { return true }
    }
  }

  false
}
