// What some work on one kiosk would bring back. Repairs and jobs are both scored by this.
part mending_proof

import ./faults { blockers }
import ./floor { Floor }
import ./promises {
  brings_back, fixes_pack, is_cut_off, names_only_faults, tasks_brought_back, with_devices_fixed,
}
import ./report { Condition, Parts }
import ./services {
  Devices, Service, Services, are_services_of, devices_in, includes, is_right_service, set_of,
}

// Work on the kiosk at this position, which puts right these devices and language packs, and all
// of its `blockers`. `fix` names them.
pub data Mending { kiosk: Size, devices: Devices = 0, packs: List<Text> = [], fix: List<Text> }

// What a repair or a job would bring back, most important first.
pub data Score {
  tasks: Int = 0,                // Tasks that have one of the `services`.
  services: Int = 0,             // Services that no kiosk in the lobby offers now.
  accessible_services: Int = 0,  // Services that no accessible kiosk in the lobby offers now.
  kiosk_services: Int = 0,       // Services that this kiosk lacks, even if another has them.
}

// The lowest is the best. Of two that give the lobby as much, one at a kiosk that isn't due
// is better, and then the one with less to fix, whatever they give their own kiosks.
pub fn Score.order(self, is_due: Bool, fix: [Text]) -> (Int, Int, Int, Bool, Int, Int) {
  (-@tasks, -@services, -@accessible_services, is_due, fix.size, -@kiosk_services)
}

// The languages in which each task would come back to the lobby.
pub type Restores = Map<Text, List<Text>>

pub fn Mending.leaves_working(self, language: Text, pack: Condition) -> Bool {
  pack is :working or @packs.has(language)
}

// A kiosk before and after a mending.
pub data Change {
  before: Devices,
  after: Devices,
  was_blocked: Bool,
  was_accessible: Bool,
  is_accessible: Bool,
}

// Routine maintenance ends by itself, so a kiosk that's in it is judged as it will be afterward.
pub fn Mending.change(self, floor: Floor, parts: Parts) -> Change {
  kiosk = floor.kiosks[@kiosk]
  before = devices_in(parts, :working)
  after = before | @devices
  Change {
    before,
    after,
    was_blocked: not blockers(floor, kiosk).is_empty(),
    was_accessible: kiosk.is_accessible(),
    is_accessible: kiosk.setup.accessible and includes(after, :audio),
  }
}

// In these four, the service's language pack was in this condition before, and works afterward.
fn Change.had(self, service: Service, pack: Condition) -> Bool {
  not @was_blocked and pack is :working and service.works_with[@before]
}

pub fn Change.adds(self, service: Service, pack: Condition) -> Bool {
  service.works_with[@after] and not @had(service, pack)
}

pub fn Change.restores(self, service: Service, pack: Condition) -> Bool {
  service.is_missing and @adds(service, pack)
}

pub fn Change.adds_accessibly(self, service: Service, pack: Condition) -> Bool {
  @is_accessible and service.works_with[@after] and not (@was_accessible and @had(service, pack))
}

pub fn Mending.score(self, floor: Floor, services: Services) -> Score {
  spec is_repair = is_well_named(self, floor) and are_services_of(services, floor)
  claim if is_repair {
    result.tasks == tasks_brought_back(@fix, floor.kiosks[@kiosk], floor)
  }

  parts = floor.kiosks[@kiosk].report?.parts else return Score {}
  change = @change(floor, parts)

  var score = Score {}, is_back = List.filled(floor.tasks.size, false)
  for language, condition in parts.languages {
    invariant not is_repair or every at, back in is_back {
      back == any done, _ in parts.languages {
        not _rest.has(done) and @brings_back_at(floor, at, done)
      }
    }

    if not @leaves_working(language, condition) { continue }
    listed = services.get(language) else continue
    spec earlier = is_back
    for seen, service in listed {
      invariant not is_repair or every at, back in is_back {
        back
          == (earlier[at]
            or (@brings_back_at(floor, at, language) and any i in 0..seen { listed[i].task == at }))
      }

      // The table's answer for this service is the one that the plain terms give.
      prove if is_repair {
        @brings_back_at(floor, service.task, language)
          == (change.adds(service, condition) and service.is_missing)
      } by {
        table_tells_what_comes_back(self, floor, service, language)
      }

      if service.is_missing_accessibly and change.adds_accessibly(service, condition) {
        score.accessible_services += 1
      }

      if not change.adds(service, condition) { continue }
      score.kiosk_services += 1
      if service.is_missing {
        score.services += 1
        is_back[service.task] = true
      }
    }
  }

  Score { ..score, tasks: is_back.count(back => back) }
}

pub fn Mending.restores(self, floor: Floor, services: Services) -> Restores {
  parts = floor.kiosks[@kiosk].report?.parts else return Restores()
  (change, ids) = (@change(floor, parts), floor.tasks.keys())

  var restored = Restores()
  for language, condition in parts.languages {
    if not @leaves_working(language, condition) { continue }
    for service in services.get(language) else continue {
      if change.restores(service, condition) {
        restored.get_or_insert(ids[service.task], []).push(language)
      }
    }
  }

  restored
}
