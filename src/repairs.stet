// Ranks a lobby's repairs by the services that they would bring back.
part repairs_proof

import json { Json }
import ./faults {
  are_blockers_of, are_names_of, blockers, broken_packs, faults_of, has_only_parts, is_one_part,
  part_names,
}
import ./floor { Floor }
import ./kiosk { Kiosk, Setup }
import ./promises {
  all_mended, job_brings_back, is_promised, names_all_faults, brings_back, fixes_pack, is_broken,
  is_cut_off, is_listed_or_beaten, is_on_floor, mends_just, may_come_before, names_only_faults,
  repair_standing, tasks_brought_back, with_devices_fixed,
}
import ./report { Condition, Device, Parts }
import ./services {
  Devices, Service, Services, all_services, are_services_of, bit, devices_in, includes,
  is_right_service, services_of, set_of,
}

// What a repair would bring back, most important first.
pub data Score {
  tasks: Int = 0,                // Tasks that have one of the `services`.
  services: Int = 0,             // Services that no kiosk in the lobby offers now.
  accessible_services: Int = 0,  // Services that no accessible kiosk in the lobby offers now.
  kiosk_services: Int = 0,       // Services that this kiosk lacks, even if another has them.
}

// The lowest is the best. Of two repairs that give the lobby as much, one at a kiosk that isn't due
// is better, and then the one with less to fix, whatever they give their own kiosks.
pub fn Score.order(self, is_due: Bool, fix: [Text]) -> (Int, Int, Int, Bool, Int, Int) {
  (-@tasks, -@services, -@accessible_services, is_due, fix.size, -@kiosk_services)
}

// The languages in which each task would come back to the lobby.
pub type Restores = Map<Text, List<Text>>

pub data Repair { kiosk: Text, fix: List<Text>, score: Score, restores: Restores }

pub data Ranking { total: Int, repairs: List<Repair> }
pub Ranking is Json

// Returns the best `limit` repairs.
pub fn rank(floor: Floor, limit: Size) -> Ranking {
  claim result.repairs.size == min(limit, result.total)
  claim every lower in 0..result.repairs.size {
    every upper in 0..lower {
      may_come_before(
        repair_standing(result.repairs[upper], floor),
        repair_standing(result.repairs[lower], floor),
      )
    }
  }

  // A repair's `tasks` is how many the work that it names would really bring back.
  claim every repair in result.repairs {
    any kiosk in floor.kiosks {
      kiosk.id == repair.kiosk
        and repair.score.tasks == tasks_brought_back(repair.fix, kiosk, floor)
    }
  }

  // Nobody is sent to mend what isn't broken.
  claim every repair in result.repairs {
    any kiosk in floor.kiosks {
      kiosk.id == repair.kiosk and names_only_faults(repair.fix, kiosk, floor)
    }
  }

  // No broken part is overlooked.
  claim every kiosk in floor.kiosks {
    every part: Text {
      if is_broken(kiosk, part) {
        any fix: List<Text> {
          mends_just(fix, part, kiosk, floor)
            and is_listed_or_beaten(fix, kiosk, floor, result.repairs, limit)
        }
      }
    }
  }

  services = services_of(floor, all_services(floor.tasks))
  var scored = all_jobs(floor, services).map(job => (job, job.score(floor, services)))
  scored.sort_by(((job, score)) => score.order(floor.kiosks[job.kiosk].is_due(floor.now), job.fix))

  repairs = scored.first_items(limit).map(((job, score)) => Repair {
    kiosk: floor.kiosks[job.kiosk].id,
    fix: job.fix,
    score,
    restores: job.restores(floor, services),
  })

  prove every (job, _) in scored {
    is_listed_or_beaten(job.fix, floor.kiosks[job.kiosk], floor, repairs, limit)
  }

  Ranking { total: scored.size, repairs }
}

// Work on the kiosk at this position: mending some devices and language packs. If the kiosk is cut
// off or out of order, each of its jobs puts that right too.
pub data Job { kiosk: Size, devices: Devices = 0, packs: List<Text> = [], fix: List<Text> }

// Puts right all that's wrong with the kiosk. Its `fix` is empty if nothing is.
pub fn whole_job(floor: Floor, at: Size) -> Job {
  claim result.kiosk == at and is_whole(result, floor)

  kiosk = floor.kiosks[at]
  fix = faults_of(floor, kiosk)
  report = kiosk.report else return Job { kiosk: at, fix }
  Job {
    kiosk: at,
    devices: devices_in(report.parts, :broken),
    packs: broken_packs(report.parts),
    fix,
  }
}

fn all_jobs(floor: Floor, services: Services) -> List<Job> {
  claim every job in result { is_well_named(job, floor) }
  claim every at in 0..floor.kiosks.size { has_each_part(result, floor, at) }

  var jobs = List<Job>()
  for at in 0..floor.kiosks.size { jobs.append(jobs_for(floor, at, services)) }
  jobs
}

// Each broken part is a job. So is a group of them that some service needs all of, since otherwise
// a task that has lost both its scanner and its printer would make each look worthless.
fn jobs_for(floor: Floor, at: Size, services: Services) -> List<Job> {
  claim every job in result { job.kiosk == at and is_well_named(job, floor) }
  claim has_each_part(result, floor, at)

  kiosk = floor.kiosks[at]
  blocked_by = blockers(floor, kiosk)
  report = kiosk.report else {
    return if blocked_by.is_empty() { [] } else { [Job { kiosk: at, fix: blocked_by }] }
  }

  broken = devices_in(report.parts, :broken)

  var jobs = List<Job>()
  packs = packs_to_mend(report.parts)
  for done, pack in packs {
    // Every set of devices has been tried with each earlier pack.
    invariant has_tried_all(jobs, kiosk, floor, packs[..done])

    for devices in 0..8 {
      invariant every tried in 0..devices { has_tried(jobs, kiosk, floor, tried, pack) }

      if (devices & broken) != devices { continue }
      chosen: List<Text> = if pack is some(language) { [language] } else { [] }
      mended = part_names(devices, chosen)
      job = Job { kiosk: at, devices, packs: chosen, fix: blocked_by + mended }
      proof names_what_it_mends(job, floor, blocked_by, mended)
      prove every part: Text {
        if is_one_part(part, devices, pack) {
          mended.size == 1 and mends_just(job.fix, part, kiosk, floor)
        }
      }

      if job.fix.is_empty() { continue }
      if mended.size <= 1 or job.is_needed_whole(kiosk.setup, report.parts, services) {
        jobs.push(job)
      }
    }
  }

  proof no_part_is_missed(jobs, floor, at, report.parts, packs)
  jobs
}

// Each broken one, after the choice of mending none. No service needs two.
fn packs_to_mend(parts: Parts) -> List<Text?> {
  claim every pack in result {
    if pack is some(language) { parts.languages.get(language) is some(:broken) }
  }

  claim result.has(none)
  claim every language, condition in parts.languages {
    if condition is :broken { result.has(some(language)) }
  }

  var packs: List<Text?> = [none]
  for language in broken_packs(parts) { packs.push(language) }
  packs
}

fn Job.is_needed_whole(self, setup: Setup, parts: Parts, services: Services) -> Bool {
  after = devices_in(parts, :working) | @devices

  // A visitor who needs an accessible kiosk needs its audio, whatever the task.
  maybe_spare = Device.all.filter(device => {
    includes(@devices, device) and not (setup.accessible and device is :audio)
  })

  for language, _ in parts.languages {
    is_relevant = if @packs.is_empty() { parts.speaks(language) } else { @packs.has(language) }
    if not is_relevant { continue }
    for service in services.get(language) else continue {
      has_spare = maybe_spare.any(device => service.works_with[after ^ bit(device)])
      if service.works_with[after] and not has_spare { return true }
    }
  }

  false
}

fn Job.leaves_working(self, language: Text, pack: Condition) -> Bool {
  pack is :working or @packs.has(language)
}

// A kiosk before and after a job.
data Change {
  before: Devices,
  after: Devices,
  was_blocked: Bool,
  was_accessible: Bool,
  is_accessible: Bool,
}

// Routine maintenance ends by itself, so a kiosk that's in it is judged as it will be afterward.
fn Job.change(self, floor: Floor, parts: Parts) -> Change {
  kiosk = floor.kiosks[@kiosk]
  before = devices_in(parts, :working)
  after = before | @devices
  Change {
    before,
    after,
    was_blocked: not blockers(floor, kiosk).is_empty(),
    was_accessible: kiosk.is_accessible(),
    is_accessible: kiosk.setup.accessible and includes(after, :audio),
  }
}

// In these four, the service's language pack was in this condition before, and works afterward.
fn Change.had(self, service: Service, pack: Condition) -> Bool {
  not @was_blocked and pack is :working and service.works_with[@before]
}

fn Change.adds(self, service: Service, pack: Condition) -> Bool {
  service.works_with[@after] and not @had(service, pack)
}

fn Change.restores(self, service: Service, pack: Condition) -> Bool {
  service.is_missing and @adds(service, pack)
}

fn Change.adds_accessibly(self, service: Service, pack: Condition) -> Bool {
  @is_accessible and service.works_with[@after] and not (@was_accessible and @had(service, pack))
}

pub fn Job.score(self, floor: Floor, services: Services) -> Score {
  spec is_repair = is_well_named(self, floor) and are_services_of(services, floor)
  claim if is_repair {
    result.tasks == tasks_brought_back(@fix, floor.kiosks[@kiosk], floor)
  }

  parts = floor.kiosks[@kiosk].report?.parts else return Score {}
  change = @change(floor, parts)

  var score = Score {}, is_back = List.filled(floor.tasks.size, false)
  for language, condition in parts.languages {
    invariant not is_repair or every at, back in is_back {
      back == any done, _ in parts.languages {
        not _rest.has(done) and @brings_back_at(floor, at, done)
      }
    }

    if not @leaves_working(language, condition) { continue }
    listed = services.get(language) else continue
    spec earlier = is_back
    for seen, service in listed {
      invariant not is_repair or every at, back in is_back {
        back
          == (earlier[at]
            or (@brings_back_at(floor, at, language) and any i in 0..seen { listed[i].task == at }))
      }

      prove if is_repair {
        @brings_back_at(floor, service.task, language)
          == (change.adds(service, condition) and service.is_missing)
      } by {
        table_tells_what_comes_back(self, floor, service, language)
      }

      if service.is_missing_accessibly and change.adds_accessibly(service, condition) {
        score.accessible_services += 1
      }

      if not change.adds(service, condition) { continue }
      score.kiosk_services += 1
      if service.is_missing {
        score.services += 1
        is_back[service.task] = true
      }
    }
  }

  Score { ..score, tasks: is_back.count(back => back) }
}

fn Job.restores(self, floor: Floor, services: Services) -> Restores {
  parts = floor.kiosks[@kiosk].report?.parts else return Restores()
  (change, ids) = (@change(floor, parts), floor.tasks.keys())

  var restored = Restores()
  for language, condition in parts.languages {
    if not @leaves_working(language, condition) { continue }
    for service in services.get(language) else continue {
      if change.restores(service, condition) {
        restored.get_or_insert(ids[service.task], []).push(language)
      }
    }
  }

  restored
}

// Returns the tasks that come back to the lobby, out of one language's services.
fn Change.cross_off(self, edit listed: List<Service>, pack: Condition) -> List<Size> {
  claim every service in listed {
    if service.is_missing {
      not @adds(service, pack) and any before in old listed {
        before.is_missing
          and before.task == service.task
          and before.works_with == service.works_with
      }
    }
  }

  claim every task in result {
    any before in old listed {
      before.task == task and before.is_missing and @adds(before, pack)
    }
  }

  var back = List<Size>()
  for edit service in listed {
    if @adds_accessibly(service, pack) { service.is_missing_accessibly = false }
    if @restores(service, pack) {
      service.is_missing = false
      back.push(service.task)
    }
  }

  back
}

// Marks what the job brings back as no longer missing, and returns what it restores.
pub fn Job.cross_off(self, floor: Floor, edit services: Services) -> Restores {
  spec is_job = is_whole(self, floor) and is_sound(old services, floor)
  claim if is_job {
    is_crossed_off(services, old services, result, floor.kiosks[@kiosk], floor)
  }

  parts = floor.kiosks[@kiosk].report?.parts else return Restores()
  (change, ids) = (@change(floor, parts), floor.tasks.keys())

  spec kiosk = floor.kiosks[@kiosk]
  var restored = Restores()
  for language, condition in parts.languages {
    invariant not is_job or is_sound(services, floor)
    invariant wants_no_more(services, old services, floor)
    invariant not is_job or restores_only_wanted(restored, old services, kiosk, floor)
    invariant not is_job or every done, _ in parts.languages {
      _rest.has(done) or wants_nothing_from(services, kiosk, floor, done)
    }

    if not @leaves_working(language, condition) { continue }
    edit listed = services.get(language) else continue
    prove if is_job {
      tells_what_comes_back(change, listed, condition, kiosk, floor, language)
    } by {
      change_tells_what_comes_back(self, floor, change, listed, condition, language)
    }

    for task in change.cross_off(edit listed, condition) {
      invariant not is_job or restores_only_wanted(restored, old services, kiosk, floor)

      restored.get_or_insert(ids[task], []).push(language)
    }
  }

  restored
}
