// Ranks a lobby's repairs by the services that they would bring back.
import json { Json }
import ./floor { Floor }
import ./kiosk { Kiosk }
import ./promises { may_come_before }
import ./report { Device, Parts }
import ./services { Devices, Service, Services, bit, devices_in, includes, services_of }

// What a repair would bring back, most important first.
pub data Score {
  tasks: Int = 0,                // Tasks that have one of the `services`.
  services: Int = 0,             // Services that no kiosk in the lobby offers now.
  accessible_services: Int = 0,  // Services that no accessible kiosk in the lobby offers now.
  kiosk_services: Int = 0,       // Services that this kiosk lacks, even if another has them.
}

// `restores` has the languages in which each task would come back to the lobby.
pub data Repair { kiosk: Text, fix: List<Text>, score: Score, restores: Map<Text, List<Text>> }

pub data Ranking { total: Int, repairs: List<Repair> }
pub Ranking is Json

// Returns the best `limit` repairs. Of two that give the lobby as much, the one with less to fix is
// better, whatever they give their own kiosks.
pub fn rank(floor: Floor, limit: Size) -> Ranking {
  claim result.repairs.size == min(limit, result.total)
  claim every lower in 0..result.repairs.size {
    every upper in 0..lower {
      may_come_before(result.repairs[upper], result.repairs[lower])
    }
  }

  services = services_of(floor)
  var scored = List<(Job, Score)>()
  for at in 0..floor.kiosks.size {
    for job in jobs_for(floor, at, services) { scored.push((job, job.score(floor, services))) }
  }

  scored.sort_by(((job, score)) => {
    (-score.tasks, -score.services, -score.accessible_services, job.fix.size, -score.kiosk_services)
  })

  repairs = scored.first_items(limit).map(((job, score)) => Repair {
    kiosk: floor.kiosks[job.kiosk].id,
    fix: job.fix,
    score,
    restores: job.restores(floor, services),
  })

  Ranking { total: scored.size, repairs }
}

// Work on the kiosk at this position: mending some devices and at most one language pack, since no
// service needs two. If the kiosk is silent or out of order, each of its jobs puts that right too.
data Job { kiosk: Size, devices: Devices = 0, pack: Text? = none, fix: List<Text> }

fn blockers(floor: Floor, kiosk: Kiosk) -> List<Text> {
  var found = List<Text>()
  if kiosk.outage is not none { found.push("out_of_order") }
  if kiosk.is_silent(floor.now) { found.push("connection") }
  found
}

// Each broken part is a job. So is a group of them that some service needs all of, since otherwise
// a task that has lost both its scanner and its printer would make each look worthless.
fn jobs_for(floor: Floor, at: Size, services: Services) -> List<Job> {
  kiosk = floor.kiosks[at]
  blocked_by = blockers(floor, kiosk)
  report = kiosk.report else return [Job { kiosk: at, fix: blocked_by }]
  broken = devices_in(report.parts, :broken)

  var packs: List<Text?> = [none]
  for language, condition in report.parts.languages {
    if condition is :broken { packs.push(language) }
  }

  var jobs = List<Job>()
  for pack in packs {
    for devices in 0..8 {
      if (devices & broken) != devices { continue }
      mended = part_names(devices, pack)
      job = Job { kiosk: at, devices, pack, fix: blocked_by + mended }
      if job.fix.is_empty() { continue }
      if mended.size <= 1 or job.is_needed_whole(report.parts, services) { jobs.push(job) }
    }
  }

  jobs
}

fn part_names(devices: Devices, pack: Text?) -> List<Text> {
  var names = List<Text>()
  for device in Device.all {
    if includes(devices, device) { names.push(device.name) }
  }

  if pack is some(language) { names.push("language:{language}") }
  names
}

fn Job.is_needed_whole(self, parts: Parts, services: Services) -> Bool {
  after = devices_in(parts, :working) | @devices
  for language, _ in parts.languages {
    is_relevant = if @pack is some(pack) { language == pack } else { parts.speaks(language) }
    if not is_relevant { continue }
    for service in services.get(language) else continue {
      has_spare = Device.all.any(
        device => includes(@devices, device) and service.works_with[after ^ bit(device)]
      )
      if service.works_with[after] and not has_spare { return true }
    }
  }

  false
}

// Who gains from having one service at the mended kiosk.
data Gain { kiosk: Bool, lobby: Bool, accessible: Bool }

// Routine maintenance ends by itself, so a kiosk that's in it is judged as it will be afterward.
fn Job.each_gain(self, floor: Floor, services: Services, visit: fn(Str, Service, Gain)) {
  kiosk = floor.kiosks[@kiosk]
  parts = kiosk.report?.parts else return
  before = devices_in(parts, :working)
  after = before | @devices
  was_up = blockers(floor, kiosk).is_empty()
  was_accessible = kiosk.is_accessible()
  is_accessible = kiosk.setup.accessible and includes(after, :audio)

  for language, condition in parts.languages {
    if condition is not :working and @pack != language { continue }
    for service in services.get(language) else continue {
      if not service.works_with[after] { continue }
      had = was_up and condition is :working and service.works_with[before]
      gain = Gain {
        kiosk: not had,
        lobby: not had and service.is_missing,
        accessible: is_accessible
          and not (had and was_accessible)
          and service.is_missing_accessibly,
      }

      visit(language, service, gain)
    }
  }
}

fn Job.score(self, floor: Floor, services: Services) -> Score {
  var score = Score {}, is_back = List.filled(floor.tasks.size, false)
  @each_gain(floor, services, (_, service, gain) => {
    if gain.kiosk { score.kiosk_services += 1 }
    if gain.accessible { score.accessible_services += 1 }
    if gain.lobby {
      score.services += 1
      is_back[service.task] = true
    }
  })

  Score { ..score, tasks: is_back.count(back => back) }
}

fn Job.restores(self, floor: Floor, services: Services) -> Map<Text, List<Text>> {
  ids = floor.tasks.keys()
  var restored = Map<Text, List<Text>>()
  @each_gain(floor, services, (language, service, gain) => {
    if gain.lobby { restored.get_or_insert(ids[service.task], []).push(language) }
  })

  restored
}
