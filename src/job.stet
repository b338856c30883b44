// A job is one visit to one kiosk, to put right all that's wrong with it.
part job_proof

import ./faults { broken_packs, faults_of }
import ./floor { Floor }
import ./kiosk { Kiosk }
import ./mending { Change, Mending, Restores }
import ./promises { all_mended, is_promised, job_brings_back, names_all_faults }
import ./report { Condition }
import ./services { Service, Services, devices_in, is_right_service, set_of }

pub type Job { pub readonly mending: Mending }
  claim @mending.fix.size > 0

// The job of the kiosk at this position, or none if it has nothing to fix.
pub fn job_at(floor: Floor, at: Size) -> Job? {
  claim if result is some(job) { job.mending.kiosk == at and is_whole(job, floor) }
  claim if result is none { has_nothing_to_bring_back(floor.kiosks[at], floor) }

  kiosk = floor.kiosks[at]
  var mending = Mending { kiosk: at, fix: faults_of(floor, kiosk) }
  if mending.fix.is_empty() { return none }
  if kiosk.report is some(report) {
    mending.devices = devices_in(report.parts, :broken)
    mending.packs = broken_packs(report.parts)
  }

  Job { mending }
}

// Marks what the job brings back as no longer missing, and returns what it restores.
pub fn Job.cross_off(self, floor: Floor, edit services: Services) -> Restores {
  spec fits_floor = is_whole(self, floor) and is_sound(old services, floor)
  claim if fits_floor {
    is_crossed_off(services, old services, result, floor.kiosks[@mending.kiosk], floor)
  }

  parts = floor.kiosks[@mending.kiosk].report?.parts else return Restores()
  (change, ids) = (@mending.change(floor, parts), floor.tasks.keys())

  spec kiosk = floor.kiosks[@mending.kiosk]
  var restored = Restores()
  for language, condition in parts.languages {
    invariant not fits_floor or is_sound(services, floor)
    invariant wants_no_more(services, old services, floor)
    invariant not fits_floor or restores_only_wanted(restored, old services, kiosk, floor)
    invariant not fits_floor or every done, _ in parts.languages {
      _rest.has(done) or wants_nothing_from(services, kiosk, floor, done)
    }

    if not @mending.leaves_working(language, condition) { continue }
    edit listed = services.get(language) else continue
    prove if fits_floor {
      tells_what_comes_back(change, listed, condition, kiosk, floor, language)
    } by {
      change_tells_what_comes_back(self, floor, change, listed, condition, language)
    }

    for task in cross_off_language(change, edit listed, condition) {
      invariant not fits_floor or restores_only_wanted(restored, old services, kiosk, floor)

      restored.get_or_insert(ids[task], []).push(language)
    }
  }

  restored
}

// Returns the tasks that come back to the lobby, out of one language's services.
fn cross_off_language(change: Change, edit listed: List<Service>, pack: Condition) -> List<Size> {
  claim every service in listed {
    if service.is_missing {
      not change.adds(service, pack) and any before in old listed {
        before.is_missing
          and before.task == service.task
          and before.works_with == service.works_with
      }
    }
  }

  claim every task in result {
    any before in old listed {
      before.task == task and before.is_missing and change.adds(before, pack)
    }
  }

  var back = List<Size>()
  for edit service in listed {
    if change.adds_accessibly(service, pack) { service.is_missing_accessibly = false }
    if change.restores(service, pack) {
      service.is_missing = false
      back.push(service.task)
    }
  }

  back
}
