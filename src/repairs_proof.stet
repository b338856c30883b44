// Why the bits and tables in repairs.stet agree with the plain terms in promises.stet.
part of repairs

// What a technician is told to fix is just what the job is scored for.
spec fn is_well_named(job: Job, floor: Floor) -> Bool {
  floor.kiosks.get(job.kiosk) is some(kiosk)
    and names_only_faults(job.fix, kiosk, floor)
    and (kiosk.outage is none or job.fix.has("out_of_order"))
    and (not is_cut_off(floor, kiosk) or job.fix.has("connection"))
    and (every language: Text { fixes_pack(job.fix, language) == job.packs.has(language) })
    and if kiosk.report is some(report) {
      set_of(with_devices_fixed(report.parts, job.fix), :working)
          == (set_of(report.parts, :working) | job.devices)
        and every language in job.packs { report.parts.languages.get(language) is some(:broken) }
    }
}

proof fn names_what_it_mends(job: Job, floor: Floor, blocked_by: [Text], mended: [Text]) {
  require job.fix == blocked_by + mended and are_names_of(mended, job.devices, job.packs)
  require has_only_parts(mended, job.packs)
  require floor.kiosks.get(job.kiosk) is some(kiosk)
    and are_blockers_of(blocked_by, kiosk, floor)
    and kiosk.report is some(report)
    and (job.devices & set_of(report.parts, :broken)) == job.devices
    and every language in job.packs { report.parts.languages.get(language) is some(:broken) }
  claim job.fix.is_empty() or is_well_named(job, floor)

  prove are_names_of(job.fix, job.devices, job.packs)
  prove every name in mended { is_broken(floor.kiosks[job.kiosk], name) }

  // Without this, the proof needs the longer search.
  prove if floor.kiosks[job.kiosk].report is some(report) {
    set_of(with_devices_fixed(report.parts, job.fix), :working)
      == (set_of(report.parts, :working) | job.devices)
  } by {
    cases job.devices
  }
}

// The same as `brings_back`, for the task at this position.
spec fn Job.brings_back_at(self, floor: Floor, task: Int, language: Text) -> Bool {
  floor.kiosks.get(@kiosk) is some(kiosk)
    and floor.tasks.entry_list().get(task) is some(entry)
    and entry.value.title.has(language)
    and brings_back(@fix, kiosk, floor, entry.value, language)
}

proof fn table_tells_what_comes_back(job: Job, floor: Floor, service: Service, language: Text) {
  require is_well_named(job, floor) and is_right_service(service, floor, language)
  claim if floor.kiosks[job.kiosk].report is some(report)
      and report.parts.languages.get(language) is some(condition) {
    kiosk = floor.kiosks[job.kiosk]
    before = set_of(report.parts, :working)
    had = kiosk.outage is none
      and not is_cut_off(floor, kiosk)
      and condition is :working
      and service.works_with[before]
    job.brings_back_at(floor, service.task, language)
      == ((condition is :working or job.packs.has(language))
        and service.works_with[before | job.devices]
        and not had
        and service.is_missing)
  }
}

spec fn has_each_part(jobs: [Job], floor: Floor, at: Int) -> Bool {
  floor.kiosks.get(at) is some(kiosk) and every part: Text {
    if is_broken(kiosk, part) {
      any job in jobs { job.kiosk == at and mends_just(job.fix, part, kiosk, floor) }
    }
  }
}

// If they come to one broken part, that has a job.
spec fn has_tried(jobs: [Job], kiosk: Kiosk, floor: Floor, devices: Int, pack: Text?) -> Bool {
  every part: Text {
    if is_one_part(part, devices, pack) and is_broken(kiosk, part) {
      any job in jobs { mends_just(job.fix, part, kiosk, floor) }
    }
  }
}

spec fn has_tried_all(jobs: [Job], kiosk: Kiosk, floor: Floor, packs: [Text?]) -> Bool {
  every pack in packs {
    every devices in 0..8 { has_tried(jobs, kiosk, floor, devices, pack) }
  }
}

proof fn no_part_is_missed(jobs: [Job], floor: Floor, at: Size, parts: Parts, packs: [Text?]) {
  require floor.kiosks.get(at) is some(kiosk)
    and kiosk.report is some(report)
    and identical(report.parts, parts)
  require has_tried_all(jobs, floor.kiosks[at], floor, packs)
    and every job in jobs { job.kiosk == at }
  require packs.has(none) and every language, pack in parts.languages {
    if pack is :broken { packs.has(some(language)) }
  }

  claim has_each_part(jobs, floor, at)

  kiosk = floor.kiosks[at]

  // Each device was tried alone.
  prove has_tried(jobs, kiosk, floor, 1, none)
    and has_tried(jobs, kiosk, floor, 2, none)
    and has_tried(jobs, kiosk, floor, 4, none)

  // So was each pack.
  prove every language, pack in parts.languages {
    if pack is :broken { has_tried(jobs, kiosk, floor, 0, some(language)) }
  }
}

pub spec fn is_whole(job: Job, floor: Floor) -> Bool {
  floor.kiosks.get(job.kiosk) is some(kiosk)
    and names_all_faults(job.fix, kiosk, floor)
    and if kiosk.report is some(report) {
      job.devices == set_of(report.parts, :broken) and every language: Text {
        job.packs.has(language) == (report.parts.languages.get(language) is some(:broken))
      }
    }
}

// The lobby lacks all that the table calls missing, though some may have been crossed off.
pub spec fn is_sound(services: Services, floor: Floor) -> Bool {
  every language, listed in services {
    every service in listed {
      if service.is_missing { is_right_service(service, floor, language) }
    }
  }
}

// The table calls this service missing.
pub spec fn is_wanted(services: Services, floor: Floor, id: Text, language: Text) -> Bool {
  services.get(language) is some(listed) and any service in listed {
    service.is_missing and floor.tasks.entry_list().get(service.task)?.key == id
  }
}

spec fn comes_back(kiosk: Kiosk, floor: Floor, id: Text, language: Text) -> Bool {
  floor.tasks.get(id) is some(task) and job_brings_back(kiosk, floor, task, language)
}

spec fn wants_no_more(after: Services, before: Services, floor: Floor) -> Bool {
  every id: Text {
    every language: Text {
      if is_wanted(after, floor, id, language) { is_wanted(before, floor, id, language) }
    }
  }
}

pub spec fn wants_nothing_from(
  services: Services,
  kiosk: Kiosk,
  floor: Floor,
  language: Text,
) -> Bool {
  every id: Text {
    if is_wanted(services, floor, id, language) { not comes_back(kiosk, floor, id, language) }
  }
}

spec fn restores_only_wanted(
  restored: Restores,
  services: Services,
  kiosk: Kiosk,
  floor: Floor,
) -> Bool {
  every id: Text {
    every language: Text {
      if is_promised(restored, id, language) {
        is_wanted(services, floor, id, language) and comes_back(kiosk, floor, id, language)
      }
    }
  }
}

spec fn is_crossed_off(
  after: Services,
  before: Services,
  restored: Restores,
  kiosk: Kiosk,
  floor: Floor,
) -> Bool {
  is_sound(after, floor)
    and wants_no_more(after, before, floor)
    and restores_only_wanted(restored, before, kiosk, floor)
    and every language: Text { wants_nothing_from(after, kiosk, floor, language) }
}

spec fn tells_what_comes_back(
  change: Change,
  listed: [Service],
  pack: Condition,
  kiosk: Kiosk,
  floor: Floor,
  language: Text,
) -> Bool {
  every service in listed {
    if service.is_missing {
      floor.tasks.entry_list().get(service.task) is some(entry)
        and change.adds(service, pack) == comes_back(kiosk, floor, entry.key, language)
    }
  }
}

proof fn change_tells_what_comes_back(
  job: Job,
  floor: Floor,
  change: Change,
  listed: [Service],
  pack: Condition,
  language: Text,
) {
  require is_whole(job, floor)
  require floor.kiosks[job.kiosk].report is some(report)
    and change == job.change(floor, report.parts)
    and report.parts.languages.get(language) == pack
    and pack is not :absent
  require every service in listed {
    if service.is_missing { is_right_service(service, floor, language) }
  }

  claim tells_what_comes_back(change, listed, pack, floor.kiosks[job.kiosk], floor, language)

  kiosk = floor.kiosks[job.kiosk]
  parts = kiosk.report?.parts else return
  prove change.before == set_of(parts, :working)
  prove change.after == set_of(all_mended(parts), :working)
}
