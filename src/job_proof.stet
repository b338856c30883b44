// Why crossing a job off the table takes away just what that job would bring back.
part of job

// It mends all that's wrong with its kiosk on this floor.
pub spec fn is_whole(job: Job, floor: Floor) -> Bool {
  floor.kiosks.get(job.mending.kiosk) is some(kiosk)
    and names_all_faults(job.mending.fix, kiosk, floor)
    and if kiosk.report is some(report) {
      job.mending.devices == set_of(report.parts, :broken) and every language: Text {
        job.mending.packs.has(language) == (report.parts.languages.get(language) is some(:broken))
      }
    }
}

// The lobby lacks all that the table calls missing, though some may have been crossed off.
pub spec fn is_sound(services: Services, floor: Floor) -> Bool {
  every language, listed in services {
    every service in listed {
      if service.is_missing { is_right_service(service, floor, language) }
    }
  }
}

// The table calls this service missing.
pub spec fn is_wanted(services: Services, floor: Floor, id: Text, language: Text) -> Bool {
  services.get(language) is some(listed) and any service in listed {
    service.is_missing and floor.tasks.entry_list().get(service.task)?.key == id
  }
}

spec fn comes_back(kiosk: Kiosk, floor: Floor, id: Text, language: Text) -> Bool {
  floor.tasks.get(id) is some(task) and job_brings_back(kiosk, floor, task, language)
}

spec fn has_nothing_to_bring_back(kiosk: Kiosk, floor: Floor) -> Bool {
  every id: Text {
    every language: Text { not comes_back(kiosk, floor, id, language) }
  }
}

spec fn wants_no_more(after: Services, before: Services, floor: Floor) -> Bool {
  every id: Text {
    every language: Text {
      if is_wanted(after, floor, id, language) { is_wanted(before, floor, id, language) }
    }
  }
}

pub spec fn wants_nothing_from(
  services: Services,
  kiosk: Kiosk,
  floor: Floor,
  language: Text,
) -> Bool {
  every id: Text {
    if is_wanted(services, floor, id, language) { not comes_back(kiosk, floor, id, language) }
  }
}

spec fn restores_only_wanted(
  restored: Restores,
  services: Services,
  kiosk: Kiosk,
  floor: Floor,
) -> Bool {
  every id: Text {
    every language: Text {
      if is_promised(restored, id, language) {
        is_wanted(services, floor, id, language) and comes_back(kiosk, floor, id, language)
      }
    }
  }
}

spec fn is_crossed_off(
  after: Services,
  before: Services,
  restored: Restores,
  kiosk: Kiosk,
  floor: Floor,
) -> Bool {
  is_sound(after, floor)
    and wants_no_more(after, before, floor)
    and restores_only_wanted(restored, before, kiosk, floor)
    and every language: Text { wants_nothing_from(after, kiosk, floor, language) }
}

spec fn tells_what_comes_back(
  change: Change,
  listed: [Service],
  pack: Condition,
  kiosk: Kiosk,
  floor: Floor,
  language: Text,
) -> Bool {
  every service in listed {
    if service.is_missing {
      floor.tasks.entry_list().get(service.task) is some(entry)
        and change.adds(service, pack) == comes_back(kiosk, floor, entry.key, language)
    }
  }
}

proof fn change_tells_what_comes_back(
  job: Job,
  floor: Floor,
  change: Change,
  listed: [Service],
  pack: Condition,
  language: Text,
) {
  require is_whole(job, floor)
  require floor.kiosks[job.mending.kiosk].report is some(report)
    and change == job.mending.change(floor, report.parts)
    and report.parts.languages.get(language) == pack
    and pack is not :absent
  require every service in listed {
    if service.is_missing { is_right_service(service, floor, language) }
  }

  claim tells_what_comes_back(
    change,
    listed,
    pack,
    floor.kiosks[job.mending.kiosk],
    floor,
    language,
  )

  kiosk = floor.kiosks[job.mending.kiosk]
  parts = kiosk.report?.parts else return
  prove change.before == set_of(parts, :working)
  prove change.after == set_of(all_mended(parts), :working)
}
