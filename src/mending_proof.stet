// Why the bits and tables in mending.stet agree with the plain terms in promises.stet.
part of mending

// What a technician is told to fix is just what the mending is scored for.
pub spec fn is_well_named(mending: Mending, floor: Floor) -> Bool {
  floor.kiosks.get(mending.kiosk) is some(kiosk)
    and names_only_faults(mending.fix, kiosk, floor)
    and (kiosk.outage is none or mending.fix.has("out_of_order"))
    and (not is_cut_off(floor, kiosk) or mending.fix.has("connection"))
    and (every language: Text {
      fixes_pack(mending.fix, language) == mending.packs.has(language)
    })
    and if kiosk.report is some(report) {
      set_of(with_devices_fixed(report.parts, mending.fix), :working)
          == (set_of(report.parts, :working) | mending.devices)
        and every language in mending.packs {
          report.parts.languages.get(language) is some(:broken)
        }
    }
}

// The same as `brings_back`, for the task at this position.
spec fn Mending.brings_back_at(self, floor: Floor, task: Int, language: Text) -> Bool {
  floor.kiosks.get(@kiosk) is some(kiosk)
    and floor.tasks.entry_list().get(task) is some(entry)
    and entry.value.title.has(language)
    and brings_back(@fix, kiosk, floor, entry.value, language)
}

proof fn table_tells_what_comes_back(
  mending: Mending,
  floor: Floor,
  service: Service,
  language: Text,
) {
  require is_well_named(mending, floor) and is_right_service(service, floor, language)
  claim if floor.kiosks[mending.kiosk].report is some(report)
      and report.parts.languages.get(language) is some(condition) {
    kiosk = floor.kiosks[mending.kiosk]
    before = set_of(report.parts, :working)
    had = kiosk.outage is none
      and not is_cut_off(floor, kiosk)
      and condition is :working
      and service.works_with[before]
    mending.brings_back_at(floor, service.task, language)
      == ((condition is :working or mending.packs.has(language))
        and service.works_with[before | mending.devices]
        and not had
        and service.is_missing)
  }
}
