// A service is one task in one language. A lobby can have thousands of possible repairs, so each
// task's steps are read once, into a table of the services that those repairs might bring back.
import ./floor { Floor }
import ./promises { can_finish, every_step_works, is_available, is_in_service }
import ./report { Condition, Device, Parts }
import ./task { Task }

// A set of devices, with a bit for each.
pub type Devices = Int where 0 <= it < 8

pub fn bit(device: Device) -> Devices { 1 << Int(device) }

pub fn includes(devices: Devices, device: Device) -> Bool { (devices & bit(device)) != 0 }

pub spec fn set_of(parts: Parts, condition: Condition) -> Int {
  Int(parts.scanner == condition)
    + 2 * Int(parts.printer == condition)
    + 4 * Int(parts.audio == condition)
}

pub fn devices_in(parts: Parts, condition: Condition) -> Devices {
  claim result == set_of(parts, condition)

  Device.all.filter(device => parts.condition(device) == condition).sum(device => bit(device))
}

pub data Service {
  task: Size,                   // Its position among the floor's tasks.
  works_with: [Bool; 8],        // For each set of working devices.
  is_missing: Bool,             // No kiosk offers it now.
  is_missing_accessibly: Bool,  // No accessible kiosk does.
}

pub type Services = Map<Text, List<Service>>  // by language

spec fn is_table_for(works_with: [Bool; 8], task: Task, language: Str) -> Bool {
  every parts: Parts {
    works_with[set_of(parts, :working)] == every_step_works(task, parts, language)
  }
}

pub spec fn is_right_service(service: Service, floor: Floor, language: Text) -> Bool {
  floor.tasks.entry_list().get(service.task) is some(entry)
    and entry.value.title.has(language)
    and is_table_for(service.works_with, entry.value, language)
    and service.is_missing == not is_available(floor, entry.value, language)
}

pub spec fn has_service(services: Services, task: Int, language: Str) -> Bool {
  services.get(language) is some(listed) and any service in listed { service.task == task }
}

spec fn has_only_right_services(services: Services, floor: Floor) -> Bool {
  every language, listed in services {
    every service in listed { is_right_service(service, floor, language) }
  }
}

spec fn has_first_tasks(services: Services, floor: Floor, count: Int) -> Bool {
  every at, entry in floor.tasks.entry_list() {
    at >= count or every language, _ in entry.value.title { has_service(services, at, language) }
  }
}

pub spec fn are_services_of(services: Services, floor: Floor) -> Bool {
  has_only_right_services(services, floor) and has_first_tasks(services, floor, floor.tasks.size)
}

pub fn services_of(floor: Floor) -> Services {
  claim are_services_of(result, floor)

  serving = serving_kiosks(floor)
  var services = Services()
  for at, task in floor.tasks.values() {
    invariant has_only_right_services(services, floor) and has_first_tasks(services, floor, at)

    for language, _ in task.title {
      invariant has_only_right_services(services, floor) and has_first_tasks(services, floor, at)
      invariant every done, _ in task.title { _rest.has(done) or has_service(services, at, done) }

      service = service_for(at, task, language, serving)
      prove is_right_service(service, floor, language)
      services.get_or_insert(language, []).push(service)
    }
  }

  services
}

// A kiosk that's in service.
data Serving { parts: Parts, working: Devices, is_accessible: Bool }

fn serving_kiosks(floor: Floor) -> List<Serving> {
  claim every serving in result {
    serving.working == set_of(serving.parts, :working) and any kiosk in floor.kiosks {
      is_in_service(floor, kiosk)
        and kiosk.report is some(report)
        and identical(report.parts, serving.parts)
    }
  }

  claim every kiosk in floor.kiosks {
    if is_in_service(floor, kiosk) and kiosk.report is some(report) {
      any serving in result { identical(report.parts, serving.parts) }
    }
  }

  floor.kiosks.filter_map(kiosk => {
    if floor.status(kiosk) is not :in_service { return none }
    parts = try kiosk.report?.parts
    Serving { parts, working: devices_in(parts, :working), is_accessible: kiosk.is_accessible() }
  })
}

fn service_for(at: Size, task: Task, language: Str, kiosks: [Serving]) -> Service {
  proved require task.title.has(language)
  proved require every kiosk in kiosks { kiosk.working == set_of(kiosk.parts, :working) }
  claim result.task == at and is_table_for(result.works_with, task, language)
  claim result.is_missing == every kiosk in kiosks { not can_finish(task, kiosk.parts, language) }

  works_with = sufficient_devices(task, language)
  var service = Service { task: at, works_with, is_missing: true, is_missing_accessibly: true }
  for kiosk in kiosks {
    if not works_with[kiosk.working] or not kiosk.parts.speaks(language) { continue }
    service.is_missing = false
    if kiosk.is_accessible { service.is_missing_accessibly = false }
  }

  service
}

fn sufficient_devices(task: Task, language: Str) -> [Bool; 8] {
  claim if task.title.has(language) { is_table_for(result, task, language) }

  var works_with = [false; 8]
  for working in 0..8 {
    parts = Parts {
      scanner: condition_in(working, :scanner),
      printer: condition_in(working, :printer),
      audio: condition_in(working, :audio),
      languages: Map.of_pairs([(language, :working)]),
    }

    works_with[working] = task.plan(parts, language) is not none
  }

  works_with
}

fn condition_in(working: Devices, device: Device) -> Condition {
  if includes(working, device) { :working } else { :broken }
}
