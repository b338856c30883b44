// A service is one task in one language. A lobby can have thousands of possible repairs, so each
// task's steps are read once, into a table of the services that those repairs might bring back.
import ./floor { Floor }
import ./promises { can_finish, every_step_works, is_available, is_in_service }
import ./report { Condition, Device, Parts }
import ./task { Catalog, Task }

// A set of devices, with a bit for each.
pub type Devices = Int where 0 <= it < 8

pub fn bit(device: Device) -> Devices { 1 << Int(device) }

pub fn includes(devices: Devices, device: Device) -> Bool { (devices & bit(device)) != 0 }

pub spec fn set_of(parts: Parts, condition: Condition) -> Int {
  Int(parts.scanner == condition)
    + 2 * Int(parts.printer == condition)
    + 4 * Int(parts.audio == condition)
}

pub fn devices_in(parts: Parts, condition: Condition) -> Devices {
  claim result == set_of(parts, condition)

  Device.all.filter(device => parts.condition(device) == condition).sum(device => bit(device))
}

pub data Service {
  task: Size,                   // Its position among the floor's tasks.
  works_with: [Bool; 8],        // For each set of working devices.
  is_missing: Bool,             // No kiosk offers it now.
  is_missing_accessibly: Bool,  // No accessible kiosk does.
}

pub type Services = Map<Text, List<Service>>  // by language

spec fn is_table_for(works_with: [Bool; 8], task: Task, language: Str) -> Bool {
  every parts: Parts {
    works_with[set_of(parts, :working)] == every_step_works(task, parts, language)
  }
}

pub spec fn has_right_needs(service: Service, tasks: Catalog, language: Text) -> Bool {
  tasks.entry_list().get(service.task) is some(entry)
    and entry.value.title.has(language)
    and is_table_for(service.works_with, entry.value, language)
}

pub spec fn is_right_service(service: Service, floor: Floor, language: Text) -> Bool {
  has_right_needs(service, floor.tasks, language)
    and service.is_missing
      == not is_available(floor, floor.tasks.entry_list()[service.task].value, language)
}

pub spec fn has_service(services: Services, task: Int, language: Str) -> Bool {
  services.get(language) is some(listed) and any service in listed { service.task == task }
}

spec fn has_only_right_needs(services: Services, tasks: Catalog) -> Bool {
  every language, listed in services {
    every service in listed { has_right_needs(service, tasks, language) }
  }
}

spec fn has_only_right_services(services: Services, floor: Floor) -> Bool {
  every language, listed in services {
    every service in listed { is_right_service(service, floor, language) }
  }
}

spec fn has_first_tasks(services: Services, tasks: Catalog, count: Int) -> Bool {
  every at, entry in tasks.entry_list() {
    at >= count or every language, _ in entry.value.title { has_service(services, at, language) }
  }
}

pub spec fn are_all_services(services: Services, tasks: Catalog) -> Bool {
  has_only_right_needs(services, tasks) and has_first_tasks(services, tasks, tasks.size)
}

pub spec fn are_services_of(services: Services, floor: Floor) -> Bool {
  has_only_right_services(services, floor)
    and has_first_tasks(services, floor.tasks, floor.tasks.size)
}

// The table for a lobby that offers nothing. This is the slow part, and all lobbies can share it.
pub fn all_services(tasks: Catalog) -> Services {
  claim are_all_services(result, tasks)

  var services = Services()
  for at, task in tasks.values() {
    invariant has_only_right_needs(services, tasks) and has_first_tasks(services, tasks, at)

    for language, _ in task.title {
      invariant has_only_right_needs(services, tasks) and has_first_tasks(services, tasks, at)
      invariant every done, _ in task.title { _rest.has(done) or has_service(services, at, done) }

      works_with = sufficient_devices(task, language)
      service = Service { task: at, works_with, is_missing: true, is_missing_accessibly: true }
      prove has_right_needs(service, tasks, language)
      services.get_or_insert(language, []).push(service)
    }
  }

  services
}

pub fn services_of(floor: Floor, all: Services) -> Services {
  proved require are_all_services(all, floor.tasks)
  claim are_services_of(result, floor)

  serving = serving_kiosks(floor)
  var services = Services()
  for language, listed in all {
    invariant has_only_right_services(services, floor)
    invariant every done, earlier in all {
      _rest.has(done) or every service in earlier { has_service(services, service.task, done) }
    }

    speakers = serving.filter(kiosk => kiosk.parts.speaks(language))
    judged = listed.map(service => service.among(speakers))
    prove every service in listed {
      task = floor.tasks.entry_list()[service.task].value
      every kiosk in speakers {
        service.works_with[kiosk.working] == can_finish(task, kiosk.parts, language)
      }
    }

    prove every service in judged { is_right_service(service, floor, language) }
    services[language] = judged
  }

  services
}

// A kiosk that's in service. It's copied for each language, so its parts are frozen.
data Serving { parts: Frozen<Parts>, working: Devices, is_accessible: Bool }

fn serving_kiosks(floor: Floor) -> List<Serving> {
  claim every serving in result {
    serving.working == set_of(serving.parts, :working) and any kiosk in floor.kiosks {
      is_in_service(floor, kiosk)
        and kiosk.report is some(report)
        and identical(report.parts, serving.parts)
    }
  }

  claim every kiosk in floor.kiosks {
    if is_in_service(floor, kiosk) and kiosk.report is some(report) {
      any serving in result { identical(report.parts, serving.parts) }
    }
  }

  floor.kiosks.filter_map(kiosk => {
    if floor.status(kiosk) is not :in_service { return none }
    parts = try kiosk.report?.parts
    Serving {
      parts: Frozen.of(parts),
      working: devices_in(parts, :working),
      is_accessible: kiosk.is_accessible(),
    }
  })
}

// The same service, in a lobby where just these kiosks have its language.
fn Service.among(self, kiosks: [Serving]) -> Service {
  Service {
    ..self,
    is_missing: not kiosks.any(kiosk => @works_with[kiosk.working]),
    is_missing_accessibly: not kiosks.any(
      kiosk => kiosk.is_accessible and @works_with[kiosk.working]
    ),
  }
}

fn sufficient_devices(task: Task, language: Str) -> [Bool; 8] {
  claim if task.title.has(language) { is_table_for(result, task, language) }

  var works_with = [false; 8]
  for working in 0..8 {
    parts = Parts {
      scanner: condition_in(working, :scanner),
      printer: condition_in(working, :printer),
      audio: condition_in(working, :audio),
      languages: Map.of_pairs([(language, :working)]),
    }

    works_with[working] = task.plan(parts, language) is not none
  }

  works_with
}

fn condition_in(working: Devices, device: Device) -> Condition {
  if includes(working, device) { :working } else { :broken }
}
