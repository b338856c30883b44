// A service is one task in one language. A lobby can have thousands of possible repairs, so each
// task's steps are read once, into a table of the services that those repairs might bring back.
import ./floor { Floor }
import ./report { Condition, Device, Parts }
import ./task { Task }

// A set of devices, with a bit for each.
pub type Devices = Int where 0 <= it < 8

pub fn bit(device: Device) -> Devices { 1 << Int(device) }

pub fn includes(devices: Devices, device: Device) -> Bool { (devices & bit(device)) != 0 }

pub fn devices_in(parts: Parts, condition: Condition) -> Devices {
  Device.all.filter(device => parts.condition(device) == condition).sum(device => bit(device))
}

pub data Service {
  task: Size,                   // Its position among the floor's tasks.
  works_with: [Bool; 8],        // For each set of working devices.
  is_missing: Bool,             // No kiosk offers it now.
  is_missing_accessibly: Bool,  // No accessible kiosk does.
}

pub type Services = Map<Text, List<Service>>  // by language

pub fn services_of(floor: Floor) -> Services {
  serving = floor.kiosks.filter_map(kiosk => {
    if floor.status(kiosk) is not :in_service { return none }
    parts = try kiosk.report?.parts
    (parts, devices_in(parts, :working), kiosk.is_accessible())
  })

  var services = Services()
  for at, task in floor.tasks.values() {
    for language, _ in task.title {
      works_with = sufficient_devices(task, language)
      var service = Service { task: at, works_with, is_missing: true, is_missing_accessibly: true }
      for (parts, working, is_accessible) in serving {
        if not works_with[working] or not parts.speaks(language) { continue }
        service.is_missing = false
        if is_accessible { service.is_missing_accessibly = false }
      }

      services.get_or_insert(language, []).push(service)
    }
  }

  services
}

fn sufficient_devices(task: Task, language: Str) -> [Bool; 8] {
  var works_with = [false; 8]
  for working in 0..8 {
    parts = Parts {
      scanner: condition_in(working, :scanner),
      printer: condition_in(working, :printer),
      audio: condition_in(working, :audio),
      languages: Map.of_pairs([(language, :working)]),
    }

    works_with[working] = task.plan(parts, language) is not none
  }

  works_with
}

fn condition_in(working: Devices, device: Device) -> Condition {
  if includes(working, device) { :working } else { :broken }
}
