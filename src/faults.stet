// What's wrong with a kiosk, by the names that a `fix` gives.
import ./floor { Floor }
import ./kiosk { Kiosk }
import ./promises { fixes_pack, is_broken, is_cut_off, is_on_floor, names_all_faults, names_pack }
import ./report { Device, Parts }
import ./services { Devices, devices_in, includes }

pub fn faults_of(floor: Floor, kiosk: Kiosk) -> List<Text> {
  proved require is_on_floor(floor, kiosk)
  claim names_all_faults(result, kiosk, floor)

  blockers(floor, kiosk) + broken_parts(kiosk)
}

// The faults that keep a kiosk from offering anything. It may be switched off for its maintenance,
// so silence is no fault then.
pub fn blockers(floor: Floor, kiosk: Kiosk) -> List<Text> {
  proved require is_on_floor(floor, kiosk)
  claim are_blockers_of(result, kiosk, floor)

  var found = List<Text>()
  if kiosk.outage is not none { found.push("out_of_order") }
  if kiosk.is_silent(floor.now) and not floor.has_maintenance_on(kiosk) { found.push("connection") }
  found
}

pub fn broken_parts(kiosk: Kiosk) -> List<Text> {
  claim every name: Text { result.has(name) == is_broken(kiosk, name) }

  report = kiosk.report else return []
  part_names(devices_in(report.parts, :broken), broken_packs(report.parts))
}

pub fn broken_packs(parts: Parts) -> List<Text> {
  claim every language: Text {
    result.has(language) == (parts.languages.get(language) is some(:broken))
  }

  var packs = List<Text>()
  for language, condition in parts.languages {
    if condition is :broken { packs.push(language) }
  }

  packs
}

pub fn part_names(devices: Devices, packs: [Text]) -> List<Text> {
  claim are_names_of(result, devices, packs) and has_only_parts(result, packs)
  claim every part: Text {
    if packs.size <= 1 and is_one_part(part, devices, packs.first()) { result == [part] }
  }

  var names = List<Text>()
  for device in Device.all {
    if includes(devices, device) { names.push(device.name) }
  }

  names + packs.map(language => "language:{language}")
}

pub spec fn are_names_of(names: [Text], devices: Devices, packs: [Text]) -> Bool {
  names.has("scanner") == ((devices & 1) != 0)
    and names.has("printer") == ((devices & 2) != 0)
    and names.has("audio") == ((devices & 4) != 0)
    and every language: Text { fixes_pack(names, language) == packs.has(language) }
}

pub spec fn has_only_parts(names: [Text], packs: [Text]) -> Bool {
  every name in names {
    name == "scanner"
      or name == "printer"
      or name == "audio"
      or any language in packs { names_pack(name, language) }
  }
}

pub spec fn are_blockers_of(names: [Text], kiosk: Kiosk, floor: Floor) -> Bool {
  names.has("out_of_order") == (kiosk.outage is not none)
    and names.has("connection") == is_cut_off(floor, kiosk)
    and every name in names { name == "out_of_order" or name == "connection" }
}

// These devices and this pack come to just one part, which has this name.
pub spec fn is_one_part(part: Text, devices: Int, pack: Text?) -> Bool {
  if pack is some(language) { return devices == 0 and names_pack(part, language) }
  (devices == 1 and part == "scanner")
    or (devices == 2 and part == "printer")
    or (devices == 4 and part == "audio")
}
