import ./samples { floor_at_noon, sample }

test "the table says what each service needs, and who lacks it" {
  kiosks = [sample("a", accessible: false, broken: ["es"]), sample("b", broken: ["scanner"])]
  floor = floor_at_noon(kiosks)
  services = services_of(floor, all_services(floor.tasks))
  expect services.keys() == ["en", "es"]
  [[english], [spanish]] = services.values() else panic("there's one task")
  expect english.works_with[bit(:scanner)] and not english.works_with[bit(:printer) | bit(:audio)]
  expect not english.is_missing and english.is_missing_accessibly
  expect spanish.is_missing
}
