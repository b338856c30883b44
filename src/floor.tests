import ./kiosk { Outage, Window }
import ./samples { floor_at_noon, noon, sample }

fn booked(id: Str, accessible: Bool = true) -> Kiosk {
  sample(id, accessible, windows: [Window { starts: noon(), ends: noon() + 1h }])
}

fn statuses(kiosks: [Kiosk], is_open: Bool = true) -> List<Status> {
  floor = floor_at_noon(kiosks, is_open)
  kiosks.map(kiosk => floor.status(kiosk))
}

test "maintenance closes a kiosk that is covered, isn't accessible, or is in a closed lobby" {
  expect statuses([booked("a"), sample("b")]) == [:maintenance, :in_service]
  expect statuses([booked("a", accessible: false)]) == [:maintenance]
  expect statuses([booked("a")], is_open: false) == [:maintenance]
}

test "a kiosk that has to use a substitute still covers" {
  expect statuses([booked("a"), sample("b", broken: ["printer"])]) == [:maintenance, :in_service]
}

test "the last accessible kiosk stays in service beside one that can't stand in for it" {
  for other in [
    sample("b", accessible: false),
    sample("b", broken: ["audio"]),
    sample("b", broken: ["scanner"]),
    sample("b", broken: ["es"]),
    sample("b", broken: ["en", "es"]),
    Kiosk { ..sample("b"), report: none },
    Kiosk { ..sample("b"), outage: Outage { reason: "Flooded", since: noon() } },
    booked("b"),
  ] {
    expect statuses([booked("a"), other])[0] is :in_service
  }
}

test "a window is over at its end" {
  ended = sample("a", accessible: false, windows: [Window { starts: noon() - 1h, ends: noon() }])
  expect statuses([ended]) == [:in_service]
}

// Its booking starts this long after noon.
fn booked_soon(
  id: Str,
  ahead: Duration = 5m,
  accessible: Bool = true,
  broken: [Str] = [],
) -> Kiosk {
  sample(id, accessible, broken, [Window { starts: noon() + ahead, ends: noon() + ahead + 1h }])
}

test "a kiosk is closing from exactly ten minutes before its booking, until that starts" {
  for (ahead, status) in [
    (1_000_000h, Status.in_service),
    (10m + 1us, Status.in_service),
    (10m, Status.closing),
    (1us, Status.closing),
    (0s, Status.maintenance),
  ] {
    expect statuses([booked_soon("a", ahead), sample("b")]) == [status, :in_service]
    expect statuses([booked_soon("a", ahead, accessible: false)]) == [status]
    expect statuses([booked_soon("a", ahead)], is_open: false) == [status]
  }
}

test "an open lobby's accessible kiosk isn't closing unless those that stay cover it" {
  for other in [
    sample("b", accessible: false),
    sample("b", broken: ["audio"]),
    sample("b", broken: ["scanner"]),
    sample("b", broken: ["es"]),
    Kiosk { ..sample("b"), report: none },
    Kiosk { ..sample("b"), outage: Outage { reason: "Flooded", since: noon() } },
  ] {
    expect statuses([booked_soon("a"), other])[0] is :in_service
  }

  expect statuses([booked_soon("a", broken: ["audio"])]) == [:in_service]
  expect statuses([booked_soon("a"), sample("b", broken: ["en"]), sample("c", broken: ["es"])])[0]
    is :closing
}

test "a kiosk that covers another's maintenance stays open, and that maintenance goes on" {
  expect statuses([booked_soon("a"), booked("b")]) == [:in_service, :maintenance]
  expect statuses([booked_soon("a"), booked("b"), sample("c")])
    == [:closing, :maintenance, :in_service]
}

test "a kiosk whose maintenance is suspended covers for a closing one, and isn't closed itself" {
  expect statuses([booked_soon("a", broken: ["es"]), booked("b")]) == [:closing, :in_service]
  expect statuses([
    Kiosk { ..booked_soon("a"), windows: booked_soon("a").windows + booked("a").windows },
  ]) == [:in_service]
}

test "of several that are booked soon, only those needed stay, and the soonest closes first" {
  expect statuses([booked_soon("a"), booked_soon("b"), booked_soon("c")])
    == [:in_service, :closing, :closing]
  expect statuses([booked_soon("a", 4m), booked_soon("b", 5m)]) == [:closing, :in_service]
  expect statuses([booked_soon("a", 4m), booked_soon("b", 5m, broken: ["es"])])
    == [:in_service, :closing]
  expect statuses([booked_soon("a", broken: ["en"]), booked_soon("b", broken: ["es"])])
    == [:in_service, :in_service]
}
