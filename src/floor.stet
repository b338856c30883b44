// One lobby at one moment: which of its kiosks are in service, and where a task can be done.
import ./closing
import ./cover { Findings }
import ./kiosk { Kiosk }
import ./promises {
  does_accessibly, has_booking, is_as_good, is_best_kiosk, is_booked_soon, is_covered, is_due,
  is_fully_working, is_in_maintenance, is_in_service, is_on_floor, is_ready_for, is_reporting,
  is_up, serves_accessibly, should_close, substitutes_at,
}
import ./task { Catalog, Plan, Task }

pub type Floor {
  pub readonly kiosks: List<Kiosk>,
  pub readonly tasks: Catalog,
  pub readonly now: Moment,
  pub readonly is_open: Bool,
  pub readonly is_standby: List<Bool>,  // For each kiosk, whether it could cover for another.
  pub readonly needed: Set<Text>,       // The ids of those whose maintenance is suspended.
  pub readonly closing_ids: Set<Text>,  // Those that have stopped taking visitors ahead of it.
}
  claim every later, kiosk in @kiosks {
    every at in 0..later { @kiosks[at].id != kiosk.id }
  }
  claim every kiosk in @kiosks {
    @needed.has(kiosk.id) == (@is_open and lacks_cover(kiosk, @kiosks, @tasks, @now))
  }
  claim @is_standby.size == @kiosks.size
    and every at, kiosk in @kiosks { @is_standby[at] == serves_accessibly(kiosk, @tasks, @now) }
  claim every kiosk in @kiosks {
    @closing_ids.has(kiosk.id)
      == (is_up_given(kiosk, @needed, @now)
        and is_booked_soon(kiosk, @now)
        and if @is_open and kiosk.setup.accessible {
          closing.is_relieved(
            kiosk,
            @kiosks,
            which_are_up(@kiosks, @needed, @now),
            @closing_ids,
            @tasks,
            @now,
          )
        })
  }

// The same as `is_up`, before there's a Floor to ask.
spec fn is_up_given(kiosk: Kiosk, needed: Set<Text>, now: Moment) -> Bool {
  kiosk.outage is none
    and is_reporting(kiosk, now)
    and (needed.has(kiosk.id) or not has_booking(kiosk, now))
}

spec fn which_are_up(kiosks: [Kiosk], needed: Set<Text>, now: Moment) -> [Bool] {
  kiosks.map(kiosk => is_up_given(kiosk, needed, now))
}

spec fn lacks_cover(kiosk: Kiosk, kiosks: [Kiosk], tasks: Catalog, now: Moment) -> Bool {
  kiosk.setup.accessible
    and has_booking(kiosk, now)
    and not is_covered(kiosk, kiosks, tasks, now, now)
}

pub fn Floor.new(
  take kiosks: List<Kiosk>,
  take tasks: Catalog,
  now: Moment,
  is_open: Bool,
  edit findings: Findings,
) -> Floor {
  proved require findings.hold_for(tasks)
  proved require every later, kiosk in kiosks {
    every at in 0..later { kiosks[at].id != kiosk.id }
  }

  claim identical(result.kiosks, old kiosks) and identical(result.tasks, old tasks)
  claim result.now == now and result.is_open == is_open
  claim findings.hold_for(old tasks)

  is_standby = cover.standbys(kiosks, tasks, now, edit findings.outfit_cache)
  var needed = Set<Text>()
  for done, kiosk in kiosks {
    invariant every at, listed in kiosks {
      needed.has(listed.id) == (at < done and is_open and lacks_cover(listed, kiosks, tasks, now))
    }

    if not (is_open and kiosk.setup.accessible and kiosk.is_booked(now)) { continue }
    others = cover.on_hand(kiosk, kiosks, is_standby, now)
    proof cover.those_on_hand_decide(others, kiosk, kiosks, tasks, now, now)
    if not cover.is_enough(others, kiosk, kiosks, tasks, edit findings.handover_cache) {
      needed.add(kiosk.id)
    }
  }

  are_up = kiosks.map(kiosk => {
    kiosk.outage is none
      and not kiosk.is_silent(now)
      and (needed.has(kiosk.id) or not kiosk.is_booked(now))
  })

  prove are_up == which_are_up(kiosks, needed, now)
  closing_ids =
    closing.choose(kiosks, are_up, is_standby, tasks, now, is_open, edit findings.handover_cache)
  Floor { kiosks, tasks, now, is_open, is_standby, needed, closing_ids }
}

// Whether this kiosk has to stay in service now, though it's booked for maintenance. That's asked
// afresh at each moment, since after a booking its cover may fail, or the opening hours may change.
pub fn Floor.needs(self, kiosk: Kiosk) -> Bool {
  proved require is_on_floor(self, kiosk)

  @needed.has(kiosk.id)
}

// Its booking has begun, and isn't suspended.
pub fn Floor.has_maintenance_on(self, kiosk: Kiosk) -> Bool {
  proved require is_on_floor(self, kiosk)
  claim result == is_in_maintenance(self, kiosk)

  kiosk.is_booked(@now) and not @needs(kiosk)
}

pub type Status = in_service | closing | silent | out_of_order | maintenance

pub fn Floor.status(self, kiosk: Kiosk) -> Status {
  proved require is_on_floor(self, kiosk)
  claim (result is :in_service) == is_in_service(self, kiosk)
  claim (result is :closing) == should_close(self, kiosk)
  claim (result is :out_of_order) == (kiosk.outage is not none)
  claim (result is :maintenance) == (kiosk.outage is none and is_in_maintenance(self, kiosk))

  if kiosk.outage is not none { return :out_of_order }
  if @has_maintenance_on(kiosk) { return :maintenance }
  if kiosk.is_silent(@now) { return :silent }
  if @closing_ids.has(kiosk.id) { :closing } else { :in_service }
}

// While routine maintenance has an accessible kiosk closed in an open lobby, a visitor who needs
// one is offered a task at another.
pub proof fn an_accessible_kiosk_stays_open(floor: Floor, closed: Kiosk) {
  require is_on_floor(floor, closed)
  require floor.is_open and closed.setup.accessible and floor.status(closed) is :maintenance
  claim any other in floor.kiosks {
    any _, task in floor.tasks {
      any language, _ in task.title {
        is_ready_for(floor, other, task, Visitor { language, needs_accessible: true })
      }
    }
  }
}

// However an open lobby's kiosks are booked, a visitor who needs an accessible one is offered every
// task in their language that they would be if none were.
pub proof fn bookings_take_no_accessible_task(floor: Floor, able: Kiosk, id: Text, language: Text) {
  require floor.is_open and floor.kiosks.has(able) and floor.tasks.has(id)
  require able.outage is none and is_reporting(able, floor.now)
  require does_accessibly(able, floor.tasks[id], language)
  claim any kiosk in floor.kiosks {
    is_ready_for(floor, kiosk, floor.tasks[id], Visitor { language, needs_accessible: true })
  }

  prove any kiosk in floor.kiosks {
    is_up(floor, kiosk) and does_accessibly(kiosk, floor.tasks[id], language)
  }

  prove every kiosk in floor.kiosks {
    if is_up(floor, kiosk) and does_accessibly(kiosk, floor.tasks[id], language) {
      any other in floor.kiosks {
        is_in_service(floor, other) and does_accessibly(other, floor.tasks[id], language)
      }
    }
  }
}

pub data Visitor { language: Text, needs_accessible: Bool = false }

// Returns how the kiosk does the task, or none if it doesn't offer it to this visitor now.
pub fn Floor.offer(self, kiosk: Kiosk, task: Task, visitor: Visitor) -> Plan? {
  proved require is_on_floor(self, kiosk)
  claim (result is not none) == is_ready_for(self, kiosk, task, visitor)

  if @status(kiosk) is not :in_service { return none }
  if visitor.needs_accessible and not kiosk.is_accessible() { return none }
  kiosk.plan(task, visitor.language)
}

// `State.rules` lets only a doable task be put.
pub proof fn a_doable_task_is_offered(floor: Floor, kiosk: Kiosk, task: Task) {
  require task.is_doable()
  require is_on_floor(floor, kiosk) and floor.status(kiosk) is :in_service
  require kiosk.report is some(report) and is_fully_working(report.parts, task)
  claim any language, _ in task.title { is_ready_for(floor, kiosk, task, Visitor { language }) }
}

// Returns the position of a kiosk that offers the task. It prefers one that isn't due, then the
// fewest substitutes, and then the first. Returns none if the visitor has to go to the desk.
pub fn Floor.best_kiosk(self, task: Task, visitor: Visitor) -> Size? {
  claim if result is some(at) { is_best_kiosk(self, at, task, visitor) }
  claim if result is none {
    every kiosk in @kiosks { not is_ready_for(self, kiosk, task, visitor) }
  }

  var best: Size? = none, least = (false, 0)
  for at, kiosk in @kiosks {
    invariant if best is some(leader) {
      leader < at
        and is_ready_for(self, @kiosks[leader], task, visitor)
        and least.0 == is_due(@kiosks[leader], @now)
        and least.1 == substitutes_at(@kiosks[leader], task, visitor.language)
    }

    invariant every earlier in 0..at {
      if is_ready_for(self, @kiosks[earlier], task, visitor) {
        best is some(leader) and is_as_good(self, leader, earlier, task, visitor.language)
      }
    }

    plan = @offer(kiosk, task, visitor) else continue
    substitutes = plan.count(chosen => chosen > 0)
    prove substitutes == substitutes_at(kiosk, task, visitor.language)
    drawbacks = (kiosk.is_due(@now), substitutes)
    if best is none or drawbacks < least {
      best = at
      least = drawbacks
    }
  }

  best
}
