// One lobby at one moment: which of its kiosks are in service, and where a task can be done.
import ./kiosk { Kiosk }
import ./promises { is_ready_for, is_reporting }
import ./task { Plan, Task }

pub type Floor {
  pub readonly kiosks: List<Kiosk>,
  pub readonly tasks: Map<Text, Task>,
  pub readonly now: Moment,
  pub readonly is_open: Bool,
}

pub fn Floor.new(
  take kiosks: List<Kiosk>,
  take tasks: Map<Text, Task>,
  now: Moment,
  is_open: Bool,
) -> Floor {
  Floor { kiosks, tasks, now, is_open }
}

pub type Status = in_service | silent

pub fn Floor.status(self, kiosk: Kiosk) -> Status {
  claim (result is :in_service) == is_reporting(kiosk, @now)

  if kiosk.is_silent(@now) { :silent } else { :in_service }
}

// Returns how the kiosk does the task, or none if it doesn't offer it now.
pub fn Floor.offer(self, kiosk: Kiosk, task: Task, language: Str) -> Plan? {
  claim (result is not none) == is_ready_for(self, kiosk, task, language)

  if @status(kiosk) is :in_service { kiosk.plan(task, language) } else { none }
}
