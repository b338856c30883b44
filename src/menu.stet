// What a kiosk shows a visitor: the tasks that it offers, and where to go for each of the others.
import json { Json }
import ./floor { Floor, Status, Visitor }
import ./kiosk { Kiosk }
import ./lobby { Desk }
import ./promises { is_on_floor, is_right_offer, is_right_place, is_right_referral, times_listed }
import ./task { Plan, Task }
import ./words { Translated, translate }

pub data Menu { status: Status, tasks: List<Offer>, elsewhere: List<Referral> }
pub Menu is Json

pub data Offer { id: Text, title: Translated, steps: List<OfferedStep> }
pub data OfferedStep { name: Text, method: Text, substitute: Bool }

pub data Referral { id: Text, title: Translated, go_to: Destination }

pub type Destination = kiosk(ToKiosk) | desk(ToDesk)
pub Destination is Json { tag = :member("type") }

pub data ToKiosk { id: Text, name: Text, directions: Translated }
pub data ToDesk { name: Text, directions: Translated, open: Bool }

pub fn Menu.new(floor: Floor, desk: Desk, kiosk: Kiosk, visitor: Visitor) -> Menu {
  proved require is_on_floor(floor, kiosk)
  claim result.tasks.size + result.elsewhere.size == floor.tasks.size
  claim result.status == floor.status(kiosk)
  claim every id, _ in floor.tasks { times_listed(result, id) == 1 }
  claim every offer in result.tasks { is_right_offer(offer, floor, kiosk, visitor) }
  claim every referral in result.elsewhere {
    is_right_referral(referral, floor, desk, kiosk, visitor)
  }

  var menu = Menu { status: floor.status(kiosk), tasks: [], elsewhere: [] }
  for id, task in floor.tasks {
    title = translate(task.title, visitor.language)
    if floor.offer(kiosk, task, visitor) is some(plan) {
      menu.tasks.push(Offer { id, title, steps: offered_steps(task, plan) })
    } else {
      menu.elsewhere.push(Referral { id, title, go_to: destination(floor, desk, task, visitor) })
    }
  }

  menu
}

fn destination(floor: Floor, desk: Desk, task: Task, visitor: Visitor) -> Destination {
  claim is_right_place(result, floor, desk, task, visitor)

  if floor.best_kiosk(task, visitor) is some(at) {
    Kiosk { id, setup, .. } = floor.kiosks[at]
    :kiosk(ToKiosk {
      id,
      name: setup.name,
      directions: translate(setup.directions, visitor.language),
    })
  } else {
    directions = translate(desk.directions, visitor.language)
    :desk(ToDesk { name: desk.name, directions, open: floor.is_open })
  }
}

fn offered_steps(task: Task, plan: Plan) -> List<OfferedStep> {
  List.filled_by(plan.size, at => {
    step = task.steps[at]
    OfferedStep { name: step.name, method: step.methods[plan[at]].name, substitute: plan[at] > 0 }
  })
}
