// What a kiosk shows a visitor: the tasks that it offers, and where to go for each of the others.
import json { Json }
import ./floor { Floor, Status }
import ./kiosk { Kiosk }
import ./lobby { Desk }
import ./task { Plan, Task }
import ./words { Translated, translate }

pub data Menu { status: Status, tasks: List<Offer>, elsewhere: List<Referral> }
pub Menu is Json

pub data Offer { id: Text, title: Translated, steps: List<OfferedStep> }
pub data OfferedStep { name: Text, method: Text, substitute: Bool }

pub data Referral { id: Text, title: Translated, go_to: Destination }

pub type Destination = desk(ToDesk)
pub Destination is Json { tag = :member("type") }

pub data ToDesk { name: Text, directions: Translated, open: Bool }

pub fn Menu.new(floor: Floor, desk: Desk, kiosk: Kiosk, language: Str) -> Menu {
  var menu = Menu { status: floor.status(kiosk), tasks: [], elsewhere: [] }
  for id, task in floor.tasks {
    title = translate(task.title, language)
    if floor.offer(kiosk, task, language) is some(plan) {
      menu.tasks.push(Offer { id, title, steps: offered_steps(task, plan) })
    } else {
      directions = translate(desk.directions, language)
      go_to = Destination.desk(ToDesk { name: desk.name, directions, open: floor.is_open })
      menu.elsewhere.push(Referral { id, title, go_to })
    }
  }

  menu
}

fn offered_steps(task: Task, plan: Plan) -> List<OfferedStep> {
  List.filled_by(plan.size, at => {
    step = task.steps[at]
    OfferedStep { name: step.name, method: step.methods[plan[at]].name, substitute: plan[at] > 0 }
  })
}
