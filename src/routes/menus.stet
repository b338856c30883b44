// The routes for menus: a kiosk's own, and the same for staff who want to see what it shows.
import error
import server/http { Request }
import server/verbs { Verbs }
import ../floor { Visitor }
import ../menu { Menu }
import ../promises {
  avoids_due_kiosks, is_on_floor, is_right_offer, is_right_referral, is_worth_the_walk,
  times_listed,
}
import ../roles { Technician }
import ../state { State, database }
import ../words { Id, Language }
import ./devices
import ./queries { refuse_other_names }

pub fn add_routes(edit router: http.Router<Text>) {
  router.with(devices.kiosks_only, group => group.read("GET /kiosk/menu", own_menu))
  router.read("GET /kiosks/:id/menu", preview)
}

data Wanted is http.Query { language: Language, accessible: Bool = false }

// The library skips unknown names, so a misspelt `accessible` would drop the visitor's need.
// They're checked first so that a misspelt `language` is named too.
fn visitor_in(request: Request, query: http.Later<Wanted>) -> Visitor {
  refuse_other_names(request, ["language", "accessible"], "a menu has no such query name")
  wanted = query.read()
  Visitor { language: wanted.language, needs_accessible: wanted.accessible }
}

fn own_menu(caller: http.SignedIn<Text>, request: Request, query: http.Later<Wanted>) -> Menu {
  menu_at(request, devices.kiosk_of(database.members(), caller), visitor_in(request, query))
}

fn preview(_: Technician, request: Request, id: Id, query: http.Later<Wanted>) -> Menu {
  menu_at(request, id, visitor_in(request, query))
}

fn menu_at(request: Request, id: Str, visitor: Visitor) -> Menu {
  now = Clock.now()
  database.read(request, state => error.found(saved_menu(state, id, visitor, now)))
}

// Returns none if there's no such kiosk.
fn saved_menu(state: State, id: Str, visitor: Visitor, now: Moment) -> Menu? {
  claim (result is none) == (state.kiosks.row(id) is none)
  claim if result is some(menu) {
    state.kiosk(id) is some(kiosk)
      and state.lobbies.row(kiosk.setup.lobby) is some(lobby)
      and state.floor(kiosk.setup.lobby, now) is some(floor)
      and (every task_id, _ in floor.tasks { times_listed(menu, task_id) == 1 })
      and (every offer in menu.tasks { is_right_offer(offer, floor, kiosk, visitor) })
      and every referral in menu.elsewhere {
        is_right_referral(referral, floor, lobby.desk, kiosk, visitor)
      }
  }

  // Nobody loses an hour at this kiosk, or at one that it sends them to.
  claim if result is some(menu) and state.kiosks.row(id) is some(here) {
    (every offer in menu.tasks {
      is_worth_the_walk(state, here.lobby, id, offer.id, visitor, now)
    })
      and every referral in menu.elsewhere {
        if referral.go_to is :kiosk(to) {
          to.id != id and is_worth_the_walk(state, here.lobby, to.id, referral.id, visitor, now)
        }
      }
  }

  // It shows the status that its lobby's floor gives it, and nobody begins at one that's closing.
  claim if result is some(menu) {
    state.kiosk(id) is some(kiosk)
      and state.floor(kiosk.setup.lobby, now) is some(floor)
      and is_on_floor(floor, kiosk)
      and menu.status == floor.status(kiosk)
      and (if menu.status is :closing { menu.tasks.is_empty() })
      and every referral in menu.elsewhere {
        every other in floor.kiosks {
          if referral.go_to is :kiosk(to) and to.id == other.id {
            floor.status(other) is not :closing
          }
        }
      }
  }

  // Nobody is sent to a kiosk that's about to be switched off, if another would do.
  claim if result is some(menu) {
    state.kiosk(id) is some(kiosk)
      and state.floor(kiosk.setup.lobby, now) is some(floor)
      and every referral in menu.elsewhere { avoids_due_kiosks(referral, floor, visitor) }
  }

  kiosk = try state.kiosk(id)
  (floor, desk) = (state.floor_of(kiosk, now), state.lobby_of(kiosk).desk)
  menu = Menu(floor, desk, kiosk, visitor)
  prove every referral in menu.elsewhere {
    if referral.go_to is :kiosk(to) {
      to.id != id and is_worth_the_walk(state, kiosk.setup.lobby, to.id, referral.id, visitor, now)
    }
  }

  menu
}
