// The routes for menus: a kiosk's own, and the same for staff who want to see what it shows.
import error
import server/http { Request }
import server/verbs { Verbs }
import ../floor { Visitor }
import ../menu { Menu }
import ../roles { Technician }
import ../state { database }
import ../words { Id, Language }
import ./devices

pub fn add_routes(edit router: http.Router<Text>) {
  router.with(devices.kiosks_only, group => group.read("GET /kiosk/menu", own_menu))
  router.read("GET /kiosks/:id/menu", preview)
}

data Wanted is http.Query { language: Language, accessible: Bool = false }

fn own_menu(caller: http.SignedIn<Text>, request: Request, wanted: Wanted) -> Menu {
  menu_at(request, devices.kiosk_of(database.members(), caller), wanted)
}

fn preview(_: Technician, request: Request, id: Id, wanted: Wanted) -> Menu {
  menu_at(request, id, wanted)
}

fn menu_at(request: Request, id: Str, wanted: Wanted) -> Menu {
  visitor = Visitor { language: wanted.language, needs_accessible: wanted.accessible }
  now = Clock.now()
  database.read(request, state => {
    kiosk = error.found(state.kiosk(id))
    Menu(state.floor_of(kiosk, now), state.lobby_of(kiosk).desk, kiosk, visitor)
  })
}
