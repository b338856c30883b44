// Builds each lobby kiosk's menu from the parts that still work, and ranks repairs. NOTES.md lists
// the rules that must always hold, and README.md has the API.
import cores
import settings
import system
import server/auth
import server/config
import server/http
import server/members
import server/saved_state
import ./roles { Role }
import ./routes/catalog
import ./routes/closures
import ./routes/devices
import ./routes/jobs
import ./routes/kiosks
import ./routes/lobbies
import ./routes/menus
import ./routes/staff
import ./state { database }

fn add_routes(edit router: http.Router<Text>) {
  staff.add_routes(edit router)
  catalog.add_routes(edit router)
  lobbies.add_routes(edit router)
  kiosks.add_routes(edit router)
  devices.add_routes(edit router)
  menus.add_routes(edit router)
  closures.add_routes(edit router)
  jobs.add_routes(edit router)
  router.health("/healthz", () => true)
}

fn sign_in(request: http.SignInRequest) -> auth.SignIn<Text> {
  members.identify_caller(request, database.members())
}

// Earlier admins go in the change that adds the new one, so a start that adds nobody removes
// nobody. No admin may remove a peer, but whoever sets the environment outranks them all.
fn replace_admin_from_env() {
  role = Role.admin.rank

  // The library would refuse a member's name too, but would mark it as used for good. An address
  // is taken even if it's unconfirmed, which `by_name` would miss.
  name = settings.text("ADMIN_NAME") else ""
  if database.members().any_by_name(name) is some(holder) {
    if holder.role != role {
      Log.line("WARNING: no admin is added, since a member of staff has the name in ADMIN_NAME")
    }

    return
  }

  members.add_admin_from_env_with(
    "ADMIN_NAME",
    "ADMIN_PASSWORD",
    database,
    role,
    (draft, added) => {
      for member in draft.tx.members.list().items {
        if member.role == role and member.id != added.id {
          staff.dismiss(edit draft.state, edit draft.tx, member.id, members.allowed_by_app())
        }
      }
    },
  )
}

fn main() {
  system.private_file_modes()  // so that this machine's other users can't read what it saves
  host = settings.host("HOST") else "127.0.0.1"
  port = settings.port("PORT") else 8080
  http_config = http.Config {
    max_body: 262_144,
    logged_params: ["id"],
    staff_role: Role.admin.rank,
  }

  // Check the settings first, since opening the data may upgrade it, and that can't be undone.
  http_config.validate(host)
  with saved_state.Store = database.open() {
    replace_admin_from_env()
    cores.each(config.core_count(port), _ => {
      http.serve(
        host,
        port,
        http_config,
        sign_in,
        http.coded_errors,
        add_routes,
        store: database.upkeep(),
      )
    })
  }
}
