// The routes for staff accounts. Nobody signs up alone: an admin adds each member.
import json { Json }
import server/account
import server/http { Anyone, NoLimit, Request, Response, SignedIn }
import server/members
import server/saved_state { Tx }
import server/verbs { Verbs }
import ../roles { Admin, Role }
import ../state { State, database }

pub fn add_routes(edit router: http.Router<Text>) {
  router.write("POST /logout", log_out)
  router.read("GET /staff", list)
  router.write("DELETE /staff/:id", remove)

  // These hash a password, so they get a longer time limit.
  router.with(members.slow, group => {
    group.write("POST /login", log_in)
    group.write("POST /password", change_password)

    // Its body has a password, so no hash of the request is kept for repeats.
    group.with(http.Options { sensitive: true }, inner => inner.write("POST /staff", add))
  })
}

// server/members limits guessing itself.
fn log_in(_: Anyone<NoLimit>, request: Request) -> Response {
  members.log_in_by_name(request, database)
}

fn log_out(caller: SignedIn<Text>, request: Request) -> Response {
  members.log_out(request, caller, database)
}

data PasswordChange is Json { password: account.Password, new_password: account.Password }

fn change_password(caller: SignedIn<Text>, request: Request, sent: PasswordChange) -> Response {
  members.new_password(request, caller, sent.password, sent.new_password, database, (_, member) => {
    http.json_of(200, view(member))
  })
}

data MemberView is Json { id: Text, name: Text, role: Role }

fn view(member: members.Member) -> MemberView {
  role = Role.all.first_where(role => role.rank == member.role)
    else panic("each member is added with a role")
  MemberView { id: member.id, name: member.name, role }
}

// An admin can't remove a peer, so admins come only from the environment.
table GivenRole | role: Role {
  technician    | :technician
  manager       | :manager
}

data NewMember is Json { name: Text, password: Text, role: GivenRole }

fn add(admin: Admin, request: Request, new: NewMember) -> Response {
  role = new.role.role
  password = members.hash_password(new.password, database)
  database.write(request, admin, (_, tx) => {
    member = members.add_account(edit tx, new.name, password, database).to_member()
    members.set_role(edit tx, member.id, role.rank, members.as_staff(admin), database)
    http.json_of(201, MemberView { id: member.id, name: member.name, role })
  })
}

data Listing is Json { staff: List<MemberView> }

fn list(_: Admin) -> Listing { Listing { staff: database.members().list().items.map(view) } }

fn remove(admin: Admin, request: Request, id: Str) -> Response {
  database.write(request, admin, (state, tx) => {
    dismiss(edit state, edit tx, id, members.as_staff(admin))
    http.empty(204)
  })
}

// Removes a member, and frees their jobs in the same change.
pub fn dismiss(edit state: State, edit tx: Tx, id: Str, permission: members.Permission) {
  members.remove_account(edit tx, id, permission, database)
  for kiosk in state.assignments.all_with_key(it => it.holder, id).keys() {
    state.assignments.remove(kiosk)
  }
}
