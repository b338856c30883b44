import server/scenarios { Reply, TestClient, anonymous, checkpoint, count_writes_containing, start }
import ../office { hire, install, new_member, open_office, send_report, signed_in, with_server }
import ../samples { upload_task }

with scenarios

test "a manager describes tasks, and a technician only reads them" {
  with_server(() => {
    (mia, tom) = (hire("mia", "manager"), hire("tom", "technician"))
    expect tom.put("/tasks/upload", upload_task).status() == 403
    expect mia.put("/tasks/upload", upload_task).status() == 201
    expect tom.get("/tasks/upload").status() == 200
  })
}

test "only an admin adds staff, and never another admin" {
  with_server(() => {
    (root, mia) = (signed_in("root"), hire("mia", "manager"))
    expect mia.post("/staff", new_member("tom", "technician")).status() == 403
    expect root.post("/staff", new_member("tom", "admin")).status() == 400
    expect root.post("/staff", new_member("mia", "technician")).status() == 409
    expect root.get("/staff").int_at("staff.size") == 2
  })
}

test "someone who is removed is signed out, and the admin can't be removed" {
  with_server(() => {
    (root, tom) = (signed_in("root"), hire("tom", "technician"))
    staff = root.get("/staff")
    expect staff.text_at("staff.1.role") == "technician"
    expect root.delete("/staff/{staff.text_at("staff.1.id")}").status() == 204
    expect tom.get("/tasks").status() == 401
    expect root.delete("/staff/{staff.text_at("staff.0.id")}").status() == 403
  })
}

test "a new password replaces the one that the admin chose" {
  with_server(() => {
    tom = hire("tom", "technician")
    changed = tom.post("/password", `{"password":"tom password","new_password":"only tom knows"}`)
    expect changed.status() == 200
    expect tom.get("/tasks").status() == 401
    expect tom.with_login(changed).get("/tasks").status() == 200
    expect anonymous().post("/login", `{"name":"tom","password":"tom password"}`).status() == 401
  })
}

test "a password is never on the disk or in the log" {
  with_server(() => {
    since = checkpoint()
    added = signed_in("root")
      .with_header("idempotency-key", "once")
      .post("/staff", new_member("tom", "technician"))
    changed = signed_in("tom")
      .post("/password", `{"password":"tom password","new_password":"only tom knows"}`)
    expect added.status() == 201 and changed.status() == 200
    for password in ["tom password", "only tom knows"] {
      expect not added.contains(password) and not changed.contains(password)
      expect count_writes_containing(password) == 0 and since.places_reached(password).is_empty()
    }
  })
}

fn start_with_admin(name: Str) {
  start(["ADMIN_NAME={name}", "ADMIN_PASSWORD={name} password"])
}

fn try_login(name: Str) -> Reply {
  anonymous().post("/login", "name={name}&password={name}+password", :form)
}

fn staff_names(admin: TestClient) -> List<Text> {
  json.decode<Listing>(admin.get("/staff").body).staff.map(member => member.name)
}

test "a start that adds an admin shuts out the old one, and any other start removes nobody" {
  with_server(() => {
    (root, mia) = (open_office(), hire("mia", "manager"))
    kiosk = install(root, "a")

    // A scene keeps each variable from one start to the next, so an empty one stands for unset.
    adding_nobody: List<List<Text>> = [
      ["ADMIN_NAME=", "ADMIN_PASSWORD=root password"],
      ["ADMIN_NAME=root", "ADMIN_PASSWORD=another password"],
      ["ADMIN_NAME=mia", "ADMIN_PASSWORD=another password"],
      ["ADMIN_NAME=root2", "ADMIN_PASSWORD=x"],
      ["ADMIN_NAME=root2", "ADMIN_PASSWORD="],
    ]
    for settings in adding_nobody {
      start(settings)
      expect staff_names(root) == ["root", "mia"]
    }

    start_with_admin("root2")
    root2 = signed_in("root2")
    expect root.get("/staff").status() == 401 and try_login("root").status() == 401
    expect staff_names(root2) == ["mia", "root2"]
    expect mia.get("/tasks/upload").status() == 200
    send_report(kiosk)

    start_with_admin(each("root", "Root"))
    expect root.get("/staff").status() == 401 and try_login("root").status() == 401
    expect staff_names(root2) == ["mia", "root2"]
  })
}

fn remove_named(admin: TestClient, name: Str) {
  staff = json.decode<Listing>(admin.get("/staff").body).staff
  member = staff.first_where(member => member.name == name) else panic("they're on the staff")
  expect admin.delete("/staff/{member.id}").status() == 204
}

test "a name that was refused while a member of staff had it replaces the admin once it's free" {
  with_server(() => {
    (root, role) = (signed_in("root"), each("manager", "technician"))
    member = new_member("maria", role).replace("maria password", "her old password")
    expect root.post("/staff", member).status() == 201

    since = checkpoint()
    start_with_admin("maria")
    expect root.get("/staff").text_at("staff.1.role") == role and try_login("maria").status() == 401
    expect anonymous().post("/login", "name=maria&password=her+old+password", :form).status() == 200
    expect since.places_reached("no admin is added") == [:log]

    remove_named(root, "maria")
    for name in ["maria", "root"] {
      start_with_admin(name)
      expect try_login("maria").status() == 200 and staff_names(signed_in("maria")) == ["maria"]
      expect root.get("/staff").status() == 401 and try_login("root").status() == 401
    }
  })
}

// The first admin is root. The library treats a name that looks like an address differently.
table Person | login: Str {
  root       | "root"
  mia        | "mia"
  accented   | "maría"
  address    | "ann@county.example"
}

// All but a blank name find the same member, but nobody can be added under a padded one.
type Spelling = plain | capitals | padded | blank

fn Spelling.of(self, name: Str) -> Text {
  match self {
    :plain => name
    :capitals => name.upper_ascii()
    :padded => " {name}\t"
    :blank => ""
  }
}

type Password = right | weak | missing

fn Password.of(self, name: Str) -> Text {
  match self {
    :right => "{name} password"
    :weak => "x"
    :missing => ""
  }
}

// One start of the server, with its ADMIN_NAME and ADMIN_PASSWORD.
data Start { person: Person, spelling: Spelling = :plain, password: Password = :right }

fn Start.name(self) -> Text { @spelling.of(@person.login) }

fn Start.run(self) {
  start(["ADMIN_NAME={@name()}", "ADMIN_PASSWORD={@password.of(@person.login)}"])
}

// It adds its person, unless they're on the staff or have been admin.
fn Start.is_valid(self) -> Bool { @password is :right and @spelling is :plain | :capitals }

type Starts = List<Start> where it.size <= 6

test "after any starts, the last admin to be added is the only one" (starts: Starts) {
  with_server(() => {
    mia = hire("mia", "manager")
    var admins: List<(Start, TestClient)> = [(Start { person: :root }, signed_in("root"))]
    for next in starts {
      next.run()
      is_new = next.person is not :mia and admins.all(admin => admin.0.person != next.person)
      if next.is_valid() and is_new { admins.push((next, signed_in(next.person.login))) }

      (latest, admin) = admins[admins.size - 1]
      expect staff_names(admin).filter(name => name != "mia") == [latest.name()]
      expect mia.get("/tasks").status() == 200 and mia.get("/staff").status() == 403
      for (_, former) in admins[..admins.size - 1] { expect former.get("/tasks").status() == 401 }
    }
  })
}

// Before each start, its person is made a manager if the Bool is true, and otherwise is removed
// from the staff. The admin is left alone.
type StartsAfterHiring = List<(Bool, Start)> where it.size <= 4

fn check_starts(starts: [(Bool, Start)]) {
  // These show up any name that an earlier start has spoiled.
  last = Person.all.map(person => (false, Start { person }))
  with_server(() => {
    var admin = signed_in("root"), admins: List<Person> = [:root], managers = Set<Person>()
    for (is_manager, next) in starts + last {
      (person, name) = (next.person, next.person.login)
      if managers.has(person) { remove_named(admin, name) }
      managers.retain(other => other != person)
      if is_manager and admins.last() != person {
        expect admin.post("/staff", new_member(name, "manager")).status() == 201
        managers.add(person)
      }

      next.run()
      if next.is_valid() and not managers.has(person) and not admins.has(person) {
        expect admin.get("/staff").status() == 401
        admin = signed_in(name)
        admins.push(person)
      }

      expect staff_names(admin).size == 1 + managers.size
    }
  })
}

test "whom a start adds depends only on the staff now, and on who has been admin" (
  starts: StartsAfterHiring,
) {
  set_time_limit(2m)
  check_starts(starts)
}

test "no way of giving a member's name uses it up" {
  (person, spelling) = (each(Person.accented, Person.address), each(Spelling.all))
  check_starts([(true, Start { person, spelling, password: each(Password.all) })])
}

test "a padded name adds nobody, and leaves the name free" {
  check_starts([(false, Start { person: :accented, spelling: :padded })])
}

test "whatever fails as an admin is replaced, there's just one afterward" {
  with_server(() => {
    root = signed_in("root")
    simulate(() => start_with_admin("root2"))
    if try_login("root2").status() == 200 {
      expect staff_names(signed_in("root2")) == ["root2"] and root.get("/staff").status() == 401
    } else {
      expect staff_names(root) == ["root"]
    }
  })
}
