// Starts the server on a lobby and a task that earlier versions accepted, and this one wouldn't.
import json
import server/rules
import server/saved_state
import server/scenarios { start }
import server/store
import ./lobby { Lobby }
import ./main
import ./office { book_for, install, main_lobby, signed_in, upload_in }
import ./replies { sent_to }
import ./samples { upload_task }
import ./task { Task }

// Two of the real State's tables, without its rules.
type State {
  tasks: store.Table<Text, Frozen<Task>> = store.Table(),
  lobbies: store.Table<Text, Lobby> = store.Table(),
}

State is store.Tables

State is saved_state.Stored {
  keeps_members = true

  fn rules(_before: State, _after: State, edit _tx: saved_state.Tx) {}
}

fn old_lobby() -> Text { main_lobby.replace("UTC", "EST") }

fn old_task() -> Text { upload_in([[["en", "sp"]]]) }

fn save_old_rows() {
  (lobby, task) = (json.decode<Lobby>(old_lobby()), json.decode<Task>(old_task()))
  database = saved_state.Database<State>.new()
  with saved_state.Store = database.open() {
    database.change(rules.no_caller(), (state, _) => {
      state.lobbies.put("main", lobby)
      state.tasks.put("upload", Frozen.of(task))
    })
  }
}

fn main_on_old_rows() -> u8 {
  if Env.get("SAVE_OLD_ROWS") == "yes" {
    save_old_rows() catch _ { return 1 }
  }

  main.main()
}

test "a lobby in EST and a task with a stray language work as saved, until they're next put"
    with scenarios {
  settings: List<Str> = ["SAVE_OLD_ROWS=yes", "ADMIN_NAME=root", "ADMIN_PASSWORD=root password"]
  scenarios.run(main_on_old_rows, settings: settings, () => {
    root = signed_in("root")
    a = install(root, "a")
    expect a.get("/kiosk/menu?language=en").text_at("tasks.0.id") == "upload"
    expect sent_to(a, "language=es") == "desk"
    expect book_for(root, "a", 1h).status() == 201
    expect root.put("/tasks/renew", upload_task).status() == 201
    expect root.put("/lobbies/annex", main_lobby).status() == 201

    start(["SAVE_OLD_ROWS=no"])
    for (path, body) in [("/lobbies/main", old_lobby()), ("/tasks/upload", old_task())] {
      expect root.put(path, body).status() == 400 and root.get(path).body == body
    }

    expect root.put("/lobbies/main", main_lobby).status() == 200
    expect root.delete("/tasks/upload").status() == 204
  })
}
