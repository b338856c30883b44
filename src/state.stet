// The stored data, and the rules that every change to it has to pass.
import server/saved_state { Tx }
import server/store
import ./lobby { Lobby }
import ./roles { Role }
import ./task { Task }

const max_tasks = 200
const max_lobbies = 500

pub type State {
  pub tasks: store.Table<Text, Task> = store.Table(),
  pub lobbies: store.Table<Text, Lobby> = store.Table(),
}

pub State is store.Tables

pub const database = saved_state.Database<State>.new()

pub State is saved_state.Stored {
  keeps_members = true

  fn rules(before: State, after: State, edit tx: Tx) {
    // A new table won't compile until it's listed here.
    State { tasks, lobbies } = after

    is_manager = tx.role >= Role.manager.rank
    only_managers = tasks.all_changes(before.tasks, (_, _, _) => is_manager)
      and lobbies.all_changes(before.lobbies, (_, _, _) => is_manager)
    tx.guard_rule("only a manager describes the office", only_managers)

    // These have messages, so a request that breaks one gets 409 and not 500.
    tx.guard_rule("tasks fit", tasks.size() <= max_tasks, message: "There are too many tasks.")
    tx.guard_rule(
      "lobbies fit",
      lobbies.size() <= max_lobbies,
      message: "There are too many lobbies.",
    )
  }
}
