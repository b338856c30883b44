// The stored data, and the rules that every change to it has to pass.
import server/saved_state { Tx }
import server/store
import ./roles { Role }
import ./task { Task }

const max_tasks = 200

pub type State { pub tasks: store.Table<Text, Task> = store.Table() }
pub State is store.Tables

pub const database = saved_state.Database<State>.new()

pub State is saved_state.Stored {
  keeps_members = true

  fn rules(before: State, after: State, edit tx: Tx) {
    // A new table won't compile until it's listed here.
    State { tasks } = after

    is_manager = tx.role >= Role.manager.rank
    tx.guard_rule(
      "only a manager describes tasks",
      tasks.all_changes(before.tasks, (_, _, _) => is_manager),
    )

    tx.guard_rule("the tasks fit", tasks.size() <= max_tasks, message: "There are too many tasks.")
  }
}
