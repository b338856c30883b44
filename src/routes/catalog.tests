import server/scenarios { anonymous }
import ../main { with_server }
import ../office { log_in, upload_task }

with scenarios

test "a task is created, and then replaced" {
  with_server(() => {
    root = log_in("root")
    expect anonymous().put("/tasks/upload", upload_task).status() == 401
    expect root.put("/tasks/upload", upload_task).status() == 201
    replaced = root.put("/tasks/upload", upload_task)
    expect replaced.status() == 200 and replaced.body == upload_task
  })
}

test "a task that's badly described is refused" {
  with_server(() => {
    root = log_in("root")
    for body in [
      `{"title":{"en":"Nothing"},"steps":[]}`,
      `{"title":{"en":"Stuck"},"steps":[{"name":"Scan","methods":[]}]}`,
      upload_task.replace(`["scanner"]`, `["camera"]`),
      upload_task.replace(`,"needs":["scanner"]`, ""),
      upload_task.replace(`"es"`, `"ES"`),
      upload_task.replace("Upload documents", " "),
    ] {
      expect root.put("/tasks/upload", body).status() == 400
    }
  })
}
