import server/scenarios { anonymous }
import ../main { with_server }
import ../office { install, office_with_four_tasks, signed_in, upload_in, upload_task }

with scenarios

test "a task is created, and then replaced" {
  with_server(() => {
    root = signed_in("root")
    expect anonymous().put("/tasks/upload", upload_task).status() == 401
    expect root.put("/tasks/upload", upload_task).status() == 201
    replaced = root.put("/tasks/upload", upload_task)
    expect replaced.status() == 200 and replaced.body == upload_task
  })
}

test "a task that's badly described is refused" {
  with_server(() => {
    root = signed_in("root")
    for body in [
      `{"title":{"en":"Nothing"},"steps":[]}`,
      `{"title":{"en":"Stuck"},"steps":[{"name":"Scan","methods":[]}]}`,
      upload_task.replace(`["scanner"]`, `["camera"]`),
      upload_task.replace(`,"needs":["scanner"]`, ""),
      upload_task.replace(`"es"`, `"ES"`),
      upload_task.replace("Upload documents", " "),
    ] {
      expect root.put("/tasks/upload", body).status() == 400
    }
  })
}

test "a task is refused if a method's language isn't in its title, or no language has every step" {
  with_server(() => {
    root = office_with_four_tasks()
    a = install(root, "a")
    for (body, named) in [
      (upload_in([[["en", "sp"]]]), "title.sp: "),
      (upload_in([[[], ["fr"]]]), "title.fr: "),
      (upload_in([[["en"]], [["es"]]]), "steps: "),
    ] {
      refused = root.put("/tasks/upload", body)
      expect refused.status() == 400 and refused.text_at("message").starts_with(named)
      expect a.get("/kiosk/menu?language=es").int_at("tasks.size") == 4
    }
  })
}

test "a title may have a language that the steps don't serve, which translates the referral" {
  with_server(() => {
    root = office_with_four_tasks()
    expect root.put("/tasks/upload", upload_in([[["en"]]])).status() == 200
    shown = install(root, "a").get("/kiosk/menu?language=es")
    expect shown.text_at("elsewhere.0.title.text") == "Subir documentos"
    expect shown.text_at("elsewhere.0.go_to.type") == "desk"
  })
}

test "tasks are listed, shown and removed" {
  with_server(() => {
    root = signed_in("root")
    for id in ["upload", "renew"] { _ = root.put("/tasks/{id}", upload_task) }
    expect root.get("/tasks").text_at("tasks.0.id") == "renew"
    expect root.get("/tasks/upload").body == upload_task

    expect root.delete("/tasks/upload").status() == 204
    expect root.delete("/tasks/upload").status() == 404
    expect root.get("/tasks/upload").status() == 404
    expect root.get("/tasks").int_at("tasks.size") == 1
  })
}

test "a full catalog takes no new task, but its tasks can still be changed" {
  with_server(() => {
    root = signed_in("root")
    for number in 0..200 {
      expect root.put("/tasks/t{number}", upload_task).status() == 201
    }

    expect root.put("/tasks/another", upload_task).status() == 409
    expect root.put("/tasks/t0", upload_task).status() == 200
  })
}
