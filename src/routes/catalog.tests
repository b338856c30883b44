import random
import server/scenarios { anonymous }
import ../office { install, main_lobby, office_with_four_tasks, signed_in, upload_in, with_server }
import ../samples { upload_task }
import ../words { Language }

with scenarios

test "a task is created, and then replaced" {
  with_server(() => {
    root = signed_in("root")
    expect anonymous().put("/tasks/upload", upload_task).status() == 401
    expect root.put("/tasks/upload", upload_task).status() == 201
    replaced = root.put("/tasks/upload", upload_task)
    expect replaced.status() == 200 and replaced.body == upload_task
  })
}

test "a task that's badly described is refused" {
  with_server(() => {
    root = signed_in("root")
    for body in [
      `{"title":{"en":"Nothing"},"steps":[]}`,
      `{"title":{"en":"Stuck"},"steps":[{"name":"Scan","methods":[]}]}`,
      upload_task.replace(`["scanner"]`, `["camera"]`),
      upload_task.replace(`,"needs":["scanner"]`, ""),
      upload_task.replace(`"es"`, `"ES"`),
      upload_task.replace("Upload documents", " "),
    ] {
      expect root.put("/tasks/upload", body).status() == 400
    }
  })
}

test "a task is refused if a method's language isn't in its title, or no language has every step" {
  with_server(() => {
    root = office_with_four_tasks()
    a = install(root, "a")
    for (body, named) in [
      (upload_in([[["en", "sp"]]]), "title.sp: "),
      (upload_in([[[], ["fr"]]]), "title.fr: "),
      (upload_in([[["en"]], [["es"]]]), "steps: "),
    ] {
      refused = root.put("/tasks/upload", body)
      expect refused.status() == 400 and refused.text_at("message").starts_with(named)
      expect a.get("/kiosk/menu?language=es").int_at("tasks.size") == 4
    }
  })
}

test "a title may have a language that the steps don't serve, which translates the referral" {
  with_server(() => {
    root = office_with_four_tasks()
    expect root.put("/tasks/upload", upload_in([[["en"]]])).status() == 200
    shown = install(root, "a").get("/kiosk/menu?language=es")
    expect shown.text_at("elsewhere.0.title.text") == "Subir documentos"
    expect shown.text_at("elsewhere.0.go_to.type") == "desk"
  })
}

const listings: List<List<Language>> = [[], ["en"], ["en"], ["es"], ["es"], ["es", "en"]]

// One method in ten has a slip.
fn some_languages(edit rng: random.Rng) -> List<Language> {
  var listed = copy listings[rng.below(listings.size)]
  if rng.below(10) == 0 { listed.insert(rng.below(listed.size + 1), "sp") }
  listed
}

test "a task is either refused for good reason, or offered in each language that its steps share" {
  with_server(() => {
    root = signed_in("root")
    expect root.put("/lobbies/main", main_lobby).status() == 201
    a = install(root, "a")
    for seed in 0..200 {
      var rng = random.new(seed)
      steps = List.filled_by(1 + rng.below(3), _ => {
        List.filled_by(1 + rng.below(2), _ => some_languages(edit rng))
      })

      shared = ["en", "es"].filter(language => {
        steps.all(methods => methods.any(listed => listed.is_empty() or listed.has(language)))
      })

      is_right = not shared.is_empty() and not upload_in(steps).contains(`"sp"`)
      expect root.put("/tasks/upload", upload_in(steps)).status()
        == if is_right { 201 } else { 400 }
      offered = ["en", "es"].filter(language => {
        a.get("/kiosk/menu?language={language}").int_at("tasks.size") == 1
      })

      if is_right { expect offered == shared }
      expect root.delete("/tasks/upload").status() == if is_right { 204 } else { 404 }
    }
  })
}

test "tasks are listed, shown and removed" {
  with_server(() => {
    root = signed_in("root")
    for id in ["upload", "renew"] { _ = root.put("/tasks/{id}", upload_task) }
    expect root.get("/tasks").text_at("tasks.0.id") == "renew"
    expect root.get("/tasks/upload").body == upload_task

    expect root.delete("/tasks/upload").status() == 204
    expect root.delete("/tasks/upload").status() == 404
    expect root.get("/tasks/upload").status() == 404
    expect root.get("/tasks").int_at("tasks.size") == 1
  })
}

test "a full catalog takes no new task, but its tasks can still be changed" {
  with_server(() => {
    root = signed_in("root")
    for number in 0..200 {
      expect root.put("/tasks/t{number}", upload_task).status() == 201
    }

    expect root.put("/tasks/another", upload_task).status() == 409
    expect root.put("/tasks/t0", upload_task).status() == 200
  })
}
