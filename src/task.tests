import ./samples { parts_with, upload, upload_task }

test "a step uses its preferred method, or else a substitute, or else the task is off" {
  expect upload().plan(parts_with([]), "en") == [0, 0]
  expect upload().plan(parts_with(["printer"]), "en") == [0, 1]
  expect upload().plan(parts_with(["scanner"]), "en") is none
  expect upload().plan(Parts { ..parts_with([]), scanner: :absent }, "en") is none
}

test "a task needs a working pack and a title in the visitor's language" {
  var parts = parts_with(["es"])
  parts.languages["vi"] = :working
  expect upload().plan(parts, each("es", "vi", "fr")) is none
  expect upload().plan(parts, "en") is not none
}

test "a substitute that only comes in English doesn't save the task in Spanish" {
  task = json.decode<Task>(upload_task.replace(`"needs":[]`, `"needs":[],"languages":["en"]`))
  expect task.plan(parts_with(["printer"]), "en") == [0, 1]
  expect task.plan(parts_with(["printer"]), "es") is none
  expect task.plan(parts_with([]), "es") == [0, 0]
}
