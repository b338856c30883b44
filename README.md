# Lobby kiosk working menus

An HTTP service that builds each benefits kiosk's menu from the parts that still work, directs visitors to another kiosk or the desk for the rest, and ranks repairs by the services they would restore. [NOTES.md](NOTES.md) has the open questions and the finer rules.

## Running it

    stet build
    ADMIN_NAME=root ADMIN_PASSWORD='a long password' tmp/main

It listens on `HOST` (127.0.0.1) and `PORT` (8080), and keeps its data in `DATA` (data/). This sets up a lobby with one kiosk, whose printer has failed:

```sh
field() { sed "s/.*\"$1\":\"\([^\"]*\)\".*/\1/"; }
call() { token=$1 method=$2 path=$3; shift 3; curl -s -w '\n' -X "$method" "127.0.0.1:8080$path" -H "Authorization: Bearer $token" "$@"; }
admin=$(curl -s 127.0.0.1:8080/login --json '{"name": "root", "password": "a long password"}' | field token)

call $admin PUT /lobbies/main --json '{"name": "Main lobby", "time_zone": "America/Chicago",
  "hours": [{"day": "monday", "opens": "08:00", "closes": "17:00"}],
  "desk": {"name": "Help desk", "directions": {"en": "Window 1", "es": "Ventanilla 1"}}}'
call $admin PUT /tasks/upload --json '{"title": {"en": "Upload documents", "es": "Subir documentos"}, "steps": [
  {"name": "Scan", "methods": [{"name": "scanner", "needs": ["scanner"]}]},
  {"name": "Receipt", "methods": [{"name": "paper", "needs": ["printer"]},
                                  {"name": "on-screen", "needs": [], "languages": ["en"]}]}]}'
call $admin PUT /kiosks/k1 --json '{"lobby": "main", "name": "Kiosk 1", "accessible": true,
  "directions": {"en": "Left of the door", "es": "A la izquierda de la puerta"}}'
kiosk=$(call $admin POST /kiosks/k1/key | field key)

call $kiosk PUT /kiosk/report --json '{"sequence": 1, "parts": {"scanner": "working", "printer": "broken",
  "audio": "working", "languages": {"en": "working", "es": "working"}}}'
call $kiosk GET '/kiosk/menu?language=en'   # offers the upload, with its receipt on screen
call $kiosk GET '/kiosk/menu?language=es'   # sends the visitor to the desk
call $admin GET /lobbies/main/repairs       # the printer would bring the upload back in Spanish
```

## The API

Send a login's token, or a kiosk's key, as a bearer token. An admin may do all that a manager may, and a manager all that a technician may. A failure is `{"error": CODE, "message": TEXT}`.

| Who | Request | What it does |
|-|-|-|
| Kiosk | `PUT /kiosk/report` | Reports each part as `working`, `broken` or `absent`. Send one every 30 seconds, and when a part changes, each with a higher `sequence`, such as the time in milliseconds |
| Kiosk | `GET /kiosk/menu?language=es` | The `tasks` that it offers, with a method for each step, and where to go for those that are `elsewhere`. Add `&accessible=true` for a visitor who needs an accessible kiosk |
| Technician | `GET /lobbies/:id/repairs?limit=50` | Repairs, best first, each with what to `fix`, its `score`, and what it `restores` |
| Technician | `GET /lobbies/:id/kiosks` | Each kiosk's status (`in_service`, `silent`, `out_of_order` or `maintenance`), report and bookings |
| Technician | `POST /kiosks/:id/maintenance` | Books routine maintenance until `ends`, from `starts` or from now, in RFC 3339. A 409 `last_accessible_kiosk` says `at` what time there would be no cover |
| Technician | `DELETE /kiosks/:id/maintenance/:window` | Cancels it, or ends it early |
| Technician | `PUT`, `DELETE /kiosks/:id/out-of-order` | Closes a kiosk at once, with a `reason`, or reopens it |
| Technician | `GET /tasks`, `/tasks/:id`, `/lobbies`, `/lobbies/:id`, `/kiosks/:id`, `/kiosks/:id/report`, `/kiosks/:id/menu?language=es` | Shows what's saved, and what a kiosk shows |
| Manager | `PUT`, `DELETE /tasks/:id`, `/lobbies/:id`, `/kiosks/:id` | Describes or removes one. A step's first method is preferred, and the rest are its substitutes, best first |
| Manager | `POST /kiosks/:id/key` | Makes the kiosk's `key`, which is shown once, and ends its old one |
| Admin | `GET`, `POST /staff`, `DELETE /staff/:id` | Lists, adds and removes staff, who have a `name`, a `password` and a `role` of `technician` or `manager` |
| Staff | `POST /login`, `/logout`, `/password` | The last takes `password` and `new_password` |
| Anyone | `GET /healthz` | Says whether the server is ready |

## How it's checked

**Proved,** for any lobby's kiosks and tasks at any moment, in the terms of src/promises.stet:
- A menu offers a task only if the kiosk is in service and every step has a working method in the visitor's language. It sends the visitor elsewhere only if that isn't so, or if they need an accessible kiosk and this isn't one.
- A visitor is referred only to a kiosk that isn't silent or closed, can do the whole task, and is accessible if they need that. They're sent to the desk only if there's no such kiosk.
- While routine maintenance has an accessible kiosk closed in an open lobby, another accessible kiosk is in service and offers at least one task.

**Only tested:** loading the right lobby's rows for those proofs, telling whether it's open, and the titles, directions and methods that a menu prints. So are the choice among kiosks that could all do a task, the ranking of repairs and the refusal of bookings. Menus, repairs and bookings are compared with plain models. Other tests cover each role on each route, races, crashes, disk faults, and the largest lobby that the limits allow.

**Checked at every save:** only a kiosk reports its own condition, only managers describe the office, only staff close a kiosk, and every kiosk has a lobby.
