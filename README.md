# Lobby kiosk working menus

A visitor to a county benefits office can lose an hour at a kiosk whose scanner fails on the last step. This HTTP service builds each kiosk's menu from the parts that still work, so that nobody begins a task that the kiosk can't finish. For every other task, it gives directions to another kiosk or to the desk.

Managers describe the tasks, lobbies and kiosks, and each kiosk reports on its own parts. Technicians book maintenance, and take jobs from one work list for the county, which puts first the job that would bring back the most.

## Running it

    stet build
    ADMIN_NAME=root ADMIN_PASSWORD='a long password' tmp/main

The server listens on `HOST` (127.0.0.1) and `PORT` (8080), and keeps its data in `DATA` (data/). Its first start adds that admin.

### A first menu

In another terminal, log in, and describe a lobby, one task and two kiosks. The task needs a scanner. Its receipt is printed, or else is shown on the screen, but only in English.

```sh
field() { sed "s/.*\"$1\":\"\([^\"]*\)\".*/\1/"; }
call() { token=$1 method=$2 route=$3; shift 3; curl -s -w '\n' -X "$method" "127.0.0.1:8080$route" -H "Authorization: Bearer $token" "$@"; }
admin=$(curl -s 127.0.0.1:8080/login --json '{"name": "root", "password": "a long password"}' | field token)

call $admin PUT /lobbies/main --json '{"name": "Main lobby", "time_zone": "America/Chicago",
  "hours": [{"day": "monday", "opens": "08:00", "closes": "17:00"}],
  "desk": {"name": "Help desk", "directions": {"en": "Window 1", "es": "Ventanilla 1"}}}'
call $admin PUT /tasks/upload --json '{"title": {"en": "Upload documents", "es": "Subir documentos"}, "steps": [
  {"name": "Scan", "methods": [{"name": "scanner", "needs": ["scanner"]}]},
  {"name": "Receipt", "methods": [{"name": "paper", "needs": ["printer"]},
                                  {"name": "on-screen", "needs": [], "languages": ["en"]}]}]}'
call $admin PUT /kiosks/k1 --json '{"lobby": "main", "name": "Kiosk 1", "accessible": true,
  "directions": {"en": "Left of the door", "es": "A la izquierda de la puerta"}}'
call $admin PUT /kiosks/k2 --json '{"lobby": "main", "name": "Kiosk 2", "accessible": true,
  "directions": {"en": "By the stairs", "es": "Junto a la escalera"}}'
k1=$(call $admin POST /kiosks/k1/key | field key)
k2=$(call $admin POST /kiosks/k2/key | field key)
```

Now k1 reports a broken scanner and k2 a broken printer, and each asks for its English menu. Run these together, since a kiosk is `silent`, and offers nothing, once its report is over two minutes old.

```sh
call $k1 PUT /kiosk/report --json '{"sequence": 1, "parts": {"scanner": "broken", "printer": "working",
  "audio": "working", "languages": {"en": "working", "es": "working"}}}'
call $k2 PUT /kiosk/report --json '{"sequence": 1, "parts": {"scanner": "working", "printer": "broken",
  "audio": "working", "languages": {"en": "working", "es": "working"}}}'
call $k1 GET '/kiosk/menu?language=en'
call $k2 GET '/kiosk/menu?language=en'
call $admin GET '/jobs?limit=1'
```

Kiosk 1 sends its visitor to Kiosk 2. The replies have line breaks and spaces added here.

```json
{"status": "in_service", "tasks": [], "elsewhere": [
  {"id": "upload", "title": {"language": "en", "text": "Upload documents"},
   "go_to": {"type": "kiosk", "id": "k2", "name": "Kiosk 2",
             "directions": {"language": "en", "text": "By the stairs"}}}]}
```

Kiosk 2 offers the task, with its receipt on the screen.

```json
{"status": "in_service", "tasks": [
  {"id": "upload", "title": {"language": "en", "text": "Upload documents"}, "steps": [
    {"name": "Scan", "method": "scanner", "substitute": false},
    {"name": "Receipt", "method": "on-screen", "substitute": true}]}], "elsewhere": []}
```

Neither can do it in Spanish, so those visitors are sent to the desk. The work list says which job would change that.

```json
{"total": 2, "jobs": [
  {"lobby": "main", "kiosk": "k1", "fix": ["scanner"],
   "score": {"tasks": 1, "services": 1, "accessible_services": 1, "kiosk_services": 2},
   "restores": {"upload": ["es"]}}], "assigned": []}
```

## What the words mean

- A **service** is one task in one language.
- A **fault** is a broken part, being out of order, or being silent while not in maintenance.
- A **repair** puts right some of one kiosk's faults, so a kiosk may have several. A **job** is one visit to one kiosk, to put right all of them.
- The **score** of a repair or a job counts what it would bring back. Its `services` are those that no kiosk in the lobby offers now, and its `tasks` are the tasks that those belong to. Its `accessible_services` are those that the lobby lacks for visitors who need an accessible kiosk. Its `kiosk_services` are those that this kiosk lacks, even if another has them.
- A kiosk is **accessible** if a manager marks it so. It takes visitors who need that only while its audio works.
- An accessible kiosk has **cover** if the lobby's other accessible kiosks, between them, offer those visitors every service that it could. In opening hours, its maintenance needs cover from kiosks that aren't booked themselves. Without that, a new booking is refused, and one that has begun is **suspended**.
- A kiosk is **due** while one of its bookings is under way, even if suspended, or starts within ten minutes. That isn't a status.

[NOTES.md](NOTES.md) has the rules that must always hold, and the finer ones.

## The API

Send a login's token, or a kiosk's key, as a bearer token. An admin may do all that a manager may, and a manager all that a technician may. A failure is `{"error": CODE, "message": TEXT}`, and a 400 may also name a `field`.

| Who | Request | What it does |
|-|-|-|
| Kiosk | `PUT /kiosk/report` | Reports each part as `working`, `broken` or `absent`. Send one every 30 seconds, and when a part changes, each with a higher `sequence`, such as the time in milliseconds |
| Kiosk | `GET /kiosk/menu?language=es` | Its `status`, the `tasks` that it offers, with a method for each step, and where to go for those that are `elsewhere`. Add `&accessible=true` for a visitor who needs an accessible kiosk. Here and at `/kiosks/:id/menu`, any other query name gets a 400 whose message names it |
| Technician | `GET /jobs?limit=50` | The county's best unassigned `jobs`, their `total`, and all that are `assigned`. Any other query name gets a 400 whose message names it |
| Technician | `PUT /kiosks/:id/assignment` | Takes the kiosk's job `until` a time in RFC 3339, at most 8 hours away (201), or changes the time of your own (200). It can fail with 400 `bad_until`, or 409 `already_assigned` (with `by` and `until`), `nothing_to_fix`, or `too_many_jobs` if you hold 10 |
| Technician | `DELETE /kiosks/:id/assignment` | Releases your own job. A manager may release anyone's |
| Technician | `GET /lobbies/:id/repairs?limit=50` | Repairs, best first, each with what to `fix`, its `score`, and what it `restores` |
| Technician | `GET /lobbies/:id/kiosks` | Each kiosk's status (`in_service`, `closing`, `silent`, `out_of_order` or `maintenance`), report and bookings |
| Technician | `POST /kiosks/:id/maintenance` | Books routine maintenance until `ends`, from `starts` or from now, in RFC 3339. While the lobby is open, other accessible kiosks have to cover every task that an accessible one does, in every language. A 409 `last_accessible_kiosk` gives the first time `at` which they wouldn't |
| Technician | `DELETE /kiosks/:id/maintenance/:window` | Cancels it, or ends it early |
| Technician | `PUT`, `DELETE /kiosks/:id/out-of-order` | Closes a kiosk at once, with a `reason`, or reopens it |
| Technician | `GET /tasks`, `/tasks/:id`, `/lobbies`, `/lobbies/:id`, `/kiosks/:id`, `/kiosks/:id/report`, `/kiosks/:id/menu?language=es` | Shows what's saved, and what a kiosk shows |
| Manager | `PUT`, `DELETE /tasks/:id`, `/lobbies/:id`, `/kiosks/:id` | Describes or removes one. A step's first method is preferred, and the rest are its substitutes, best first |
| Manager | `POST /kiosks/:id/key` | Makes the kiosk's `key`, which is shown once, and ends its old one |
| Admin | `GET`, `POST /staff`, `DELETE /staff/:id` | Lists, adds and removes staff, who have a `name`, a `password` and a `role` of `technician` or `manager` |
| Staff | `POST /login`, `/logout`, `/password` | The last takes `password` and `new_password` |
| Anyone | `GET /healthz` | Says whether the server is ready |

### For managers

**A lobby's `time_zone` must be `UTC`, or a known name that has a `/` and doesn't begin with `Etc/`,** such as `America/New_York`. Any other gets a 400 that names `time_zone`. That includes `EST`, which has no summer time.

**A task's steps must fit its title.** If a method lists a language that the title lacks, the 400 names it, as in `title.sp`. If no one language of the title has a method in every step, the 400 names `steps`. A title may still have languages that the steps don't serve, so that referrals are translated.

A refused lobby or task saves nothing. One that was saved before these rules loads and works as it did, and has to meet them when it's next put. So to check an old one, put it again unchanged.

### For technicians

**Switch a kiosk off, or mark it out of order, before you open it.** If its cover fails, its maintenance is `suspended` without warning, and it takes visitors again if it's reporting.

**Book at least ten minutes ahead if you can.** For the ten minutes before a booking starts, its kiosk is `closing`: it offers nothing and nobody is sent to it, so visitors have time to finish. But an open lobby keeps an accessible kiosk `in_service` if the others don't cover it, as when the only one is booked from closing time.

**Always check that a kiosk is free before you switch it off,** whatever status you last saw. Visitors can still walk up to a due kiosk that's `in_service`, and they're sent to one if only due kiosks offer them the task.

**Being due only breaks ties between repairs.** In the work list and in a lobby's repairs, when `tasks`, `services` and `accessible_services` tie, a kiosk that isn't due comes first. A due kiosk that scores higher still leads, though mending it may help nobody until its maintenance is over.

Each row of the work list is scored for what's left to bring back to its lobby after the assigned jobs and the rows above it, so a lobby's second broken scanner ranks low. This round goes on from the example above:

```sh
call $admin POST /staff --json '{"name": "tech1", "password": "another password", "role": "technician"}'
tech=$(curl -s 127.0.0.1:8080/login --json '{"name": "tech1", "password": "another password"}' | field token)

call $tech GET /jobs                        # k1 is first, with its scanner to fix
call $tech PUT /kiosks/k1/assignment --json "{\"until\": \"$(date -u -d '+1 hour' +%FT%TZ)\"}"
call $tech GET /jobs                        # colleagues now see k1 under `assigned`, by tech1
call $tech PUT /kiosks/k1/out-of-order --json '{"reason": "Replacing the scanner"}'
call $k1 PUT /kiosk/report --json '{"sequence": 2, "parts": {"scanner": "working", "printer": "working",
  "audio": "working", "languages": {"en": "working", "es": "working"}}}'
call $tech DELETE /kiosks/k1/out-of-order   # nothing is left to fix, so the assignment ends
call $tech GET /jobs                        # k1 is in neither list
```

An assignment ends by itself when a report or a reopening leaves nothing to fix, at its `until`, when its kiosk is removed or moved to another lobby, or when its holder is removed. It survives restarts, a new key, further faults and maintenance.

**The list takes up to about 4 seconds in the largest county:** 500 lobbies of 50 faulty kiosks, and 200 of the largest tasks in 30 languages. With 100 lobbies of 10 kiosks, and 50 tasks in 10 languages, it takes about 100 ms. test/county.stet measured both, on a machine with 4 cores. Other requests are served meanwhile, but see Limits for many lists at once.

### For kiosk makers

**When the menu's `status` is `closing`, let a visitor who has already begun a task finish it.** Maintenance starts within ten minutes, so the menu offers no new tasks, and gives directions for every one. Keep reporting meanwhile.

A report whose `sequence` isn't higher than the saved one gets 409 `stale_report`, however long the kiosk has been silent. The reply gives the saved `sequence`, so a kiosk whose count was reset can go on from there at once. Answer the refusal with a fresh reading of the parts, under a higher number. **Never renumber the refused report,** since it may be older than a fault that's been reported. A new key clears the count.

### For whoever runs the server

**Back up the data before an upgrade,** since an older version may refuse it afterward.

The admin is added the first time that its name is given, and a different `ADMIN_PASSWORD` later doesn't change its password.

**To replace an admin,** restart the server with a new `ADMIN_PASSWORD`, and an `ADMIN_NAME` that no admin has ever had and no member of staff has now. That start removes every earlier admin and ends their tokens and assignments. Other staff, kiosk keys and all other data stay. A start that adds no admin, as when the name is taken or the password is too short, removes nobody, doesn't use up the name, and still serves. So log in as the new admin and check `GET /staff`. Remove any account there whose password the old admin may know.

To promote a member of staff, remove their account and then start with their name. But a name that an earlier version of this server refused, because a member had it, stays unusable for an admin, so choose another.

**When someone who held kiosk keys leaves,** admin or not, give those kiosks new keys. A key outlives whoever made it, and anyone who kept one can report for its kiosk.

## Limits

- While writes fail, as on a full disk, reports get 507. Kiosks then go `silent` and get `connection` jobs, though `/healthz` still says `ok`.
- Any technician may reopen a kiosk, replace its `reason` or cancel its booking, whoever holds its job.
- A part that's reported `absent` has no repair or job, even if a task is lost with it.
- A booking can take a lobby's last scanner without warning, if its kiosk isn't accessible or its audio is broken.
- Suspended maintenance resumes as soon as there's cover, with no `closing` first.
- Steps and methods have names in one language only.
- In the largest county, many work lists at once can get a 504 as well as a 429.

## How it's checked

The rules for menus and maintenance, the order of repairs and jobs, and the rules on what may be saved are mostly proved. Most of the scores, signing in, and what the routes do around those rules are only tested. The lists below say exactly which.

| To run | Use | On 4 cores it takes |
|-|-|-|
| One file's tests | `stet test src/floor.tests` | Seconds, except for src/main.tests |
| The tests with a word in their titles | `stet test --only closing` | Seconds |
| Every test, with a few inputs and faults each | `stet test` | About a minute |
| All that a change has to pass | `stet prove --thorough`, then `stet test --thorough --scripts` | About 12 minutes, mostly in the request search in src/main.tests, whose comment says why |

### What is proved

These hold for whatever is saved. src/promises.stet defines the terms.

Menus
- A menu lists each task once. It offers a task just when the kiosk is in service, is accessible if the visitor needs that, and has a working method for every step in their language. Each step shows the first of its methods that works.
- For any other task, it gives the id, name and directions of one other kiosk in the same lobby that would offer it. It prefers one that isn't due, then the fewest substitutes, and then the lowest id. If there's none, it gives the lobby's own desk.
- Nobody is sent to a kiosk that's due if one that isn't offers them the task.
- Titles and directions are in the visitor's language if they come in it, and otherwise in the first one listed.
- At any one moment, a kiosk's menus and its lobby's list of kiosks give it the same status.
- A lobby is judged by all of its own kiosks and no others, each with its own report, outage and bookings. It counts as open just when the clock in its time zone is within one of its openings.

Maintenance
- However an open lobby's kiosks are booked, a visitor who needs an accessible kiosk is offered, at some kiosk there, every task in their language that they would be if none were booked. That includes the ten minutes before a booking.
- A kiosk is `closing` just when it would otherwise be in service and one of its bookings starts within ten minutes. In an open lobby, an accessible one also has to be covered by the kiosks that stay in service.
- A closing kiosk offers nothing, and nobody is sent to it.
- Maintenance is suspended just when the kiosk is accessible, the lobby is open, and it has no cover. This is proved of the kiosk's status and menus. The `suspended` flag on its booking is only tested.
- The check on a new booking finds any whole minute of opening hours in which it would leave an accessible kiosk without cover, going by the kiosks as they are now. At the time that `last_accessible_kiosk` gives, the lobby really would be open without cover.

Repairs
- Repairs are sorted by their scores and by whether their kiosks are due, in the order that NOTES.md gives. That a full tie goes to the lowest id is only tested. Of the four scores, only `tasks` is proved right: it's how many tasks the `fix` would bring back to the lobby, in at least one language, once any maintenance on that kiosk is over.
- Every broken part has a repair in the list, unless the list is full of others that bring back at least as many tasks.
- A repair names only what's wrong with its kiosk: a broken part, being out of order, or being silent while it isn't in maintenance.

Jobs
- The work list's `restores` never promise a lobby the same service twice, or one that an assigned job would bring back. Each service in them is one that the lobby lacks, and that the row's job would bring back.
- Each row is for a kiosk in its `lobby` that nobody holds, and its `fix` names all that's wrong there and nothing else. That every such kiosk gets one row, up to the `limit`, is only tested.
- Rows are sorted as repairs are, so none shows a higher `tasks` than one above it, and a due kiosk loses a tie. That the numbers are right is only tested, and so is which of two kiosks is credited with a service.
- A job can be taken only for oneself, and not while someone else holds it. Who may release one is only tested.
- Moving a kiosk to another lobby, or removing it, ends its assignment.
- The check that follows a report or a reopening ends the kiosk's assignment just when there's nothing to fix.

Saved data
- A saved report is replaced only by one whose sequence is higher.
- No lobby is added or changed unless its zone is `UTC`, or has a `/` and doesn't begin with `Etc/`. That every such zone is accepted is only tested.
- No task is added or changed unless its title has every language that its methods list, and a kiosk in service with every part and pack working would offer it in at least one language. That every such task is accepted is only tested.
- Every kiosk has a lobby. Removing a kiosk removes its report, outage and bookings.

**Where the proofs stop.** They cover the functions that work out the answers, and the rules on what may be saved. They don't cover reading the request, signing in, reading the clock or writing the reply. Nor do they show that a route calls the right function, with the right lobby and hours, and acts on its answer, as by refusing a booking. They trust the store and the time zone database, and cover opening hours from 1970 until the last days of 9999. They say nothing of a request that panics or runs out of time.

### What is only tested

Besides what's named above, these are tested and not proved:
- What the routes do around those functions, and what they save. The whole server is compared with a plain model as kiosks in two lobbies move, fail, fall silent and are booked.
- A repair's other three scores and what it `restores`, which groups of parts are listed, that a kiosk which only needs reconnecting or reopening is listed, and the list's `total`. These are compared with a plain model too.
- Which kiosks are `closing` when the lobby can spare only some of those that are about to have maintenance.
- That whatever mending a kiosk could bring back is in some repair, also for visitors who need an accessible kiosk.
- The work list's four scores, that `restores` misses nothing, that each row is the best of those that remain, and its `total` and `assigned`. These are compared with a plain model, in small counties and through the whole server.
- That taking a job changes no menu, booking or repair, and the replies to taking and releasing one, with their limits of 8 hours and 10 jobs.
- That an assignment ends at its `until` and stays ended, and that it ends with its holder's account, even in a race or a crash.
- That a kiosk's key stops working when it's replaced, or when the kiosk is removed.
- The reply to a stale report, and that a kiosk's count is cleared only along with its key.
- That a start which adds an admin shuts out all earlier ones, and that no start, even one that crashes, takes away the only admin without adding another.
- That a start which adds no admin doesn't change whom a later one adds.
- That lobbies and tasks which would now be refused still load and work, and the replies that refuse them.
- That a menu or the work list refuses a query name that it doesn't know.
- That keys and passwords aren't shown again, saved or logged.
- Each role on each route, races, crashes, disk faults, and the largest lobby and county that the limits allow.

Some rules aren't proved, but are checked at every save: only a kiosk reports its own condition, only managers describe the office, only staff close a kiosk or take a job, and the numbers of tasks, lobbies, kiosks and bookings stay within their limits.
