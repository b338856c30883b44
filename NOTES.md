# Notes

## Open questions
None.

## What must always hold
1. A kiosk offers me a task only if it's in service, and so not `closing`, and every step has a working method in my language.
2. I'm never sent to a kiosk that is silent, closing or closed, that can't do my task, or that isn't accessible if I need that. Nor am I sent to one that's due, if one that isn't offers me the task.
3. I'm never left with nowhere to go: each task is offered here, or at another kiosk, or else at the desk.
4. Routine maintenance never closes my lobby's last accessible kiosk during opening hours. While the lobby is open, it never takes away a task that I, needing an accessible kiosk, could otherwise do at one in my language.
5. No repair or job in my list brings back more of the tasks that are unavailable now than the one above it.
6. Only a kiosk reports its own condition, only managers describe tasks, lobbies and kiosks, and only staff close a kiosk.
7. An older report never replaces a newer one under the same key, however late it comes.
8. Once I've replaced an admin, they can do nothing. A start that adds no admin removes none, and never changes whom a later start adds.
9. The work list never promises a lobby the same service twice, or one that an assigned job will bring back.
10. A job has one holder at most, who is still on our staff.
11. Taking a job never changes what visitors are offered, or where they're sent.
12. A kiosk's menus and the lobby's list of kiosks agree on its status.
13. Every newly accepted task is offered, in at least one language, by a kiosk in service that has every part and pack working.

## Other rules
Menus
- All lobbies share the tasks. A task comes in the languages of its title, and needs the kiosk's pack for that language. A method comes in all of them unless it lists its own.
- Ids and language tags are lower-case, and match exactly: `es-mx` isn't `es`. Ids are ordered as text, so `k10` is lower than `k2`.
- If the query of a menu or the work list has several unknown names, the 400 names the first. Other routes ignore unknown query names.
- A lobby has one desk, which takes every task. Menus work outside opening hours, and then say that the desk isn't open.
- Opening hours are weekly, on the lobby's own clock, with no holidays. Hours that pass midnight are two entries, the first closing at `24:00`.

Reports
- A report replaces the last one whole, and a language pack that it leaves out is absent.
- A report that's refused changes nothing, so a silent kiosk stays silent, and no assignment ends.
- A kiosk is silent until its first report. A new key discards its report.

Maintenance
- A kiosk can cover if it's accessible, is reporting, isn't out of order, has working audio and can do some task. Substitutes count.
- What a kiosk needs covered is judged by its last report, even if it's silent or out of order. If that's nothing, as when its audio is broken, there must still be one kiosk that can cover.
- A booking is judged by the kiosks as they are when it's made.
- A kiosk that's booked covers for no other's maintenance, even while its own is suspended.
- A booking that starts in the past starts now, and its length counts from then. It ends by itself.
- A kiosk's bookings may overlap, and are listed in the order of their starts. Only one that's under way is shown as `suspended`.
- A kiosk stays out of order until it's reopened. Marking it again meanwhile replaces the `reason`, and keeps the first `since`.

Closing
- A kiosk can be `closing` from exactly ten minutes before a booking starts. Making or cancelling a booking counts at once.
- Any kiosk that stays in service can cover for a closing one, even if its own maintenance is suspended.
- If the lobby can spare only some of the kiosks that are booked soon, the one whose booking starts first closes first, and then the one with the highest id.
- Being closing changes no booking and suspends no maintenance, so a kiosk stays open rather than call another back.

Repairs
- Repairs and jobs are ordered by most `tasks`, most `services`, most `accessible_services`, a kiosk that isn't due, least to fix, most `kiosk_services`, and then the lowest kiosk id. So a language pack that brings back ten tasks in one language outranks a scanner that brings back three in all of them.
- Every broken part is a repair, and so is a group of them that some service needs all of. At an accessible kiosk that includes the audio, since some visitors need it for every service.
- A kiosk that is silent or out of order is judged by its last report, and each of its repairs includes `connection` or `out_of_order`. One in routine maintenance is judged as it will be afterward, and since it may be switched off, it needs no `connection` until then, even if it was silent before.
- Being closing is nothing to fix. What only a closing kiosk could do is unavailable, and its own repairs and job are scored as during its maintenance. If it goes silent before that starts, it needs `connection`.

Jobs
- A job's `fix` has `out_of_order`, `connection`, the devices and then the language packs, in that order. "Least to fix" counts them all.
- A job isn't credited with what its kiosk would offer anyway once its maintenance ends, so another job may still promise that.
- An assigned job brings back what its present `fix` would. After a new key that's nothing, until the kiosk reports.
- `assigned` is a list in the order of the kiosks' ids, and `limit` doesn't cut it.
- A bad `until` gets its 400 even if the kiosk is unknown. The 8 hours count from each request, so a holder can keep extending.
- An assignment whose `fix` is empty still counts toward its holder's 10.
- Reopening a silent kiosk during its maintenance ends its assignment if no part is broken. If it's still silent afterward, that's an unassigned job.

Accounts and limits
- Admins come only from the environment, and can't be removed through the API.
- A lobby can't be removed while it has kiosks.
- At most 200 tasks, 20 steps in a task, 5 methods in a step, 30 languages in a list, 500 bytes in a name or a phrase, 500 lobbies, 50 kiosks and 50 openings in a lobby, 20 bookings to come for a kiosk, 7 days in a booking, and 200 repairs or jobs in a reply.
