# Reviews

## 2027-01-08, at f4c1d94: no bug found

Tried on the built server:
- About 11,000 random changes to 32 kiosks in 8 lobbies, with 49 kills and restarts. After each, the statuses, sample menus, repairs and work list were compared with a model written for this review, as was each booking's acceptance. They agreed, with kiosks that were closing, silent, booked, moved, out of order and assigned.
- The start of the ten minutes, kiosks that take turns, both changes of daylight saving time, and the year 9999.
- Misspelt and repeated JSON fields and query names, odd text, and huge sequence numbers.
- A stranger, a kiosk and each role on 21 routes, repeated requests, races for a booking and for a job, and seven starts with different admins.
- A second server on the same data, and a journal cut short. Both refuse to start.
- The largest county, with four mixes of faults. The work list took at most 3.1 s, with every part of every kiosk broken, and menus and reports were served during other lists. With 980 bookings in a lobby, none took over 10 ms.

### For the owner to decide
Each of these was seen, and none breaks a rule in NOTES.md.

1. **Visitors who don't need an accessible kiosk are sent to one that's about to be switched off.** This adds to the open question in NOTES.md. Kiosk a is the only accessible one, and is booked from closing time, two minutes away. Kiosk b works, and c has a broken scanner. Kiosk c sends an ordinary visitor's upload to a, though b could do it and isn't booked. Should referrals prefer b? Rule 4 would allow that.
2. **Suspended maintenance resumes with no time to finish.** Kiosks a and b are accessible, and a is in maintenance. The scanner of b breaks, so a is `in_service` and b sends uploads to it. When b reports its scanner working, a is in `maintenance` at once, and is never `closing`. Should it get ten minutes too?
3. **A closing kiosk can take visitors again.** Kiosk a is `closing`, five minutes before its booking. The scanner of b, its cover, breaks, and uploads are sent to a. If b recovers, someone who began at a has less than ten minutes, and its technician has already seen `closing`. Should README.md tell technicians always to check that a kiosk is free?
4. **Routine maintenance can take an open lobby's last scanner without warning.** If that kiosk isn't accessible, or its audio is broken, the booking gets a plain 201 and uploads go to the desk. Should the reply say what the lobby will lose?
5. **Steps and methods have names in one language only.** A Spanish menu translates its titles and directions, but gives "Scan" and "on-screen" as the manager typed them. Are kiosks meant to show those names to visitors?

## 2027-01-08, at 3924eb1: one small bug

Tried on the built server, where the last review didn't look:
- Replacing the admin under a name that's taken, freed, refused before, or in another case. A kiosk's key after 150 replacements, and after its maker's new password.
- Data from the first release (5795bdb), after a kill. It was all kept, and that release refuses the upgraded data.
- A data folder reached through a link, low memory, and writes that fail as on a full disk. A folder swapped for a copy while in use: one more change was accepted, and went to the old folder alone, and later ones got 503.
- 58,000 racing requests that remove, move, book, assign and give new keys to four kiosks, and remove their lobbies and tasks. None got a 500. Also repeats with an `Idempotency-Key`.
- Odd spellings of `accessible`, times, opening hours, zones and paths.
- The opening time in 598 zones on six dates, against an older time zone database (2025b, where the server has 2026f). They differ in 13 zones, all in Canada, Cuba, Morocco and Western Sahara. I took those for newer rules, and couldn't check that.
- The largest county, with some 800 reports a second and menus alongside. The work list took up to 3.2 s. When 20 technicians asked for it at once, with the largest tasks, up to 8 got a 504 after 30 s, where README.md names only a 429. With 1,000 kiosks, all 20 had it within a second.

### Bug
**An admin isn't replaced under a free name, if an earlier start tried that name while it was taken.** That's the natural way to promote a member of staff.

1. Start with `ADMIN_NAME=root`. As root, add the manager maria with `POST /staff`.
2. Restart with `ADMIN_NAME=maria` and `ADMIN_PASSWORD='a third password'`. Nobody is added, which is right, since the name is taken.
3. As root, remove maria with `DELETE /staff/:id`, which gets 204.
4. Restart as in step 2.

*The right answer:* maria is the only admin, and root's token and login get 401. README.md asks for a name "that no admin has ever had and no member of staff has now", and says "That start removes every earlier admin". That's what happens if step 2 is left out.

*What it did:* maria's login gets 401, root's token and login still get 200, and `GET /staff` lists root alone. A further start, with another password, does the same, and so does the case of a technician. The log warns that "A member has it or once had it", and an unused name works, so an owner who checks the new login, as README.md advises, will notice.

### For the owner to decide
Each of these was seen, and none breaks a rule in NOTES.md.

1. **While the disk is full, the server looks healthy and blames the kiosks.** With a limit on file size standing in for that, a report of a broken scanner got 507, and its kiosk offered uploads for two more minutes. Then every kiosk was `silent`, with a `connection` job, though all were still reporting. `/healthz` said `ok` throughout. Should it fail while reports can't be saved?
2. **The work list can put first a job that brings nothing back for a week.** Kiosks a and b aren't accessible, both have a broken scanner, and a has just begun a week of maintenance. The list gives a 2 `tasks`, and b, which could take uploads today, 0. Once a is mended, uploads still go to the desk, and only then does b get the 2. Should a kiosk that would serve at once come first?
3. **`EST` is accepted as a time zone, and has no summer time.** A New York lobby that's given it, and opens at 08:00, let its only accessible kiosk be booked from 08:00 to 09:00 on 1 July. With `America/New_York` that gets 409. Should such names be refused?
4. **Any technician can undo another's closure.** One marked a kiosk out of order for "Exposed wiring", and held its job. Another replaced the reason with "Paper jam" and reopened it, and it took visitors again. They could cancel the first one's maintenance too. Should that need the same person or a manager, as releasing a job does?
5. **A task can be lost with nothing in any list.** A method whose `languages` has `sp` for `es` is accepted, and Spanish speakers go to the desk. So do all uploads if the lobby's broken scanners are then reported `absent`, as unplugged ones might be, and that ends their assignments too. Neither has a repair or a job. Should staff see the tasks that no repair would bring back?

## Since those reviews
The bug is fixed. The owner asked for changes for the first review's questions 1 and 3, and for the second's 2, 3 and the misspelt language in 5, and those are made. The other questions call for no change.
