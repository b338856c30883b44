# Reviews

## 2027-01-08, at f4c1d94: no bug found

Tried on the built server:
- About 11,000 random changes to 32 kiosks in 8 lobbies, with 49 kills and restarts. After each, the statuses, sample menus, repairs and work list were compared with a model written for this review, as was each booking's acceptance. They agreed, with kiosks that were closing, silent, booked, moved, out of order and assigned.
- The start of the ten minutes, kiosks that take turns, both changes of daylight saving time, and the year 9999.
- Misspelt and repeated JSON fields and query names, odd text, and huge sequence numbers.
- A stranger, a kiosk and each role on 21 routes, repeated requests, races for a booking and for a job, and seven starts with different admins.
- A second server on the same data, and a journal cut short. Both refuse to start.
- The largest county, with four mixes of faults. The work list took at most 3.1 s, with every part of every kiosk broken, and menus and reports were served during other lists. With 980 bookings in a lobby, none took over 10 ms.

### For the owner to decide
Each of these was seen, and none breaks a rule in NOTES.md.

1. **Visitors who don't need an accessible kiosk are sent to one that's about to be switched off.** This adds to the open question in NOTES.md. Kiosk a is the only accessible one, and is booked from closing time, two minutes away. Kiosk b works, and c has a broken scanner. Kiosk c sends an ordinary visitor's upload to a, though b could do it and isn't booked. Should referrals prefer b? Rule 4 would allow that.
2. **Suspended maintenance resumes with no time to finish.** Kiosks a and b are accessible, and a is in maintenance. The scanner of b breaks, so a is `in_service` and b sends uploads to it. When b reports its scanner working, a is in `maintenance` at once, and is never `closing`. Should it get ten minutes too?
3. **A closing kiosk can take visitors again.** Kiosk a is `closing`, five minutes before its booking. The scanner of b, its cover, breaks, and uploads are sent to a. If b recovers, someone who began at a has less than ten minutes, and its technician has already seen `closing`. Should README.md tell technicians always to check that a kiosk is free?
4. **Routine maintenance can take an open lobby's last scanner without warning.** If that kiosk isn't accessible, or its audio is broken, the booking gets a plain 201 and uploads go to the desk. Should the reply say what the lobby will lose?
5. **Steps and methods have names in one language only.** A Spanish menu translates its titles and directions, but gives "Scan" and "on-screen" as the manager typed them. Are kiosks meant to show those names to visitors?
