# Notes

## Open questions
- **What makes a kiosk accessible?** The spec doesn't say. Here a manager marks it so, and it counts as accessible for visitors only while its audio works.
- **What happens to routine maintenance when the kiosk that covered for it fails?** Here it's suspended, and the kiosk goes back into service until there's cover again. A technician who can't allow that marks the kiosk out of order, which isn't routine and is never refused.
- **When is a kiosk silent?** Here, after two minutes without a report.
- **Is a task "unavailable" at a kiosk or in a lobby?** Here repairs are ranked first by what no kiosk in the lobby offers.

## What must always hold
1. A kiosk offers me a task only if every step has a working method in my language.
2. I'm never sent to a kiosk that is silent, closed or can't do my task, or to one that isn't accessible if I need that.
3. I'm never left with nowhere to go: each task is offered here, or at another kiosk, or else at the desk.
4. Routine maintenance never closes my lobby's last accessible kiosk during opening hours.
5. The repair at the top of my list brings back the most tasks that are unavailable now.
6. Only a kiosk reports its own condition, only managers describe tasks, lobbies and kiosks, and only staff close a kiosk.
