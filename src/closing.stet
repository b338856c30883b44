// Which kiosks stop taking visitors ahead of their maintenance, so that those there can finish.
part closing_proof

import ./cover { HandoverCache, handover_cache_fits }
import ./kiosk { Kiosk }
import ./promises { does_accessibly, is_booked_soon, serves_accessibly }
import ./task { Catalog }

// Returns their ids. `is_up` says which would otherwise be in service. An open lobby keeps any
// accessible kiosk that the rest don't cover, so they close in turn, each judged by those left.
pub fn choose(
  kiosks: [Kiosk],
  is_up: [Bool],
  is_standby: [Bool],
  tasks: Catalog,
  now: Moment,
  is_open: Bool,
  edit handover_cache: HandoverCache,
) -> Set<Text> {
  proved require handover_cache_fits(handover_cache, tasks) and is_up.size == kiosks.size
  proved require is_standby.size == kiosks.size
    and every at, kiosk in kiosks { is_standby[at] == serves_accessibly(kiosk, tasks, now) }
  proved require every later, kiosk in kiosks {
    every at in 0..later { kiosks[at].id != kiosk.id }
  }

  claim handover_cache_fits(handover_cache, tasks)
  claim every at, kiosk in kiosks {
    result.has(kiosk.id)
      == (is_up[at]
        and is_booked_soon(kiosk, now)
        and if is_open and kiosk.setup.accessible {
          is_relieved(kiosk, kiosks, is_up, result, tasks, now)
        })
  }

  var closing = Set<Text>()
  queue = booked_soon_in_order(kiosks, now)
  for done, at in queue {
    invariant every position, kiosk in kiosks {
      if closing.has(kiosk.id) {
        is_up[position]
          and is_booked_soon(kiosk, now)
          and if is_open and kiosk.setup.accessible {
            is_relieved(kiosk, kiosks, is_up, closing, tasks, now)
          }
      }
    }

    invariant every position, kiosk in kiosks {
      if queue[..done].has(position) and is_up[position] and not closing.has(kiosk.id) {
        is_open
          and kiosk.setup.accessible
          and not is_relieved(kiosk, kiosks, is_up, closing, tasks, now)
      }
    }

    if not is_up[at] { continue }
    kiosk = kiosks[at]
    if is_open and kiosk.setup.accessible {
      others = staying(kiosk, kiosks, is_up, is_standby, closing)
      proof those_staying_decide(others, kiosk, kiosks, is_up, closing, tasks, now)
      if not cover.is_enough(others, kiosk, kiosks, tasks, edit handover_cache) { continue }
    }

    spec before = closing
    closing.add(kiosk.id)
    prove every other in kiosks {
      if is_open {
        was_relieved = is_relieved(other, kiosks, is_up, before, tasks, now)
        if is_relieved(other, kiosks, is_up, closing, tasks, now) {
          was_relieved
        } else {
          not (was_relieved and closing.has(other.id))
        }
      }
    } by {
      if is_open {
        cover_passes_on(kiosk, other, kiosks, is_up, before, closing, tasks, now)
      }
    }
  }

  closing
}

// The positions of the kiosks that are booked soon, soonest first. In a tie, the one that
// referrals prefer comes last.
fn booked_soon_in_order(kiosks: [Kiosk], now: Moment) -> List<Size> {
  claim every at in result { at < kiosks.size }
  claim every at, kiosk in kiosks { result.has(at) == is_booked_soon(kiosk, now) }

  var queue = List<(Moment, Size)>()
  for at, kiosk in kiosks {
    invariant every done in 0..at {
      if is_booked_soon(kiosks[done], now) {
        any entry in queue { entry.1 == done }
      }
    }

    if kiosk.booked_soon_at(now) is some(starts) { queue.push((starts, at)) }
  }

  queue.sort_by(((starts, at)) => (starts, -at))
  queue.map(((_, at)) => at)
}

// The positions of the other standbys that are still taking visitors.
fn staying(
  kiosk: Kiosk,
  kiosks: [Kiosk],
  is_up: [Bool],
  is_standby: [Bool],
  closing: Set<Text>,
) -> List<Size> {
  proved require is_up.size == kiosks.size and is_standby.size == kiosks.size
  claim every at in result { at < kiosks.size }
  claim every at in 0..kiosks.size {
    result.has(at) == (stands_in(at, kiosk, kiosks, is_up, closing) and is_standby[at])
  }

  var found = List<Size>()
  for at, other in kiosks {
    if is_up[at] and is_standby[at] and other.id != kiosk.id and not closing.has(other.id) {
      found.push(at)
    }
  }

  found
}
