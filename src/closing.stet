// Which kiosks stop taking visitors ahead of their maintenance, so that those there can finish.
import ./cover { Verdicts, are_right }
import ./kiosk { Kiosk }
import ./task { Catalog }

const time_to_finish = 10m

// Returns their ids. `is_up` says which would otherwise be in service. An open lobby keeps any
// accessible kiosk that the rest don't cover, so they close in turn, each judged by those left.
pub fn choose(
  kiosks: [Kiosk],
  is_up: [Bool],
  is_standby: [Bool],
  tasks: Catalog,
  now: Moment,
  is_open: Bool,
  edit verdicts: Verdicts,
) -> Set<Text> {
  proved require are_right(verdicts, tasks)

  var closing = Set<Text>()
  for at in due_in_order(kiosks, now) {
    if not is_up[at] { continue }
    kiosk = kiosks[at]
    if is_open and kiosk.setup.accessible {
      others = staying(kiosk, kiosks, is_up, is_standby, closing)
      if not cover.is_enough(others, kiosk, kiosks, tasks, edit verdicts) { continue }
    }

    closing.add(kiosk.id)
  }

  closing
}

// The positions of the kiosks whose maintenance is about to start, soonest first. In a tie, the one
// that referrals prefer comes last.
fn due_in_order(kiosks: [Kiosk], now: Moment) -> List<Size> {
  var due = List<(Moment, Size)>()
  for at, kiosk in kiosks {
    if imminent_start(kiosk, now) is some(starts) { due.push((starts, at)) }
  }

  due.sort_by(((starts, at)) => (starts, -at))
  due.map(((_, at)) => at)
}

fn imminent_start(kiosk: Kiosk, now: Moment) -> Moment? {
  kiosk.windows
    .map(window => window.starts)
    .filter(starts => now < starts and starts - now <= time_to_finish)
    .min()
}

// The positions of the other standbys that are still taking visitors.
fn staying(
  kiosk: Kiosk,
  kiosks: [Kiosk],
  is_up: [Bool],
  is_standby: [Bool],
  closing: Set<Text>,
) -> List<Size> {
  var found = List<Size>()
  for at, other in kiosks {
    if is_up[at] and is_standby[at] and other.id != kiosk.id and not closing.has(other.id) {
      found.push(at)
    }
  }

  found
}
