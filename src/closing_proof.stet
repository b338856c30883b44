// Why closing kiosks in turn leaves each with cover, and keeps none open that has it.
part of closing

spec fn stands_in(
  at: Int,
  kiosk: Kiosk,
  kiosks: [Kiosk],
  is_up: [Bool],
  closing: Set<Text>,
) -> Bool {
  0 <= at < kiosks.size
    and at < is_up.size
    and is_up[at]
    and kiosks[at].id != kiosk.id
    and not closing.has(kiosks[at].id)
}

// The others that are up and aren't closing cover the kiosk.
pub spec fn is_relieved(
  kiosk: Kiosk,
  kiosks: [Kiosk],
  is_up: [Bool],
  closing: Set<Text>,
  tasks: Catalog,
  now: Moment,
) -> Bool {
  (any at, other in kiosks {
    stands_in(at, kiosk, kiosks, is_up, closing) and serves_accessibly(other, tasks, now)
  })
    and every _, task in tasks {
      every language, _ in task.title {
        if does_accessibly(kiosk, task, language) {
          any at, other in kiosks {
            stands_in(at, kiosk, kiosks, is_up, closing)
              and serves_accessibly(other, tasks, now)
              and does_accessibly(other, task, language)
          }
        }
      }
    }
}

spec fn are_staying(
  others: [Size],
  kiosk: Kiosk,
  kiosks: [Kiosk],
  is_up: [Bool],
  closing: Set<Text>,
  tasks: Catalog,
  now: Moment,
) -> Bool {
  (every at in others { at < kiosks.size }) and every at, other in kiosks {
    others.has(at)
      == (stands_in(at, kiosk, kiosks, is_up, closing) and serves_accessibly(other, tasks, now))
  }
}

proof fn those_staying_decide(
  others: [Size],
  kiosk: Kiosk,
  kiosks: [Kiosk],
  is_up: [Bool],
  closing: Set<Text>,
  tasks: Catalog,
  now: Moment,
) {
  require are_staying(others, kiosk, kiosks, is_up, closing, tasks, now)
  claim cover.are_accessible(others, kiosks)
  claim if cover.cover_it_all(others, kiosk, kiosks, tasks) {
    is_relieved(kiosk, kiosks, is_up, closing, tasks, now)
  }

  claim if is_relieved(kiosk, kiosks, is_up, closing, tasks, now) {
    cover.cover_it_all(others, kiosk, kiosks, tasks)
  }
}

// Whatever the closed kiosk did for another passes to those that cover it.
proof fn cover_passes_on(
  closed: Kiosk,
  kiosk: Kiosk,
  kiosks: [Kiosk],
  is_up: [Bool],
  before: Set<Text>,
  after: Set<Text>,
  tasks: Catalog,
  now: Moment,
) {
  require every id: Text { after.has(id) == (before.has(id) or id == closed.id) }
  require every other in kiosks {
    if other.id == closed.id { identical(other, closed) }
  }

  require if closed.setup.accessible { is_relieved(closed, kiosks, is_up, before, tasks, now) }
  claim if after.has(kiosk.id) and is_relieved(kiosk, kiosks, is_up, before, tasks, now) {
    is_relieved(kiosk, kiosks, is_up, after, tasks, now)
  }

  claim if is_relieved(kiosk, kiosks, is_up, after, tasks, now) {
    is_relieved(kiosk, kiosks, is_up, before, tasks, now)
  }
}
