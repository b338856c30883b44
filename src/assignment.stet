// A member of staff has taken a kiosk's job.

const longest_assignment = 8h
pub const max_jobs_per_holder = 10

// `holder` is their id. `by` is their name, which no route changes.
pub data Assignment { holder: Text, by: Text, until: Moment }

// These count whole milliseconds, since a change knows its own time no more exactly than that.
pub fn Assignment.is_current(self, now: Moment) -> Bool { now.ms() < @until.ms() }

pub fn may_last_until(until: Moment, now: Moment) -> Bool {
  0 < until.ms() - now.ms() <= longest_assignment.ms()
}
