// When an unanswered alarm is mailed again, and to whom. The count runs from `since`.

const to_watchers_after = 15m
const to_everyone_after = 30m
const interval = 1h
pub const stop_after = 72h

pub type Audience = nobody | watchers | everyone

// Whether a reminder may go at this moment, however late it is.
pub fn are_running(since: Moment, now: Moment) -> Bool {
  to_watchers_after <= now - since < stop_after
}

// All the reminders that fell due after `as_of` go as one.
pub fn owed(since: Moment, as_of: Moment, now: Moment) -> Audience {
  if not are_running(since, now) { return :nobody }
  (was, elapsed) = (as_of - since, now - since)
  if next_to_everyone(was) <= elapsed {
    :everyone
  } else if was < to_watchers_after {
    :watchers
  } else {
    :nobody
  }
}

pub fn next(since: Moment, now: Moment) -> Moment? {
  elapsed = now - since
  due = if elapsed < to_watchers_after { to_watchers_after } else { next_to_everyone(elapsed) }
  if due < stop_after { since + due } else { none }
}

fn next_to_everyone(elapsed: Duration) -> Duration {
  if elapsed < to_everyone_after { return to_everyone_after }
  to_everyone_after + (elapsed - to_everyone_after).round_down(interval) + interval
}

const noon = Moment.epoch() + 12h

expect next(noon, noon) == noon + 15m and next(noon, noon + 15m) == noon + 30m
expect next(noon, noon + 30m) == noon + 90m and next(noon, noon + 90m - 1ms) == noon + 90m
expect next(noon, noon + 71h) == noon + 71h + 30m and next(noon, noon + 71h + 30m) is none
expect owed(noon, noon, noon + 29m) is :watchers and owed(noon, noon, noon + 71h) is :everyone
expect owed(noon, noon + 30m, noon + 89m) is :nobody and owed(noon, noon, noon + 72h) is :nobody
