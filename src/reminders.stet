// When an unanswered alarm is mailed again, and to whom. Times are from the start of the count.

const to_watchers_after = 15m
const to_everyone_after = 30m
const interval = 1h
pub const stop_after = 72h

pub type Audience = nobody | watchers | everyone

// How many times everyone is to have been reminded by then.
spec fn rounds(elapsed: Duration) -> Int {
  if elapsed < 30m { 0 } else { 1 + (elapsed - 30m) / 1h }
}

// Whether a reminder may go then, however late it is.
pub fn are_running(elapsed: Duration) -> Bool { to_watchers_after <= elapsed < stop_after }

// All the reminders that have fallen due since `done` go as one.
pub fn owed(done: Duration, elapsed: Duration) -> Audience {
  claim (result is :everyone) == (elapsed < 72h and rounds(elapsed) > rounds(done))
  claim (result is :watchers) == (done < 15m <= elapsed < 30m)

  // A whole hour never passes without one.
  claim if 0s <= done and done + 1h <= elapsed < 72h { result is :everyone }

  if not are_running(elapsed) { return :nobody }
  if next_to_everyone(done) <= elapsed {
    :everyone
  } else if done < to_watchers_after {
    :watchers
  } else {
    :nobody
  }
}

pub fn next(elapsed: Duration) -> Duration? {
  claim (result is none) == (elapsed >= 71h + 30m)
  claim if result is some(due) { elapsed < due <= max(elapsed, 0s) + 1h }

  // Nothing is owed any sooner.
  claim every later: Duration {
    if not (result is some(due) and due <= later) { owed(elapsed, later) is :nobody }
  }

  due = if elapsed < to_watchers_after { to_watchers_after } else { next_to_everyone(elapsed) }
  if due < stop_after { due } else { none }
}

fn next_to_everyone(elapsed: Duration) -> Duration {
  if elapsed < to_everyone_after { return to_everyone_after }
  to_everyone_after + (elapsed - to_everyone_after).round_down(interval) + interval
}

expect [0s, 15m, 30m, 90m - 1ms, 71h].filter_map(next) == [15m, 30m, 90m, 90m, 71h + 30m]
expect owed(0s, 29m) is :watchers and owed(0s, 71h) is :everyone
expect owed(30m, 89m) is :nobody and owed(0s, 72h) is :nobody
