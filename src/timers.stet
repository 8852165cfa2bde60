// Each unticked check-in has a timer, which alerts everyone on the trip when its deadline passes.
// The board doesn't depend on this, since it goes by the clock each time that it's read.
import server/jobs
import server/saved_state { Tx }
import ./access
import ./escalation
import ./state { database, State }
import ./trip_mail

// Runs until the server stops.
pub fn ring_when_due() {
  jobs.when_due(database, db => db.timer_rows().times(it => it.due), escalate_and_ring)
}

// This order lets `catch_up` see which misses are new.
fn escalate_and_ring(edit db: State, edit tx: Tx, key: (Text, Text)) {
  escalation.catch_up(edit db, edit tx, access.for_job(db, key.0))
  ring(edit db, edit tx, key)
}

pub fn ring(edit db: State, edit tx: Tx, key: (Text, Text)) {
  claim if db.timer_rows().row(key) is some(deadline) { deadline > old tx.now }

  if is_due(db, key, tx.now) { set(edit db, edit tx, key, none) }
}

pub fn is_due(db: State, key: (Text, Text), now: Moment) -> Bool {
  db.timer_rows().get(key) is some(deadline) and deadline <= now
}

// Sets a check-in's timer, or removes it. The job may be running late, as after a restart, so a
// timer that's due is mailed before it goes.
pub fn set(edit db: State, edit tx: Tx, key: (Text, Text), deadline: Moment?) {
  claim db.timer_rows().row(key) == deadline
    and db.timer_rows().differs_only_at(old db.timer_rows(), key)
  claim if (old db).timer_rows().row(key) is some(was) and was <= old tx.now {
    trip_mail.has_told_friends(old db, :missed, key.0)
      and trip_mail.has_told_traveler(old db, :overdue, key.0)
  } else {
    trip_mail.queue never called
  }

  if is_due(db, key, tx.now) { trip_mail.alert_everyone(db, edit tx, :missed, key.0) }
  db.save_timer(key, deadline)
}

// For an open check-in that she has just ticked off. Its timer may have rung though it doesn't
// count as missed, if the clock has been set back since.
pub fn clear_for_tick(edit db: State, edit tx: Tx, key: (Text, Text), was_missed: Bool) {
  is_late = was_missed or not db.timer_rows().has(key)
  set(edit db, edit tx, key, none)
  if is_late {
    trip_mail.send_all_clear(db, edit tx, :checked_in_late, key.0)
  }
}
