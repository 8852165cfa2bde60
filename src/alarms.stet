// Mails everyone on a trip when a deadline passes. The board doesn't depend on this, since it goes
// by the clock each time that it's read.
import server/jobs
import server/saved_state { Tx }
import ./access
import ./escalation
import ./letters { News }
import ./state { database, State }
import ./trip_mail

// Runs until the server stops.
pub fn ring_when_due() {
  jobs.when_due(database, db => db.alarm_rows().times(it => it.due), escalate_and_ring)
}

// This order lets `catch_up` see which misses are new.
fn escalate_and_ring(edit db: State, edit tx: Tx, key: (Text, Text)) {
  escalation.catch_up(edit db, edit tx, access.for_job(db, key.0))
  ring(edit db, edit tx, key)
}

pub fn ring(edit db: State, edit tx: Tx, key: (Text, Text)) {
  claim if db.alarm_rows().row(key) is some(deadline) { deadline > old tx.now }

  if is_due(db, key, tx.now) { set(edit db, edit tx, key, none) }
}

pub fn is_due(db: State, key: (Text, Text), now: Moment) -> Bool {
  db.alarm_rows().get(key) is some(deadline) and deadline <= now
}

// Sets a check-in's alarm, or removes it. The job may be running late, as after a restart, so an
// alarm that's due is mailed before it goes.
pub fn set(edit db: State, edit tx: Tx, key: (Text, Text), deadline: Moment?) {
  claim db.alarm_rows().row(key) == deadline
    and db.alarm_rows().differs_only_at(old db.alarm_rows(), key)
  claim if (old db).alarm_rows().row(key) is some(was) and was <= old tx.now {
    trip_mail.has_told_friends(old db, :missed, key.0)
      and trip_mail.has_told_traveler(old db, :overdue, key.0)
  } else {
    trip_mail.queue never called
  }

  if is_due(db, key, tx.now) { raise(db, edit tx, :missed, key.0) }
  db.save_alarm(key, deadline)
}

// `news` is what her friends are told.
pub fn raise(db: State, edit tx: Tx, news: News, trip_id: Str) {
  claim trip_mail.has_told_friends(db, news, trip_id)
    and trip_mail.has_told_traveler(db, :overdue, trip_id)

  trip_mail.alarm_friends(db, edit tx, news, trip_id)
  trip_mail.tell_traveler(db, edit tx, :overdue, trip_id)
}

// For an open check-in that she has just ticked off. Its alarm may have rung though it doesn't
// count as missed, if the clock has been set back since.
pub fn call_off(edit db: State, edit tx: Tx, key: (Text, Text), was_missed: Bool) {
  is_late = was_missed or not db.alarm_rows().has(key)
  set(edit db, edit tx, key, none)
  if is_late { trip_mail.tell_friends(db, edit tx, :checked_in_late, key.0) }
}
