// Mails everyone on a trip when a deadline passes. The board doesn't depend on this, since it goes
// by the clock each time that it's read.
import server/jobs
import server/saved_state { Tx }
import ./state { database, State }
import ./trip_mail

// Runs until the server stops.
pub fn ring_when_due() {
  jobs.when_due(database, db => db.alarms.times(it => it.due), ring)
}

fn ring(edit db: State, edit tx: Tx, key: (Text, Text)) {
  if db.alarms.get(key) is some(deadline) and deadline <= tx.now {
    db.alarms.remove(key)
    trip_mail.tell_friends(db, edit tx, :missed, key.0)
    trip_mail.tell_traveler(db, edit tx, :overdue, key.0)
  }
}
