// Warns the traveler that a gap has grown, at most once in ten minutes for each trip.
import server/jobs
import server/saved_state { Tx }
import ./rows { WarningPause }
import ./state { database, State }
import ./trip_mail

const pause_length = 10m

pub spec fn is_warned_in_time(db: State, trip_id: Str, now: Moment) -> Bool {
  trip_mail.has_told_traveler(db, :unwatched, trip_id)
    or (db.pause_rows().row(trip_id) is some(pause) and pause.is_owed and pause.until <= now + 10m)
}

pub fn warn(edit db: State, edit tx: Tx, trip_id: Str) {
  claim is_warned_in_time(db, trip_id, old tx.now)

  longest = tx.now + pause_length
  if db.pause_rows().get(trip_id) is some(pause) and tx.now < pause.until {
    // The pause only ends after `longest` if the clock has been set back.
    db.save_pause(trip_id, WarningPause { until: min(pause.until, longest), is_owed: true })
    return
  }

  // Warnings that piled up in an outage would all arrive together.
  is_owed = trip_mail.waiting_count(tx, :warnings, trip_id) > 0
  if not is_owed { trip_mail.tell_traveler(db, edit tx, :unwatched, trip_id) }
  db.save_pause(trip_id, WarningPause { until: longest, is_owed })
}

// A warning may have waited for the relay, so its pause starts again once it has gone.
pub fn note_sent(edit db: State, trip_id: Str, now: Moment) {
  if not db.trips.has(trip_id) { return }
  is_owed = db.pause_rows().get(trip_id)?.is_owed == true
  db.save_pause(trip_id, WarningPause { until: now + pause_length, is_owed })
}

// Runs until the server stops.
pub fn end_pauses_when_due() {
  jobs.when_due(database, db => db.pause_rows().times(it => it.ends), end_pause)
}

fn end_pause(edit db: State, edit tx: Tx, trip_id: Text) {
  claim if (old db).pause_rows().row(trip_id)?.is_owed == true {
    is_warned_in_time(db, trip_id, old tx.now)
  }

  if db.pause_rows().get(trip_id)?.is_owed == true {
    warn(edit db, edit tx, trip_id)
  } else {
    db.save_pause(trip_id, none)
  }
}
