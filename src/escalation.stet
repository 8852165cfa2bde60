// A trip's alarm as a whole, from the first miss until no check-in is raising it.
//
// Its saved row is only true as of some moment, and time is added to that with the hours and the
// misses as they now stand. So a change to either calls `catch_up` first, and `settle` afterward.
import server/saved_state { Tx }
import ../share/coverage
import ./access { Viewer }
import ./rows { Answer, Charge, Escalation }
import ./state { State }
import ./status { status_of }
import ./trip_mail

const charge_length = 1h

// A check-in that's raising the alarm.
data Miss { id: Text, deadline: Moment }

fn list_misses(db: State, viewer: Viewer, now: Moment) -> List<Miss> {
  var misses = List<Miss>()
  for (id, check_in) in viewer.check_ins(db) {
    if status_of(check_in, viewer.latest_follow_up(db, id), now) is :missed {
      misses.push(Miss { id, deadline: check_in.deadline })
    }
  }

  misses
}

// Who is on it. This is none unless the trip is in alarm.
pub fn answer(db: State, viewer: Viewer, now: Moment) -> Answer? {
  latest_miss = try list_misses(db, viewer, now).map(miss => miss.deadline).max()
  answer_after(db, viewer, latest_miss, now)
}

pub fn answer_after(db: State, viewer: Viewer, latest_miss: Moment, now: Moment) -> Answer {
  saved = viewer.escalation(db) else return :nobody(latest_miss)
  since = match saved.answer {
    :nobody(earlier) => min(earlier, now)  // It's only ahead if the clock has been set back.
    :friend(charge) => {
      end = charge_end(db, viewer, charge, min(saved.as_of, now))
      if now < end { return :friend(charge) }
      end
    }
  }

  :nobody(max(since, latest_miss))
}

// `held_at` is a moment at which the friend had it.
pub fn charge_end(db: State, viewer: Viewer, charge: Charge, held_at: Moment) -> Moment {
  hours = viewer.hours_of(db, charge.friend_id)
  min(charge.renewed_at + charge_length, coverage.watched_until(held_at, hours))
}

pub fn catch_up(edit db: State, edit tx: Tx, viewer: Viewer) { settle(edit db, viewer, tx.now) }

pub fn settle(edit db: State, viewer: Viewer, now: Moment) {
  match answer(db, viewer, now) {
    some(current) => save(edit db, viewer, current, now)
    none => db.save_escalation(viewer.trip_id, none)
  }
}

pub fn save(edit db: State, viewer: Viewer, current: Answer, now: Moment) {
  db.save_escalation(viewer.trip_id, Escalation { answer: current, as_of: now })
}

// For a check-in that has just stopped raising the alarm without a tick. `news` says why.
pub fn stand_down(edit db: State, edit tx: Tx, viewer: Viewer, news: trip_mail.News) {
  settle(edit db, viewer, tx.now)
  if list_misses(db, viewer, tx.now).is_empty() {
    trip_mail.tell_friends(db, edit tx, news, viewer.trip_id)
  }
}
