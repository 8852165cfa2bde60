// A trip's alarm as a whole, from the first miss until no check-in is raising it.
//
// Its saved row is only true as of some moment, and time is added to that with the hours and the
// misses as they now stand. So a change to either calls `catch_up` first, and `settle` afterward.
import tasks
import server/jobs
import server/rules
import server/saved_state { Tx }
import ../share/coverage { Span }
import ./access { Viewer }
import ./alarms
import ./reminders
import ./rows { Answer, Charge, Escalation }
import ./state { database, State }
import ./status { status_of }
import ./trip_mail

const charge_length = 1h

// A check-in that's raising the alarm.
data Miss { id: Text, deadline: Moment }

fn list_misses(db: State, viewer: Viewer, now: Moment) -> List<Miss> {
  var misses = List<Miss>()
  for (id, check_in) in viewer.check_ins(db) {
    if status_of(check_in, viewer.latest_follow_up(db, id), now) is :missed {
      misses.push(Miss { id, deadline: check_in.deadline })
    }
  }

  misses
}

// Who is on it. This is none unless the trip is in alarm.
pub fn answer(db: State, viewer: Viewer, now: Moment) -> Answer? {
  latest_miss = try list_misses(db, viewer, now).map(miss => miss.deadline).max()
  answer_after(db, viewer, latest_miss, now)
}

pub fn answer_after(db: State, viewer: Viewer, latest_miss: Moment, now: Moment) -> Answer {
  saved = viewer.escalation(db) else return :nobody(latest_miss)
  since = match saved.answer {
    :nobody(earlier) => min(earlier, now)  // It's only ahead if the clock has been set back.
    :friend(charge) => {
      end = charge_end(db, viewer, charge, min(saved.as_of, now))
      if now < end { return :friend(charge) }
      end
    }
  }

  :nobody(max(since, latest_miss))
}

// `held_at` is a moment at which the friend had it.
pub fn charge_end(db: State, viewer: Viewer, charge: Charge, held_at: Moment) -> Moment {
  hours = viewer.hours_of(db, charge.friend_id)
  min(charge.renewed_at + charge_length, coverage.watched_until(held_at, hours))
}

// Runs until the server stops.
pub fn catch_up_when_due() {
  jobs.when_due(database, db => db.escalation_rows().times(it => it.due), catch_up_on)
}

fn catch_up_on(edit db: State, edit tx: Tx, trip_id: Text) {
  if db.trips.has(trip_id) { catch_up(edit db, edit tx, access.for_job(db, trip_id)) }
}

// An alarm that an earlier build rang has no row, so nothing else would wake up for it.
pub fn pick_up_earlier_alarms() {
  at_start = database.state()
  for trip_id in at_start.trips.all().keys() {
    if not tasks.yield_now() { return }
    viewer = access.for_job(at_start, trip_id)
    if viewer.escalation(at_start) is none and answer(at_start, viewer, Clock.now()) is not none {
      database.change(rules.no_caller(), (db, tx) => catch_up_on(edit db, edit tx, trip_id))
    }
  }
}

// Queues the mail that has fallen due and is still true. It may be days late, as after an outage.
pub fn catch_up(edit db: State, edit tx: Tx, viewer: Viewer) {
  (trip_id, now) = (viewer.trip_id, tx.now)
  misses = list_misses(db, viewer, now)
  latest_miss = misses.map(miss => miss.deadline).max() else return close(edit db, viewer, now)
  current = answer_after(db, viewer, latest_miss, now)
  saved = viewer.escalation(db)

  // Most calls end here, without reading everyone's hours.
  if saved is some(row) and row.answer == current and row.as_of <= now and not is_due(row, now) {
    return db.save_escalation(trip_id, Escalation { ..row, as_of: now })
  }

  unmailed = misses.filter(miss => alarms.is_due(db, (trip_id, miss.id), now))

  // An earlier build's alarm may be long forgotten, and then its past isn't mailed.
  recent = misses.filter(miss => unmailed.has(miss) or now - miss.deadline < reminders.stop_after)
  as_of = saved?.as_of else recent.map(miss => miss.deadline).min() else now
  audience = if current is :nobody(since) { reminders.owed(since, as_of, now) } else { :nobody }

  var all_hours = List<Span>()
  for id in viewer.friend_ids(db) {
    hours = viewer.hours_of(db, id)
    if audience is :everyone or (audience is :watchers and coverage.is_watched(now, hours)) {
      trip_mail.remind_friend(db, edit tx, :unanswered, trip_id, id)
    }

    if have_begun(hours, as_of, now) {
      trip_mail.remind_friend(db, edit tx, :watch_begun, trip_id, id)
    }

    all_hours.extend(hours)
  }

  if have_run_out(all_hours, as_of, now) {
    trip_mail.alarm_friends(db, edit tx, :nobody_on_watch, trip_id)
  }

  // A miss that's still to be mailed is about to send her the same words.
  if audience is :everyone and unmailed.is_empty() {
    trip_mail.remind_traveler(db, edit tx, trip_id)
  }

  save(edit db, viewer, current, now)
}

fn is_due(row: Escalation, now: Moment) -> Bool { row.due is some(due) and due <= now }

fn have_begun(hours: [Span], as_of: Moment, now: Moment) -> Bool {
  coverage.is_watched(now, hours) and coverage.watched_until(as_of, hours) < now
}

fn have_run_out(hours: [Span], as_of: Moment, now: Moment) -> Bool {
  not coverage.is_watched(now, hours)
    and coverage.first_watched(as_of, hours) is some(first)
    and first < now
}

pub fn settle(edit db: State, viewer: Viewer, now: Moment) {
  match answer(db, viewer, now) {
    some(current) => save(edit db, viewer, current, now)
    none => close(edit db, viewer, now)
  }
}

// If the clock has been set back, the same miss may come round again, and won't ring twice.
fn close(edit db: State, viewer: Viewer, now: Moment) {
  kept = match viewer.escalation(db) {
    some(row) if now < row.as_of => some(Escalation { ..row, answer: :nobody(row.as_of) })
    else => none
  }

  db.save_escalation(viewer.trip_id, kept)
}

pub fn save(edit db: State, viewer: Viewer, current: Answer, now: Moment) {
  var due = match current {
    :nobody(since) => reminders.next(since, now)
    :friend(charge) => some(charge_end(db, viewer, charge, now))
  }

  for id in viewer.friend_ids(db) {
    for span in viewer.hours_of(db, id) {
      edge = if now < span.start { span.start } else { span.end }
      if now < edge { due = min(edge, due else edge) }
    }
  }

  db.save_escalation(viewer.trip_id, Escalation { answer: current, as_of: now, due })
}

// For a reminder that may have waited for the relay.
pub fn is_still_unanswered(db: State, trip_id: Str, now: Moment) -> Bool {
  answer(db, access.for_job(db, trip_id), now) is some(:nobody(since))
    and reminders.are_running(since, now)
}

// The same, for word that a watch has begun.
pub fn is_still_watching(db: State, trip_id: Str, address: Str, now: Moment) -> Bool {
  viewer = access.for_job(db, trip_id)
  answer(db, viewer, now) is not none and viewer.friend_ids(db).any(id => {
    db.person(id).email == address and coverage.is_watched(now, viewer.hours_of(db, id))
  })
}

// For a check-in that has just stopped raising the alarm without a tick. `news` says why.
pub fn stand_down(edit db: State, edit tx: Tx, viewer: Viewer, news: trip_mail.News) {
  settle(edit db, viewer, tx.now)
  if list_misses(db, viewer, tx.now).is_empty() {
    trip_mail.tell_friends(db, edit tx, news, viewer.trip_id)
  }
}
