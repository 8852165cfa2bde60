// A trip's alarm as a whole, from the first miss until no check-in is raising it.
//
// Its saved row is only true as of some moment, and time is added to that with the hours and the
// misses as they now stand. So a change to either calls `catch_up` first, and `settle` afterward.
// One that may end the alarm without a tick goes through `change_misses`, which does both.
import tasks
import server/jobs
import server/rules
import server/saved_state { Tx }
import ../share/coverage { Span }
import ./access { Viewer }
import ./facts
import ./letters { News }
import ./reminders { Audience }
import ./rows { Answer, Charge, CheckIn, Escalation }
import ./state { database, State }
import ./status { status_of }
import ./timers
import ./trip_mail

const charge_length = 1h

// A check-in that's raising the alarm.
data Miss { id: Text, deadline: Moment }

fn list_misses(db: State, viewer: Viewer, now: Moment) -> List<Miss> {
  viewer.check_ins(db)
    .filter(((id, check_in)) => is_raising(db, viewer, id, check_in, now))
    .map(((id, check_in)) => Miss { id, deadline: check_in.deadline })
}

// This skips the follow-ups of those that can't be the latest, since other changes wait for it.
fn find_latest_miss(db: State, viewer: Viewer, now: Moment) -> Moment? {
  claim (result is not none) == facts.is_in_alarm(db, viewer.trip_id, now)

  proof access.lists_check_ins(db, viewer)
  var check_ins = viewer.check_ins(db)
  check_ins.sort_by(((_, check_in)) => check_in.deadline)
  prove every id: Text {
    if facts.check_in(db, viewer.trip_id, id) is some(saved) { check_ins.has((id, saved)) }
  }

  check_ins.last_where(((id, check_in)) => is_raising(db, viewer, id, check_in, now))?.1.deadline
}

pub fn is_in_alarm(db: State, viewer: Viewer, now: Moment) -> Bool {
  claim result == facts.is_in_alarm(db, viewer.trip_id, now)

  find_latest_miss(db, viewer, now) is not none
}

fn is_raising(db: State, viewer: Viewer, id: Str, check_in: CheckIn, now: Moment) -> Bool {
  claim if facts.check_in(db, viewer.trip_id, id) == check_in {
    result == facts.is_raising(db, viewer.trip_id, id, now)
  }

  status_of(check_in, viewer.latest_follow_up(db, id), now) is :missed
}

spec fn is_right(found: Answer, db: State, trip_id: Str, now: Moment) -> Bool {
  match found {
    :friend(charge) => facts.holds_charge(db, trip_id, charge.friend_id, now)
      and db.escalation_rows().row(trip_id)?.answer == found
    :nobody(_) => every id: Text { not facts.holds_charge(db, trip_id, id, now) }
  }
}

// Who is on it. This is none unless the trip is in alarm.
pub fn answer(db: State, viewer: Viewer, now: Moment) -> Answer? {
  claim (result is none) == not facts.is_in_alarm(db, viewer.trip_id, now)
  claim if result is some(found) { is_right(found, db, viewer.trip_id, now) }

  answer_after(db, viewer, try find_latest_miss(db, viewer, now), now)
}

pub fn answer_after(db: State, viewer: Viewer, latest_miss: Moment, now: Moment) -> Answer {
  claim is_right(result, db, viewer.trip_id, now)

  saved = viewer.escalation(db) else return :nobody(latest_miss)
  since = match saved.answer {
    :nobody(earlier) => min(earlier, now)  // It's only ahead if the clock has been set back.
    :friend(charge) => {
      end = charge_end(db, viewer, charge, min(saved.as_of, now))
      if now < end { return :friend(charge) }
      end
    }
  }

  :nobody(max(since, latest_miss))
}

// `held_at` is a moment at which the friend had it.
pub fn charge_end(db: State, viewer: Viewer, charge: Charge, held_at: Moment) -> Moment {
  claim result <= charge.renewed_at + 1h
  claim result == charge.renewed_at + 1h
    or (result >= held_at and not facts.is_on_watch(db, viewer.trip_id, charge.friend_id, result))
  claim every moment: Moment {
    if held_at <= moment < result {
      facts.is_on_watch(db, viewer.trip_id, charge.friend_id, moment)
    }
  }

  hours = viewer.hours_of(db, charge.friend_id)
  proof access.lists_hours(db, viewer, charge.friend_id)
  min(charge.renewed_at + charge_length, coverage.watched_until(held_at, hours))
}

// Runs until the server stops.
pub fn catch_up_when_due() {
  jobs.when_due(database, db => db.escalation_rows().times(it => it.due), catch_up_on)
}

fn catch_up_on(edit db: State, edit tx: Tx, trip_id: Text) {
  if db.trips.has(trip_id) { catch_up(edit db, edit tx, access.for_job(db, trip_id)) }
}

// An alarm that began under an earlier build has no row, so nothing else would wake up for it.
pub fn pick_up_earlier_alarms() {
  at_start = database.state()
  for trip_id in at_start.trips.all().keys() {
    if not tasks.yield_now() { return }
    viewer = access.for_job(at_start, trip_id)
    if viewer.escalation(at_start) is none and is_in_alarm(at_start, viewer, Clock.now()) {
      database.change(rules.no_caller(), (db, tx) => catch_up_on(edit db, edit tx, trip_id))
    }
  }
}

// Queues the mail that has fallen due and is still true. It may be days late, as after an outage.
pub fn catch_up(edit db: State, edit tx: Tx, viewer: Viewer) {
  claim if (old db).escalation_rows().row(viewer.trip_id) is some(row)
      and is_due(row, old tx.now)
      and answer(old db, viewer, old tx.now) returns some(:nobody(since))
      and reminders.owed(row.as_of - since, old tx.now - since) is :everyone {
    has_reminded_friends(old db, viewer.trip_id)
  }

  claim trip_mail.send_all_clear never called

  (trip_id, now) = (viewer.trip_id, tx.now)
  current = answer(db, viewer, now) else return close(edit db, viewer, now)
  saved = viewer.escalation(db)

  // Most calls end here, without reading everyone's hours.
  if saved is some(row) and row.answer == current and row.as_of <= now and not is_due(row, now) {
    return db.save_escalation(trip_id, Escalation { ..row, as_of: now })
  }

  misses = list_misses(db, viewer, now)
  unmailed = misses.filter(miss => timers.is_due(db, (trip_id, miss.id), now))

  // An earlier build's alarm may be long forgotten, and then its past isn't mailed.
  recent = misses.filter(miss => unmailed.has(miss) or now - miss.deadline < reminders.stop_after)
  as_of = saved?.as_of else recent.map(miss => miss.deadline).min() else now
  audience = if current is :nobody(since) {
    reminders.owed(as_of - since, now - since)
  } else {
    :nobody
  }

  mail_friends(db, edit tx, viewer, audience, as_of)

  // A miss that's still to be mailed is about to send her the same words.
  if audience is :everyone and unmailed.is_empty() {
    trip_mail.remind_traveler(db, edit tx, trip_id)
  }

  save(edit db, viewer, current, now)
}

fn is_due(row: Escalation, now: Moment) -> Bool { row.due is some(due) and due <= now }

spec fn has_reminded_friends(db: State, trip_id: Str) -> Bool {
  every id: Text {
    if db.friend_rows().row((trip_id, id)) is not none {
      trip_mail.remind_friend(news: :unanswered, trip_id: trip_id, friend_id: id) called
    }
  }
}

fn mail_friends(db: State, edit tx: Tx, viewer: Viewer, audience: Audience, as_of: Moment) {
  claim if audience is :everyone { has_reminded_friends(db, viewer.trip_id) }

  (trip_id, now) = (viewer.trip_id, tx.now)
  proof access.lists_friends(db, viewer)
  var all_hours = List<Span>()
  friend_ids = viewer.friend_ids(db)
  for done, id in friend_ids {
    invariant every i in 0..done {
      if audience is :everyone {
        trip_mail.remind_friend(
          news: :unanswered,
          trip_id: trip_id,
          friend_id: friend_ids[i],
        ) called
      }
    }

    hours = viewer.hours_of(db, id)
    if audience is :everyone or (audience is :watchers and coverage.is_watched(now, hours)) {
      trip_mail.remind_friend(db, edit tx, :unanswered, trip_id, id)
    }

    if have_begun(hours, as_of, now) {
      trip_mail.remind_friend(db, edit tx, :watch_begun, trip_id, id)
    }

    all_hours.extend(hours)
  }

  if have_run_out(all_hours, as_of, now) {
    trip_mail.alert_friends(db, edit tx, :nobody_on_watch, trip_id)
  }
}

fn have_begun(hours: [Span], as_of: Moment, now: Moment) -> Bool {
  coverage.is_watched(now, hours) and coverage.watched_until(as_of, hours) < now
}

fn have_run_out(hours: [Span], as_of: Moment, now: Moment) -> Bool {
  not coverage.is_watched(now, hours)
    and coverage.first_watched(as_of, hours) is some(first)
    and first < now
}

pub fn settle(edit db: State, viewer: Viewer, now: Moment) {
  match answer(db, viewer, now) {
    some(current) => save(edit db, viewer, current, now)
    none => close(edit db, viewer, now)
  }
}

// If the clock has been set back, the same miss may come round again, and won't ring twice.
fn close(edit db: State, viewer: Viewer, now: Moment) {
  kept = match viewer.escalation(db) {
    some(row) if now < row.as_of => some(Escalation { ..row, answer: :nobody(row.as_of) })
    else => none
  }

  db.save_escalation(viewer.trip_id, kept)
}

pub fn save(edit db: State, viewer: Viewer, current: Answer, now: Moment) {
  claim db.escalation_rows().row(viewer.trip_id) is some(row)
    and (row.answer, row.as_of) == (current, now)
    and if current is :nobody(since) and reminders.next(now - since) is some(elapsed) {
      row.due is some(due) and due <= since + elapsed
    }

  var due = match current {
    :nobody(since) => reminders.next(now - since).map(elapsed => since + elapsed)
    :friend(charge) => some(charge_end(db, viewer, charge, now))
  }

  for id in viewer.friend_ids(db) {
    for span in viewer.hours_of(db, id) {
      edge = if now < span.start { span.start } else { span.end }
      if now < edge { due = min(edge, due else edge) }
    }
  }

  db.save_escalation(viewer.trip_id, Escalation { answer: current, as_of: now, due })
}

// For a reminder that may have waited for the relay.
pub fn is_still_unanswered(db: State, trip_id: Str, now: Moment) -> Bool {
  answer(db, access.for_job(db, trip_id), now) is some(:nobody(since))
    and reminders.are_running(now - since)
}

// The same, for word that a watch has begun.
pub fn is_still_watching(db: State, trip_id: Str, address: Str, now: Moment) -> Bool {
  viewer = access.for_job(db, trip_id)
  is_in_alarm(db, viewer, now) and viewer.friend_ids(db).any(id => {
    db.person(id).email == address and coverage.is_watched(now, viewer.hours_of(db, id))
  })
}

// The same, for word of a tick, which outlasts its trip.
pub fn is_still_in_alarm(db: State, trip_id: Str, now: Moment) -> Bool {
  db.trips.has(trip_id) and is_in_alarm(db, access.for_job(db, trip_id), now)
}

// Every friend is told if the change ended the alarm, and nobody is otherwise.
pub spec fn are_stood_down(
  before: State,
  after: State,
  trip_id: Str,
  now: Moment,
  news: News,
) -> Bool {
  if facts.is_in_alarm(before, trip_id, now) and not facts.is_in_alarm(after, trip_id, now) {
    trip_mail.has_told_friends(after, news, trip_id)
  } else {
    trip_mail.send_all_clear never called
  }
}

// Makes a change that may end the alarm without a tick. If it does, her friends get `stand_down`.
pub fn change_misses(
  edit db: State,
  edit tx: Tx,
  viewer: Viewer,
  stand_down: News,
  make_change: fn(edit State, edit Tx),
) {
  was_in_alarm = is_in_alarm(db, viewer, tx.now)
  catch_up(edit db, edit tx, viewer)
  make_change(edit db, edit tx)
  settle(edit db, viewer, tx.now)
  if was_in_alarm { stand_down_if_over(db, edit tx, viewer, stand_down) }
}

fn stand_down_if_over(db: State, edit tx: Tx, viewer: Viewer, news: News) {
  claim if facts.is_in_alarm(db, viewer.trip_id, old tx.now) {
    trip_mail.send_all_clear never called
  } else {
    trip_mail.has_told_friends(db, news, viewer.trip_id)
  }

  if not is_in_alarm(db, viewer, tx.now) {
    trip_mail.send_all_clear(db, edit tx, news, viewer.trip_id)
  }
}
