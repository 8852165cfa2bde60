// What the friend on watch did about a missed check-in.
import calls
import server/backend { Tx, User }
import server/private_rows { Private }
import ./access { Viewer }
import ./charge
import ./escalation
import ./facts
import ./rows { FollowUp, Note }
import ./state { State }
import ./status { Status }
import ./timers
import ./trip_mail

// Each friend on a trip has their own limit, so that none can keep another from raising the alarm.
const max_per_friend = 400

// A former friend's follow-ups stay, and the board has to fit in one reply.
const max_per_trip = 10_000

pub type Outcome = rows.Outcome
pub data Report { outcome: Outcome, note: Note }

// A follow-up is saved by its trip, its check-in and its own id.
type Key = (Text, Text, Text)

// `others_shown` is how many of the other friends' follow-ups on this check-in its author has been
// shown. None is ever changed or removed, so any more than that are news to them.
export mutation record(
  user: User,
  edit db: State,
  edit tx: Tx,
  trip_id: Text,
  check_in_id: Text,
  others_shown: Size,
  report: Report,
) {
  claim succeeds
    == (facts.is_friend(old db, trip_id, user.id)
      and facts.is_on_watch(old db, trip_id, user.id, old tx.now)
      and facts.check_in(old db, trip_id, check_in_id) is some(check_in)
      and status.was_missed(check_in, old tx.now)
      and facts.follow_up_count(old db, trip_id, user.id) < 400
      and (old db).follow_ups.count_under(trip_id) < 10_000
      and (report.outcome is not :heard_safe
        or facts.others_follow_up_count(old db, trip_id, check_in_id, user.id) <= others_shown))
  claim if succeeds {
    any id: Text {
      facts.follow_up(old db, trip_id, check_in_id, id) is none
        and facts.follow_up(db, trip_id, check_in_id, id) is some(saved)
        and (saved.outcome, saved.note) == (report.outcome, report.note)
    }
  }

  // Whoever last saw "Reported safe" has stopped looking, so they're told if that's overturned.
  spec renews_alarm = facts.is_reported_safe(old db, trip_id, check_in_id, old tx.now)
    and report.outcome is not :heard_safe
  claim if succeeds and renews_alarm {
    trip_mail.has_told_friends(old db, :may_need_help, trip_id)
      and trip_mail.has_told_traveler(old db, :overdue, trip_id)
  }

  claim if not renews_alarm { trip_mail.alert_everyone(news: :may_need_help) never called }

  claim if succeeds {
    escalation.are_stood_down(old db, db, trip_id, old tx.now, :reported_safe)
  }

  claim never uses trip_mail.queue except [
    trip_mail.alert_everyone,
    trip_mail.send_all_clear,
    escalation.catch_up,
  ]

  friend = access.friend(db, user, trip_id)
  follow_up = check_request(db, friend, check_in_id, others_shown, report, tx.now)
  check_in = friend.check_in(db, check_in_id)
  was = status.status_of(check_in, friend.latest_follow_up(db, check_in_id), tx.now)
  key = (trip_id, check_in_id, tx.new_id())
  if was is :missed | :found_safe and report.outcome is not :heard_safe {
    add_as_worried(edit db, edit tx, friend, key, follow_up, was)
  } else {
    escalation.change_misses(edit db, edit tx, friend, :reported_safe, (draft, draft_tx) => {
      add(edit draft, edit draft_tx, key, follow_up)
    })
  }

  // This tells the prover which id the second claim is about.
  prove is_added(old db, db, key, follow_up)
}

spec fn is_added(before: State, after: State, key: Key, follow_up: FollowUp) -> Bool {
  facts.follow_up(before, key.0, key.1, key.2) is none
    and facts.follow_up(after, key.0, key.1, key.2) == follow_up
}

// Returns the follow-up to save.
fn check_request(
  db: State,
  friend: Viewer,
  check_in_id: Str,
  others_shown: Size,
  report: Report,
  now: Moment,
) -> FollowUp {
  if not status.was_missed(friend.check_in(db, check_in_id), now) {
    fail calls.invalid("That check-in isn't overdue. It may just have been moved.")
  }

  watch_id = friend.current_watch_id(db, now) else fail calls.forbidden(
    "Only a friend who's on watch can record a follow-up. Go on watch first."
  )
  if friend.own_follow_up_count(db) >= max_per_friend {
    fail calls.invalid("You can record up to {max_per_friend} follow-ups on one trip.")
  }

  if db.follow_ups.count_under(friend.trip_id) >= max_per_trip {
    fail calls.invalid("A trip can have up to {max_per_trip.with_commas()} follow-ups.")
  }

  if report.outcome is :heard_safe
      and friend.others_follow_up_count(db, check_in_id) > others_shown {
    fail calls.invalid(
      "That wasn't recorded, because another friend has followed up. Read their news, and record yours again if all is still well."
    )
  }

  FollowUp {
    author_id: friend.user_id,
    watch_id,
    at: now,
    outcome: report.outcome,
    note: report.note,
  }
}

// This leaves its check-in raising the alarm, so it can't end that. It counts as "I'm on it".
fn add_as_worried(
  edit db: State,
  edit tx: Tx,
  friend: Viewer,
  key: Key,
  follow_up: FollowUp,
  was: Status,
) {
  claim is_added(old db, db, key, follow_up)
  claim if follow_up.outcome is not :heard_safe
      and facts.is_in_alarm(old db, friend.trip_id, old tx.now) {
    facts.is_in_alarm(db, friend.trip_id, old tx.now)
  }

  claim if was is :found_safe {
    trip_mail.has_told_friends(old db, :may_need_help, friend.trip_id)
      and trip_mail.has_told_traveler(old db, :overdue, friend.trip_id)
  }

  escalation.catch_up(edit db, edit tx, friend)
  add(edit db, edit tx, key, follow_up)
  if was is :found_safe {
    trip_mail.alert_everyone(db, edit tx, :may_need_help, friend.trip_id)
  }

  charge.take_if_free(edit db, friend, tx.now)
}

fn add(edit db: State, edit tx: Tx, key: Key, follow_up: FollowUp) {
  claim is_added(old db, db, key, follow_up)

  (trip_id, check_in_id, _) = key

  // If the miss were only mailed after this, it would overtake word that she's safe.
  timers.ring(edit db, edit tx, (trip_id, check_in_id))
  db.follow_ups.insert(key, Private(trip_id, follow_up))
}
