// What the friend on watch did about a missed check-in.
import calls
import server/backend { Tx, User }
import server/private_rows { Private }
import ./access
import ./charge
import ./escalation
import ./facts
import ./rows { FollowUp, Note }
import ./state { State }
import ./status
import ./timers
import ./trip_mail

// Each friend on a trip has their own limit, so that none can keep another from raising the alarm.
const max_per_friend = 400

// A former friend's follow-ups stay, and the board has to fit in one reply.
const max_per_trip = 10_000

pub type Outcome = rows.Outcome
pub data Report { outcome: Outcome, note: Note }

// `others_shown` is how many of the other friends' follow-ups on this check-in its author has been
// shown. None is ever changed or removed, so any more than that are news to them.
export mutation record(
  user: User,
  edit db: State,
  edit tx: Tx,
  trip_id: Text,
  check_in_id: Text,
  others_shown: Size,
  report: Report,
) {
  claim succeeds
    == (facts.is_friend(old db, trip_id, user.id)
      and facts.is_on_watch(old db, trip_id, user.id, old tx.now)
      and facts.check_in(old db, trip_id, check_in_id) is some(check_in)
      and status.was_missed(check_in, old tx.now)
      and facts.follow_up_count(old db, trip_id, user.id) < 400
      and (old db).follow_ups.count_under(trip_id) < 10_000
      and (report.outcome is not :heard_safe
        or facts.others_follow_up_count(old db, trip_id, check_in_id, user.id) <= others_shown))
  claim if succeeds {
    any id: Text {
      facts.follow_up(old db, trip_id, check_in_id, id) is none
        and facts.follow_up(db, trip_id, check_in_id, id) is some(saved)
        and (saved.outcome, saved.note) == (report.outcome, report.note)
    }
  }

  // Whoever last saw "Reported safe" has stopped looking, so they're told if that's overturned.
  spec renews_alarm = facts.is_reported_safe(old db, trip_id, check_in_id, old tx.now)
    and report.outcome is not :heard_safe
  claim if succeeds and renews_alarm {
    trip_mail.has_told_friends(old db, :may_need_help, trip_id)
      and trip_mail.has_told_traveler(old db, :overdue, trip_id)
  }

  claim if not renews_alarm { trip_mail.alert_everyone(news: :may_need_help) never called }

  claim if succeeds {
    escalation.are_stood_down(old db, db, trip_id, old tx.now, :reported_safe)
  }

  claim never uses trip_mail.queue except [
    trip_mail.alert_everyone,
    trip_mail.send_all_clear,
    escalation.catch_up,
  ]

  friend = access.friend(db, user, trip_id)
  check_in = friend.check_in(db, check_in_id)
  if not status.was_missed(check_in, tx.now) {
    fail calls.invalid("That check-in isn't overdue. It may just have been moved.")
  }

  watch_id = friend.current_watch_id(db, tx.now) else fail calls.forbidden(
    "Only a friend who's on watch can record a follow-up. Go on watch first."
  )
  if friend.own_follow_up_count(db) >= max_per_friend {
    fail calls.invalid("You can record up to {max_per_friend} follow-ups on one trip.")
  }

  if db.follow_ups.count_under(trip_id) >= max_per_trip {
    fail calls.invalid("A trip can have up to {max_per_trip.with_commas()} follow-ups.")
  }

  if report.outcome is :heard_safe
      and friend.others_follow_up_count(db, check_in_id) > others_shown {
    fail calls.invalid(
      "That wasn't recorded, because another friend has followed up. Read their news, and record yours again if all is still well."
    )
  }

  escalation.catch_up(edit db, edit tx, friend)

  // If the miss were only mailed after this, it would overtake word that she's safe.
  timers.ring(edit db, edit tx, (trip_id, check_in_id))

  Report { outcome, note } = report
  follow_up = FollowUp { author_id: user.id, watch_id, at: tx.now, outcome, note }
  was = status.status_of(check_in, friend.latest_follow_up(db, check_in_id), tx.now)
  if was is :found_safe and outcome is not :heard_safe {
    trip_mail.alert_everyone(db, edit tx, :may_need_help, trip_id)
  }

  was_in_alarm = escalation.is_in_alarm(db, friend, tx.now)
  id = tx.new_id()
  spec new_id = id
  db.follow_ups.insert((trip_id, check_in_id, id), Private(trip_id, follow_up))
  if was is :missed | :found_safe and outcome is not :heard_safe {
    charge.take_if_free(edit db, friend, tx.now)
  } else {
    escalation.settle(edit db, friend, tx.now)
  }

  if was_in_alarm { escalation.stand_down(db, edit tx, friend, :reported_safe) }
  prove facts.follow_up(old db, trip_id, check_in_id, new_id) is none
    and facts.follow_up(db, trip_id, check_in_id, new_id) is some(saved)
    and (saved.outcome, saved.note) == (report.outcome, report.note)
}
