// Taking charge of an alarm, so that no friend has to suppose that another is acting.
import calls
import server/backend { Tx, User }
import ./access { Viewer }
import ./escalation
import ./facts
import ./rows { Charge }
import ./state { State }
import ./trip_mail

// A press by the friend who has it starts their hour again.
export mutation take_on(user: User, edit db: State, edit tx: Tx, trip_id: Text) {
  spec now = old tx.now
  claim succeeds
    == (facts.is_friend(old db, trip_id, user.id)
      and facts.is_in_alarm(old db, trip_id, now)
      and facts.is_on_watch(old db, trip_id, user.id, now)
      and every id: Text {
        id == user.id or not facts.holds_charge(old db, trip_id, id, now)
      })

  claim if succeeds { facts.holds_charge(db, trip_id, user.id, now) }

  // It adds no hours, and only queues mail that was already owed.
  claim identical(db.watch_rows(), (old db).watch_rows())
  claim never uses trip_mail.queue except [escalation.catch_up]

  friend = access.friend(db, user, trip_id)
  answer = escalation.answer(db, friend, tx.now)
    else fail calls.invalid("No check-in is raising the alarm.")
  if answer is :friend(held) and held.friend_id != user.id {
    fail calls.invalid("{db.person(held.friend_id).name} is already on it.")
  }

  if friend.current_watch_id(db, tx.now) is none {
    fail calls.forbidden("Only a friend who's on watch can take charge. Go on watch first.")
  }

  escalation.catch_up(edit db, edit tx, friend)
  take_if_free(edit db, friend, tx.now)
}

// For a friend who is on watch.
pub fn take_if_free(edit db: State, friend: Viewer, now: Moment) {
  since = match escalation.answer(db, friend, now) {
    some(:nobody(_)) => now
    some(:friend(held)) if held.friend_id == friend.user_id => held.since
    else => return
  }

  charge = Charge { friend_id: friend.user_id, since, renewed_at: now }
  escalation.save(edit db, friend, :friend(charge), now)
}

export mutation hand_back(user: User, edit db: State, edit tx: Tx, trip_id: Text) {
  claim succeeds
    == (facts.is_friend(old db, trip_id, user.id)
      and facts.is_in_alarm(old db, trip_id, old tx.now)
      and facts.holds_charge(old db, trip_id, user.id, old tx.now))
  claim if succeeds {
    db.escalation_rows().row(trip_id)?.answer == rows.Answer.nobody(old tx.now)
  }

  friend = access.friend(db, user, trip_id)
  if not (escalation.answer(db, friend, tx.now) is some(:friend(held))
      and held.friend_id == user.id) {
    fail calls.forbidden("You aren't in charge, so there's nothing to hand back.")
  }

  escalation.catch_up(edit db, edit tx, friend)
  escalation.save(edit db, friend, :nobody(tx.now), tx.now)
}
