// Taking charge of an alarm, so that no friend has to suppose that another is acting.
import calls
import server/backend { Tx, User }
import ./access { Viewer }
import ./escalation
import ./rows { Charge }
import ./state { State }

// A press by the friend who has it starts their hour again.
export mutation take_on(user: User, edit db: State, edit tx: Tx, trip_id: Text) {
  friend = access.friend(db, user, trip_id)
  answer = escalation.answer(db, friend, tx.now)
    else fail calls.invalid("No check-in is raising the alarm.")
  if answer is :friend(held) and held.friend_id != user.id {
    fail calls.invalid("{db.person(held.friend_id).name} is already on it.")
  }

  if friend.current_watch_id(db, tx.now) is none {
    fail calls.forbidden("Only a friend who's on watch can take charge. Go on watch first.")
  }

  escalation.catch_up(edit db, edit tx, friend)
  take_if_free(edit db, friend, tx.now)
}

// For a friend who is on watch.
pub fn take_if_free(edit db: State, friend: Viewer, now: Moment) {
  since = match escalation.answer(db, friend, now) {
    some(:nobody(_)) => now
    some(:friend(held)) if held.friend_id == friend.user_id => held.since
    else => return
  }

  charge = Charge { friend_id: friend.user_id, since, renewed_at: now }
  escalation.save(edit db, friend, :friend(charge), now)
}

export mutation hand_back(user: User, edit db: State, edit tx: Tx, trip_id: Text) {
  friend = access.friend(db, user, trip_id)
  if not (escalation.answer(db, friend, tx.now) is some(:friend(held))
      and held.friend_id == user.id) {
    fail calls.forbidden("You aren't in charge, so there's nothing to hand back.")
  }

  escalation.catch_up(edit db, edit tx, friend)
  escalation.save(edit db, friend, :nobody(tx.now), tx.now)
}
