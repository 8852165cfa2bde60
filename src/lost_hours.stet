// Who is told when a friend leaves, or takes back a watch.
import server/saved_state { Tx }
import ./access { Viewer }
import ./board { Board }
import ./facts
import ./state { State }
import ./trip_mail
import ./warnings

pub spec fn are_others_told(
  before: State,
  after: State,
  trip_id: Str,
  friend_id: Str,
  now: Moment,
) -> Bool {
  if facts.is_deserted(before, after, trip_id, now) {
    trip_mail.has_told_friends_but(after, :nobody_on_watch, trip_id, friend_id)
  }
}

pub spec fn is_she_warned(before: State, after: State, trip_id: Str, now: Moment) -> Bool {
  if facts.is_noticed_later(before, after, trip_id, now) {
    warnings.is_warned_in_time(after, trip_id, now)
  }
}

// `before` is the board as it was with the friend's hours.
pub fn report(edit db: State, edit tx: Tx, friend: Viewer, before: Board) {
  claim every was: State {
    if is_watched(before, old tx.now) == facts.is_watched(was, friend.trip_id, old tx.now) {
      are_others_told(was, db, friend.trip_id, friend.user_id, old tx.now)
    }
  }

  claim every was: State {
    if before.is_right(was, friend.trip_id, old tx.now)
        and identical(was.check_ins, (old db).check_ins) {
      is_she_warned(was, db, friend.trip_id, old tx.now)
    }
  }

  after = board.build(db, friend, tx.now)

  // The others may have gone to bed, believing that this friend had it in hand.
  is_missing = after.entries.any(entry => entry.status is :missed)
  if is_missing and is_watched(before, tx.now) and not is_watched(after, tx.now) {
    trip_mail.alert_friends(
      db,
      edit tx,
      :nobody_on_watch,
      friend.trip_id,
      except_id: friend.user_id,
    )
  }

  // She may already have set off, believing that someone would be looking.
  if has_longer_gap(before, after) { warnings.warn(edit db, edit tx, friend.trip_id) }
}

fn has_longer_gap(before: Board, after: Board) -> Bool {
  after.entries.any(entry => {
    entry.status is :upcoming
      and before.entries.any(was => was.id == entry.id and is_longer(entry.gap, was.gap))
  })
}

// A gap that's none has no end.
fn is_longer(gap: Duration?, other: Duration?) -> Bool {
  other is some(shorter) and not (gap is some(length) and length <= shorter)
}

fn is_watched(trip: Board, now: Moment) -> Bool {
  trip.watches.any(watch => watch.span.includes(now))
}
