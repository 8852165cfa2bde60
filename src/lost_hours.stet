// What it costs when a friend leaves or takes back a watch, and who is told.
part lemmas/lost_hours

import server/saved_state { Tx }
import ../share/coverage { Span }
import ./access { Viewer }
import ./board { Board, Entry, Watch }
import ./facts
import ./state { State }
import ./trip_mail
import ./warnings

// The hours that are about to go, and the trip's others, with its check-ins as they stood before.
pub data Loss { entries: [Entry], lost: List<Span>, kept: List<Span> }

pub fn of_watch(trip: Board, friend_id: Str, watch_id: Str) -> Loss {
  split(trip, watch => watch.friend.id == friend_id and watch.id == watch_id)
}

pub fn of_friend(trip: Board, friend_id: Str) -> Loss {
  split(trip, watch => watch.friend.id == friend_id)
}

fn split(trip: Board, is_lost: fn(Watch) -> Bool) -> Loss {
  claim identical(result.entries, trip.entries[..])
  claim every moment: Moment {
    coverage.is_watched(moment, result.lost)
      == any watch in trip.watches { is_lost(watch) and watch.span.includes(moment) }
  }

  claim every moment: Moment {
    coverage.is_watched(moment, result.kept)
      == any watch in trip.watches { not is_lost(watch) and watch.span.includes(moment) }
  }

  Loss {
    entries: trip.entries,
    lost: trip.watches.filter(watch => is_lost(watch)).map(watch => watch.span),
    kept: trip.watches.filter(watch => not is_lost(watch)).map(watch => watch.span),
  }
}

// Whether this check-in would go unnoticed for longer. If it's missed, its wait counts from now.
pub fn Loss.strands(self, entry: Entry, now: Moment) -> Bool {
  entry.status is :missed | :upcoming and coverage.relies_on(max(entry.deadline, now), @lost, @kept)
}

// From now on, the two states differ by just this loss.
pub spec fn Loss.is_between(self, before: State, after: State, trip_id: Str, now: Moment) -> Bool {
  board.are_right(@entries, before, trip_id, now)
    and identical(before.check_ins, after.check_ins)
    and identical(before.follow_ups, after.follow_ups)
    and every moment: Moment {
      if moment >= now {
        facts.is_watched(after, trip_id, moment) == coverage.is_watched(moment, @kept)
          and facts.is_watched(before, trip_id, moment)
            == (coverage.is_watched(moment, @kept) or coverage.is_watched(moment, @lost))
      }
    }
}

pub spec fn are_others_told(
  before: State,
  after: State,
  trip_id: Str,
  friend_id: Str,
  now: Moment,
) -> Bool {
  if facts.is_deserted(before, after, trip_id, now) {
    trip_mail.has_told_friends_but(after, :nobody_on_watch, trip_id, friend_id)
  }
}

pub spec fn is_she_warned(before: State, after: State, trip_id: Str, now: Moment) -> Bool {
  if facts.is_noticed_later(before, after, trip_id, now) {
    warnings.is_warned_in_time(after, trip_id, now)
  }
}

// This is called once the hours have gone.
pub fn report(edit db: State, edit tx: Tx, friend: Viewer, loss: Loss) {
  claim every was: State {
    if loss.is_between(was, old db, friend.trip_id, old tx.now) {
      are_others_told(was, db, friend.trip_id, friend.user_id, old tx.now)
    }
  }

  claim every was: State {
    if loss.is_between(was, old db, friend.trip_id, old tx.now) {
      is_she_warned(was, db, friend.trip_id, old tx.now)
    }
  }

  (trip_id, now) = (friend.trip_id, tx.now)

  // The others may have gone to bed, believing that this friend had it in hand.
  is_missing = loss.entries.any(entry => entry.status is :missed)
  if is_missing
      and coverage.is_watched(now, loss.lost)
      and not coverage.is_watched(now, loss.kept) {
    trip_mail.alert_friends(db, edit tx, :nobody_on_watch, trip_id, except_id: friend.user_id)
  }

  // She may already have set off, believing that someone would be looking.
  if loss.entries.any(entry => entry.status is :upcoming and loss.strands(entry, now)) {
    warnings.warn(edit db, edit tx, trip_id)
  }
}
