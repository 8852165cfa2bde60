// The hours for which friends have agreed to look at the board.
import calls
import server/backend { Tx, User }
import server/private_rows { Private }
import ../share/coverage { Span }
import ./access { Viewer }
import ./board
import ./escalation
import ./facts
import ./lost_hours
import ./rows { SavedWatch, furthest_ahead }
import ./state { State }

// This is for each friend on each trip.
const max_watches = 200

// A day has 25 hours when the clocks go back.
const longest_watch = 25h

pub type Offer = List<Span> where 1 <= it.size <= 31, "Offer from 1 to 31 days at a time."

spec fn can_be_offered(span: Span, now: Moment) -> Bool {
  span.end > now
    and 0s < span.end - span.start <= 25h
    and facts.is_within_two_years(span.start, now)
}

export mutation offer(user: User, edit db: State, edit tx: Tx, trip_id: Text, spans: Offer) {
  spec now = old tx.now
  spec is_valid = facts.is_friend(old db, trip_id, user.id)
    and every span in spans { can_be_offered(span, now) }
  spec count_before = (old db).watch_rows().count_in(:under((trip_id, user.id)))
  claim if succeeds { is_valid } else { not is_valid or count_before + spans.size > 200 }

  // They gain just the hours that they offered, from now on, and lose none.
  claim if succeeds {
    every moment: Moment {
      facts.is_on_watch(db, trip_id, user.id, moment)
        == (facts.is_on_watch(old db, trip_id, user.id, moment)
          or (moment >= now and any span in spans { span.start <= moment < span.end }))
    }
  }

  claim every key: (Text, Text, Text) {
    if key.0 != trip_id {
      identical(db.watch_rows().row(key), (old db).watch_rows().row(key))
    }
  }

  friend = access.friend(db, user, trip_id)
  escalation.catch_up(edit db, edit tx, friend)
  earlier = friend.watches_of(db, user.id)
  proof access.lists_watches(db, friend, user.id)
  for done, wanted in spans {
    // The proofs of the rules need this: it only adds rows, each the caller's and from now on.
    invariant every key: (Text, Text, Text) {
      identical(db.watch_rows().row(key), (old db.watch_rows()).row(key))
        or (key.0 == trip_id
          and key.1 == user.id
          and (old db.watch_rows()).row(key) is none
          and any span: Span {
            span.start >= tx.now
              and identical(db.watch_rows().row(key), some(Private(trip_id, SavedWatch { span })))
          })
    }

    invariant every i in 0..done { can_be_offered(spans[i], now) }
    invariant db.watch_rows().count_in(:under((trip_id, user.id))) <= count_before + done
    invariant every moment: Moment {
      facts.is_on_watch(db, trip_id, user.id, moment)
        == (facts.is_on_watch(old db, trip_id, user.id, moment)
          or (moment >= now and any i in 0..done { spans[i].start <= moment < spans[i].end }))
    }

    span = part_still_to_come(wanted, tx.now)
    if earlier.any(((_, offered)) => span.is_within(offered)) { continue }
    db.add_watch((trip_id, user.id, tx.new_id()), span)
  }

  check_watch_count(db, friend, max_watches)
  escalation.settle(edit db, friend, tx.now)
}

fn check_watch_count(db: State, friend: Viewer, limit: Int) {
  if friend.own_watch_count(db) > limit {
    fail calls.invalid("You can offer up to {limit} watches on one trip.")
  }
}

fn part_still_to_come(span: Span, now: Moment) -> Span {
  // Nobody is put on watch for a moment that they didn't offer, or loses one that's still ahead.
  claim if succeeds {
    every moment: Moment {
      result.includes(moment) == (span.includes(moment) and moment >= now)
    }
  }

  if span.end <= span.start { fail calls.invalid("A watch has to end after it starts.") }
  if span.end <= now { fail calls.invalid("Those hours have already passed.") }
  if span.end - span.start > longest_watch { fail calls.invalid("A watch can last up to a day.") }
  if span.start > now + furthest_ahead {
    fail calls.invalid("That's over two years away. Check the year.")
  }

  Span { start: max(span.start, now), end: span.end }
}

// For a friend who happens to be awake. This may be an emergency, so it has room to spare.
export mutation start_now(user: User, edit db: State, edit tx: Tx, trip_id: Text) {
  claim if facts.is_friend(old db, trip_id, user.id)
      and (old db).watch_rows().count_in(:under((trip_id, user.id))) < 400 {
    succeeds
  }

  claim if succeeds { facts.is_on_watch(db, trip_id, user.id, old tx.now) }

  // One press never commits anyone to more than an hour.
  claim every moment: Moment {
    if succeeds and moment >= old tx.now + 1h {
      facts.is_on_watch(db, trip_id, user.id, moment)
        == facts.is_on_watch(old db, trip_id, user.id, moment)
    }
  }

  friend = access.friend(db, user, trip_id)
  if friend.current_watch_id(db, tx.now) is not none { return }
  escalation.catch_up(edit db, edit tx, friend)
  db.add_watch((trip_id, user.id, tx.new_id()), Span { start: tx.now, end: tx.now + 1h })
  check_watch_count(db, friend, 2 * max_watches)
  escalation.settle(edit db, friend, tx.now)
}

spec fn names_all(
  named: Set<Text>,
  db: State,
  trip_id: Str,
  friend_id: Str,
  watch_id: Str,
  now: Moment,
) -> Bool {
  every id: Text {
    if facts.relies_on_watch(db, trip_id, id, friend_id, watch_id, now) { named.has(id) }
  }
}

// A watch that has begun ends now, and the part that has passed stays on the record.
// `named` has the ids of the check-ins that the friend was told would go unnoticed for longer.
export mutation take_back(
  user: User,
  edit db: State,
  edit tx: Tx,
  trip_id: Text,
  id: Text,
  named: Set<Text>,
) {
  spec was = facts.watch(old db, trip_id, user.id, id)
  claim succeeds
    == (facts.is_friend(old db, trip_id, user.id)
      and was is some(span)
      and span.end > old tx.now
      and names_all(named, old db, trip_id, user.id, id, old tx.now))

  // Nobody is left unnoticed for longer by a friend who wasn't told so.
  claim every check_in_id: Text {
    if succeeds and facts.is_left_longer(old db, db, trip_id, check_in_id, old tx.now) {
      named.has(check_in_id)
    }
  }

  // None of this watch is left to count on. Another of theirs may cover the same hours.
  claim if succeeds and facts.watch(db, trip_id, user.id, id) is some(left) {
    left.end <= old tx.now
  }

  claim if succeeds {
    db.watch_rows().differs_only_at((old db).watch_rows(), (trip_id, user.id, id))
  }

  claim if succeeds {
    lost_hours.are_others_told(old db, db, trip_id, user.id, old tx.now)
  }

  claim if succeeds { lost_hours.is_she_warned(old db, db, trip_id, old tx.now) }

  friend = access.friend(db, user, trip_id)
  span = friend.own_watch(db, id)
  if span.end <= tx.now { fail calls.invalid("That watch is already over.") }

  before = board.build(db, friend, tx.now)
  loss = lost_hours.of_watch(before, user.id, id)
  proof lost_hours.strands_what_relies_on_watch(before, db, trip_id, user.id, id, tx.now)
  if loss.entries.any(entry => not named.has(entry.id) and loss.strands(entry, tx.now)) {
    fail calls.invalid(
      "Your watch wasn't taken back, because the board had changed. Read this again, and confirm if you still mean to."
    )
  }

  escalation.catch_up(edit db, edit tx, friend)
  if span.start < tx.now {
    db.change_watch((trip_id, user.id, id), Span { start: span.start, end: tx.now })
  } else {
    db.remove_watch((trip_id, user.id, id))
  }

  escalation.settle(edit db, friend, tx.now)
  proof lost_hours.taking_back_loses_watch(before, old db, db, trip_id, user.id, id, tx.now)
  lost_hours.report(edit db, edit tx, friend, loss)
  proof lost_hours.costs_only_what_relied_on_it(old db, db, trip_id, user.id, id, old tx.now)
}
