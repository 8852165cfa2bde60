// A Loss is worked out from a board. These say that it matches the saved rows.
part of lost_hours

spec fn is_board_of(trip: Board, db: State, trip_id: Str, now: Moment) -> Bool {
  trip.is_right(db, trip_id, now) and board.are_right_watches(trip.watches, db, trip_id)
}

// ## Taking back a watch

proof fn splits_off_watch(trip: Board, db: State, trip_id: Text, friend_id: Text, watch_id: Text) {
  require board.are_right_watches(trip.watches, db, trip_id)
  require db.friend_rows().row((trip_id, friend_id)) is not none
  claim if of_watch(trip, friend_id, watch_id) returns loss
      and facts.watch(db, trip_id, friend_id, watch_id) is some(span) {
    every moment: Moment {
      coverage.is_watched(moment, loss.lost) == (span.start <= moment < span.end)
        and coverage.is_watched(moment, loss.kept)
          == facts.is_watched_without(db, trip_id, friend_id, watch_id, moment)
    }
  }
}

pub proof fn strands_what_relies_on_watch(
  trip: Board,
  db: State,
  trip_id: Text,
  friend_id: Text,
  watch_id: Text,
  now: Moment,
) {
  require is_board_of(trip, db, trip_id, now)
  require db.friend_rows().row((trip_id, friend_id)) is not none
  require facts.watch(db, trip_id, friend_id, watch_id) is not none
  claim if of_watch(trip, friend_id, watch_id) returns loss {
    every id: Text {
      facts.relies_on_watch(db, trip_id, id, friend_id, watch_id, now)
        == any entry in loss.entries { entry.id == id and loss.strands(entry, now) }
    }
  }

  splits_off_watch(trip, db, trip_id, friend_id, watch_id)
}

pub proof fn costs_only_what_relied_on_it(
  before: State,
  after: State,
  trip_id: Text,
  friend_id: Text,
  watch_id: Text,
  now: Moment,
) {
  require after.watch_rows().differs_only_at(before.watch_rows(), (trip_id, friend_id, watch_id))
  require identical(after.friend_rows(), before.friend_rows())
  require identical(after.check_ins, before.check_ins)
  require identical(after.follow_ups, before.follow_ups)
  claim every id: Text {
    if facts.is_left_longer(before, after, trip_id, id, now) {
      facts.relies_on_watch(before, trip_id, id, friend_id, watch_id, now)
    }
  }

  prove every moment: Moment {
    if facts.is_watched_without(before, trip_id, friend_id, watch_id, moment) {
      facts.is_watched(after, trip_id, moment)
    }
  }
}

pub proof fn taking_back_loses_watch(
  trip: Board,
  before: State,
  after: State,
  trip_id: Text,
  friend_id: Text,
  watch_id: Text,
  now: Moment,
) {
  require is_board_of(trip, before, trip_id, now)
  require before.friend_rows().row((trip_id, friend_id)) is not none
  require facts.watch(before, trip_id, friend_id, watch_id) is not none
  require if facts.watch(after, trip_id, friend_id, watch_id) is some(left) { left.end <= now }
  require after.watch_rows().differs_only_at(before.watch_rows(), (trip_id, friend_id, watch_id))
  require identical(after.friend_rows(), before.friend_rows())
  require identical(after.check_ins, before.check_ins)
  require identical(after.follow_ups, before.follow_ups)
  claim if of_watch(trip, friend_id, watch_id) returns loss {
    loss.is_between(before, after, trip_id, now)
  }

  splits_off_watch(trip, before, trip_id, friend_id, watch_id)
  prove every moment: Moment {
    if moment >= now {
      facts.is_watched(after, trip_id, moment)
        == facts.is_watched_without(before, trip_id, friend_id, watch_id, moment)
    }
  }
}

// ## Leaving

pub proof fn leaving_loses_friend(
  trip: Board,
  before: State,
  after: State,
  trip_id: Text,
  friend_id: Text,
  now: Moment,
) {
  require is_board_of(trip, before, trip_id, now)
  require after.friend_rows().row((trip_id, friend_id)) is none
  require after.friend_rows().differs_only_at(before.friend_rows(), (trip_id, friend_id))
  require every key: (Text, Text, Text) {
    if key.1 != friend_id {
      identical(after.watch_rows().row(key), before.watch_rows().row(key))
    }
  }

  require identical(after.check_ins, before.check_ins)
  require identical(after.follow_ups, before.follow_ups)
  claim if of_friend(trip, friend_id) returns loss { loss.is_between(before, after, trip_id, now) }

  prove every moment: Moment {
    facts.is_watched(after, trip_id, moment)
      == any watch in trip.watches { watch.friend.id != friend_id and watch.span.includes(moment) }
  }

  prove every moment: Moment {
    facts.is_watched(before, trip_id, moment)
      == any watch in trip.watches { watch.span.includes(moment) }
  }
}
