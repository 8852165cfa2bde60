// What a board's lists hold. lemmas/access.stet says why these aren't claims on the functions.
part of board

proof fn lists_friends_watches(db: State, viewer: Viewer, friend: Friend, now: Moment) {
  claim if watches_by(db, viewer, friend, now) returns watches {
    are_watches_of(watches, db, viewer.trip_id, friend.id)
  }

  access.lists_watches(db, viewer, friend.id)
}

spec fn are_watches_of(watches: [Watch], db: State, trip_id: Str, friend_id: Str) -> Bool {
  (every watch in watches {
    watch.friend.id == friend_id and facts.watch(db, trip_id, friend_id, watch.id) == watch.span
  })
    and every id: Text {
      if facts.watch(db, trip_id, friend_id, id) is not none {
        any watch in watches { watch.id == id }
      }
    }
}

proof fn lists_all_watches(db: State, viewer: Viewer, now: Moment) {
  claim if list_watches(db, viewer, now) returns watches {
    are_right_watches(watches, db, viewer.trip_id)
  }

  access.lists_friends(db, viewer)
  if list_friends(db, viewer) returns friends
      and friends.map(friend => watches_by(db, viewer, friend, now)) returns lists {
    prove every id: Text {
      (any i in 0..friends.size { friends[i].id == id })
        == (db.friend_rows().row((viewer.trip_id, id)) is not none)
    }

    prove lists.size == friends.size
    prove every i in 0..friends.size {
      are_watches_of(lists[i], db, viewer.trip_id, friends[i].id)
    } by {
      lists_friends_watches(db, viewer, friends[i], now)
    }

    if list_watches(db, viewer, now) returns watches {
      prove every i in 0..friends.size {
        every watch in lists[i] { watches.has(watch) }
      }

      prove every i in 0..friends.size {
        every id: Text {
          if facts.watch(db, viewer.trip_id, friends[i].id, id) is not none {
            any watch in watches { watch.friend.id == friends[i].id and watch.id == id }
          }
        }
      }
    }
  }
}

proof fn lists_right_entries(db: State, viewer: Viewer, spans: [Span], now: Moment) {
  require are_watched_hours(spans, db, viewer.trip_id)
  claim if list_entries(db, viewer, spans, now) returns entries {
    are_right(entries, db, viewer.trip_id, now)
  }

  access.lists_check_ins(db, viewer)
}

// ## A board is the same in any two states that agree on its trip

proof fn same_friends(a: State, b: State, viewer: Viewer) {
  require facts.agree_on(a, b, viewer.trip_id)
  claim if list_friends(a, viewer) returns first and list_friends(b, viewer) returns second {
    identical(first, second)
  }

  access.same_friend_ids(a, b, viewer)
}

proof fn same_watches(a: State, b: State, viewer: Viewer, now: Moment) {
  require facts.agree_on(a, b, viewer.trip_id)
  claim if list_watches(a, viewer, now) returns first
      and list_watches(b, viewer, now) returns second {
    identical(first, second)
  }

  same_friends(a, b, viewer)
  prove every friend: Friend {
    if watches_by(a, viewer, friend, now) returns first
        and watches_by(b, viewer, friend, now) returns second {
      identical(first, second)
    }
  } by {
    access.same_watches_of(a, b, viewer, friend.id)
  }
}

proof fn same_entries(a: State, b: State, viewer: Viewer, spans: [Span], now: Moment) {
  require facts.agree_on(a, b, viewer.trip_id)
  claim if list_entries(a, viewer, spans, now) returns first
      and list_entries(b, viewer, spans, now) returns second {
    identical(first, second)
  }

  access.same_check_ins(a, b, viewer)
  prove every row: (Text, CheckIn) {
    if entry_for(a, viewer, row.0, row.1, spans, now) returns first
        and entry_for(b, viewer, row.0, row.1, spans, now) returns second {
      identical(first, second)
    }
  } by {
    access.same_follow_ups(a, b, viewer, row.0)
  }
}

proof fn same_response(a: State, b: State, viewer: Viewer, entries: [Entry], now: Moment) {
  require facts.agree_on(a, b, viewer.trip_id)
  claim if response_to(a, viewer, entries, now) returns first
      and response_to(b, viewer, entries, now) returns second {
    identical(first, second)
  }

  unfold response_to
  unfold escalation.answer_after
  unfold escalation.charge_end
  if viewer.escalation(a)?.answer is some(:friend(charge)) {
    access.same_watches_of(a, b, viewer, charge.friend_id)
  }
}

pub proof fn same_board(a: State, b: State, viewer: Viewer, now: Moment) {
  require facts.agree_on(a, b, viewer.trip_id)
  claim if build(a, viewer, now) returns first and build(b, viewer, now) returns second {
    identical(first, second)
  }

  unfold build
  access.same_invited_addresses(a, b, viewer)
  same_friends(a, b, viewer)
  same_watches(a, b, viewer, now)
  if list_watches(a, viewer, now) returns watches {
    same_entries(a, b, viewer, watches.map(watch => watch.span), now)
  }

  if build(a, viewer, now) returns built { same_response(a, b, viewer, built.entries, now) }
}
