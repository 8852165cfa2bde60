// What a Viewer's lists hold. These are lemmas, and not claims on the functions, because a proof
// can't look inside a function that has both a claim and a loop, and comparing two runs needs to.
part of access

// ## Each list has just the trip's rows

pub proof fn lists_trips(db: State, user: User) {
  claim if trip_ids(db, user) returns found {
    every id: Text { found.has(id) == facts.is_on_trip(db, id, user.id) }
  }
}

pub proof fn lists_friends(db: State, viewer: Viewer) {
  claim if viewer.friend_ids(db) returns found {
    every id: Text {
      found.has(id) == (db.friend_rows().row((viewer.trip_id, id)) is not none)
    }
  }
}

pub proof fn lists_check_ins(db: State, viewer: Viewer) {
  claim if viewer.check_ins(db) returns found {
    every (id, check_in) in found { facts.check_in(db, viewer.trip_id, id) == check_in }
  }

  claim if viewer.check_ins(db) returns found {
    every id: Text {
      if facts.check_in(db, viewer.trip_id, id) is some(check_in) { found.has((id, check_in)) }
    }
  }

  claim if viewer.check_ins(db) returns found { found.all_distinct(((id, _)) => id) }
  claim if viewer.check_ins(db) returns found { found.strictly_sorted((a, b) => a.0 < b.0) }
}

pub proof fn lists_watches(db: State, viewer: Viewer, friend_id: Text) {
  claim if viewer.watches_of(db, friend_id) returns found {
    every (id, span) in found { facts.watch(db, viewer.trip_id, friend_id, id) == span }
  }

  claim if viewer.watches_of(db, friend_id) returns found {
    every id: Text {
      if facts.watch(db, viewer.trip_id, friend_id, id) is some(span) { found.has((id, span)) }
    }
  }
}

pub proof fn lists_hours(db: State, viewer: Viewer, friend_id: Text) {
  claim if viewer.hours_of(db, friend_id) returns hours {
    every moment: Moment {
      coverage.is_watched(moment, hours) == facts.is_on_watch(db, viewer.trip_id, friend_id, moment)
    }
  }

  lists_watches(db, viewer, friend_id)
}

pub proof fn lists_latest_follow_up_last(db: State, viewer: Viewer, check_in_id: Text) {
  spec trip_id = viewer.trip_id
  claim if viewer.follow_ups(db, check_in_id) returns found {
    found.is_empty() or any id: Text { facts.is_latest_follow_up(db, trip_id, check_in_id, id) }
  }

  claim if viewer.follow_ups(db, check_in_id) returns found {
    every id: Text {
      if facts.is_latest_follow_up(db, trip_id, check_in_id, id) {
        found.last() == facts.follow_up(db, trip_id, check_in_id, id)
      }
    }
  }

  if rows_under(db.follow_ups, (trip_id, check_in_id)) returns saved {
    prove every (key, _) in saved { key.0 == trip_id and key.1 == check_in_id }

    prove if saved.last() is some((key, _)) {
      facts.is_latest_follow_up(db, trip_id, check_in_id, key.2)
    }
  }
}

// The two lists have the same keys, and neither has any twice.
proof fn counts_own_follow_ups(
  db: State,
  prefix: store.Prefix<(Text, Text, Text)>,
  user_id: Text,
  own: [(Text, Text, Text)],
) {
  require own.all_distinct(key => key)
  require every key: (Text, Text, Text) {
    own.has(key) == (prefix.covers(key) and facts.is_written_by(db, key, user_id))
  }

  claim if db.follow_ups.keys_in(:under(prefix)) returns keys {
    own.size == keys.count(key => facts.is_written_by(db, key, user_id))
  }

  if db.follow_ups.keys_in(:under(prefix)) returns keys {
    written = keys.filter(key => facts.is_written_by(db, key, user_id))
    prove every key in own { keys.has(key) }
    pigeonhole(own, key => key, written)
    pigeonhole(written, key => key, own)
  }
}

// ## Each is the same in any two states that agree on the trip

proof fn same_walk<K: store.SavedKey + Ordered, V: Copy + Owned, By: store.Indexes<K, V>>(
  a: store.Table<K, V, store.InMemory, By>,
  b: store.Table<K, V, store.InMemory, By>,
  prefix: store.Prefix<K>,
) {
  require every key: K {
    if prefix.covers(key) { identical(a.row(key), b.row(key)) }
  }

  claim identical(rows_under(a, prefix), rows_under(b, prefix))

  same_members_sorted(rows_under(a, prefix), rows_under(b, prefix), (x, y) => x.0 < y.0)
}

pub proof fn same_friend_ids(a: State, b: State, viewer: Viewer) {
  require facts.agree_on(a, b, viewer.trip_id)
  claim if viewer.friend_ids(a) returns first and viewer.friend_ids(b) returns second {
    identical(first, second)
  }

  same_walk(a.friend_rows(), b.friend_rows(), viewer.trip_id)
}

pub proof fn same_invited_addresses(a: State, b: State, viewer: Viewer) {
  require facts.agree_on(a, b, viewer.trip_id)
  claim if viewer.invited_addresses(a) returns first
      and viewer.invited_addresses(b) returns second {
    identical(first, second)
  }

  same_walk(a.invitation_rows(), b.invitation_rows(), viewer.trip_id)
}

pub proof fn same_check_ins(a: State, b: State, viewer: Viewer) {
  require facts.agree_on(a, b, viewer.trip_id)
  claim if viewer.check_ins(a) returns first and viewer.check_ins(b) returns second {
    identical(first, second)
  }

  same_walk(a.check_ins, b.check_ins, viewer.trip_id)
}

pub proof fn same_watches_of(a: State, b: State, viewer: Viewer, id: Text) {
  require facts.agree_on(a, b, viewer.trip_id)
  claim if viewer.watches_of(a, id) returns first and viewer.watches_of(b, id) returns second {
    identical(first, second)
  }

  same_walk(a.watch_rows(), b.watch_rows(), (viewer.trip_id, id))
}

pub proof fn same_follow_ups(a: State, b: State, viewer: Viewer, id: Text) {
  require facts.agree_on(a, b, viewer.trip_id)
  claim if viewer.follow_ups(a, id) returns first and viewer.follow_ups(b, id) returns second {
    identical(first, second)
  }

  same_walk(a.follow_ups, b.follow_ups, (viewer.trip_id, id))
}

// ## A user's own lists are the same in any two states that look alike to them

proof fn same_keys(a: PersonTable, b: PersonTable, person: Text) {
  require every id: Text {
    (a.row((id, person)) is none) == (b.row((id, person)) is none)
  }

  claim identical(keys_naming(a, person), keys_naming(b, person))

  same_members_sorted(keys_naming(a, person), keys_naming(b, person), (x, y) => x < y)
}

pub proof fn same_trip_ids(a: State, b: State, user: User) {
  require facts.look_alike(a, b, user.id)
  claim if trip_ids(a, user) returns first and trip_ids(b, user) returns second {
    identical(first, second)
  }

  same_members_sorted(own_trip_ids(a, user), own_trip_ids(b, user), (x, y) => x < y)
  same_keys(a.friend_rows(), b.friend_rows(), user.id)
}

pub proof fn same_inviters(a: State, b: State, user: User) {
  require facts.look_alike(a, b, user.id)
  claim if inviters(a, user) returns first and inviters(b, user) returns second {
    identical(first, second)
  }

  if a.people.row(user.id) is some(person) {
    same_keys(a.invitation_rows(), b.invitation_rows(), person.email)
  }
}
