// What the list of trips holds. lemmas/access.stet says why these aren't claims on the functions.
part of home

proof fn lists_visible_trips(db: State, user: User, now: Now) {
  claim if list_summaries(db, user, now) returns found {
    every id: Text {
      (any summary in found { summary.id == id }) == facts.may_see(db, id, user.id)
    }
  }

  claim if list_summaries(db, user, now) returns found {
    every summary in found { summary.agrees_with_board(db, user, now) }
  }

  access.lists_trips(db, user)
}

pub proof fn same_summaries(a: State, b: State, user: User, now: Now) {
  require facts.look_alike(a, b, user.id)
  claim if list_summaries(a, user, now) returns first
      and list_summaries(b, user, now) returns second {
    identical(first, second)
  }

  access.same_trip_ids(a, b, user)
  prove every id: Text {
    if summary_for(a, user, now, id) returns first
        and summary_for(b, user, now, id) returns second {
      identical(first, second)
    }
  } by {
    if access.viewer(a, user, id) returns viewer { board.same_board(a, b, viewer, now) }
  }
}
