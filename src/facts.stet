// The words in which claims describe the saved rows. They're written from NOTES.md, and share no
// helper or limit with the code, so that one slip can't change both.
import server/private_rows { Private }
import ../share/coverage { Span }
import ./rows { CheckIn, FollowUp }
import ./state { State }

pub spec fn inside<T: Copy + Owned>(stored: Private<T>?) -> T? {
  row = try stored
  row.read(private_rows.read_as(row.owner))
}

pub spec fn is_traveler(db: State, trip_id: Str, user_id: Str) -> Bool {
  db.trips.row(trip_id) is some(trip) and trip.owner == user_id
}

pub spec fn is_friend(db: State, trip_id: Str, user_id: Str) -> Bool {
  db.trips.row(trip_id) is some(trip)
    and trip.owner != user_id
    and db.friend_rows().row((trip_id, user_id)) is not none
}

pub spec fn check_in(db: State, trip_id: Str, id: Str) -> CheckIn? {
  inside(db.check_ins.row((trip_id, id)))
}

pub spec fn follow_up(db: State, trip_id: Str, check_in_id: Str, id: Str) -> FollowUp? {
  inside(db.follow_ups.row((trip_id, check_in_id, id)))
}

pub spec fn is_within_two_years(moment: Moment, now: Moment) -> Bool { moment <= now + 24h * 731 }

pub spec fn watch(db: State, trip_id: Str, friend_id: Str, id: Str) -> Span? {
  inside(db.watch_rows().row((trip_id, friend_id, id)))?.span
}

pub spec fn is_on_watch(db: State, trip_id: Str, friend_id: Str, moment: Moment) -> Bool {
  any id: Text {
    watch(db, trip_id, friend_id, id) is some(span) and span.start <= moment < span.end
  }
}
