// The words in which claims describe the saved rows. They're written from NOTES.md, and share no
// helper or limit with the code, so that one slip can't change both.
import server/private_rows { Private }
import ./rows { CheckIn, FollowUp }
import ./state { State }

pub spec fn inside<T: Copy + Owned>(stored: Private<T>?) -> T? {
  row = try stored
  row.read(private_rows.read_as(row.owner))
}

pub spec fn is_traveler(db: State, trip_id: Str, user_id: Str) -> Bool {
  db.trips.row(trip_id) is some(trip) and trip.owner == user_id
}

pub spec fn is_friend(db: State, trip_id: Str, user_id: Str) -> Bool {
  db.trips.row(trip_id) is some(trip)
    and trip.owner != user_id
    and db.friend_rows().row((trip_id, user_id)) is not none
}

pub spec fn check_in(db: State, trip_id: Str, id: Str) -> CheckIn? {
  inside(db.check_ins.row((trip_id, id)))
}

pub spec fn is_within_two_years(moment: Moment, now: Moment) -> Bool { moment <= now + 24h * 731 }
