// Who may see and do what. Queries and mutations get a trip's rows from here, and don't test the
// user themselves.
import calls
import server/backend { User }
import server/private_rows
import ./rows { Trip }
import ./state { State }

// Someone who may see a trip. Only `viewer` makes one.
pub check Viewer { pub readonly user_id: Text, pub readonly trip_id: Text, pub readonly trip: Trip }

const no_such_trip = "That trip has been deleted, or it isn't shared with you."

// A stranger gets the same answer whether or not the trip exists.
pub fn viewer(db: State, user: User, trip_id: Str) -> Viewer {
  claim succeeds == db.is_traveler(trip_id, user.id)

  stored = db.trips.get(trip_id) else fail calls.not_found(no_such_trip)
  if stored.owner != user.id { fail calls.not_found(no_such_trip) }
  trip = stored.read(private_rows.read_as(stored.owner)) else panic("its owner can read a row")
  Viewer { user_id: user.id, trip_id, trip }
}

pub fn trip_ids(db: State, user: User) -> List<Text> {
  db.trips.all_with_key(it => it.traveler, user.id).keys()
}
