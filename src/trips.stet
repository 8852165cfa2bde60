// Starting, editing and deleting a trip.
import calls { Edit }
import server/backend { Tx, User }
import server/private_rows { Private }
import ./access
import ./rows { Note, Title, Trip }
import ./state { State }

const max_trips = 50

pub data TripDetails { title: Title, if_missed: Note }

export mutation start(user: User, edit db: State, edit tx: Tx, details: TripDetails) -> Text {
  if db.trips.count_by(it => it.traveler, user.id) >= max_trips {
    fail calls.invalid("You have {max_trips} trips. Delete an old one to make room.")
  }

  id = tx.new_id()
  db.trips.insert(id, Private(user.id, Trip { title: details.title, if_missed: details.if_missed }))
  id
}

pub fn details_of(trip: Trip) -> TripDetails {
  TripDetails { title: trip.title, if_missed: trip.if_missed }
}

export mutation update(
  user: User,
  edit db: State,
  trip_id: Text,
  change: Edit<TripDetails>,
) -> TripDetails {
  traveler = access.traveler(db, user, trip_id)
  TripDetails { title, if_missed } = change.over(details_of(traveler.trip))
  db.trips.put(trip_id, Private(user.id, Trip { title, if_missed }))
  TripDetails { title, if_missed }
}

export mutation delete(user: User, edit db: State, trip_id: Text) {
  _ = access.traveler(db, user, trip_id)
  db.delete_trip(trip_id)
}
