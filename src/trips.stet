// Starting and listing trips.
import calls
import server/backend { Tx, User }
import server/private_rows { Private }
import ./access
import ./rows { Note, Title, Trip }
import ./state { State }

const max_trips = 50

pub data TripDetails { title: Title, if_missed: Note }
pub data TripSummary { key id: Text, title: Text }

export query list(user: User, db: State) -> List<TripSummary> {
  access.trip_ids(db, user)
    .map(id => TripSummary { id, title: access.viewer(db, user, id).trip.title })
}

export mutation start(user: User, edit db: State, edit tx: Tx, details: TripDetails) -> Text {
  if db.trips.count_by(it => it.traveler, user.id) >= max_trips {
    fail calls.invalid("You have {max_trips} trips. Delete an old one to make room.")
  }

  id = tx.new_id()
  db.trips.insert(id, Private(user.id, Trip { title: details.title, if_missed: details.if_missed }))
  id
}
