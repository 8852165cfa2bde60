// Starting, editing and deleting a trip.
import calls { Edit }
import server/backend { Tx, User }
import server/private_rows { Private }
import ./access
import ./facts
import ./rows { Note, Title, Trip }
import ./state { State }
import ./status

const max_trips = 50

pub data TripDetails { title: Title, if_missed: Note }

export mutation start(user: User, edit db: State, edit tx: Tx, details: TripDetails) -> Text {
  if db.trips.count_by(it => it.traveler, user.id) >= max_trips {
    fail calls.invalid("You have {max_trips} trips. Delete an old one to make room.")
  }

  id = tx.new_id()
  db.trips.insert(id, Private(user.id, Trip { title: details.title, if_missed: details.if_missed }))
  id
}

pub fn details_of(trip: Trip) -> TripDetails {
  TripDetails { title: trip.title, if_missed: trip.if_missed }
}

export mutation update(
  user: User,
  edit db: State,
  trip_id: Text,
  change: Edit<TripDetails>,
) -> TripDetails {
  traveler = access.traveler(db, user, trip_id)
  TripDetails { title, if_missed } = change.over(details_of(traveler.trip))
  db.trips.put(trip_id, Private(user.id, Trip { title, if_missed }))
  TripDetails { title, if_missed }
}

export mutation delete(user: User, edit db: State, edit tx: Tx, trip_id: Text) {
  claim succeeds
    == (facts.is_traveler(old db, trip_id, user.id) and every id: Text {
      if facts.check_in(old db, trip_id, id) is some(saved) and saved.tick is none {
        saved.deadline > old tx.now and saved.first_miss is none
      }
    })

  traveler = access.traveler(db, user, trip_id)
  proof access.lists_check_ins(db, traveler)
  for (_, check_in) in traveler.check_ins(db) {
    if check_in.tick is none and status.was_missed(check_in, tx.now) {
      fail calls.invalid(
        "Check in first. You missed “{check_in.title}”, and your friends need to hear that you're safe."
      )
    }
  }

  db.delete_trip(trip_id)
}
