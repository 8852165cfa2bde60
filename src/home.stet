// The list of someone's trips, their own and their friends'.
import server/backend { Now, User }
import ./access
import ./board { Board }
import ./outlook { Outlook }
import ./state { State }

pub data TripSummary {
  key id: Text,
  title: Text,
  traveler: Text,
  is_traveler: Bool,
  missed: Int,
  next_deadline: Moment?,
  outlook: Outlook,
}

// Trips with a missed check-in come first, and then those whose next one is soonest.
export query list(user: User, db: State, now: Now) -> List<TripSummary> {
  summaries = access.trip_ids(db, user)
    .map(id => summarize(board.build(db, access.viewer(db, user, id), now)))
  summaries.sorted_by(
    trip => (trip.missed == 0, trip.next_deadline is none, trip.next_deadline else now)
  )
}

fn summarize(trip: Board) -> TripSummary {
  TripSummary {
    id: trip.trip_id,
    title: trip.details.title,
    traveler: trip.traveler,
    is_traveler: trip.is_traveler,
    missed: trip.entries.count(entry => entry.status is :missed),
    next_deadline: trip.entries.first_where(entry => entry.status is :upcoming)?.deadline,
    outlook: trip.outlook,
  }
}
