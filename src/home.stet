// The list of someone's trips, their own and their friends'.
part lemmas/home

import server/backend { Now, User }
import ../share/outlook { Outlook }
import ./access
import ./board { Board, Response }
import ./facts
import ./state { State }

pub data TripSummary {
  key id: Text,
  now: Moment,  // as on its board
  title: Text,
  traveler: Text,
  is_traveler: Bool,
  missed: Int,
  response: Response?,
  next_deadline: Moment?,
  outlook: Outlook,
}

spec fn TripSummary.agrees_with_board(self, db: State, user: User, now: Now) -> Bool {
  if board.show(user, db, now, @id) returns trip {
    @outlook == trip.outlook
      and @response == trip.response
      and @missed == trip.entries.count(entry => entry.status is :missed)
  }
}

// Trips with a missed check-in come first, and then those whose next one is soonest.
export query list(user: User, db: State, now: Now) -> List<TripSummary> {
  claim succeeds and every id: Text {
    (any summary in result { summary.id == id }) == facts.may_see(db, id, user.id)
  }

  claim succeeds and every summary in result { summary.agrees_with_board(db, user, now) }

  summaries = list_summaries(db, user, now)
  proof lists_visible_trips(db, user, now)
  by_urgency(summaries, now)
}

fn list_summaries(db: State, user: User, now: Now) -> List<TripSummary> {
  access.trip_ids(db, user).map(id => summary_for(db, user, now, id))
}

fn by_urgency(summaries: [TripSummary], now: Moment) -> List<TripSummary> {
  summaries.sorted_by(
    trip => (trip.missed == 0, trip.next_deadline is none, trip.next_deadline else now)
  )
}

fn summary_for(db: State, user: User, now: Now, id: Text) -> TripSummary {
  claim result.id == id and facts.may_see(db, id, user.id)
  claim result.agrees_with_board(db, user, now)

  summarize(board.show(user, db, now, id) catch _ { panic("a deleted trip leaves no friends") })
}

fn summarize(trip: Board) -> TripSummary {
  TripSummary {
    id: trip.trip_id,
    now: trip.now,
    title: trip.details.title,
    traveler: trip.traveler,
    is_traveler: trip.is_traveler,
    missed: trip.entries.count(entry => entry.status is :missed),
    response: trip.response,
    next_deadline: trip.entries.first_where(entry => entry.status is :upcoming)?.deadline,
    outlook: trip.outlook,
  }
}
