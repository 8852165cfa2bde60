// Everything that a trip's screen shows, as one person may see it.
import time
import server/backend { Now, User }
import ../share/coverage { Span }
import ./access { Viewer }
import ./check_ins { Plan }
import ./outlook { Outlook, outlook_of }
import ./rows { FollowUp, Outcome, Tick }
import ./state { State }
import ./status { Status, status_of, was_missed }
import ./trips { TripDetails }

pub data Board {
  trip_id: Text,
  now: Moment,  // to the minute, by the server's clock, since a phone's may be wrong
  details: TripDetails,
  traveler: Text,
  is_traveler: Bool,
  friends: List<Friend>,
  invited: List<Text>,
  entries: List<Entry>,  // by deadline
  watches: List<Watch>,  // by start
  outlook: Outlook,
}

pub data Friend { key id: Text, name: Text, email: Text?, is_me: Bool }

// A check-in, with what the board says about it.
pub data Entry {
  key id: Text,
  number: Int = 0,  // its place in the itinerary, from 1
  plan: Plan,
  deadline: Moment,
  moved_from: Moment?,
  tick: Tick?,
  gap: time.Milliseconds?,  // none if nobody is on watch at the deadline or after it
  status: Status,
  was_missed: Bool,
  follow_ups: List<ShownFollowUp>,  // oldest first
}

pub data ShownFollowUp { author: Text, at: Moment, outcome: Outcome, note: Text }

pub data Watch { key id: Text, friend: Friend, span: Span, phase: Phase }
pub type Phase = ahead | on | over

export query show(user: User, db: State, now: Now, trip_id: Text) -> Board {
  build(db, access.viewer(db, user, trip_id), now)
}

pub fn build(db: State, viewer: Viewer, now: Moment) -> Board {
  watches = list_watches(db, viewer, now)
  entries = list_entries(db, viewer, watches, now)
  outlook = outlook_of(entries.filter(entry => entry.status is :upcoming).map(entry => entry.gap))
  Board {
    trip_id: viewer.trip_id,
    now: now.round_down(1m),
    details: trips.details_of(viewer.trip),
    traveler: db.person(viewer.traveler_id).name,
    is_traveler: viewer.is_traveler(),
    friends: list_friends(db, viewer),
    invited: viewer.invited_addresses(db),
    entries,
    watches,
    outlook,
  }
}

fn list_friends(db: State, viewer: Viewer) -> List<Friend> {
  viewer.friend_ids(db).map(id => Friend {
    id,
    name: db.person(id).name,
    email: viewer.friend_address(db, id),
    is_me: id == viewer.user_id,
  })
}

fn list_watches(db: State, viewer: Viewer, now: Moment) -> List<Watch> {
  var watches = List<Watch>()
  for friend in list_friends(db, viewer) {
    for (id, span) in viewer.watches_of(db, friend.id) {
      watches.push(Watch { id, friend, span, phase: phase_of(span, now) })
    }
  }

  watches.sorted_by(watch => watch.span.start)
}

fn phase_of(span: Span, now: Moment) -> Phase {
  if span.includes(now) { :on } else if now < span.start { :ahead } else { :over }
}

fn list_entries(db: State, viewer: Viewer, watches: [Watch], now: Moment) -> List<Entry> {
  spans = watches.map(watch => watch.span)
  var entries = viewer.check_ins(db).map(((id, check_in)) => {
    follow_ups = viewer.follow_ups(db, id)
    Entry {
      id,
      plan: check_ins.plan_of(check_in),
      deadline: check_in.deadline,
      moved_from: check_in.moved_from,
      tick: check_in.tick,
      gap: coverage.unnoticed_gap(check_in.deadline, spans),
      status: status_of(check_in, follow_ups, now),
      was_missed: was_missed(check_in, now),
      follow_ups: follow_ups.map(follow_up => show_follow_up(db, follow_up)),
    }
  })

  entries.sort_by(entry => entry.deadline)
  for i, edit entry in entries { entry.number = i + 1 }
  entries
}

fn show_follow_up(db: State, follow_up: FollowUp) -> ShownFollowUp {
  FollowUp { author_id, at, outcome, note, .. } = follow_up
  ShownFollowUp { author: db.person(author_id).name, at, outcome, note }
}
