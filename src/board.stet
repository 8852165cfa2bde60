// Everything that a trip's screen shows, as one person may see it.
import server/backend { User }
import ./access { Viewer }
import ./check_ins { Plan }
import ./rows { Tick }
import ./state { State }
import ./trips { TripDetails }

pub data Board {
  trip_id: Text,
  details: TripDetails,
  traveler: Text,
  is_traveler: Bool,
  friends: List<Friend>,
  invited: List<Text>,
  entries: List<Entry>,  // by deadline
}

pub data Friend { key id: Text, name: Text, email: Text?, is_me: Bool }

// A check-in, with what the board says about it.
pub data Entry { key id: Text, plan: Plan, deadline: Moment, moved_from: Moment?, tick: Tick? }

export query show(user: User, db: State, trip_id: Text) -> Board {
  viewer = access.viewer(db, user, trip_id)
  Board {
    trip_id,
    details: trips.details_of(viewer.trip),
    traveler: db.person(viewer.traveler_id).name,
    is_traveler: viewer.is_traveler(),
    friends: list_friends(db, viewer),
    invited: viewer.invited_addresses(db),
    entries: list_entries(db, viewer),
  }
}

fn list_friends(db: State, viewer: Viewer) -> List<Friend> {
  viewer.friend_ids(db).map(id => Friend {
    id,
    name: db.person(id).name,
    email: viewer.friend_address(db, id),
    is_me: id == viewer.user_id,
  })
}

fn list_entries(db: State, viewer: Viewer) -> List<Entry> {
  entries = viewer.check_ins(db).map(((id, check_in)) => Entry {
    id,
    plan: check_ins.plan_of(check_in),
    deadline: check_in.deadline,
    moved_from: check_in.moved_from,
    tick: check_in.tick,
  })

  entries.sorted_by(entry => entry.deadline)
}
