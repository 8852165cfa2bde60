// Everything that a trip's screen shows, as one person may see it.
import server/backend { User }
import ./access { Viewer }
import ./state { State }
import ./trips { TripDetails }

pub data Board {
  trip_id: Text,
  details: TripDetails,
  traveler: Text,
  is_traveler: Bool,
  friends: List<Friend>,
  invited: List<Text>,
}

pub data Friend { key id: Text, name: Text, email: Text?, is_me: Bool }

export query show(user: User, db: State, trip_id: Text) -> Board {
  viewer = access.viewer(db, user, trip_id)
  Board {
    trip_id,
    details: trips.details_of(viewer.trip),
    traveler: db.person(viewer.traveler_id).name,
    is_traveler: viewer.is_traveler(),
    friends: list_friends(db, viewer),
    invited: viewer.invited_addresses(db),
  }
}

fn list_friends(db: State, viewer: Viewer) -> List<Friend> {
  viewer.friend_ids(db).map(id => Friend {
    id,
    name: db.person(id).name,
    email: viewer.friend_address(db, id),
    is_me: id == viewer.user_id,
  })
}
