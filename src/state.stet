// The server's tables. They're held in memory, and each change is synced to a log on disk before
// the reply is sent.
import server/members
import server/private_rows { Private }
import server/saved_state
import server/store
import ./rows { Person, Trip }

pub type State {
  pub people: store.Table<Text, Person> = store.Table(),  // by user id

  // A trip's owner is its traveler.
  pub trips: store.Table<Text, Private<Trip>, store.InMemory, TripIndexes> = store.Table(),
}

pub State is store.Tables

pub data TripIndexes { traveler: store.Index<Text> }

pub TripIndexes is store.Indexes<Text, Private<Trip>> {
  fn add_keys(edit self, _id: Text, trip: Private<Trip>) { @traveler.add(trip.owner) }
}

pub fn State.is_traveler(self, trip_id: Str, user_id: Str) -> Bool {
  @trips.get(trip_id) is some(trip) and trip.owner == user_id
}

pub const database = saved_state.Database<State>.new()

// Users sign in with an email address that they've shown is theirs. Their session is in a cookie.
pub const store_options: saved_state.Options = saved_state.Options {
  members: members.Options { token_transport: :cookie, names: :confirmed_emails },
}

pub State is saved_state.Stored {
  keeps_members = true
  keeps_jobs = true

  // This runs after every change, whichever mutation, job or sign-up made it. If a rule is broken,
  // nothing is saved.
  fn rules(before: State, after: State, edit tx: saved_state.Tx) {
    State { people, trips } = after

    only_own_account =
      people.all_changes(before.people, (id, was, _) => id == tx.user_id and was is none)
    tx.guard_rule("a name and an address are set once, by their owner", only_own_account)

    only_own_trips = trips.all_old_rows(before.trips, trip => trip.owner == tx.user_id)
      and trips.all_new_values(before.trips, trip => trip.owner, id => id == tx.user_id)
    kept_trips = tx.keeps_rule("only its traveler changes a trip", only_own_trips)
    proved require kept_trips
  }
}
