// Who may see and do what. Queries and mutations get a trip's rows from here, and don't test the
// user themselves.
part lemmas/access

import calls
import server/backend { User }
import server/private_rows { Private, Reader }
import server/store
import ../share/coverage { Span }
import ./facts
import ./rows { CheckIn, Escalation, FollowUp, Person, Trip }
import ./state { PersonTable, State }

// Someone who may see a trip. Only `viewer` and `for_job` make one.
pub check Viewer {
  pub readonly user_id: Text,
  pub readonly traveler_id: Text,
  pub readonly trip_id: Text,
  pub readonly trip: Trip,
  reader: Reader,
}

pub fn Viewer.is_traveler(self) -> Bool { @user_id == @traveler_id }

const no_such_trip = "That trip has been deleted, or it isn't shared with you."

// A stranger gets the same answer whether or not the trip exists.
pub fn viewer(db: State, user: User, trip_id: Str) -> Viewer {
  claim succeeds
    == (db.trips.get(trip_id) is some(saved)
      and (saved.owner == user.id or db.friend_rows().has((trip_id, user.id))))
  claim if succeeds { result.reader.owner == trip_id }

  stored = db.trips.get(trip_id) else fail calls.not_found(no_such_trip)
  if stored.owner != user.id and not db.is_friend(trip_id, user.id) {
    fail calls.not_found(no_such_trip)
  }

  trip = stored.read(private_rows.read_as(stored.owner)) else panic("its owner can read a row")
  reader = private_rows.read_as(trip_id)
  Viewer { user_id: user.id, traveler_id: stored.owner, trip_id, trip, reader }
}

// For the jobs that mail a trip's people, which main.stet lists. It's nobody on the trip.
pub fn for_job(db: State, trip_id: Str) -> Viewer {
  stored = db.trips.get(trip_id) else panic("a deleted trip leaves no rows")
  trip = stored.read(private_rows.read_as(stored.owner)) else panic("its owner can read a row")
  reader = private_rows.read_as(trip_id)
  Viewer { user_id: "", traveler_id: stored.owner, trip_id, trip, reader }
}

pub fn traveler(db: State, user: User, trip_id: Str) -> Viewer {
  caller = viewer(db, user, trip_id)
  if not caller.is_traveler() { fail calls.forbidden("Only the traveler can do that.") }
  caller
}

pub fn friend(db: State, user: User, trip_id: Str) -> Viewer {
  caller = viewer(db, user, trip_id)
  if caller.is_traveler() {
    fail calls.forbidden("This is your own trip. Only your friends can do that.")
  }

  caller
}

// The user's own trips, and then those that they're a friend on.
pub fn trip_ids(db: State, user: User) -> List<Text> {
  own_trip_ids(db, user) + keys_naming(db.friend_rows(), user.id).map(key => key.0)
}

fn own_trip_ids(db: State, user: User) -> List<Text> {
  claim every id: Text { result.has(id) == facts.is_traveler(db, id, user.id) }
  claim result.strictly_sorted((first, second) => first < second)

  db.trips.all_with_key(it => it.traveler, user.id).keys()
}

fn keys_naming(table: PersonTable, person: Str) -> List<(Text, Text)> {
  claim every key: (Text, Text) {
    result.has(key) == (key.1 == person and table.row(key) is not none)
  }

  claim result.strictly_sorted((first, second) => first < second)

  table.all_with_key(it => it.person, person).keys()
}

// ## Invitations

// Who has invited the user to each trip. That's all that they learn until they accept.
pub fn inviters(db: State, user: User) -> List<(Text, Person)> {
  keys_naming(db.invitation_rows(), db.person(user.id).email).map(((trip_id, _)) => {
    trip = db.trips.get(trip_id) else panic("a deleted trip leaves no invitations")
    (trip_id, db.person(trip.owner))
  })
}

// Returns the key of the user's invitation to this trip.
pub fn own_invitation(db: State, user: User, trip_id: Text) -> (Text, Text) {
  key = (trip_id, db.person(user.id).email)
  if not db.invitation_rows().has(key) or db.is_traveler(trip_id, user.id) {
    fail calls.not_found("That invitation has been withdrawn, or you've already answered it.")
  }

  key
}

// Only the traveler sees who hasn't answered.
pub fn Viewer.invited_addresses(self, db: State) -> List<Text> {
  if not @is_traveler() { return [] }
  rows_under(db.invitation_rows(), @trip_id).map(((key, _)) => key.1)
}

// Nor do friends see each other's addresses.
pub fn Viewer.friend_address(self, db: State, friend_id: Str) -> Text? {
  if @is_traveler() { db.person(friend_id).email } else { none }
}

// ## A trip's rows

fn rows_under<K: store.SavedKey + Ordered, V: Copy + Owned, By: store.Indexes<K, V>>(
  table: store.Table<K, V, store.InMemory, By>,
  prefix: store.Prefix<K>,
) -> List<(K, V)> {
  claim every (key, row) in result { prefix.covers(key) and identical(table.row(key), some(row)) }
  claim every key: K {
    if prefix.covers(key) and table.row(key) is not none {
      any i in 0..result.size { result[i].0 == key }
    }
  }

  claim every j in 0..result.size {
    every i in 0..j { result[i].0 < result[j].0 }
  }

  table.all().under(prefix).to_list()
}

fn Viewer.open<T: Copy + Owned>(self, stored: Private<T>) -> T { @look_inside(stored) }

fn Viewer.look_inside<T: Copy + Owned>(self, stored: Private<T>) -> read T {
  from stored

  stored.read(@reader) else panic("the rules make a trip the owner of the rows under its id")
}

// These are in the order in which they accepted.
pub fn Viewer.friend_ids(self, db: State) -> List<Text> {
  rows_under(db.friend_rows(), @trip_id).sorted_by(((_, since)) => since).map(((key, _)) => key.1)
}

pub fn Viewer.check_in(self, db: State, id: Str) -> CheckIn {
  @open(
    db.check_ins.get((@trip_id, id)) else fail calls.not_found("That check-in has been removed.")
  )
}

// For the traveler, who can't move or tick one that she has ticked off.
pub fn Viewer.unticked_check_in(self, db: State, id: Str) -> CheckIn {
  check_in = @check_in(db, id)
  if check_in.tick is not none { fail calls.invalid("You've already ticked that one off.") }
  check_in
}

pub fn Viewer.check_ins(self, db: State) -> List<(Text, CheckIn)> {
  rows_under(db.check_ins, @trip_id).map(((key, stored)) => (key.1, @open(stored)))
}

pub fn Viewer.watches_of(self, db: State, friend_id: Str) -> List<(Text, Span)> {
  rows_under(db.watch_rows(), (@trip_id, friend_id))
    .map(((key, stored)) => (key.2, @open(stored).span))
}

pub fn Viewer.hours_of(self, db: State, friend_id: Str) -> List<Span> {
  @watches_of(db, friend_id).map(((_, span)) => span)
}

pub fn Viewer.own_watch(self, db: State, id: Str) -> Span {
  stored = db.watch_rows().get((@trip_id, @user_id, id))
  @open(stored else fail calls.not_found("That watch has been taken back, or it isn't yours.")).span
}

pub fn Viewer.own_watch_count(self, db: State) -> Int {
  db.watch_rows().count_under((@trip_id, @user_id))
}

pub fn Viewer.current_watch_id(self, db: State, now: Moment) -> Text? {
  claim (result is not none) == facts.is_on_watch(db, @trip_id, @user_id, now)
  claim if result is some(id) {
    facts.watch(db, @trip_id, @user_id, id) is some(span) and span.includes(now)
  }

  proof lists_watches(db, self, @user_id)
  for (id, span) in @watches_of(db, @user_id) {
    if span.includes(now) { return id }
  }

  none
}

pub fn Viewer.escalation(self, db: State) -> Escalation? { db.escalation_rows().get(@trip_id) }

pub fn Viewer.follow_ups(self, db: State, check_in_id: Str) -> List<FollowUp> {
  rows_under(db.follow_ups, (@trip_id, check_in_id)).map(((_, stored)) => @open(stored))
}

// The last of those, for a change that shouldn't copy them all.
pub fn Viewer.latest_follow_up(self, db: State, check_in_id: Str) -> FollowUp? {
  claim result is none or any id: Text { facts.is_latest_follow_up(db, @trip_id, check_in_id, id) }
  claim every id: Text {
    if facts.is_latest_follow_up(db, @trip_id, check_in_id, id) {
      result == facts.follow_up(db, @trip_id, check_in_id, id)
    }
  }

  keys = db.follow_ups.all().under((@trip_id, check_in_id)).reversed().limit(1).keys()
  key = try keys.first()
  prove facts.is_latest_follow_up(db, @trip_id, check_in_id, key.2)
  @open(db.follow_ups.get(key) else panic("its key was just listed"))
}

// On the whole trip.
pub fn Viewer.own_follow_up_count(self, db: State) -> Int {
  claim result == facts.follow_up_count(db, @trip_id, @user_id)

  @count_own_under(db, @trip_id)
}

pub fn Viewer.others_follow_up_count(self, db: State, check_in_id: Str) -> Int {
  claim result == facts.others_follow_up_count(db, @trip_id, check_in_id, @user_id)

  db.follow_ups.count_under((@trip_id, check_in_id)) - @count_own_under(db, (@trip_id, check_in_id))
}

// This takes one walk and copies no notes, since other changes wait for it. It lists the keys,
// where a number would do, so that its proof can match them with the saved ones.
fn Viewer.count_own_under(self, db: State, prefix: store.Prefix<(Text, Text, Text)>) -> Int {
  claim result
    == db.follow_ups.keys_in(:under(prefix)).count(key => facts.is_written_by(db, key, @user_id))

  var own = List<(Text, Text, Text)>()
  for row in db.follow_ups.all().under(prefix) {
    invariant own.all_distinct(key => key)
    invariant every key: (Text, Text, Text) {
      own.has(key)
        == (prefix.covers(key)
          and facts.is_written_by(db, key, @user_id)
          and not _rest.rows_left().has(key))
    }

    if row.read(stored => @look_inside(stored).author_id == @user_id) { own.push(row.key()) }
  }

  proof counts_own_follow_ups(db, prefix, @user_id, own)
  own.size
}
