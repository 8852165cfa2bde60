// These tests break each rule on purpose. The mutations never do, so nothing else would notice if
// one were weakened.

fn trip_of(traveler: Str, title: Str = "Andes") -> Private<Trip> {
  Private(traveler, Trip { title, if_missed: "" })
}

// Ann is the traveler on the trip "t".
fn sample_state() -> State {
  var db = State {}
  for id in ["ann", "bo", "cy", "di"] { db.people.insert(id, person(id)) }
  db.trips.insert("t", trip_of("ann"))
  db
}

fn person(id: Str) -> Person { Person { name: id, email: "{id}@example.com" } }

fn is_allowed(user_id: Str, make_edit: fn(edit State)) -> Bool {
  before = sample_state()
  var after = copy before, tx = saved_state.fake_tx(user_id, Moment.epoch())
  make_edit(edit after)
  saved_state.run_rules(before, after, edit tx)
  tx.broken_rule is none
}

test "a name and an address are set once, by their owner" {
  expect is_allowed("ed", db => db.people.put("ed", person("ed")))
  expect not is_allowed("bo", db => db.people.put("ed", person("ed")))
  expect not is_allowed("bo", db => db.people.put("bo", person("di")))
}

test "only its traveler changes a trip" {
  expect is_allowed("ann", db => db.trips.put("t", trip_of("ann", "Alps")))
  expect not is_allowed("ann", db => db.trips.put(each("t", "new"), trip_of("bo")))
  expect not is_allowed("bo", db => db.trips.put("t", trip_of(each("ann", "bo"), "Alps")))
  expect not is_allowed("bo", db => db.trips.remove("t"))
}
