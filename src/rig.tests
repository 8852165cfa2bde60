// Runs the server's functions directly, with no network, store or page. exports.tests and
// reminders.tests each compare this with a model of their own.
import server/backend
import server/saved_state { Tx }
import ./check_ins
import ./letters { Line }
import ./scenes { plan_at }
import ./state { State, sample_state }
import ./trip_mail
import ./trips { TripDetails }

// Ann's trip, with Bo and Cy as her friends. `stops` has the ids of its check-ins.
pub data Rig { db: State, trip_id: Text, stops: List<Text>, change_count: Int = 0 }

// The sample has the same friends watching another trip, which mustn't count.
pub fn start_rig(deadlines: [Moment]) -> Rig {
  var db = sample_state(), tx = saved_state.fake_tx("ann", state.now)
  ann = backend.fake_user("ann")
  trip_id = trips.start(ann, edit db, edit tx, TripDetails { title: "Andes", if_missed: "" })
  for friend in ["bo", "cy"] { db.add_friend(trip_id, friend, state.now) }
  stops = deadlines.map(due => check_ins.add(ann, edit db, edit tx, trip_id, plan_at("Bus", due)))
  Rig { db, trip_id, stops }
}

// Makes one change, which has to pass the rules, and returns the transaction that holds its mail.
// If the change is refused, this undoes it and returns none.
pub fn Rig.change<E>(
  edit self,
  user_id: Str,
  now: Moment,
  make: fn(edit Rig, edit Tx) fails E,
) -> Tx? {
  before = copy @db
  var tx = saved_state.fake_tx(user_id, now)

  // Each fake transaction starts its ids afresh, so skip those that earlier ones may have used.
  for _ in 0..@change_count { _ = tx.new_id() }
  @change_count += 1
  make(edit self, edit tx) catch _ {
    @db = before
    return none
  }

  saved_state.run_rules(before, @db, edit tx)
  expect tx.broken_rule is none
  tx
}

pub fn Rig.queued_for(self, name: Str, tx: Tx, line: Line) -> Int {
  trip_mail.waiting_count(tx, line, @trip_id, "{name}@example.com")
}
