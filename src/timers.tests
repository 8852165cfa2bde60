// These call the mutations directly, since a scene can't get in between a deadline and its timer.
import calls { Edit, Seen }
import server/backend
import ../share/coverage { Span }
import ./access
import ./check_ins { Plan }
import ./delays { Listed }
import ./follow_ups { Report }
import ./letters { Line }
import ./state { sample_state }
import ./friends
import ./watches
import ./charge

const deadline = state.now + 5h

pub fn run_timer_job(edit db: State, edit tx: Tx, key: (Text, Text)) {
  escalate_and_ring(edit db, edit tx, key)
}

fn letters_in(tx: Tx, line: Line) -> Int {
  ["ann", "bo", "cy", "di"].sum(
    name => trip_mail.waiting_count(tx, line, "t", "{name}@example.com")
  )
}

test "a timer rings once, from its deadline on, for the traveler and both her friends" {
  var db = sample_state()
  for (offset, letters) in [(-1ms, 0), (0s, 3), (1ms, 0)] {
    var tx = saved_state.fake_tx("", deadline + offset)
    ring(edit db, edit tx, ("t", "next"))
    expect letters_in(tx, :lasting_alerts) == letters
  }
}

test "a late tick that beats the timer is mailed as missed, and then as checked in" {
  (offset, letters, ticks) = each((-1ms, 0, 0), (0s, 3, 2))
  var db = sample_state(), tx = saved_state.fake_tx("ann", deadline + offset)
  check_ins.tick(backend.fake_user("ann"), edit db, edit tx, "t", "next", "")
  ring(edit db, edit tx, ("t", "next"))
  expect letters_in(tx, :lasting_alerts) == letters
  expect letters_in(tx, :ticks) == ticks
}

test "a late move that beats the timer is still mailed as missed" {
  (offset, letters) = each((-1ms, 0), (0s, 3))
  var db = sample_state(), tx = saved_state.fake_tx("ann", deadline + offset)
  ann = backend.fake_user("ann")
  was = check_ins.plan_of(access.viewer(db, ann, "t").check_in(db, "next"))
  moving = Edit.of(was, Plan { ..was, zone: "America/Lima" })
  _ = check_ins.update(ann, edit db, edit tx, "t", "next", moving)
  ring(edit db, edit tx, ("t", "next"))
  expect letters_in(tx, :lasting_alerts) == letters
}

test "a delay that beats the timer is still mailed as missed, and then as moved" {
  (offset, letters, stand_downs) = each((-1ms, 0, 0), (0s, 3, 2))
  var db = sample_state(), tx = saved_state.fake_tx("ann", deadline + offset)
  db.check_ins.remove(("t", "missed"))
  delay_next(edit db, edit tx)
  ring(edit db, edit tx, ("t", "next"))
  expect letters_in(tx, :lasting_alerts) == letters and letters_in(tx, :stand_downs) == stand_downs
}

fn delay_next(edit db: State, edit tx: Tx) {
  listed: List<Listed> = [
    Listed { id: "moved", deadline: deadline + 3h },
    Listed { id: "next", deadline },
  ]
  delays.push_back(backend.fake_user("ann"), edit db, edit tx, "t", "next", Seen.of(listed), 30)
}

test "word that she's safe that beats the timer isn't overtaken by it" {
  var db = sample_state(), tx = saved_state.fake_tx("cy", deadline)
  db.check_ins.remove(("t", "missed"))
  report = Report { outcome: :heard_safe, note: "" }
  follow_ups.record(backend.fake_user("cy"), edit db, edit tx, "t", "next", 0, report)
  ring(edit db, edit tx, ("t", "next"))
  expect letters_in(tx, :lasting_alerts) == 3 and letters_in(tx, :stand_downs) == 2
}

// Bo's watch ended three hours ago, and Cy's has just begun.
test "a call that beats the job after an outage loses none of the mail that was owed" {
  var db = sample_state(), earlier = saved_state.fake_tx("", state.now)
  escalation.catch_up(edit db, edit earlier, access.for_job(db, "t"))
  (name, call) = each(
    ("ann", "tick"),
    ("ann", "move"),
    ("ann", "delay"),
    ("ann", "remove"),
    ("bo", "offer"),
    ("bo", "start"),
    ("bo", "leave"),
    ("cy", "take back"),
    ("cy", "press"),
    ("cy", "follow up"),
  )
  var tx = saved_state.fake_tx(name, state.now + 4h + 1m)
  user = backend.fake_user(name)
  match call {
    "tick" => check_ins.tick(user, edit db, edit tx, "t", "next", "")
    "move" => {
      was = check_ins.plan_of(access.viewer(db, user, "t").check_in(db, "next"))
      _ = check_ins.update(user, edit db, edit tx, "t", "next", Edit.of(was, Plan {
        ..was,
        zone: "America/Lima",
      }))
    }
    "delay" => delay_next(edit db, edit tx)
    "remove" => friends.remove(user, edit db, edit tx, "t", "bo@example.com")
    "offer" =>
      watches.offer(user, edit db, edit tx, "t", [Span { start: tx.now, end: tx.now + 1h }])
    "start" => watches.start_now(user, edit db, edit tx, "t")
    "leave" => friends.leave(user, edit db, edit tx, "t")
    "take back" => watches.take_back(user, edit db, edit tx, "t", "w", Set.of(["missed", "next"]))
    "press" => charge.take_on(user, edit db, edit tx, "t")
    else => follow_ups.record(user, edit db, edit tx, "t", "missed", 0, Report {
      outcome: :no_answer,
      note: "",
    })
  }

  expect letters_in(tx, :watch_starts) == 1
  for line in [Line.reminders, :watch_starts] {
    expect trip_mail.waiting_count(tx, line, "t", "cy@example.com") == 1
  }
}
