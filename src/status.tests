import server/backend
import server/private_rows { Private }
import ./access
import ./board
import ./escalation
import ./rows { Outcome, Tick }
import ./state { sample_state }

const deadline = Moment.epoch() + 100h

// Times are counted from the deadline.
fn bus(ticked: Duration? = none) -> CheckIn {
  tick = ticked.map(offset => Tick { at: deadline + offset, message: "" })
  CheckIn { title: "Bus", note: "", deadline, zone: "UTC", tick }
}

// This saves them in order, so that the board and the alarm each have to find the latest.
fn status_after(news: [(Outcome, Duration)]) -> Status {
  var db = sample_state()
  _ = db.check_ins.remove_range(:all)
  db.check_ins.insert(("t", "bus"), Private("t", bus()))
  for i, (outcome, offset) in news {
    follow_up = FollowUp {
      author_id: "bo",
      watch_id: "w",
      at: deadline + offset,
      outcome,
      note: "",
    }

    db.follow_ups.insert(("t", "bus", "{i}"), Private("t", follow_up))
  }

  (ann, now) = (backend.fake_user("ann"), deadline + 1h)
  shown = board.show(ann, db, now, "t").entries[0].status
  expect escalation.is_in_alarm(db, access.viewer(db, ann, "t"), now) == (shown is :missed)
  shown
}

test "word that she's safe counts from the very moment of the deadline" {
  expect status_after([]) is :missed
  expect status_after([(:heard_safe, -1ms)]) is :missed
  expect status_after([(:heard_safe, 0s)]) is :found_safe
}

test "the follow-up that was recorded last decides, even in a tie or if the clock was set back" {
  second = each(6m, 5m, 4m)
  expect status_after([(:heard_safe, 5m), (:no_answer, second)]) is :missed
  expect status_after([(:no_answer, 5m), (:heard_safe, second)]) is :found_safe
}

test "a tick at the very moment of the deadline is late" {
  expect not was_missed(bus(ticked: -1ms), deadline + 1h)
  expect was_missed(bus(ticked: 0s), deadline + 1h)
}
