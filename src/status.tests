import ./rows { Outcome, Tick }

const deadline = Moment.epoch() + 100h

// Times are counted from the deadline.
fn bus(ticked: Duration? = none) -> CheckIn {
  tick = ticked.map(offset => Tick { at: deadline + offset, message: "" })
  CheckIn { title: "Bus", note: "", deadline, zone: "UTC", tick }
}

fn status_after(news: [(Outcome, Duration)]) -> Status {
  follow_ups = news.map(((outcome, offset)) => {
    FollowUp { author_id: "bo", watch_id: "w", at: deadline + offset, outcome, note: "" }
  })

  status_of(bus(), follow_ups, deadline + 1h)
}

test "word that she's safe counts from the very moment of the deadline" {
  expect status_after([]) is :missed
  expect status_after([(:heard_safe, -1ms)]) is :missed
  expect status_after([(:heard_safe, 0s)]) is :found_safe
}

test "the follow-up that was recorded last decides, even in a tie or if the clock was set back" {
  second = each(6m, 5m, 4m)
  expect status_after([(:heard_safe, 5m), (:no_answer, second)]) is :missed
  expect status_after([(:no_answer, 5m), (:heard_safe, second)]) is :found_safe
}

test "a tick at the very moment of the deadline is late" {
  expect not was_missed(bus(ticked: -1ms), deadline + 1h)
  expect was_missed(bus(ticked: 0s), deadline + 1h)
}
