fn hour(number: Int) -> Moment { Moment.epoch() + 1h * number }

fn hours(start: Int, end: Int) -> Span { Span { start: hour(start), end: hour(end) } }

test "a watch covers a deadline at its start, but not one at its end" {
  expect unnoticed_gap(hour(20), [hours(20, 22)]) == some(0s)
  expect unnoticed_gap(hour(22) - 1ms, [hours(20, 22)]) == some(0s)
  expect unnoticed_gap(hour(22), [hours(20, 22)]) is none
  expect unnoticed_gap(hour(22), [hours(20, 22), hours(22, 23)]) == some(0s)
}

test "the gap ends at the next watch, however near an earlier one was" {
  expect unnoticed_gap(hour(10), [hours(30, 31), hours(8, 10), hours(15, 16), hours(15, 20)])
    == some(5h)
}

test "with no watches, or only empty ones, the gap has no end" {
  expect unnoticed_gap(hour(10), []) is none
  expect unnoticed_gap(hour(10), [hours(12, 12), hours(14, 11)]) is none
}

test "the gap is what waiting an hour at a time would find" (deadline: u8, offers: List<(u8, u8)>) {
  var waited: Duration? = none
  for now in Int(deadline)..256 {
    if offers.any(((start, end)) => start <= now and now < end) {
      waited = 1h * (now - deadline)
      break
    }
  }

  expect unnoticed_gap(hour(deadline), offers.map(((start, end)) => hours(start, end))) == waited
}
