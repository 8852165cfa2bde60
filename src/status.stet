// Where a check-in stands.
import ./rows { CheckIn, FollowUp }

// `found_safe` means that she hasn't ticked it off, but a friend has heard that she's safe.
// Only a page that has lost the server finds one `unconfirmed`, once its deadline passes.
pub type Status = upcoming | missed | found_safe | ticked | unconfirmed

// The follow-ups are oldest first.
pub fn status_of(check_in: CheckIn, follow_ups: [FollowUp], now: Moment) -> Status {
  claim result is not :unconfirmed
  claim (result is :ticked) == (check_in.tick is not none)
  claim (result is :upcoming) == (check_in.tick is none and now < check_in.deadline)
  claim (result is :found_safe)
    == (check_in.tick is none
      and now >= check_in.deadline
      and follow_ups.last() is some(news)
      and news.outcome is :heard_safe
      and news.at >= check_in.deadline)

  // The alarm is never silenced by old news, or by a friend who has only tried to reach her.
  claim if result is :found_safe {
    any news in follow_ups { news.outcome is :heard_safe and news.at >= check_in.deadline }
  }

  // Nor does it stay silent once a friend has become worried again.
  claim every i in 0..follow_ups.size {
    if result is :found_safe and follow_ups[i].outcome is not :heard_safe {
      any later in i + 1..follow_ups.size { follow_ups[later].outcome is :heard_safe }
    }
  }

  if check_in.tick is not none { return :ticked }
  if now < check_in.deadline { return :upcoming }
  latest = follow_ups.last() else return :missed
  if latest.outcome is :heard_safe and latest.at >= check_in.deadline {
    :found_safe
  } else {
    :missed
  }
}

// This stays true after a late tick or a move, since a friend may still have a search to call off.
pub fn was_missed(check_in: CheckIn, now: Moment) -> Bool {
  claim result
    == (check_in.first_miss is not none
      or (now >= check_in.deadline
        and not (check_in.tick is some(tick) and tick.at < check_in.deadline)))

  check_in.first_miss is not none or check_in.deadline <= min(now, check_in.tick?.at else now)
}
