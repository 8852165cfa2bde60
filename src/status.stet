// Where a check-in stands.
import ./rows { CheckIn, FollowUp }

// `found_safe` means that she hasn't ticked it off, but a friend has heard that she's safe.
// Only a page that has lost the server finds one `unconfirmed`, once its deadline passes.
pub type Status = upcoming | missed | found_safe | ticked | unconfirmed

// `latest` is the check-in's follow-up that was recorded last, if it has any.
pub fn status_of(check_in: CheckIn, latest: read FollowUp?, now: Moment) -> Status {
  claim result is not :unconfirmed
  claim (result is :ticked) == (check_in.tick is not none)
  claim (result is :upcoming) == (check_in.tick is none and now < check_in.deadline)
  claim (result is :found_safe)
    == (check_in.tick is none
      and now >= check_in.deadline
      and latest is some(news)
      and news.outcome is :heard_safe
      and news.at >= check_in.deadline)

  if check_in.tick is not none { return :ticked }
  if now < check_in.deadline { return :upcoming }
  if latest is some(news) and news.outcome is :heard_safe and news.at >= check_in.deadline {
    :found_safe
  } else {
    :missed
  }
}

// This stays true after a late tick or a move, since a friend may still have a search to call off.
pub fn was_missed(check_in: CheckIn, now: Moment) -> Bool {
  claim result
    == (check_in.first_miss is not none
      or (now >= check_in.deadline
        and not (check_in.tick is some(tick) and tick.at < check_in.deadline)))

  check_in.first_miss is not none or check_in.deadline <= min(now, check_in.tick?.at else now)
}
