fn line_for(news: News) -> Text { news.line.key("t", "a") }

// A waiting letter is saved with its line's name, so a new name would leave it out of the order.
test line_for {
  :invited         => "t"
  :unwatched       => "t/warnings"
  :missed          => "t/alarms/a"
  :may_need_help   => "t/alarms/a"
  :nobody_on_watch => "t/alarms/a"
  :overdue         => "t/alarms/a"
  :unanswered      => "t/reminders/a"
  :still_overdue   => "t/reminders/a"
  :watch_begun     => "t/watch-starts/a"
  :reported_safe   => "t/stand-downs/a"
  :moved           => "t/stand-downs/a"
  :checked_in_late => "t/all-clears/a"
}
