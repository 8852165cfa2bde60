// The kinds of mail about a trip. A row here says how one is treated, and wording.stet says how it
// reads. trip_mail.stet queues them, and delivery.stet sends them.

// A waiting letter is saved with the name of its news, so those have to stay.
pub table News    | line: Line      | addressee: Addressee | lasts: Lifetime {
  invited         | :invitations    | :invitee             | :with_trip
  missed          | :lasting_alerts | :friend              | :beyond_trip
  may_need_help   | :lasting_alerts | :friend              | :beyond_trip
  nobody_on_watch | :lasting_alerts | :friend              | :beyond_trip
  overdue         | :lasting_alerts | :traveler            | :with_trip
  unanswered      | :reminders      | :friend              | :while_unanswered
  still_overdue   | :reminders      | :traveler            | :while_unanswered
  watch_begun     | :watch_starts   | :friend              | :while_on_watch
  reported_safe   | :stand_downs    | :friend              | :beyond_trip
  moved           | :stand_downs    | :friend              | :beyond_trip
  checked_in_late | :ticks          | :friend              | :beyond_trip
  unwatched       | :warnings       | :traveler            | :with_trip
}

// What someone still has to be to the trip when their letter is sent.
pub type Addressee = invitee | friend | traveler

// How long a waiting letter is still worth sending. Her friends hear how a trip ended even if she
// has deleted it. `while_on_watch` means that its friend is, during an alarm.
pub type Lifetime = beyond_trip | with_trip | while_unanswered | while_on_watch

// The queue counts and removes letters by their line, which it calls their owner.
// A waiting letter is saved with its line's `saved_name`, so those have to stay, though "alarms"
// means letters here, and "all-clears" only holds word of a tick.
pub table Line   | saved_name: Str | role: Role {
  lasting_alerts | "alarms"        | :lasting_alert
  reminders      | "reminders"     | :passing_alert
  watch_starts   | "watch-starts"  | :passing_alert
  stand_downs    | "stand-downs"   | :all_clear
  ticks          | "all-clears"    | :all_clear
  warnings       | "warnings"      | :other
  invitations    | ""              | :other
}

// A lasting alert still goes once the alarm has ended, and a passing one is then out of date.
pub type Role = lasting_alert | passing_alert | all_clear | other

// Each person has their own lines, so that one friend's full mailbox holds up nobody else's news.
// A trip has just one for its warnings, and one for its invitations.
pub fn Line.key(self, trip_id: Str, address: Str = "") -> Text {
  match self {
    :invitations => trip_id
    :warnings => "{trip_id}/{@saved_name}"
    else => "{trip_id}/{@saved_name}/{address}"
  }
}

// The queue sends letters in any order. So an all-clear waits until that friend's alerts have gone,
// and her own word comes last.
pub fn Line.waits_for(self, other: Line) -> Bool {
  (@role is :all_clear and other.role is :lasting_alert | :passing_alert)
    or (self is :ticks and other is :stand_downs)
}
