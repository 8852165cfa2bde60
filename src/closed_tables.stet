// The only ways to the tables that `Private` can't protect, since their keys or their index say who
// is on a trip and when she's due. main.stet lists the functions that may read each.
part of state

import ../share/coverage { Span }

pub fn State.invitation_rows(self) -> read PersonTable { @invitations }

pub fn State.add_invitation(edit self, key: (Text, Text), now: Moment) {
  @invitations.put(key, now)
}

pub fn State.remove_invitation(edit self, key: (Text, Text)) { @invitations.remove(key) }

pub fn State.friend_rows(self) -> read PersonTable { @friends }

pub fn State.add_friend(edit self, trip_id: Str, friend_id: Str, now: Moment) {
  @friends.put((trip_id, friend_id), now)
}

pub fn State.drop_friend(edit self, trip_id: Str, friend_id: Str) {
  @friends.remove((trip_id, friend_id))
  _ = @watches.remove_range(:under((trip_id, friend_id)))
}

pub fn State.watch_rows(self) -> read WatchTable { @watches }

pub fn State.add_watch(edit self, key: (Text, Text, Text), span: Span) {
  @watches.insert(key, Private(key.0, SavedWatch { span }))
}

pub fn State.change_watch(edit self, key: (Text, Text, Text), span: Span) {
  @watches.put(key, Private(key.0, SavedWatch { span }))
}

pub fn State.remove_watch(edit self, key: (Text, Text, Text)) { @watches.remove(key) }

pub fn State.timer_rows(self) -> read TimerTable { @timers }

pub fn State.save_timer(edit self, key: (Text, Text), deadline: Moment?) {
  if deadline is some(due) { @timers.put(key, due) } else { @timers.remove(key) }
}

pub fn State.pause_rows(self) -> read PauseTable { @warning_pauses }

pub fn State.save_pause(edit self, trip_id: Str, pause: WarningPause?) {
  if pause is some(row) {
    @warning_pauses.put(trip_id, row)
  } else {
    @warning_pauses.remove(trip_id)
  }
}

pub fn State.escalation_rows(self) -> read EscalationTable { @escalations }

pub fn State.save_escalation(edit self, trip_id: Str, escalation: Escalation?) {
  if escalation is some(row) {
    @escalations.put(trip_id, row)
  } else {
    @escalations.remove(trip_id)
  }
}

pub fn State.delete_trip(edit self, trip_id: Str) {
  @trips.remove(trip_id)
  _ = @invitations.remove_range(:under(trip_id))
  _ = @friends.remove_range(:under(trip_id))
  _ = @check_ins.remove_range(:under(trip_id))
  _ = @watches.remove_range(:under(trip_id))
  _ = @follow_ups.remove_range(:under(trip_id))
  _ = @timers.remove_range(:under(trip_id))
  @warning_pauses.remove(trip_id)
  @escalations.remove(trip_id)
}
