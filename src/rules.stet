// What every change to the saved data has to obey. `State.rules` asks each of these questions.
part of state

import server/saved_state { Tx }
import ./status
import ./trip_mail

data Change { before: read State, after: read State, user_id: Text, now: Moment }

fn Change.is_by_traveler(self, trip_id: Str) -> Bool { @before.is_traveler(trip_id, @user_id) }

// The rules judge everyone's rows. This stays private, so that they only give out a yes or a no.
fn contents<T: Copy + Owned>(stored: Private<T>?) -> T? {
  row = try stored
  row.read(private_rows.read_as(row.owner))
}

// ## People and trips

// Invitations go by address, so someone who could change theirs could take another person's.
fn Change.only_adds_own_account(self) -> Bool {
  @after.people.all_changes(@before.people, (id, was, _) => id == @user_id and was is none)
}

fn Change.only_edits_own_trips(self) -> Bool {
  @after.trips.all_old_rows(@before.trips, trip => trip.owner == @user_id)
    and @after.trips.all_new_values(@before.trips, trip => trip.owner, id => id == @user_id)
}

fn Change.deletes_whole_trips(self) -> Bool {
  @after.trips.all_changes(@before.trips, (trip_id, _, trip) => {
    if trip is not none { return true }
    @after.invitations.count_under(trip_id) == 0
      and @after.friends.count_under(trip_id) == 0
      and @after.check_ins.count_under(trip_id) == 0
      and @after.watches.count_under(trip_id) == 0
      and @after.follow_ups.count_under(trip_id) == 0
      and @after.timers.count_under(trip_id) == 0
      and not @after.warning_pauses.has(trip_id)
      and not @after.escalations.has(trip_id)
  })
}

// ## Friends

// All that an invitation's addressee can do to it is answer it, which removes it.
fn Change.only_invites_to_own_trips(self) -> Bool {
  @after.invitations.all_changes(@before.invitations, ((trip_id, email), _, invitation) => {
    @is_by_traveler(trip_id)
      or (invitation is none and @before.people.get(@user_id)?.email == email)
  })
}

fn Change.only_adds_chosen_friends(self) -> Bool {
  @after.friends.all_changes(@before.friends, ((trip_id, friend_id), _, friend) => {
    if friend is none { return friend_id == @user_id or @is_by_traveler(trip_id) }
    friend_id == @user_id and @uses_up_invitation(trip_id) and not @is_by_traveler(trip_id)
  })
}

// An invitation that was left over would let a friend come back after being removed.
fn Change.uses_up_invitation(self, trip_id: Str) -> Bool {
  person = @before.people.get(@user_id) else return false
  @before.invitations.has((trip_id, person.email))
    and not @after.invitations.has((trip_id, person.email))
}

// ## Check-ins

fn Change.only_edits_own_check_ins(self) -> Bool {
  @after.check_ins.all_changes(@before.check_ins, ((trip_id, _), _, stored) => {
    @is_by_traveler(trip_id) and (stored is none or stored?.owner == trip_id)
  })
}

fn Change.keeps_check_ins_truthful(self) -> Bool {
  @after.check_ins.all_changes(@before.check_ins, ((trip_id, _), old_row, new_row) => {
    match (contents(old_row), contents(new_row)) {
      (none, some(added)) => added.deadline > @now and added.tick is none
      (some(was), some(edited)) => is_truthful_edit(was, edited, @now)
      (some(removed), none) => removed.deadline > @now or not @after.trips.has(trip_id)
      (none, none) => true
    }
  })
}

fn is_truthful_edit(was: CheckIn, edited: CheckIn, now: Moment) -> Bool {
  is_final = was.tick is not none and was.deadline <= now
  has_fair_deadline = edited.deadline == was.deadline or edited.deadline > now
  has_fair_tick = edited.tick == was.tick or edited.tick is none or edited.tick?.at == now
  not is_final and has_fair_deadline and has_fair_tick
}

fn Change.shows_moves(self) -> Bool {
  @after.check_ins.all_changes(@before.check_ins, (_, old_row, new_row) => {
    check_in = contents(new_row) else return true
    was = contents(old_row) else return check_in.moved_from is none
    if check_in.deadline == was.deadline {
      check_in.moved_from == was.moved_from
    } else {
      check_in.moved_from == was.deadline
    }
  })
}

// Her friends have been alerted, so no run of later changes may make it look as if they weren't.
fn Change.keeps_misses(self) -> Bool {
  @after.check_ins.all_changes(@before.check_ins, ((trip_id, _), old_row, new_row) => {
    was_missed = contents(old_row) is some(was) and status.was_missed(was, @now)
    match contents(new_row) {
      some(check_in) => status.was_missed(check_in, @now) == was_missed
      none => not was_missed or not @after.trips.has(trip_id)
    }
  })
}

// Her tick is what sends them word, so not even deleting the trip may take its place.
fn Change.keeps_misses_until_ticked(self) -> Bool {
  @after.check_ins.all_changes(@before.check_ins, (_, old_row, new_row) => {
    was = contents(old_row) else return true
    new_row is not none or was.tick is not none or not status.was_missed(was, @now)
  })
}

fn Change.keeps_timers_set(self) -> Bool {
  @after.check_ins.all_changes(@before.check_ins, (key, _, _) => @keeps_timer_right(key))
    and @after.timers.all_changes(@before.timers, (key, _, _) => @keeps_timer_right(key))
}

fn Change.keeps_timer_right(self, key: (Text, Text)) -> Bool {
  has_right_timer(@after, key, @now) or not has_right_timer(@before, key, @now)
}

// Once a deadline has passed, its timer may or may not have rung yet.
fn has_right_timer(db: State, key: (Text, Text), now: Moment) -> Bool {
  timer = db.timers.get(key)
  match contents(db.check_ins.get(key)) {
    some(open) if open.tick is none =>
      timer == open.deadline or (timer is none and open.deadline <= now)
    else => timer is none
  }
}

// This counts each person's letters, which a proof can't. `timers.set` proves what they say.
fn Change.mails_due_timers(self, tx: Tx) -> Bool {
  @after.timers.all_changes(@before.timers, ((trip_id, _), was, _) => {
    trip = @after.trips.get(trip_id) else return true
    if not (was is some(deadline) and deadline <= @now) { return true }
    @has_alert_for(tx, trip_id, trip.owner)
      and @after.friends.all().under(trip_id).keys().all(key => @has_alert_for(tx, trip_id, key.1))
  })
}

fn Change.has_alert_for(self, tx: Tx, trip_id: Str, user_id: Str) -> Bool {
  trip_mail.waiting_count(tx, :lasting_alerts, trip_id, @after.person(user_id).email) > 0
}

// ## Watches

// Someone else can only end a friend's watches by removing that friend.
fn Change.only_edits_own_watches(self) -> Bool {
  @after.watches.all_changes(@before.watches, ((trip_id, friend_id, _), _, stored) => {
    is_friend = @after.is_friend(trip_id, friend_id)
    match stored {
      some(watch) => friend_id == @user_id and is_friend and watch.owner == trip_id
      none => friend_id == @user_id or not is_friend
    }
  })
}

// A change that touches a check-in can't add or edit a watch, whoever makes it.
fn Change.keeps_check_ins_and_watches_apart(self) -> Bool {
  @after.check_ins.all_changes(@before.check_ins, (_, _, _) => false)
    or @after.watches.all_changes(@before.watches, (_, _, watch) => watch is none)
}

fn Change.only_offers_the_future(self) -> Bool {
  @after.watches.all_changes(@before.watches, (_, old_row, new_row) => {
    span = contents(new_row)?.span else return true
    span.start >= @now or (contents(old_row) is some(was) and span.is_within(was.span))
  })
}

// A friend can't hide that a check-in was missed on their watch, except by leaving the trip.
fn Change.keeps_past_hours(self) -> Bool {
  @after.watches.all_changes(@before.watches, ((trip_id, friend_id, _), old_row, new_row) => {
    was = contents(old_row)?.span else return true
    if was.start >= @now or not @after.is_friend(trip_id, friend_id) { return true }
    span = contents(new_row)?.span else return false
    span.start == was.start and span.end >= min(was.end, @now)
  })
}

fn Change.drops_leavers_watches(self) -> Bool {
  @after.friends.all_changes(@before.friends, (key, _, friend) => {
    friend is not none or @after.watches.count_under(key) == 0
  })
}

fn Change.mails_owed_warnings(self, tx: Tx) -> Bool {
  @after.warning_pauses.all_changes(@before.warning_pauses, (trip_id, was, pause) => {
    is_cleared = was?.is_owed == true and pause?.is_owed != true and @after.trips.has(trip_id)
    not is_cleared or trip_mail.waiting_count(tx, :warnings, trip_id) > 0
  })
}

// ## Follow-ups

fn Change.only_follows_up_on_watch(self) -> Bool {
  @after.follow_ups.all_changes(@before.follow_ups, ((trip_id, check_in_id, _), _, stored) => {
    follow_up = contents(stored) else return true
    watch = contents(@before.watches.get((trip_id, @user_id, follow_up.watch_id))) else return false
    check_in = contents(@before.check_ins.get((trip_id, check_in_id))) else return false
    is_signed =
      follow_up.author_id == @user_id and follow_up.at == @now and stored?.owner == trip_id
    is_signed and watch.span.includes(@now) and status.was_missed(check_in, @now)
  })
}

// Removing a check-in would hide its follow-ups, so that counts too.
fn Change.keeps_follow_ups(self) -> Bool {
  are_untouched = @after.follow_ups.all_changes(@before.follow_ups, ((trip_id, _, _), was, _) => {
    was is none or not @after.trips.has(trip_id)
  })

  are_still_shown = @after.check_ins.all_changes(@before.check_ins, (key, _, check_in) => {
    check_in is not none or @after.follow_ups.count_under(key) == 0
  })

  are_untouched and are_still_shown
}

// ## Charge

// A row only has room for one friend. Nobody else can put them there, or renew their hour.
fn Change.only_takes_own_charge(self) -> Bool {
  @after.escalations.all_changes(@before.escalations, (trip_id, was, row) => {
    some(:friend(charge)) = row?.answer else return true
    row?.answer == was?.answer
      or (charge.friend_id == @user_id
        and charge.renewed_at == @now
        and @after.is_friend(trip_id, @user_id))
  })
}
