// The server's tables. They're held in memory, and each change is synced to a log on disk before
// the reply is sent.
part closed_tables
part rules

import server/members
import server/private_rows { Private }
import server/saved_state
import server/store
import ./rows { CheckIn, DailyCount, Escalation, FollowUp, Person, SavedWatch, Trip, WarningPause }

pub type PersonTable = store.Table<(Text, Text), Moment, store.InMemory, PersonIndexes>
pub type WatchTable = store.Table<(Text, Text, Text), Private<SavedWatch>>
pub type TimerTable = store.Table<(Text, Text), Moment, store.InMemory, TimerIndexes>
pub type PauseTable = store.Table<Text, WarningPause, store.InMemory, PauseIndexes>
pub type EscalationTable = store.Table<Text, Escalation, store.InMemory, EscalationIndexes>

pub type State {
  pub people: store.Table<Text, Person> = store.Table(),  // by user id

  // A trip's owner is its traveler.
  pub trips: store.Table<Text, Private<Trip>, store.InMemory, TripIndexes> = store.Table(),

  // When each was sent, by trip and email address.
  invitations: PersonTable = store.Table(),

  // How many each user sent on the last day that they sent any.
  pub invitations_sent: store.Table<Text, DailyCount> = store.Table(),

  // When each accepted, by trip and user id.
  friends: PersonTable = store.Table(),

  // By trip and id. The owner of these rows, and of the next two tables', is their trip.
  pub check_ins: store.Table<(Text, Text), Private<CheckIn>> = store.Table(),

  // By trip, friend and id.
  watches: WatchTable = store.Table(),

  // By trip, check-in and id.
  pub follow_ups: store.Table<(Text, Text, Text), Private<FollowUp>> = store.Table(),

  // The deadlines that are still to be mailed about if they pass, by trip and check-in.
  timers: TimerTable = store.Table(),

  warning_pauses: PauseTable = store.Table(),  // by trip

  // By trip, for those that are in alarm.
  escalations: EscalationTable = store.Table(),
}

// The timers were first saved as "alarms", so that name has to stay on disk.
pub State is store.Tables { timers as "alarms" }

pub data TripIndexes { traveler: store.Index<Text> }

pub TripIndexes is store.Indexes<Text, Private<Trip>> {
  fn add_keys(edit self, _id: Text, trip: Private<Trip>) { @traveler.add(trip.owner) }
}

// Finds one person's rows on every trip.
pub data PersonIndexes { person: store.Index<Text> }

pub PersonIndexes is store.Indexes<(Text, Text), Moment> {
  fn add_keys(edit self, key: (Text, Text), _since: Moment) { @person.add(key.1) }
}

pub data TimerIndexes { due: store.Due }

pub TimerIndexes is store.Indexes<(Text, Text), Moment> {
  fn add_keys(edit self, _key: (Text, Text), deadline: Moment) { @due.add(deadline) }
}

pub data PauseIndexes { ends: store.Due }

pub PauseIndexes is store.Indexes<Text, WarningPause> {
  fn add_keys(edit self, _trip_id: Text, pause: WarningPause) { @ends.add(pause.until) }
}

pub data EscalationIndexes { due: store.Due }

pub EscalationIndexes is store.Indexes<Text, Escalation> {
  fn add_keys(edit self, _trip_id: Text, escalation: Escalation) { @due.add(escalation.due) }
}

pub fn State.is_traveler(self, trip_id: Str, user_id: Str) -> Bool {
  @trips.get(trip_id) is some(trip) and trip.owner == user_id
}

pub fn State.is_friend(self, trip_id: Str, user_id: Str) -> Bool {
  @friend_rows().has((trip_id, user_id))
}

pub fn State.person(self, user_id: Str) -> Person {
  @people.get(user_id) else panic("joining saves a person, and nobody is removed")
}

pub const database = saved_state.Database<State>.new()

// Users sign in with an email address that they've shown is theirs. Their session is in a cookie.
pub const store_options: saved_state.Options = saved_state.Options {
  members: members.Options { token_transport: :cookie, names: :confirmed_emails },
}

pub State is saved_state.Stored {
  keeps_members = true
  keeps_jobs = true

  // This runs after every change, whichever mutation, job or sign-up made it. If a rule is broken,
  // nothing is saved. rules.stet spells each one out.
  fn rules(before: State, after: State, edit tx: saved_state.Tx) {
    // A new table won't compile until it's listed here, as a reminder to give it a rule.
    State {
      people: _,
      trips: _,
      invitations: _,
      invitations_sent: _,
      friends: _,
      check_ins: _,
      watches: _,
      follow_ups: _,
      timers: _,
      warning_pauses: _,
      escalations: _,
    } = after

    change = Change { before, after, user_id: tx.user_id, now: tx.now }

    tx.guard_rule(
      "a name and an address are set once, by their owner",
      change.only_adds_own_account(),
    )

    kept_trips = tx.keeps_rule("only its traveler changes a trip", change.only_edits_own_trips())
    proved require kept_trips

    kept_invitations =
      tx.keeps_rule("only the traveler invites", change.only_invites_to_own_trips())
    proved require kept_invitations

    kept_friends =
      tx.keeps_rule("a friend was invited and has accepted", change.only_adds_chosen_friends())
    proved require kept_friends

    kept_check_ins =
      tx.keeps_rule("only the traveler changes a check-in", change.only_edits_own_check_ins())
    proved require kept_check_ins

    kept_record =
      tx.keeps_rule("a check-in's past isn't rewritten", change.keeps_check_ins_truthful())
    proved require kept_record

    kept_moves =
      tx.keeps_rule("a moved deadline shows what it was moved from", change.shows_moves())
    proved require kept_moves

    kept_misses = tx.keeps_rule("a miss stays on the record", change.keeps_misses())
    proved require kept_misses

    kept_open_misses =
      tx.keeps_rule("a miss is ticked off before it goes", change.keeps_misses_until_ticked())
    proved require kept_open_misses

    kept_watches =
      tx.keeps_rule("only a friend sets their own hours", change.only_edits_own_watches())
    proved require kept_watches

    kept_hours = tx.keeps_rule(
      "moving a deadline never extends anyone's hours",
      change.keeps_check_ins_and_watches_apart(),
    )
    proved require kept_hours

    kept_past =
      tx.keeps_rule("nobody offers to have been watching", change.only_offers_the_future())
    proved require kept_past

    kept_past_hours = tx.keeps_rule("a friend's past hours stay", change.keeps_past_hours())
    proved require kept_past_hours

    kept_leavers =
      tx.keeps_rule("a friend who has gone has no watches", change.drops_leavers_watches())
    proved require kept_leavers

    kept_authors =
      tx.keeps_rule("only a friend on watch follows up", change.only_follows_up_on_watch())
    proved require kept_authors

    kept_follow_ups = tx.keeps_rule("a follow-up is never changed", change.keeps_follow_ups())
    proved require kept_follow_ups

    kept_timers = tx.keeps_rule("a timer follows its deadline", change.keeps_timers_set())
    proved require kept_timers

    tx.guard_rule("a timer that's due is mailed before it goes", change.mails_due_timers(tx))

    tx.guard_rule("a warning stays owed until it's mailed", change.mails_owed_warnings(tx))

    kept_charge =
      tx.keeps_rule("a friend takes charge by their own act", change.only_takes_own_charge())
    proved require kept_charge

    kept_deletion = tx.keeps_rule("a deleted trip leaves no rows", change.deletes_whole_trips())
    proved require kept_deletion
  }
}
