// The traveler's check-ins: planning them, moving them and ticking them off.
import calls { Edit, Seen }
import time
import server/backend { Tx, User }
import server/private_rows { Private }
import ./access
import ./escalation
import ./facts
import ./rows { CheckIn, Note, Title, furthest_ahead }
import ./state { State }
import ./status
import ./timers
import ./trip_mail
import ./zones

const max_check_ins = 200

pub type Tick = rows.Tick

// A check-in as it's typed. The date and the time are those in `zone`.
pub data Plan { title: Title, note: Note, date: time.Date, time: time.TimeOfDay, zone: Text? }

pub fn plan_of(check_in: CheckIn) -> Plan {
  CheckIn { title, note, deadline, zone, .. } = check_in
  local = zones.local_time(deadline, zone)
  Plan { title, note, date: local.date, time: local.time, zone }
}

fn Plan.to_check_in(self) -> CheckIn {
  zone = @zone else ""
  CheckIn { title: @title, note: @note, deadline: zones.moment_at(@date, @time, zone), zone }
}

// This is none if the plan names no time that exists.
spec fn deadline_in(plan: Plan) -> Moment? {
  zones.moment_at(plan.date, plan.time, plan.zone else "") catch _ { return none }
}

// An edit keeps the saved deadline unless it changes the day, the time or the zone.
spec fn deadline_after_edit(was: CheckIn, typed: Plan) -> Moment? {
  shown = plan_of(was)
  is_retyped = typed.date != shown.date or typed.time != shown.time or typed.zone != shown.zone
  if is_retyped { deadline_in(typed) } else { was.deadline }
}

spec fn can_be_set(deadline: Moment, now: Moment) -> Bool {
  deadline > now and facts.is_within_two_years(deadline, now)
}

spec fn is_open_as_planned(check_in: CheckIn?, plan: Plan, deadline: Moment?) -> Bool {
  check_in is some(saved)
    and saved.tick is none
    and saved.deadline == deadline
    and (saved.title, saved.note, saved.zone) == (plan.title, plan.note, plan.zone else "")
}

fn check_deadline(deadline: Moment, now: Moment) {
  if deadline <= now {
    fail calls.invalid("That time has already passed there. Choose a later one.")
  }

  if deadline > now + furthest_ahead {
    fail calls.invalid("That's over two years away. Check the year.")
  }
}

pub fn save(edit db: State, trip_id: Str, id: Str, take check_in: CheckIn) {
  db.check_ins.put((trip_id, id), Private(trip_id, check_in))
}

export mutation add(user: User, edit db: State, edit tx: Tx, trip_id: Text, plan: Plan) -> Text {
  claim succeeds
    == (facts.is_traveler(old db, trip_id, user.id)
      and (old db).check_ins.count_under(trip_id) < 200
      and deadline_in(plan) is some(deadline)
      and can_be_set(deadline, old tx.now))
  claim if succeeds {
    is_open_as_planned(facts.check_in(db, trip_id, result), plan, deadline_in(plan))
      and db.check_ins.differs_only_at(old db.check_ins, (trip_id, result))
  }

  _ = access.traveler(db, user, trip_id)
  if db.check_ins.count_under(trip_id) >= max_check_ins {
    fail calls.invalid(
      "A trip can have up to {max_check_ins} check-ins. Start another for the rest."
    )
  }

  check_in = plan.to_check_in()
  check_deadline(check_in.deadline, tx.now)
  id = tx.new_id()
  timers.set(edit db, edit tx, (trip_id, id), check_in.deadline)
  db.check_ins.insert((trip_id, id), Private(trip_id, check_in))
  id
}

// A watch isn't tied to any check-in, so a deadline that moves may simply leave it.
export mutation update(
  user: User,
  edit db: State,
  edit tx: Tx,
  trip_id: Text,
  id: Text,
  change: Edit<Plan>,
) -> Plan {
  claim succeeds
    == (facts.is_traveler(old db, trip_id, user.id)
      and facts.check_in(old db, trip_id, id) is some(was)
      and was.tick is none
      and change.over(plan_of(was)) returns typed
      and deadline_after_edit(was, typed) is some(deadline)
      and (deadline == was.deadline or can_be_set(deadline, old tx.now)))
  claim if succeeds {
    facts.check_in(old db, trip_id, id) is some(was)
      and change.over(plan_of(was)) returns typed
      and is_open_as_planned(
        facts.check_in(db, trip_id, id),
        typed,
        deadline_after_edit(was, typed),
      )
      and db.check_ins.differs_only_at(old db.check_ins, (trip_id, id))
  }

  // The proofs of the rules need this.
  claim if succeeds and facts.check_in(old db, trip_id, id) is some(was) {
    facts.check_in(db, trip_id, id) is some(edited)
      and keeps_history(was, edited, old tx.now)
      and db.timer_rows().differs_only_at((old db).timer_rows(), (trip_id, id))
      and db.timer_rows().row((trip_id, id))
        == if edited.deadline == was.deadline {
          (old db).timer_rows().row((trip_id, id))
        } else {
          some(edited.deadline)
        }
  }

  claim if succeeds {
    escalation.are_stood_down(old db, db, trip_id, old tx.now, :moved)
  }

  traveler = access.traveler(db, user, trip_id)
  saved = traveler.unticked_check_in(db, id)
  edited = edit_of(saved, change.over(plan_of(saved)), tx.now)
  escalation.change_misses(edit db, edit tx, traveler, :moved, (draft, draft_tx) => {
    if edited.deadline != saved.deadline {
      timers.set(edit draft, edit draft_tx, (trip_id, id), edited.deadline)
    }

    save(edit draft, trip_id, id, edited)
  })

  // This carries what `edit_of` claims over to the saved row.
  prove facts.check_in(old db, trip_id, id) == saved and facts.check_in(db, trip_id, id) == edited
  plan_of(edited)
}

pub spec fn keeps_history(was: CheckIn, edited: CheckIn, now: Moment) -> Bool {
  if edited.deadline == was.deadline {
    (edited.moved_from, edited.first_miss) == (was.moved_from, was.first_miss)
  } else {
    edited.moved_from == was.deadline
      and (edited.first_miss is none) == (was.first_miss is none and now < was.deadline)
  }
}

fn edit_of(saved: CheckIn, typed: Plan, now: Moment) -> CheckIn {
  claim succeeds
    == (deadline_after_edit(saved, typed) is some(deadline)
      and (deadline == saved.deadline or can_be_set(deadline, now)))
  claim if succeeds {
    is_open_as_planned(result, typed, deadline_after_edit(saved, typed))
      and keeps_history(saved, result, now)
  }

  Plan { title, note, .. } = typed
  reworded = CheckIn { ..saved, title, note, zone: typed.zone else "", tick: none }

  // A delay can reach a time that the clocks repeat, which would be read back an hour early.
  if typed == Plan { ..plan_of(saved), title, note } { return reworded }

  deadline = typed.to_check_in().deadline
  if deadline == saved.deadline { return reworded }
  check_deadline(deadline, now)
  moved_to(reworded, deadline, now)
}

pub fn moved_to(take check_in: CheckIn, deadline: Moment, now: Moment) -> CheckIn {
  if check_in.deadline <= now {
    check_in.first_miss = check_in.first_miss else check_in.deadline
  }

  check_in.moved_from = check_in.deadline
  check_in.deadline = deadline
  check_in
}

export mutation remove(
  user: User,
  edit db: State,
  edit tx: Tx,
  trip_id: Text,
  id: Text,
  seen: Seen<Plan>,
) {
  saved = access.traveler(db, user, trip_id).check_in(db, id)
  seen.check_unchanged(plan_of(saved))
  if saved.deadline <= tx.now {
    fail calls.invalid("Its deadline has passed, so it stays on the record.")
  }

  if db.follow_ups.count_under((trip_id, id)) > 0 {
    fail calls.invalid("A friend has followed it up, so it stays on the record.")
  }

  if saved.first_miss is not none {
    fail calls.invalid("It was missed before you moved it, so it stays on the record.")
  }

  db.check_ins.remove((trip_id, id))
  timers.set(edit db, edit tx, (trip_id, id), none)
}

// This takes no Seen, since word that she's safe shouldn't be refused over a screen that's behind.
export mutation tick(
  user: User,
  edit db: State,
  edit tx: Tx,
  trip_id: Text,
  id: Text,
  message: Note,
) {
  claim succeeds
    == (facts.is_traveler(old db, trip_id, user.id)
      and facts.check_in(old db, trip_id, id) is some(was)
      and was.tick is none)
  claim if succeeds and facts.check_in(old db, trip_id, id) is some(was) {
    facts.check_in(db, trip_id, id) == CheckIn { ..was, tick: Tick { at: old tx.now, message } }
      and db.check_ins.differs_only_at(old db.check_ins, (trip_id, id))
  }

  // Friends who were alerted may still be looking for her, so word is queued for each of them.
  claim if succeeds
      and facts.check_in(old db, trip_id, id) is some(was)
      and status.was_missed(was, old tx.now) {
    trip_mail.has_told_friends(db, :checked_in_late, trip_id)
  }

  traveler = access.traveler(db, user, trip_id)
  var check_in = traveler.unticked_check_in(db, id)

  // This isn't `change_misses`, since word of a tick goes whether or not it ends the alarm.
  escalation.catch_up(edit db, edit tx, traveler)
  check_in.tick = Tick { at: tx.now, message }
  save(edit db, trip_id, id, check_in)
  timers.clear_for_tick(edit db, edit tx, (trip_id, id), status.was_missed(check_in, tx.now))
  escalation.settle(edit db, traveler, tx.now)
}

// For a tick on the wrong check-in, which would otherwise leave nobody looking out for it.
export mutation undo_tick(
  user: User,
  edit db: State,
  edit tx: Tx,
  trip_id: Text,
  id: Text,
  seen: Seen<Tick>,
) {
  claim if succeeds and facts.check_in(old db, trip_id, id) is some(was) {
    facts.check_in(db, trip_id, id) == CheckIn { ..was, tick: none }
  }

  var check_in = access.traveler(db, user, trip_id).check_in(db, id)
  seen.check_unchanged(check_in.tick else return)
  if check_in.deadline <= tx.now {
    fail calls.invalid("Its deadline has passed, so the tick stays. Add a new check-in instead.")
  }

  check_in.tick = none
  timers.set(edit db, edit tx, (trip_id, id), check_in.deadline)
  save(edit db, trip_id, id, check_in)
}
