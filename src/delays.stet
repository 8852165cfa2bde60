// Running late, which pushes back a check-in and the rest of the trip by the same amount.
import calls { Seen }
import server/backend { Tx, User }
import ../share/delay { Minutes }
import ./access { Viewer }
import ./check_ins
import ./escalation
import ./facts
import ./rows { CheckIn, furthest_ahead }
import ./state { State }
import ./timers

// A check-in that the form listed, with the deadline that it's to move from.
pub data Listed { id: Text, deadline: Moment }

const out_of_date =
  "This delay wasn't applied, because the check-ins have changed since the form listed them."

spec fn would_move(db: State, trip_id: Str, first_id: Str, id: Str) -> Bool {
  facts.check_in(db, trip_id, first_id) is some(first)
    and facts.check_in(db, trip_id, id) is some(saved)
    and saved.tick is none
    and saved.deadline >= first.deadline
}

spec fn is_up_to_date(listed: [Listed], db: State, trip_id: Str, first_id: Str) -> Bool {
  every item: Listed {
    listed.has(item)
      == (would_move(db, trip_id, first_id, item.id)
        and facts.check_in(db, trip_id, item.id)?.deadline == item.deadline)
  }
}

spec fn is_in_order(listed: [Listed]) -> Bool { listed.strictly_sorted((a, b) => a.id < b.id) }

spec fn is_valid(
  listed: [Listed],
  db: State,
  trip_id: Str,
  first_id: Str,
  amount: Duration,
  now: Moment,
) -> Bool {
  would_move(db, trip_id, first_id, first_id)
    and is_up_to_date(listed, db, trip_id, first_id)
    and is_in_order(listed)
    and every item in listed {
      now < item.deadline + amount and item.deadline <= now + 24h * 731 - amount
    }
}

spec fn is_delayed(was: CheckIn, moved: CheckIn, amount: Duration, now: Moment) -> Bool {
  moved.deadline - was.deadline == amount
    and (moved.title, moved.note, moved.zone, moved.tick)
      == (was.title, was.note, was.zone, was.tick)
    and check_ins.keeps_history(was, moved, now)
}

// `seen` is in the order of its ids. A delay puts it out of date, so that none is applied twice.
export mutation push_back(
  user: User,
  edit db: State,
  edit tx: Tx,
  trip_id: Text,
  id: Text,
  seen: Seen<List<Listed>>,
  minutes: Minutes,
) {
  spec now = old tx.now
  claim succeeds
    == (facts.is_traveler(old db, trip_id, user.id)
      and is_valid(seen.value, old db, trip_id, id, 1m * minutes, now))

  // All that were listed move, or none does, and no other check-in changes.
  claim every key: (Text, Text) {
    if succeeds and key.0 == trip_id and would_move(old db, trip_id, id, key.1) {
      facts.check_in(old db, trip_id, key.1) is some(was)
        and facts.check_in(db, trip_id, key.1) is some(moved)
        and is_delayed(was, moved, 1m * minutes, now)
    } else {
      identical(db.check_ins.row(key), (old db).check_ins.row(key))
    }
  }

  // The same form can't be sent again, with any amount.
  claim if succeeds { not is_up_to_date(seen.value, db, trip_id, id) }

  // Only an earlier check-in than the one she chose can still be raising the alarm.
  claim every other: Text {
    if succeeds and facts.is_raising(db, trip_id, other, now) {
      facts.check_in(old db, trip_id, other) is some(missed)
        and facts.check_in(old db, trip_id, id) is some(chosen)
        and missed.deadline < chosen.deadline
    }
  }

  claim if succeeds { escalation.are_stood_down(old db, db, trip_id, now, :moved) }

  traveler = access.traveler(db, user, trip_id)
  amount = 1m * minutes
  moving = check_request(db, traveler, id, seen, amount, tx.now)
  escalation.change_misses(edit db, edit tx, traveler, :moved, (draft, draft_tx) => {
    move_all(edit draft, edit draft_tx, trip_id, moving, amount)
  })

  // The chosen check-in is still listed with the deadline that it has left.
  prove facts.check_in(old db, trip_id, id) is some(chosen)
    and seen.value.has(Listed { id, deadline: chosen.deadline })
    and facts.check_in(db, trip_id, id)?.deadline != chosen.deadline
}

// Returns the check-ins to move.
fn check_request(
  db: State,
  traveler: Viewer,
  id: Str,
  seen: Seen<List<Listed>>,
  amount: Duration,
  now: Moment,
) -> List<(Text, CheckIn)> {
  claim succeeds == is_valid(seen.value, db, traveler.trip_id, id, amount, now)
  claim if succeeds {
    would_all_move(result, db, traveler.trip_id, id)
      and result.all_distinct(((key, _)) => key)
      and every (_, it) in result {
        now < it.deadline + amount and it.deadline <= now + furthest_ahead - amount
      }
  }

  first = traveler.unticked_check_in(db, id)

  proof access.lists_check_ins(db, traveler)
  moving =
    traveler.check_ins(db).filter(((_, it)) => it.tick is none and it.deadline >= first.deadline)
  prove would_all_move(moving, db, traveler.trip_id, id)
  listed = moving.map(((key, it)) => Listed { id: key, deadline: it.deadline })
  prove is_up_to_date(listed, db, traveler.trip_id, id) and is_in_order(listed)
  prove if is_up_to_date(seen.value, db, traveler.trip_id, id) and is_in_order(seen.value) {
    seen.value == listed
  } by {
    same_members_sorted(seen.value, listed, (a, b) => a.id < b.id)
  }

  seen.check_unchanged(listed, out_of_date)
  for (_, check_in) in moving { check_delay(check_in, amount, now) }
  moving
}

spec fn would_all_move(moving: [(Text, CheckIn)], db: State, trip_id: Str, first_id: Str) -> Bool {
  (every (id, saved) in moving {
    would_move(db, trip_id, first_id, id) and facts.check_in(db, trip_id, id) == saved
  })
    and every id: Text {
      if would_move(db, trip_id, first_id, id) {
        any (key, _) in moving { key == id }
      }
    }
}

// The two states differ in just these check-ins and their timers.
spec fn are_moved(
  moving: [(Text, CheckIn)],
  before: State,
  after: State,
  trip_id: Str,
  amount: Duration,
  now: Moment,
) -> Bool {
  (every (id, was) in moving {
    facts.check_in(after, trip_id, id) is some(moved)
      and is_delayed(was, moved, amount, now)
      and after.check_ins.row((trip_id, id))?.owner == trip_id
      and after.timer_rows().row((trip_id, id)) == moved.deadline
  })
    and every key: (Text, Text) {
      (key.0 == trip_id and any (id, _) in moving { id == key.1 })
        or (identical(after.check_ins.row(key), before.check_ins.row(key))
          and after.timer_rows().row(key) == before.timer_rows().row(key))
    }
}

fn move_all(
  edit db: State,
  edit tx: Tx,
  trip_id: Str,
  moving: [(Text, CheckIn)],
  amount: Duration,
) {
  proved require amount > 0s and moving.all_distinct(((id, _)) => id)
  proved require every (_, it) in moving { it.deadline <= tx.now + furthest_ahead - amount }
  claim are_moved(moving, old db, db, trip_id, amount, old tx.now)

  for done, (id, check_in) in moving {
    invariant are_moved(moving[..done], old db, db, trip_id, amount, old tx.now)

    moved = check_ins.moved_to(check_in, check_in.deadline + amount, tx.now)
    timers.set(edit db, edit tx, (trip_id, id), moved.deadline)
    check_ins.save(edit db, trip_id, id, moved)
  }
}

fn check_delay(check_in: CheckIn, amount: Duration, now: Moment) {
  if check_in.deadline + amount <= now {
    fail calls.invalid(
      "“{check_in.title}” would still be overdue. Choose a longer delay, or use “Move or edit”."
    )
  }

  if check_in.deadline > now + furthest_ahead - amount {
    fail calls.invalid("“{check_in.title}” would be over two years away.")
  }
}
