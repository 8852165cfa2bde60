// Running late, which pushes back a check-in and the rest of the trip by the same amount.
import calls { Seen }
import server/backend { Tx, User }
import ../share/delay { Minutes }
import ./access
import ./alarms
import ./check_ins
import ./escalation
import ./rows { CheckIn, furthest_ahead }
import ./state { State }

// A check-in that the form listed, with the deadline that it's to move from.
pub data Listed { id: Text, deadline: Moment }

const out_of_date =
  "This delay wasn't applied, because the check-ins have changed since the form listed them."

// `seen` is in the order of its ids. A delay puts it out of date, so that none is applied twice.
export mutation push_back(
  user: User,
  edit db: State,
  edit tx: Tx,
  trip_id: Text,
  id: Text,
  seen: Seen<List<Listed>>,
  minutes: Minutes,
) {
  traveler = access.traveler(db, user, trip_id)
  first = traveler.check_in(db, id)
  if first.tick is not none { fail calls.invalid("You've already ticked that one off.") }

  moving =
    traveler.check_ins(db).filter(((_, it)) => it.tick is none and it.deadline >= first.deadline)
  seen.check_unchanged(
    moving.map(((key, it)) => Listed { id: key, deadline: it.deadline }),
    out_of_date,
  )
  amount = 1m * minutes
  for (_, check_in) in moving { check_delay(check_in, amount, tx.now) }

  was_in_alarm = escalation.is_in_alarm(db, traveler, tx.now)
  escalation.catch_up(edit db, edit tx, traveler)
  for (key, check_in) in moving {
    moved = check_ins.moved_to(check_in, check_in.deadline + amount, tx.now)
    alarms.set(edit db, edit tx, (trip_id, key), moved.deadline)
    check_ins.save(edit db, trip_id, key, moved)
  }

  escalation.settle(edit db, traveler, tx.now)
  if was_in_alarm { escalation.stand_down(db, edit tx, traveler, :moved) }
}

fn check_delay(check_in: CheckIn, amount: Duration, now: Moment) {
  if check_in.deadline + amount <= now {
    fail calls.invalid(
      "“{check_in.title}” would still be overdue. Choose a longer delay, or use “Move or edit”."
    )
  }

  if check_in.deadline + amount > now + furthest_ahead {
    fail calls.invalid("“{check_in.title}” would be over two years away.")
  }
}
