// Choosing the friends who may see a trip. An invitation goes to an email address, whether or not
// that has an account yet, so inviting someone doesn't reveal who uses the site.
import calls
import email { Email }
import time
import unicode
import server/backend { Tx, User }
import ./access { Viewer }
import ./board
import ./escalation
import ./facts
import ./lost_hours
import ./rows { DailyCount }
import ./state { State }
import ./trip_mail

// This counts those who haven't answered too.
const max_friends = 20

// Anyone can join, so this keeps the site from being used to send junk mail.
const max_invitations_a_day = 40

pub data Invitation { key trip_id: Text, traveler: Text, traveler_email: Text }

export query invitations(user: User, db: State) -> List<Invitation> {
  access.inviters(db, user).map(((trip_id, person)) => {
    Invitation { trip_id, traveler: person.name, traveler_email: person.email }
  })
}

export mutation invite(user: User, edit db: State, edit tx: Tx, trip_id: Text, address: Email) {
  traveler = access.traveler(db, user, trip_id)
  invitee = unicode.lower("{address}")
  if reason_not_to_invite(db, traveler, invitee) is some(reason) {
    fail calls.invalid(reason, field: "address")
  }

  count_invitation(edit db, user, time.date(tx.now))
  db.add_invitation((trip_id, invitee), tx.now)
  trip_mail.queue(db, edit tx, :invited, trip_id, invitee)
}

fn count_invitation(edit db: State, user: User, today: time.Date) {
  count = if db.invitations_sent.get(user.id) is some(sent) and sent.date == today {
    sent.count
  } else {
    0
  }

  if count >= max_invitations_a_day {
    fail calls.invalid("You've sent {max_invitations_a_day} invitations today. Try again tomorrow.")
  }

  db.invitations_sent.put(user.id, DailyCount { date: today, count: count + 1 })
}

fn reason_not_to_invite(db: State, traveler: Viewer, invitee: Str) -> Text? {
  (friend_ids, invited) = (traveler.friend_ids(db), traveler.invited_addresses(db))
  if invitee == db.person(traveler.user_id).email {
    "That's your own address. Someone else has to do the watching."
  } else if friend_ids.any(id => db.person(id).email == invitee) {
    "They're already a friend on this trip."
  } else if invited.has(invitee) {
    "You've already invited them."
  } else if friend_ids.size + invited.size >= max_friends {
    "A trip can have up to {max_friends} friends."
  } else {
    none
  }
}

// If they've accepted since the traveler's screen was drawn, she still means them to be out.
export mutation remove(user: User, edit db: State, edit tx: Tx, trip_id: Text, address: Text) {
  claim succeeds == facts.is_traveler(old db, trip_id, user.id)
  claim if succeeds {
    db.invitation_rows().row((trip_id, unicode.lower(address))) is none
  }

  claim every id: Text {
    if succeeds and facts.alone_has_address(old db, id, unicode.lower(address)) {
      not facts.is_friend(db, trip_id, id)
    }
  }

  traveler = access.traveler(db, user, trip_id)
  unwanted = unicode.lower(address)
  friend_id = traveler.friend_ids(db).first_where(id => db.person(id).email == unwanted)
  db.remove_invitation((trip_id, unwanted))
  if friend_id is some(id) { drop(edit db, edit tx, traveler, id) }
}

// Their mail goes now, since nothing says who was a friend once the trip has been deleted.
fn drop(edit db: State, edit tx: Tx, caller: Viewer, friend_id: Str) {
  escalation.catch_up(edit db, edit tx, caller)
  db.drop_friend(caller.trip_id, friend_id)
  trip_mail.withdraw_news(edit tx, caller.trip_id, db.person(friend_id).email)
  escalation.settle(edit db, caller, tx.now)
}

export mutation accept(user: User, edit db: State, edit tx: Tx, trip_id: Text) {
  claim succeeds
    == (facts.is_invited(old db, trip_id, user.id)
      and not facts.is_traveler(old db, trip_id, user.id))
  claim if succeeds { facts.is_on_trip(db, trip_id, user.id) }

  db.remove_invitation(access.own_invitation(db, user, trip_id))
  db.add_friend(trip_id, user.id, tx.now)
}

export mutation decline(user: User, edit db: State, trip_id: Text) {
  db.remove_invitation(access.own_invitation(db, user, trip_id))
}

export mutation leave(user: User, edit db: State, edit tx: Tx, trip_id: Text) {
  claim succeeds == facts.is_friend(old db, trip_id, user.id)
  claim if succeeds { not facts.is_on_trip(db, trip_id, user.id) }
  claim if succeeds {
    lost_hours.are_others_told(old db, db, trip_id, user.id, old tx.now)
  }

  claim if succeeds { lost_hours.is_she_warned(old db, db, trip_id, old tx.now) }

  friend = access.friend(db, user, trip_id)
  before = board.build(db, friend, tx.now)
  drop(edit db, edit tx, friend, user.id)
  loss = lost_hours.of_friend(before, user.id)
  proof lost_hours.leaving_loses_friend(before, old db, db, trip_id, user.id, tx.now)
  lost_hours.report(edit db, edit tx, friend, loss)
}
