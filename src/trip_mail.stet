// Queues the mail about a trip, and withdraws what's waiting. letters.stet lists its kinds.
import error
import json { Json }
import server/jobs
import server/saved_state { Tx }
import ./letters { Line, News }
import ./state { database, State }

// `traveler_id` is for when the trip has been deleted. An earlier build's letters don't have it.
pub data Letter { news: News, trip_id: Text, address: Text, traveler_id: Text? = none }

pub Letter is Json { is_saved = true }

// This is private, so that a letter is only added or removed by the functions that claims name.
data Letters {}

Letters is jobs.Queue {
  name = "letters"
  Value = Letter
}

// Hands each letter to `send` until the server stops. Left to itself, the queue would give up as
// soon as the relay refused one, though that may only mean a sending limit or a full mailbox.
pub fn run_queue(
  send: concurrent fn(jobs.Job<Letter>) fails error.Error,
  note_sent: pure fn(edit State, edit Tx, Letter, ()) fails error.Error,
) {
  Letters {}.run(database, :one_peer, send, note_sent, options: jobs.Options { give_up: :not_ever })
}

pub fn queue(db: State, edit tx: Tx, news: News, trip_id: Str, address: Str) {
  letter = Letter { news, trip_id, address, traveler_id: db.trips.get(trip_id)?.owner }
  Letters {}.add(edit tx, news.line.key(trip_id, address), letter)
}

// This includes any letter that's being sent.
pub fn waiting_count(tx: Tx, line: Line, trip_id: Str, address: Str = "") -> Int {
  Letters {}.count_for(tx, line.key(trip_id, address))
}

// An alert never waits, so an all-clear could otherwise follow a later one.
fn withdraw_all_clears(edit tx: Tx, trip_id: Str, address: Str) {
  for line in Line.all {
    if line.role is :all_clear { Letters {}.remove_for(edit tx, line.key(trip_id, address)) }
  }
}

// For a friend who has left or been removed.
pub fn withdraw_news(edit tx: Tx, trip_id: Str, address: Str) {
  for line in Line.all {
    if line.role is :lasting_alert | :passing_alert {
      Letters {}.remove_for(edit tx, line.key(trip_id, address))
    }
  }

  withdraw_all_clears(edit tx, trip_id, address)
}

spec fn has_queued(news: News, trip_id: Str, address: Str) -> Bool {
  queue(news: news, trip_id: trip_id, address: address) called
}

pub spec fn has_told_friends(db: State, news: News, trip_id: Str) -> Bool {
  has_told_friends_but(db, news, trip_id, none)
}

pub spec fn has_told_friends_but(db: State, news: News, trip_id: Str, except_id: Str?) -> Bool {
  every id: Text {
    if db.friend_rows().row((trip_id, id)) is not none and except_id != id {
      db.people.row(id) is some(friend) and has_queued(news, trip_id, friend.email)
    }
  }
}

pub spec fn has_told_traveler(db: State, news: News, trip_id: Str) -> Bool {
  if db.trips.row(trip_id) is some(trip) {
    db.people.row(trip.owner) is some(traveler) and has_queued(news, trip_id, traveler.email)
  }
}

// Queues one for each friend. It waits for their passing alerts, so those are tried now, which
// drops any that it has put out of date.
pub fn send_all_clear(db: State, edit tx: Tx, news: News, trip_id: Str) {
  claim has_told_friends(db, news, trip_id)

  for address in friend_addresses(db, trip_id) {
    queue(db, edit tx, news, trip_id, address)
    for line in Line.all {
      if line.role is :passing_alert {
        Letters {}.retry_now_for(edit tx, line.key(trip_id, address))
      }
    }
  }
}

pub fn alert_friends(db: State, edit tx: Tx, news: News, trip_id: Str, except_id: Str? = none) {
  claim has_told_friends_but(db, news, trip_id, except_id)

  for address in friend_addresses(db, trip_id, except_id) {
    withdraw_all_clears(edit tx, trip_id, address)
    queue(db, edit tx, news, trip_id, address)
  }
}

pub fn tell_traveler(db: State, edit tx: Tx, news: News, trip_id: Str) {
  claim has_told_traveler(db, news, trip_id)

  trip = db.trips.get(trip_id) else return
  queue(db, edit tx, news, trip_id, db.person(trip.owner).email)
}

// `news` is what her friends are told.
pub fn alert_everyone(db: State, edit tx: Tx, news: News, trip_id: Str) {
  claim has_told_friends(db, news, trip_id) and has_told_traveler(db, :overdue, trip_id)

  alert_friends(db, edit tx, news, trip_id)
  tell_traveler(db, edit tx, :overdue, trip_id)
}

// One that's still waiting does instead, so that an outage doesn't end in a burst.
pub fn remind_friend(db: State, edit tx: Tx, news: News, trip_id: Str, friend_id: Str) {
  address = db.person(friend_id).email
  withdraw_all_clears(edit tx, trip_id, address)
  if waiting_count(tx, news.line, trip_id, address) == 0 {
    queue(db, edit tx, news, trip_id, address)
  }
}

pub fn remind_traveler(db: State, edit tx: Tx, trip_id: Str) {
  trip = db.trips.get(trip_id) else return
  address = db.person(trip.owner).email
  if [Line.lasting_alerts, :reminders].all(line => waiting_count(tx, line, trip_id, address) == 0) {
    queue(db, edit tx, :still_overdue, trip_id, address)
  }
}

pub fn friend_addresses(db: State, trip_id: Str, except_id: Str? = none) -> List<Text> {
  claim every id: Text {
    if db.friend_rows().row((trip_id, id)) is not none and except_id != id {
      db.people.row(id) is some(friend) and result.has(friend.email)
    }
  }

  keys = db.friend_rows().all().under(trip_id).keys()
  keys.filter(key => except_id != key.1).map(key => db.person(key.1).email)
}
