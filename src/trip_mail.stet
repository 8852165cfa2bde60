// Mail about a trip. It has only the traveler's name and a link, since mail gets forwarded, and
// stays with a friend who has been removed.
import error
import json { Json }
import smtp
import server/jobs
import server/mail
import server/rules
import server/saved_state { Tx }
import ./escalation
import ./facts
import ./letters { Line, News }
import ./mail_settings
import ./state { database, State }
import ./warnings

// `traveler_id` is for when the trip has been deleted. An earlier build's letters don't have it.
data Letter { news: News, trip_id: Text, address: Text, traveler_id: Text? = none }

Letter is Json { is_saved = true }

data Letters {}

Letters is jobs.Queue {
  name = "letters"
  Value = Letter
}

pub fn queue(db: State, edit tx: Tx, news: News, trip_id: Str, address: Str) {
  letter = Letter { news, trip_id, address, traveler_id: db.trips.get(trip_id)?.owner }
  Letters {}.add(edit tx, news.line.key(trip_id, address), letter)
}

// This includes any letter that's being sent.
pub fn waiting_count(tx: Tx, line: Line, trip_id: Str, address: Str = "") -> Int {
  Letters {}.count_for(tx, line.key(trip_id, address))
}

// An alert never waits, so an all-clear could otherwise follow a later one.
fn withdraw_all_clears(edit tx: Tx, trip_id: Str, address: Str) {
  for line in Line.all {
    if line.role is :all_clear { Letters {}.remove_for(edit tx, line.key(trip_id, address)) }
  }
}

// For a friend who has left or been removed.
pub fn withdraw_news(edit tx: Tx, trip_id: Str, address: Str) {
  for line in Line.all {
    if line.role is :alert | :passing_alert {
      Letters {}.remove_for(edit tx, line.key(trip_id, address))
    }
  }

  withdraw_all_clears(edit tx, trip_id, address)
}

spec fn has_queued(news: News, trip_id: Str, address: Str) -> Bool {
  queue(news: news, trip_id: trip_id, address: address) called
}

pub spec fn has_told_friends(db: State, news: News, trip_id: Str) -> Bool {
  has_told_friends_but(db, news, trip_id, none)
}

pub spec fn has_told_friends_but(db: State, news: News, trip_id: Str, except_id: Str?) -> Bool {
  every id: Text {
    if db.friend_rows().row((trip_id, id)) is not none and except_id != id {
      db.people.row(id) is some(friend) and has_queued(news, trip_id, friend.email)
    }
  }
}

pub spec fn has_told_traveler(db: State, news: News, trip_id: Str) -> Bool {
  if db.trips.row(trip_id) is some(trip) {
    db.people.row(trip.owner) is some(traveler) and has_queued(news, trip_id, traveler.email)
  }
}

// Sends an all-clear. It waits for their reminders, so those that it puts out of date are tried
// now, which drops them.
pub fn tell_friends(db: State, edit tx: Tx, news: News, trip_id: Str) {
  claim has_told_friends(db, news, trip_id)

  for address in friend_addresses(db, trip_id) {
    queue(db, edit tx, news, trip_id, address)
    for line in Line.all {
      if line.role is :passing_alert {
        Letters {}.retry_now_for(edit tx, line.key(trip_id, address))
      }
    }
  }
}

pub fn alarm_friends(db: State, edit tx: Tx, news: News, trip_id: Str, except_id: Str? = none) {
  claim has_told_friends_but(db, news, trip_id, except_id)

  for address in friend_addresses(db, trip_id, except_id) {
    withdraw_all_clears(edit tx, trip_id, address)
    queue(db, edit tx, news, trip_id, address)
  }
}

pub fn tell_traveler(db: State, edit tx: Tx, news: News, trip_id: Str) {
  claim has_told_traveler(db, news, trip_id)

  trip = db.trips.get(trip_id) else return
  queue(db, edit tx, news, trip_id, db.person(trip.owner).email)
}

// One that's still waiting does instead, so that an outage doesn't end in a burst.
pub fn remind_friend(db: State, edit tx: Tx, news: News, trip_id: Str, friend_id: Str) {
  address = db.person(friend_id).email
  withdraw_all_clears(edit tx, trip_id, address)
  if waiting_count(tx, news.line, trip_id, address) == 0 {
    queue(db, edit tx, news, trip_id, address)
  }
}

pub fn remind_traveler(db: State, edit tx: Tx, trip_id: Str) {
  trip = db.trips.get(trip_id) else return
  address = db.person(trip.owner).email
  if [Line.alerts, :reminders].all(line => waiting_count(tx, line, trip_id, address) == 0) {
    queue(db, edit tx, :still_overdue, trip_id, address)
  }
}

fn friend_addresses(db: State, trip_id: Str, except_id: Str? = none) -> List<Text> {
  claim every id: Text {
    if db.friend_rows().row((trip_id, id)) is not none and except_id != id {
      db.people.row(id) is some(friend) and result.has(friend.email)
    }
  }

  keys = db.friend_rows().all().under(trip_id).keys()
  keys.filter(key => except_id != key.1).map(key => db.person(key.1).email)
}

// Sends the queued mail until the server stops. Left to itself, the queue would give up as soon as
// the relay refused a letter, though that may only mean a sending limit or a full mailbox.
pub fn send_queued() {
  Letters {}.run(database, :one_peer, send, note_sent, options: jobs.Options { give_up: :not_ever })
}

fn note_sent(edit db: State, edit tx: Tx, letter: Letter, _answer: ()) {
  if letter.news is :unwatched { warnings.note_sent(edit db, letter.trip_id, tx.now) }
}

const keep_trying_for = 72h

fn send(job: jobs.Job<Letter>) {
  if would_overtake(job.value) {
    fail jobs.again_in((Clock.now() - job.added_at).clamp(1s, 1m))
  }

  try_once(job) catch failure {
    fail if Clock.now() > job.added_at + keep_trying_for { jobs.give_up(failure) } else { failure }
  }
}

fn would_overtake(letter: Letter) -> Bool {
  earlier = Line.all.filter(line => letter.news.line.waits_for(line))

  // Only a change can count a line.
  not earlier.is_empty() and database.change(rules.no_caller(), (_, tx) => {
    earlier.any(line => waiting_count(tx, line, letter.trip_id, letter.address) > 0)
  })
}

fn try_once(job: jobs.Job<Letter>) {
  (letter, db, now) = (job.value, database.state(), Clock.now())
  if not is_still_theirs(db, letter) or not is_still_true(db, letter, now) { return }
  traveler = db.person(db.trips.get(letter.trip_id)?.owner else letter.traveler_id else return).name
  address = smtp.Address.parse_international(letter.address)
    else fail jobs.give_up(error.other("bad address"))
  (url, closing) = if db.trips.has(letter.trip_id) {
    (link(letter), closing_of(db, letter))
  } else {
    (mail_settings.site_url(), advice_once_deleted)
  }

  subject = subject_of(db, letter, traveler, now)
  text = "{url}\n\n{subject}. {closing}\n"
  mailer = mail_settings.mailer()
  message = smtp.Mail {
    sender: smtp.Mailbox { name: "Someone Awake", address: mailer.sender },
    to: [smtp.Mailbox { name: "", address }],
    subject,
    text,
  }

  // A mailbox hides a second mail with the same key, and a retry may have newer words.
  verdict = mail.try_send_smtp(mailer.relay, "{job.idempotency_key} {text}", message)

  // Nobody has confirmed an invitation's address, so one that's refused was probably mistyped.
  if letter.news is :invited and verdict is :give_up(refusal, _) { fail jobs.give_up(refusal) }
  jobs.require_sent(verdict)
}

// A letter may wait for days if the relay is down, and its addressee may be removed meanwhile.
fn is_still_theirs(db: State, letter: Letter) -> Bool {
  Letter { news, trip_id, address, .. } = letter
  trip = db.trips.get(trip_id) else return news.lasts is :beyond_trip
  match news.addressee {
    :invitee => db.invitation_rows().has((trip_id, address))
    :friend => friend_addresses(db, trip_id).has(address)
    :traveler => address == db.person(trip.owner).email
  }
}

// One that's out of date is dropped here, and isn't withdrawn when the alarm ends. It might be on
// its way by then, and the all-clear has to wait for it.
fn is_still_true(db: State, letter: Letter, now: Moment) -> Bool {
  match letter.news.lasts {
    :while_unanswered => escalation.is_still_unanswered(db, letter.trip_id, now)
    :while_on_watch => escalation.is_still_watching(db, letter.trip_id, letter.address, now)
    :with_trip | :beyond_trip => true
  }
}

fn link(letter: Letter) -> Href {
  site_url = mail_settings.site_url()
  if letter.news is :invited { site_url } else { "{site_url}/trips/{letter.trip_id}" }
}

fn subject_of(db: State, letter: Letter, traveler: Str, now: Moment) -> Text {
  claim if letter.news is :checked_in_late {
    (result == "{traveler} has now checked in")
      == (db.trips.row(letter.trip_id) is none or not facts.is_in_alarm(db, letter.trip_id, now))
  }

  match letter.news {
    :invited => "{traveler} would like you to watch over a trip"
    :missed => "{traveler} has missed a check-in"
    :may_need_help => "{traveler} may still need help"
    :nobody_on_watch => "Nobody is on watch for {traveler}"
    :reported_safe => "{traveler} has been reported safe"
    :moved => "{traveler} has moved her missed check-in"
    :checked_in_late if escalation.is_still_in_alarm(db, letter.trip_id, now) =>
      "{traveler} has checked in, but another check-in is still overdue"
    :checked_in_late => "{traveler} has now checked in"
    :watch_begun => "Your watch has begun, and {traveler} is overdue"
    :unanswered => "Nobody has answered the alarm for {traveler}"
    :overdue | :still_overdue => "Your check-in is overdue"
    :unwatched => "One of your check-ins could go unnoticed for longer"
  }
}

fn closing_of(db: State, letter: Letter) -> Text {
  claim if letter.news is :overdue | :still_overdue {
    result.starts_with("Your friends are being told.")
      == any id: Text { db.friend_rows().row((letter.trip_id, id)) is not none }
  }

  if letter.news is not :overdue | :still_overdue { return advice(letter.news) }
  if db.friend_rows().count_under(letter.trip_id) == 0 {
    "Nobody is being told, since this trip has no friends on it. If you need help, call someone yourself. {advice(letter.news)}"
  } else {
    "Your friends are being told. {advice(letter.news)}"
  }
}

table advice(news: News) -> Str {
  :invited                   => "To answer, open that link, and sign in or create an account with this address."
  :missed                    => "The board has the latest news, and says what to do."
  :may_need_help             => "The board has the latest news, and says what to do."
  :nobody_on_watch           => "A check-in is still overdue. If you can, open the board and go on watch."
  :watch_begun               => "The board says who is on it, and what to do."
  :unanswered                => "If you can, open the board, go on watch and press “I'm on it”."
  :reported_safe             => "A friend has heard that all is well. The board has the latest news."
  :moved                     => "The board shows the new deadline."
  :checked_in_late           => "The board shows whether any other check-in is overdue."
  :overdue or :still_overdue => "If you're safe, tick it off or move its deadline."
  :unwatched                 => "A friend has taken back their hours. The board shows the gap."
}

const advice_once_deleted = "No check-in is overdue any more, and the trip has been deleted."
