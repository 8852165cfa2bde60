// Sends the letters that trip_mail.stet has queued, in order, if they're still called for.
import error
import smtp
import server/jobs
import server/mail
import server/rules
import server/saved_state { Tx }
import ./escalation
import ./letters { Line }
import ./mail_settings
import ./state { database, State }
import ./trip_mail { Letter }
import ./warnings
import ./wording { Wording }

// Runs until the server stops.
pub fn send_queued() { trip_mail.run_queue(send, note_sent) }

fn note_sent(edit db: State, edit tx: Tx, letter: Letter, _answer: ()) {
  if letter.news is :unwatched { warnings.note_sent(edit db, letter.trip_id, tx.now) }
}

const keep_trying_for = 72h

fn send(job: jobs.Job<Letter>) {
  if would_overtake(job.value) {
    fail jobs.again_in((Clock.now() - job.added_at).clamp(1s, 1m))
  }

  try_once(job) catch failure {
    fail if Clock.now() > job.added_at + keep_trying_for { jobs.give_up(failure) } else { failure }
  }
}

fn would_overtake(letter: Letter) -> Bool {
  earlier = Line.all.filter(line => letter.news.line.waits_for(line))

  // Only a change can count a line.
  not earlier.is_empty() and database.change(rules.no_caller(), (_, tx) => {
    earlier.any(line => trip_mail.waiting_count(tx, line, letter.trip_id, letter.address) > 0)
  })
}

fn try_once(job: jobs.Job<Letter>) {
  (letter, db, now) = (job.value, database.state(), Clock.now())
  if not is_still_theirs(db, letter) or not is_still_true(db, letter, now) { return }
  traveler = traveler_of(db, letter) else return
  address = smtp.Address.parse_international(letter.address)
    else fail jobs.give_up(error.other("bad address"))
  Wording { subject, body } = wording.compose(db, letter.news, letter.trip_id, traveler, now)
  mailer = mail_settings.mailer()
  message = smtp.Mail {
    sender: smtp.Mailbox { name: "Someone Awake", address: mailer.sender },
    to: [smtp.Mailbox { name: "", address }],
    subject,
    text: body,
  }

  // A mailbox hides a second mail with the same key, and a retry may have newer words.
  verdict = mail.try_send_smtp(mailer.relay, "{job.idempotency_key} {body}", message)

  // Nobody has confirmed an invitation's address, so one that's refused was probably mistyped.
  if letter.news.addressee is :invitee and verdict is :give_up(refusal, _) {
    fail jobs.give_up(refusal)
  }

  jobs.require_sent(verdict)
}

// A letter may wait for days if the relay is down, and its addressee may be removed meanwhile.
fn is_still_theirs(db: State, letter: Letter) -> Bool {
  Letter { news, trip_id, address, .. } = letter
  trip = db.trips.get(trip_id) else return news.lasts is :beyond_trip
  match news.addressee {
    :invitee => db.invitation_rows().has((trip_id, address))
    :friend => trip_mail.friend_addresses(db, trip_id).has(address)
    :traveler => address == db.person(trip.owner).email
  }
}

// One that's out of date is dropped here, and isn't withdrawn when the alarm ends. It might be on
// its way by then, and the all-clear has to wait for it.
fn is_still_true(db: State, letter: Letter, now: Moment) -> Bool {
  match letter.news.lasts {
    :while_unanswered => escalation.is_still_unanswered(db, letter.trip_id, now)
    :while_on_watch => escalation.is_still_watching(db, letter.trip_id, letter.address, now)
    :with_trip | :beyond_trip => true
  }
}

// Her name. It's only none if an earlier build queued the letter, and its trip has been deleted.
fn traveler_of(db: State, letter: Letter) -> Text? {
  db.person(db.trips.get(letter.trip_id)?.owner else try letter.traveler_id).name
}
