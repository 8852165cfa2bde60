// These read each kind of letter in full. trip_mail.tests has those that say she's overdue.
import server/scenarios { checkpoint, last_as_reply, set_peer, wait }
import ./main { play }
import ./scenes { Noon, before_noon, invite_by_name, step_until, wait_until }
import ./subjects {
  checked_in, invited, may_need_help, missed, moved, nobody_on_watch, reported_safe, unanswered,
  unwatched, watch_begun,
}
import ./trips

with scenarios

const site = "https://app.example"

// The subject and the body of each mail that they've had.
fn letters_to(name: Str, noon: Noon) -> List<(Text, Text)> {
  noon.since.outgoing_calls("MAIL {name}@example.com").map(
    sent => (sent.header("subject"), Text(last_as_reply([sent]).body.replace("\r", "").trim()))
  )
}

fn letter(link: Str, subject: Str, closing: Str) -> (Text, Text) {
  (subject, "{link}\n\n{subject}. {closing}")
}

fn link_to_trip(noon: Noon) -> Text { "{site}/trips/{noon.trip.id}" }

test "each alert says what to do, while nobody acts" {
  play(() => {
    noon = before_noon([("12:20", "12:40")])
    link = link_to_trip(noon)
    step_until(1, "12:45")
    expect letters_to("bo", noon) == [
      letter(link, missed, "The board has the latest news, and says what to do."),
      letter(link, watch_begun, "The board says who is on it, and what to do."),
      letter(link, unanswered, "If you can, open the board, go on watch and press “I'm on it”."),
      letter(
        link,
        nobody_on_watch,
        "A check-in is still overdue. If you can, open the board and go on watch.",
      ),
    ]
  })
}

test "word that she's safe is followed by her tick, or by word that she may need help" {
  play(() => {
    noon = before_noon([("12:20", "12:40")])
    (trip, link) = (noon.trip, link_to_trip(noon))
    wait_until(1, "12:21")
    trip.follow_up(trip.bo, noon.bus, :heard_safe)
    wait_until(1, "12:23")
    next = if each(true, false) {
      trip.tick(noon.bus)
      letter(link, checked_in, "The board shows whether any other check-in is overdue.")
    } else {
      trip.follow_up(trip.bo, noon.bus, :no_answer)
      letter(link, may_need_help, "The board has the latest news, and says what to do.")
    }

    wait(10s)
    expect letters_to("cy", noon)[1..] == [
      letter(
        link,
        reported_safe,
        "A friend has heard that all is well. The board has the latest news.",
      ),
      next,
    ]
  })
}

test "friends are told of a move, and she's warned when its watch is taken back" {
  play(() => {
    noon = before_noon([("12:20", "12:40")])
    (trip, link) = (noon.trip, link_to_trip(noon))
    wait_until(1, "12:01")
    trip.move(noon.bus, 1, "12:30")
    wait_until(1, "12:03")
    trip.take_back(trip.bo)
    wait(10s)
    expect letters_to("cy", noon)[1..] == [letter(link, moved, "The board shows the new deadline.")]
    expect letters_to("ann", noon)[1..]
      == [letter(link, unwatched, "A friend has taken back their hours. The board shows the gap.")]
  })
}

test "an invitation links to the site, and so does word of a tick on a trip that has been deleted" {
  play(() => {
    noon = before_noon([])
    trip = noon.trip
    invite_by_name(trip.ann, trip.id, "Di")
    wait_until(1, "12:01")
    expect letters_to("di", noon) == [
      letter(
        site,
        invited,
        "To answer, open that link, and sign in or create an account with this address.",
      ),
    ]

    set_peer("smtp", :down)
    trip.tick(noon.bus)
    trip.ann.send(Server.trips.delete(trip.id))
    wait(1m)
    set_peer("smtp", :ok)
    wait(15m)
    expect letters_to("cy", noon)[1..] == [
      letter(site, checked_in, "No check-in is overdue any more, and the trip has been deleted."),
    ]
  })
}
