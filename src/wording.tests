import time
import server/scenarios { checkpoint, last_as_reply, set_peer, wait }
import ./account { joined }
import ./check_ins { Plan }
import ./friends
import ./main { play }
import ./scenes {
  Noon, SharedTrip, before_noon, count_to, invite_by_name, last_to, plan, start_trip, step_until,
  subjects_to, wait_until,
}
import ./subjects {
  checked_in, invited, may_need_help, missed, moved, nobody_on_watch, overdue, partly_checked_in,
  reported_safe, unanswered, unwatched, watch_begun,
}
import ./trips
import ./watches

with scenarios

const site = "https://app.example"

// The subject and the body of each mail that they've had.
fn letters_to(name: Str, noon: Noon) -> List<(Text, Text)> {
  noon.since.outgoing_calls("MAIL {name}@example.com").map(
    sent => (sent.header("subject"), Text(last_as_reply([sent]).body.replace("\r", "").trim()))
  )
}

fn letter(link: Str, subject: Str, closing: Str) -> (Text, Text) {
  (subject, "{link}\n\n{subject}. {closing}")
}

fn link_to_trip(noon: Noon) -> Text { "{site}/trips/{noon.trip.id}" }

test "each alert says what to do, while nobody acts" {
  play(() => {
    noon = before_noon([("12:20", "12:40")])
    link = link_to_trip(noon)
    step_until(1, "12:45")
    expect letters_to("bo", noon) == [
      letter(link, missed, "The board has the latest news, and says what to do."),
      letter(link, watch_begun, "The board says who is on it, and what to do."),
      letter(link, unanswered, "If you can, open the board, go on watch and press “I'm on it”."),
      letter(
        link,
        nobody_on_watch,
        "A check-in is still overdue. If you can, open the board and go on watch.",
      ),
    ]
  })
}

test "word that she's safe is followed by her tick, or by word that she may need help" {
  play(() => {
    noon = before_noon([("12:20", "12:40")])
    (trip, link) = (noon.trip, link_to_trip(noon))
    wait_until(1, "12:21")
    trip.follow_up(trip.bo, noon.bus, :heard_safe)
    wait_until(1, "12:23")
    next = if each(true, false) {
      trip.tick(noon.bus)
      letter(link, checked_in, "The board shows whether any other check-in is overdue.")
    } else {
      trip.follow_up(trip.bo, noon.bus, :no_answer)
      letter(link, may_need_help, "The board has the latest news, and says what to do.")
    }

    wait(10s)
    expect letters_to("cy", noon)[1..] == [
      letter(
        link,
        reported_safe,
        "A friend has heard that all is well. The board has the latest news.",
      ),
      next,
    ]
  })
}

test "friends are told of a move, and she's warned when its watch is taken back" {
  play(() => {
    noon = before_noon([("12:20", "12:40")])
    (trip, link) = (noon.trip, link_to_trip(noon))
    wait_until(1, "12:01")
    trip.move(noon.bus, 1, "12:30")
    wait_until(1, "12:03")
    trip.take_back(trip.bo)
    wait(10s)
    expect letters_to("cy", noon)[1..] == [letter(link, moved, "The board shows the new deadline.")]
    expect letters_to("ann", noon)[1..]
      == [letter(link, unwatched, "A friend has taken back their hours. The board shows the gap.")]
  })
}

test "an invitation links to the site, and so does word of a tick on a trip that has been deleted" {
  play(() => {
    noon = before_noon([])
    trip = noon.trip
    invite_by_name(trip.ann, trip.id, "Di")
    wait_until(1, "12:01")
    expect letters_to("di", noon) == [
      letter(
        site,
        invited,
        "To answer, open that link, and sign in or create an account with this address.",
      ),
    ]

    set_peer("smtp", :down)
    trip.tick(noon.bus)
    trip.ann.send(Server.trips.delete(trip.id))
    wait(1m)
    set_peer("smtp", :ok)
    wait(15m)
    expect letters_to("cy", noon)[1..] == [
      letter(site, checked_in, "No check-in is overdue any more, and the trip has been deleted."),
    ]
  })
}

// ## What a letter says when it's sent

const friends_told = "Your friends are being told."
const nobody_told = "Nobody is being told, since this trip has no friends on it. If you need help, call someone yourself."

fn says_overdue(body: Str, trip: SharedTrip, who_is_told: Str) -> Bool {
  body.replace("\r", "").trim()
    == "{site}/trips/{trip.id}\n\n{overdue}. {who_is_told} If you're safe, tick it off or move its deadline."
}

// Bo has been invited, and hasn't answered.
fn trip_with_no_friends() -> SharedTrip {
  (ann, bo) = (joined("Ann"), joined("Bo"))
  trip = SharedTrip { id: start_trip(ann), ann, bo }
  invite_by_name(trip.ann, trip.id, "Bo")
  wait(10s)
  trip
}

test "she's mailed that nobody is being told, until someone accepts her invitation" {
  play(() => {
    (trip, since) = (trip_with_no_friends(), checkpoint())
    _ = trip.add(plan("Bus", 1, "12:00"))
    for count, at in ["12:01", "12:31"] {
      wait_until(1, at)
      expect count_to("ann", since) == count + 1
      expect says_overdue(last_to("ann", since), trip, nobody_told)
    }

    wait_until(1, "13:00")
    trip.bo.send(Server.friends.accept(trip.id))
    wait_until(1, "13:31")
    expect subjects_to("bo", since) == [unanswered] and count_to("ann", since) == 3
    expect says_overdue(last_to("ann", since), trip, friends_told)
  })
}

test "a retry has the same Message-ID, which hides a copy, only if it has the same words" {
  play(() => {
    (trip, since, accepts) = (trip_with_no_friends(), checkpoint(), each(false, true))
    _ = trip.add(plan("Bus", 1, "09:05"))
    set_peer("smtp", :drop)
    wait_until(1, "09:05:10")
    if accepts { trip.bo.send(Server.friends.accept(trip.id)) }
    set_peer("smtp", :ok)
    wait(10m)
    ids = since.outgoing_calls("MAIL ann@example.com").map(sent => sent.header("message-id"))
    expect ids.size >= 2 and (ids.first() == ids.last()) == not accepts
  })
}

type Turn =
  | miss
  | tick(oldest: Bool)
  | move
  | report_safe
  | accept
  | leave
  | remove
  | half_an_hour
  | relay_down
  | relay_up

type Turns = List<Turn> where it.size <= 8

fn play_turn(turn: Turn, trip: SharedTrip) {
  shown = trip.board()
  raising = shown.entries.filter(it => it.status is :missed).map(it => it.id)
  has_bo = not shown.friends.is_empty()
  match turn {
    :miss =>
      _ = trip.add(Plan { ..plan("Bus", 1, "09:00"), time: time.time_of_day(Clock.now() + 5s) })
    :tick(oldest) => if not raising.is_empty() {
      trip.tick(raising[if oldest { 0 } else { raising.size - 1 }])
    }
    :move => if raising.first() is some(id) { trip.move(id, 2, "12:00") }
    :report_safe => if has_bo and raising.first() is some(id) {
      trip.bo.send(Server.watches.start_now(trip.id))
      trip.follow_up(trip.bo, id, :heard_safe)
    }
    :accept => if not has_bo { trip.bo.send(Server.friends.accept(trip.id)) }
    :leave | :remove => if has_bo {
      if turn is :leave {
        trip.bo.send(Server.friends.leave(trip.id))
      } else {
        trip.ann.send(Server.friends.remove(trip.id, "bo@example.com"))
      }

      invite_by_name(trip.ann, trip.id, "Bo")
    }
    :half_an_hour => wait(30m)
    :relay_down => set_peer("smtp", :down, optional: true)
    :relay_up => {
      set_peer("smtp", :ok, optional: true)
      wait(15m)
    }
  }

  wait(10s)
}

// The relay has taken all that it will by the end of each turn, so no letter straddles two.
test "however long a letter has waited, it says what the board does when it's sent" (
  starts_down: Bool,
  turns: Turns,
) {
  set_time_limit(5m)
  play(() => {
    trip = trip_with_no_friends()
    if each(true, false) { play_turn(:accept, trip) }
    if starts_down { play_turn(:relay_down, trip) }
    for turn in [Turn.miss, :miss, :tick(false)] + turns + [Turn.relay_up] {
      since = checkpoint()
      play_turn(turn, trip)
      shown = trip.board()
      for sent in since.outgoing_calls("MAIL ann@example.com") {
        if sent.header("subject") != overdue { continue }
        who_is_told = if shown.friends.is_empty() { nobody_told } else { friends_told }
        expect says_overdue(last_as_reply([sent]).body, trip, who_is_told)
      }

      is_in_alarm = shown.entries.any(it => it.status is :missed)
      for subject in subjects_to("bo", since) {
        if not subject.contains("checked in") { continue }
        expect subject == if is_in_alarm { partly_checked_in } else { checked_in }
      }
    }
  })
}
