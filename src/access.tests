// These call the server directly, as anyone could.
import calls { CallErrorKind, Edit, Seen }
import time
import server/access_test { Customer }
import server/request_search
import server/scenarios { TestClient, anonymous, checkpoint, wait }
import server/two_worlds
import ./account { joined, mailed_code }
import ./board
import ./charge
import ./check_ins { Plan }
import ./friends
import ./main { play }
import ./reset
import ./rows { Tick }
import ./scenes {
  SharedTrip, befriend, delay_call, hours, invite_by_name, plan, push_back_as_shown,
  remove_as_shown, shared_trip, start_trip, undo_call, utc,
}
import ./trips
import ./watches

with scenarios

// This fails if a user can see or change what's another's. It finds each export by itself.
test "each route keeps one circle of friends apart from another" {
  set_time_limit(5m)
  access_test.run(play, set_up_circle, [
    :shared("/_calls/account/join"),
    :shared("/_calls/reset/*"),
    :shared("/_calls/zones/*"),
  ])
}

// A traveler and her friend do one of everything, so that the tests have a request to copy.
fn set_up_circle(name: Str) -> Customer {
  (traveler, friend, signed_out) = (joined(name), joined("pal-{name}"), joined("old-{name}"))
  expect signed_out.post("/_calls/sign_out", "").status() == 204
  trip = SharedTrip { id: start_trip(traveler, "{name}'s trip"), ann: traveler, bo: friend }
  invite_by_name(traveler, trip.id, "pal-{name}")
  friend.send(Server.friends.accept(trip.id))
  invite_by_name(traveler, trip.id, "typo-{name}")
  traveler.send(Server.friends.remove(trip.id, "typo-{name}@example.com"))
  invite_by_name(friend, start_trip(friend, "pal-{name}'s trip"), name)

  soon = Plan { ..plan("{name}'s taxi", 1, "09:00"), time: time.time_of_day(Clock.now() + 2s) }
  (taxi, bus) = (trip.add(soon), trip.add(plan("{name}'s bus", 9, "12:00")))
  trip.offer(friend, hours(9, "11:00", "13:00"))
  trip.take_back(friend)
  trip.offer(friend, hours(9, "11:00", "14:00"))
  trip.move(bus, 9, "12:30")
  trip.tick(trip.add(plan("{name}'s hike", 10, "12:00")))
  remove_as_shown(trip, trip.add(plan("{name}'s mistake", 11, "12:00")))
  undo_a_tick(SharedTrip { ..trip, id: start_trip(traveler, "{name}'s outing") }, name)
  friend.send(Server.watches.start_now(trip.id))
  wait(3s)
  trip.follow_up(friend, taxi, :no_answer, "Rang {name}")
  friend.send(Server.charge.hand_back(trip.id))
  friend.send(Server.charge.take_on(trip.id))
  run_late(SharedTrip { ..trip, id: start_trip(traveler, "{name}'s errand") }, name)
  Customer { people: [traveler, friend], refused: [(signed_out, "/_calls/account/my_name")] }
}

// An undo names its tick's time, which a replay reads from the same place in the board's list. So
// this check-in has a trip to itself, where its place doesn't depend on what else is replayed.
fn undo_a_tick(trip: SharedTrip, name: Str) {
  walk = trip.add(plan("{name}'s walk", 11, "12:00"))
  trip.tick(walk)
  trip.ann.send(undo_call(trip, walk))
}

// A delay names the deadlines that it moves, so it has a trip to itself too.
fn run_late(trip: SharedTrip, name: Str) {
  push_back_as_shown(trip, trip.add(plan("{name}'s train", 12, "12:00")), 30)
}

fn reset_password(name: Str) {
  since = checkpoint()
  anonymous().send(Server.reset.send_link("{name}@example.com"))
  anonymous().send(Server.reset.set_password(mailed_code(name, since), "another-password"))
}

// A former friend, someone who is invited, a stranger, a friend on her other trip, and a visitor.
fn outsiders_to(trip: SharedTrip) -> List<TestClient> {
  (removed, invited, stranger) = (befriend(trip.ann, trip.id, "Cy"), joined("Di"), joined("Mal"))
  on_another_trip = befriend(trip.ann, start_trip(trip.ann, "Alps"), "Ed")
  trip.ann.send(Server.friends.remove(trip.id, "cy@example.com"))
  invite_by_name(trip.ann, trip.id, "Di")
  _ = joined("fay")
  reset_password("fay")  // so that the outsiders have such a request to copy
  [removed, invited, stranger, on_another_trip, anonymous()]
}

// Accepting is left out, since it's meant to let Di in. friends.tests has the others try it.
test "nobody outside the circle can tell what's on the itinerary" {
  set_time_limit(5m)
  two_worlds.run(
    play,
    worlds => {
      trip = shared_trip()
      _ = worlds.secretly_either(
        owner: trip.ann,
        outsiders: outsiders_to(trip),
        () => trip.ann.post_call(Server.check_ins.add(trip.id, plan("Bus", 2, "10:00"))),
        () => trip.ann.post_call(
          Server.check_ins.add(trip.id, plan("Hike", 3, "18:00", "Asia/Tokyo"))
        ),
      )
    },
    except: ["POST /_calls/friends/accept"],
  )
}

test "nobody outside the circle can tell who is in it, or when they watch" {
  set_time_limit(5m)
  two_worlds.run(
    play,
    worlds => {
      trip = shared_trip()
      _ = trip.add(plan("Bus", 2, "10:00"))
      _ = worlds.secretly_either(
        owner: trip.ann,
        outsiders: outsiders_to(trip),
        () => trip.bo.post_call(Server.friends.leave(trip.id)),
        () => {
          invite_by_name(trip.ann, trip.id, "Flo")
          trip.bo.post_call(Server.watches.offer(trip.id, [hours(2, "09:00", "11:00")]))
        },
      )
    },
    except: ["POST /_calls/friends/accept"],
  )
}

test "the server refuses every button that the page hides" {
  play(() => {
    trip = shared_trip()
    bus = trip.add(plan("Bus", 2, "10:00"))
    trip.offer(trip.bo, hours(2, "09:00", "11:00"))
    (removed, invited) = (befriend(trip.ann, trip.id, "Cy"), joined("Di"))
    trip.ann.send(Server.friends.remove(trip.id, "cy@example.com"))
    invite_by_name(trip.ann, trip.id, "Di")

    refuses_travelers_calls(trip, bus, trip.bo, :forbidden)
    refuses_friends_calls(trip, bus, trip.ann, :forbidden)
    for outsider in [removed, invited, joined("Mal")] {
      expect outsider.send(Server.board.show(trip.id)) fails e and e.kind is :not_found
      refuses_travelers_calls(trip, bus, outsider, :not_found)
      refuses_friends_calls(trip, bus, outsider, :not_found)
    }
  })
}

fn refuses_travelers_calls(trip: SharedTrip, id: Str, caller: TestClient, kind: CallErrorKind) {
  (details, planned) = (trip.board().details, trip.entry(id).plan)
  expect caller.send(Server.trips.update(trip.id, Edit.of(details, details))) fails e
    and e.kind == kind
  expect caller.send(Server.check_ins.add(trip.id, planned)) fails e and e.kind == kind
  expect caller.send(Server.check_ins.update(trip.id, id, Edit.of(planned, planned))) fails e
    and e.kind == kind
  expect invite_by_name(caller, trip.id, "Mal") fails e and e.kind == kind
  others = [
    Server.trips.delete(trip.id),
    Server.friends.remove(trip.id, "bo@example.com"),
    Server.check_ins.remove(trip.id, id, Seen.of(planned)),
    delay_call(trip, id, 30),
    Server.check_ins.tick(trip.id, id, ""),
    Server.check_ins.undo_tick(trip.id, id, Seen.of(Tick { at: utc(1, "09:00"), message: "" })),
  ]
  for call in others { expect caller.send(call) fails e and e.kind == kind }
}

fn refuses_friends_calls(trip: SharedTrip, id: Str, caller: TestClient, kind: CallErrorKind) {
  expect trip.follow_up(caller, id, :heard_safe) fails e and e.kind == kind
  others = [
    Server.friends.leave(trip.id),
    Server.watches.offer(trip.id, [hours(2, "09:00", "11:00")]),
    Server.watches.start_now(trip.id),
    Server.charge.take_on(trip.id),
    Server.charge.hand_back(trip.id),
    trip.take_back_call(trip.board().watches[0].id),
  ]
  for call in others { expect caller.send(call) fails e and e.kind == kind }
}

test "no request breaks a rule or panics" (seed: request_search.Seed) {
  set_time_limit(10m)
  request_search.run(play, seed, set_up_circle)
}
