import server/scenarios { Checkpoint, TestClient, checkpoint, set_peer, wait }
import ./friends { befriend }
import ./main { play }
import ./scenes { SharedTrip, hours, plan, shared_trip, utc, wait_until }
import ./trip_mail { last_to, subjects_to }
import ./trips

with scenarios

const missed = "Ann has missed a check-in"
const overdue = "Your check-in is overdue"
const reported_safe = "Ann has been reported safe"
const moved = "Ann has moved her missed check-in"
const checked_in = "Ann has now checked in"

// Ann is about to miss her bus at 12:00. Bo and Cy are her friends.
pub data Noon { trip: SharedTrip, cy: TestClient, bus: Text, since: Checkpoint }

pub fn before_noon(bo: [(Str, Str)], cy: [(Str, Str)] = []) -> Noon {
  trip = shared_trip()
  (other, bus) = (befriend(trip.ann, trip.id, "Cy"), trip.add(plan("Bus", 1, "12:00")))
  for (from, until) in bo { trip.offer(trip.bo, hours(1, from, until)) }
  for (from, until) in cy { trip.offer(other, hours(1, from, until)) }
  wait_until(1, "11:50")
  Noon { trip, cy: other, bus, since: checkpoint() }
}

// Lists someone's mail so far, each with the minute in which the relay took it.
fn Noon.mail_to(self, name: Str) -> List<(Moment, Text)> {
  @since.outgoing_calls("MAIL {name}@example.com").map(mail => {
    sent = Clock.now() - Duration.from_ms(scenarios.now() - mail.at)
    (sent.round_down(1m), mail.header("subject"))
  })
}

fn at(of_day: Str, subject: Str) -> (Moment, Text) { (utc(1, of_day), subject) }

// ## Standing down

test "friends are stood down when the last miss is reported safe, and not before" {
  play(() => {
    noon = before_noon([("11:00", "16:00")])
    (trip, hike) = (noon.trip, noon.trip.add(plan("Hike", 1, "12:05")))
    wait_until(1, "12:10")
    trip.follow_up(trip.bo, noon.bus, :heard_safe)
    wait_until(1, "12:12")
    for _ in 0..2 { trip.follow_up(trip.bo, hike, :heard_safe) }
    wait_until(1, "12:40")
    trip.follow_up(trip.bo, hike, :called_for_help)
    wait(1m)
    for name in ["bo", "cy"] {
      expect noon.mail_to(name) == [
        at("12:00", missed),
        at("12:05", missed),
        at("12:12", reported_safe),
        at("12:40", "Ann may still need help"),
      ]
    }

    expect subjects_to("ann", noon.since) == [overdue, overdue, overdue]
  })
}

test "a move stands friends down only if it ends the alarm" {
  play(() => {
    noon = before_noon([("11:00", "16:00")])
    trip = noon.trip
    (hike, taxi) = (trip.add(plan("Hike", 1, "12:01")), trip.add(plan("Taxi", 1, "12:02")))
    wait_until(1, "12:05")
    trip.follow_up(trip.bo, taxi, :heard_safe)
    trip.move(noon.bus, 1, "18:00")
    trip.move(hike, 1, "12:01")
    wait_until(1, "12:06")
    trip.move(hike, 1, "18:00")
    wait_until(1, "12:07")
    for id in [hike, taxi] { trip.move(id, 1, "19:00") }
    wait(1m)
    for name in ["bo", "cy"] { expect noon.mail_to(name)[3..] == [at("12:06", moved)] }
    expect ["Andes", "Hike", "18:00"].all(word => not last_to("cy", noon.since).contains(word))
  })
}

test "after an outage, friends hear of the miss, then of the move, and then of her tick" {
  play(() => {
    noon = before_noon([])
    set_peer("smtp", :down)
    wait_until(1, "12:05")
    noon.trip.move(noon.bus, 1, "18:00")
    noon.trip.tick(noon.bus)
    if each(false, true) { noon.trip.ann.send(Server.trips.delete(noon.trip.id)) }
    set_peer("smtp", :ok)
    wait(15m)
    for name in ["bo", "cy"] {
      expect subjects_to(name, noon.since) == [missed, moved, checked_in]
    }
  })
}
