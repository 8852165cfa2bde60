import tasks
import server/scenarios { checkpoint, kill, set_peer, start, wait }
import ../share/coverage { Span }
import ./friends { befriend }
import ./main { play }
import ./scenes { SharedTrip, hours, plan, shared_trip, utc, wait_until }
import ./trip_mail { count_to, subjects_to }
import ./watches

with scenarios

const warning = "One of your check-ins could go unnoticed for longer"

// She's due tomorrow at 12:00, and Bo has three watches after that.
fn trip_with_a_short_gap() -> SharedTrip {
  trip = shared_trip()
  _ = trip.add(plan("Bus", 2, "12:00"))
  for (from, until) in [("12:10", "13:10"), ("14:00", "15:00"), ("16:00", "17:00")] {
    trip.offer(trip.bo, hours(2, from, until))
  }

  trip
}

test "she's warned of a longer gap at once, and of any more as one, ten minutes later" {
  play(() => {
    (trip, since) = (trip_with_a_short_gap(), checkpoint())
    trip.take_back(trip.bo)
    wait(5s)
    expect subjects_to("ann", since) == [warning]
    for at in ["09:02", "09:03"] {
      wait_until(1, at)
      trip.take_back(trip.bo)
    }

    wait_until(1, "09:05")
    kill()
    start([])
    for (at, count) in [("09:09:59", 1), ("09:10:05", 2), ("10:00", 2)] {
      wait_until(1, at)
      expect subjects_to("ann", since) == List<Text>.filled(count, warning)
    }
  })
}

test "taking back a watch that lengthens no gap sends no warning" {
  play(() => {
    (trip, since) = (trip_with_a_short_gap(), checkpoint())
    trip.bo.send(Server.watches.take_back(trip.id, trip.board().watches[2].id))
    wait(15m)
    expect count_to("ann", since) == 0
  })
}

test "fifty take-backs send two warnings, and hold back no alarm" {
  play(() => {
    trip = shared_trip()
    (_, _) = (trip.add(plan("Taxi", 1, "09:05")), trip.add(plan("Bus", 2, "12:00")))
    since = checkpoint()
    for _ in 0..50 {
      trip.offer(trip.bo, hours(2, "11:00", "13:00"))
      trip.take_back(trip.bo)
    }

    wait_until(1, "09:05:05")
    expect subjects_to("ann", since) == [warning, "Your check-in is overdue"]
    wait_until(1, "10:00")
    expect subjects_to("ann", since) == [warning, "Your check-in is overdue", warning]
  })
}
