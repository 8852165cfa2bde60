import tasks
import test_tabs
import server/scenarios { checkpoint, kill, set_peer, start, wait }
import ../share/coverage { Span }
import ./friends
import ./main { play }
import ./scenes {
  SharedTrip, before_noon, befriend, count_to, hours, invite_by_name, plan, shared_trip,
  subjects_to, utc, wait_until,
}
import ./subjects { nobody_on_watch, overdue, unwatched }
import ./watches

with scenarios

// She's due tomorrow at 12:00, and Bo has three watches after that.
fn trip_with_a_short_gap() -> SharedTrip {
  trip = shared_trip()
  _ = trip.add(plan("Bus", 2, "12:00"))
  for (from, until) in [("12:10", "13:10"), ("14:00", "15:00"), ("16:00", "17:00")] {
    trip.offer(trip.bo, hours(2, from, until))
  }

  trip
}

test "she's warned of a longer gap at once, and of any more as one, ten minutes later" {
  play(() => {
    (trip, since) = (trip_with_a_short_gap(), checkpoint())
    trip.take_back(trip.bo)
    wait(5s)
    expect subjects_to("ann", since) == [unwatched]
    for at in ["09:02", "09:03"] {
      wait_until(1, at)
      trip.take_back(trip.bo)
    }

    wait_until(1, "09:05")
    kill()
    start([])
    for (at, count) in [("09:09:59", 1), ("09:10:05", 2), ("10:00", 2)] {
      wait_until(1, at)
      expect subjects_to("ann", since) == List<Text>.filled(count, unwatched)
    }
  })
}

test "taking back a watch that lengthens no gap sends no warning" {
  play(() => {
    (trip, since) = (trip_with_a_short_gap(), checkpoint())
    trip.bo.send(Server.watches.take_back(trip.id, trip.board().watches[2].id, Set()))
    wait(15m)
    expect count_to("ann", since) == 0
  })
}

test "fifty take-backs send two warnings, and hold back no alert" {
  play(() => {
    trip = shared_trip()
    (_, _) = (trip.add(plan("Taxi", 1, "09:05")), trip.add(plan("Bus", 2, "12:00")))
    since = checkpoint()
    for _ in 0..50 {
      trip.offer(trip.bo, hours(2, "11:00", "13:00"))
      trip.take_back(trip.bo)
    }

    wait_until(1, "09:05:05")
    expect subjects_to("ann", since) == [unwatched, overdue]
    wait_until(1, "10:00")
    expect subjects_to("ann", since) == [unwatched, overdue, unwatched, overdue]
  })
}

test "two friends who stop at the same time send one alert, and lose no warning" {
  play(() => {
    simulate(only: [], () => {
      trip = shared_trip()
      both = [copy trip.bo, befriend(trip.ann, trip.id, "Cy")]
      for due in ["09:01", "12:00"] { _ = trip.add(plan("Bus", 1, due)) }
      for friend in both { trip.offer(friend, hours(1, "09:00", "13:00")) }
      wait_until(1, "09:02")
      since = checkpoint()
      _ = tasks.map_index(2, turn => trip.take_back(both[turn]))
      wait(30s)
      expect subjects_to("bo", since) + subjects_to("cy", since) == [nobody_on_watch]
      expect subjects_to("ann", since) == [unwatched]
    })
  })
}

test "the last friend on watch leaves in one press, naming no gap, and the other is alerted"
    with test_tabs {
  play(() => {
    noon = before_noon([("11:00", "15:00")])
    wait_until(1, "12:05")
    (tab, since) = (noon.trip.open(noon.trip.bo), checkpoint())
    tab.click("Trip options")
    tab.click("Leave trip")
    expect tab.is_visible("Leave this trip?")
    expect tab.is_visible("You'll no longer see it, and your watches will be taken back.")
    tab.click("Leave")
    wait(1m)
    expect noon.trip.board().friends.map(it => it.name) == ["Cy"]
    expect subjects_to("cy", since) == [nobody_on_watch] and since.outgoing_calls("MAIL").size == 1
  })
}

type Later = Int where 0 <= it <= 3
type Minutes = Int where 1 <= it <= 11

// A friend offers an hour that starts this long after 12:00, and then keeps it or loses it.
type Event = keep(Later) | take_back(Later) | leave(Later) | pause(Minutes) | outage(Minutes)
type Events = List<Event> where it.size <= 10

test "a warning follows each longer gap within ten minutes, and no two are closer than that" (
  events: Events,
) {
  set_time_limit(5m)
  play(() => {
    trip = shared_trip()
    for due in ["12:00", "14:30"] { _ = trip.add(plan("Bus", 2, due)) }
    (cy, since) = (befriend(trip.ann, trip.id, "Cy"), checkpoint())
    var losses = List<Int>()
    for event in [Event.take_back(0)] + events {
      match event {
        :keep(later) => trip.offer(cy, hour_from_noon(later))
        :take_back(later) => if loses_hour(trip, later, leaves: false) is some(at) {
          losses.push(at)
        }
        :leave(later) => if loses_hour(trip, later, leaves: true) is some(at) { losses.push(at) }
        :pause(minutes) => wait(1m * minutes)
        :outage(minutes) => {
          set_peer("smtp", :down, optional: true)
          if loses_hour(trip, 0, leaves: false) is some(at) { losses.push(at) }
          wait(2m * minutes)
          set_peer("smtp", :ok, optional: true)
        }
      }
    }

    wait(30m)
    sent = since.outgoing_calls("MAIL ann@example.com").map(mail => mail.at)
    expect sent.size <= losses.size
    for i in 1..sent.size { expect Duration.from_ms(sent[i] - sent[i - 1]) >= 10m }
    for lost in losses {
      next = sent.first_where(at => at >= lost) else panic("she was never warned")

      // The second is for reaching the relay.
      expect events.any(it => it is :outage(_)) or Duration.from_ms(next - lost) <= 10m + 1s
    }
  })
}

fn hour_from_noon(later: Later) -> Span {
  Span { start: utc(2, "12:00") + 1h * later, end: utc(2, "13:00") + 1h * later }
}

// Bo offers an hour and then loses it. If that lengthens a gap, this returns when it did, in ms.
fn loses_hour(trip: SharedTrip, later: Later, leaves: Bool) -> Int? {
  trip.offer(trip.bo, hour_from_noon(later))
  (gaps, at) = (trip.board().entries.map(entry => entry.gap), scenarios.now())
  if leaves {
    trip.bo.send(Server.friends.leave(trip.id))
    invite_by_name(trip.ann, trip.id, "Bo")
    trip.bo.send(Server.friends.accept(trip.id))
  } else {
    trip.take_back(trip.bo)
  }

  if trip.board().entries.map(entry => entry.gap) == gaps { none } else { at }
}
