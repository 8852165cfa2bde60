// These read back the figures at the top of a board.
import test_tabs { css }
import server/scenarios
import ./friends { befriend }
import ./main { play }
import ./scenes { hours, plan, shared_trip, wait_until }

with scenarios

test "the overview counts only the check-ins that are still to come" with test_tabs {
  play(() => {
    trip = shared_trip()
    trip.tick(trip.add(plan("Ticked early", 1, "11:00")))
    for (title, due) in [
      ("Missed", "09:30"), ("Ferry", "19:15"), ("Hike", "16:00"), ("Bus", "20:00"),
    ] {
      _ = trip.add(plan(title, 1, due))
    }

    trip.offer(trip.bo, hours(1, "20:00", "21:00"))
    wait_until(1, "10:15")
    tab = trip.open(trip.ann)
    expect tab.texts(css("#next-check-in dd")) == ["In 5 h 45 min", "Hike"]
    expect tab.texts(css("#coverage dd")) == ["1 of 3 watched", "Longest gap: 4 h"]
    expect tab.texts(css("#upcoming h3")) == ["Hike", "Ferry", "Bus"]

    _ = trip.add(plan("Hostel", 1, "21:00"))
    tab.reload()
    expect tab.texts(css("#coverage dd")) == ["1 of 4 watched", "Longest gap: no end"]
  })
}

test "the overview says who is on watch, or else who is next" with test_tabs {
  play(() => {
    trip = shared_trip()
    trip.offer(trip.bo, hours(1, "11:00", "13:00"))
    trip.offer(trip.bo, hours(1, "11:30", "14:00"))
    trip.offer(befriend(trip.ann, trip.id, "Cy"), hours(1, "10:00", "12:00"))
    (at, headline, detail) = each(
      ("09:30", "Nobody is on watch", "Next: Cy, from 10:00 AM"),
      ("11:45", "Watched by Cy and Bo", "Until 2:00 PM"),
      ("12:00", "Watched by Bo", "Until 2:00 PM"),
      ("14:00", "Nobody is on watch", "No hours are on offer"),
    )
    wait_until(1, at)
    expect trip.open(trip.ann).texts(css("#on-watch dd")) == [headline, detail]
  })
}
