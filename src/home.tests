import test_tabs { css }
import server/scenarios
import ./account { joined }
import ./main { play }
import ./check_ins
import ./scenes { hours, plan, shared_trip, start_trip, wait_until }

with scenarios

test "a newcomer is told how to begin" with test_tabs {
  play(() => {
    expect joined("Ann").open_tab("/").is_visible("No trips yet")
  })
}

test "a friend's missed check-in is listed above one's own trips" with test_tabs {
  play(() => {
    trip = shared_trip()
    _ = start_trip(trip.bo, "Alps")
    for due in ["10:00", "15:00", "18:00"] { _ = trip.add(plan("Bus", 1, due)) }
    trip.offer(trip.bo, hours(1, "17:30", "19:00"))
    wait_until(1, "10:01")
    tab = trip.bo.open_tab("/")
    expect tab.texts(css(".trips li:first-child a > *")) == [
      "Andes",
      "Ann's trip",
      "Next check-in: Mon, Mar 1, 3:00 PM",
      "1 of 2 watched. Longest gap: 2 h 30 min",
      "1 missed check-in",
      "Nobody is on it",
    ]
    expect tab.texts(css(".trips li:last-child a > *"))
      == ["Alps", "Your trip", "No check-ins coming up"]
  })
}

test "trips go by urgency: missed, then soonest, then idle" {
  play(() => {
    ann = joined("Ann")
    _ = start_trip(ann, "Idle")
    for (title, due) in [("Later", "18:00"), ("Sooner", "12:00"), ("Missed", "10:00")] {
      _ = ann.send(Server.check_ins.add(start_trip(ann, title), plan("Bus", 1, due)))
    }

    wait_until(1, "10:00")
    expect ann.send(Server.home.list()).map(trip => trip.title)
      == ["Missed", "Sooner", "Later", "Idle"]
  })
}
