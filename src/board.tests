// These read back a board's figures and its timeline.
import test_tabs { BoundingBox, BrowserTab, css }
import server/scenarios
import ../share/coverage { Span }
import ./main { play }
import ./scenes { befriend, hours, plan, shared_trip, utc, wait_until }

with scenarios

test "the overview counts only the check-ins that are still to come" with test_tabs {
  play(() => {
    trip = shared_trip()
    trip.tick(trip.add(plan("Ticked early", 1, "11:00")))
    for (title, due) in [
      ("Missed", "09:30"), ("Ferry", "19:15"), ("Hike", "16:00"), ("Bus", "20:00"),
    ] {
      _ = trip.add(plan(title, 1, due))
    }

    trip.offer(trip.bo, hours(1, "20:00", "21:00"))
    wait_until(1, "10:15")
    tab = trip.open(trip.ann)
    expect tab.texts(css("#next-check-in dd")) == ["In 5 h 45 min", "Hike"]
    expect tab.texts(css("#coverage dd")) == ["1 of 3 watched", "Longest gap: 4 h"]
    expect tab.texts(css("#upcoming h3")) == ["Hike", "Ferry", "Bus"]

    _ = trip.add(plan("Hostel", 1, "21:00"))
    tab.reload()
    expect tab.texts(css("#coverage dd")) == ["1 of 4 watched", "Longest gap: no end"]
  })
}

test "the overview lets her tick off a check-in that's near, unless one is overdue" with test_tabs {
  play(() => {
    trip = shared_trip()
    for due in ["10:00", "11:00", "12:00"] { _ = trip.add(plan("Bus", 1, due)) }
    expect not trip.open(trip.bo).is_visible("Check in now")
    tab = trip.open(trip.ann)
    tab.click("Check in now")
    tab.click("I'm safe")
    expect trip.board().entries.map(entry => entry.status) == [:ticked, :upcoming, :upcoming]
    _ = trip.add(plan("Taxi", 1, "09:02"))
    wait_until(1, "09:03")
    expect not tab.is_visible("Check in now")
  })
}

test "the overview says who is on watch, or else who is next" with test_tabs {
  play(() => {
    trip = shared_trip()
    trip.offer(trip.bo, hours(1, "11:00", "13:00"))
    trip.offer(trip.bo, hours(1, "11:30", "14:00"))
    trip.offer(befriend(trip.ann, trip.id, "Cy"), hours(1, "10:00", "12:00"))
    (at, headline, detail) = each(
      ("09:30", "Nobody is on watch", "Next: Cy, from 10:00 AM"),
      ("11:45", "Watched by Cy and Bo", "Until 2:00 PM"),
      ("12:00", "Watched by Bo", "Until 2:00 PM"),
      ("14:00", "Nobody is on watch", "No hours are on offer"),
    )
    wait_until(1, at)
    expect trip.open(trip.ann).texts(css("#on-watch dd")) == [headline, detail]
  })
}

test "the timeline draws each watch and each gap where it belongs, across midnight" with test_tabs {
  play(() => {
    trip = shared_trip()
    _ = trip.add(plan("Bus", 2, "18:00"))
    _ = trip.add(plan("Hike", 3, "21:00"))
    trip.tick(trip.add(plan("Ticked early", 2, "12:00")))
    trip.offer(trip.bo, hours(3, "06:00", "09:00"))
    trip.offer(befriend(trip.ann, trip.id, "Cy"), Span {
      start: utc(3, "18:00"),
      end: utc(4, "03:00"),
    })

    tab = trip.open(trip.ann)
    expect tab.texts(css(".day > p")) == ["Tue Mar 2", "Wed Mar 3", "Thu Mar 4"]
    expect hours_drawn(tab, ".gap") == [(0, 18, 24), (1, 0, 6)]
    expect hours_drawn(tab, ".bar") == [(1, 6, 9), (1, 18, 24), (2, 0, 3)]
    expect hours_drawn(tab, ".mark") == [(0, 12, 12), (0, 18, 18), (1, 21, 21)]
    expect tab.texts(css(".bar")) == ["Bo", "Cy", "Cy"]
    expect tab.name_of(css(".mark.unwatched")) == "Bus, 6:00 PM: unnoticed for 12 h"
    expect tab.texts(css(".pin.watched")) == ["3", "3"]
  })
}

// Measures each shape on the screen, as its row and the hours at which it starts and ends.
fn hours_drawn(tab: BrowserTab, selector: Str) -> List<(Int, Int, Int)> {
  rows = tab.bounding_boxes(css(".hours"))
  tab.bounding_boxes(css(selector)).map(shape => {
    row = rows.find_where(it => it.overlaps(shape)) else panic("it's outside the timeline")
    (row, hour_at(shape.x, rows[row]), hour_at(shape.x + shape.width, rows[row]))
  })
}

fn hour_at(x: F64, row: BoundingBox) -> Int {
  ((x - row.x) / row.width * 24.0).round().to_int() else never
}

test "the whole board can be read by the traveler's clocks" with test_tabs {
  play(() => {
    trip = shared_trip()
    _ = trip.add(plan("Bus", 2, "22:00", "America/Lima"))
    trip.offer(trip.bo, hours(3, "02:00", "04:00"))
    tab = trip.open(trip.bo)
    expect tab.texts(css(".due")) == ["3:00 AM Wed, Mar 3"]
    tab.type("Show times in", "Lima time")
    expect tab.texts(css(".due")) == ["10:00 PM Tue, Mar 2"]
    expect tab.texts(css(".cover")) == ["Watched by you until 11:00 PM."]
    expect tab.texts(css(".day > p")) == ["Tue Mar 2"] and hours_drawn(tab, ".bar") == [(0, 21, 23)]
  })
}

test "the timeline keeps a day that has a missed check-in, and shows a week at first"
    with test_tabs {
  play(() => {
    trip = shared_trip()
    trip.tick(trip.add(plan("Taxi", 1, "12:00")))
    _ = trip.add(plan("Bus", 2, "18:00"))
    for day in 3..=9 { trip.tick(trip.add(plan("Hostel", day, "12:00"))) }
    wait_until(3, "06:00")
    tab = trip.open(trip.bo)
    expect tab.texts(css(".day b")) == ["Tue", "Today", "Thu", "Fri", "Sat", "Sun", "Mon"]
    expect hours_drawn(tab, ".now") == [(1, 6, 6)]
    expect hours_drawn(tab, ".gap")
      == List.filled_by(7, row => (row, if row == 0 { 18 } else { 0 }, 24))
    tab.click("Show all 8 days")
    expect tab.count(css(".day")) == 8
  })
}
