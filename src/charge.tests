import tasks
import test_tabs { css }
import server/scenarios { becomes_true, kill, start, wait }
import ./account { joined }
import ./main { play }
import ./scenes { before_noon, hours, plan, take_charge, wait_until, who_is_on_it }
import ./watches
import ./friends

with scenarios

test "a press lasts an hour, adds no hours, mails nobody and survives a restart" {
  play(() => {
    noon = before_noon([("11:00", "16:00")])
    (trip, watches) = (noon.trip, noon.trip.board().watches)
    wait_until(1, "12:10")
    expect who_is_on_it(trip) == "nobody since 12:00"
    take_charge(trip, trip.bo)
    wait_until(1, "12:30")
    take_charge(trip, trip.bo)
    kill()
    start([])
    wait_until(1, "13:29:59")
    expect who_is_on_it(trip) == "Bo from 12:10 to 13:30" and trip.board().watches == watches
    wait(2s)
    expect who_is_on_it(trip) == "nobody since 13:30"
    expect noon.since.outgoing_calls("MAIL").size == 3
  })
}

test "only a friend on watch takes charge, during an alarm, and only they hand it back" {
  play(() => {
    noon = before_noon([("11:00", "16:00")])
    (trip, mal) = (noon.trip, joined("Mal"))
    wait_until(1, "11:59")
    expect take_charge(trip, trip.bo) fails e and e.message.contains("No check-in")
    wait_until(1, "12:05")
    expect take_charge(trip, trip.ann) fails e and e.message.contains("your own trip")
    expect take_charge(trip, noon.cy) fails e and e.message.contains("Go on watch")
    expect take_charge(trip, mal) fails e
      and mal.send(Server.charge.take_on("nowhere")) fails other
      and (e.kind, e.message) == (other.kind, other.message)
    wait_until(1, "12:10")
    take_charge(trip, trip.bo)
    expect noon.cy.send(Server.charge.hand_back(trip.id)) fails e and e.kind is :forbidden
    expect who_is_on_it(trip) == "Bo from 12:10 to 13:10"
  })
}

test "charge ends when its friend hands it back, stops watching or goes, and doesn't resume" {
  play(() => {
    trip = before_noon([("11:00", "16:00")]).trip
    wait_until(1, "12:10")
    take_charge(trip, trip.bo)
    wait_until(1, "12:20")
    match each("hands back", "stops", "leaves", "is removed") {
      "hands back" => trip.bo.send(Server.charge.hand_back(trip.id))
      "stops" => {
        trip.take_back(trip.bo)
        trip.bo.send(Server.watches.start_now(trip.id))
      }
      "leaves" => trip.bo.send(Server.friends.leave(trip.id))
      else => trip.ann.send(Server.friends.remove(trip.id, "bo@example.com"))
    }

    expect who_is_on_it(trip) == "nobody since 12:20"
  })
}

test "charge follows its friend's unbroken hours as they change" {
  play(() => {
    trip = before_noon([("11:00", "12:30")]).trip
    wait_until(1, "12:10")
    take_charge(trip, trip.bo)
    expect who_is_on_it(trip) == "Bo from 12:10 to 12:30"
    trip.offer(trip.bo, hours(1, "12:00", "12:45"))
    trip.take_back(trip.bo)
    expect who_is_on_it(trip) == "Bo from 12:10 to 12:45"
    wait_until(1, "12:45")
    trip.offer(trip.bo, hours(1, "12:00", "14:00"))
    expect who_is_on_it(trip) == "nobody since 12:45"
  })
}

test "a follow-up only takes charge if its own check-in is left raising the alarm" {
  play(() => {
    noon = before_noon([("11:00", "16:00")])
    trip = noon.trip
    (hike, taxi) = (trip.add(plan("Hike", 1, "12:05")), trip.add(plan("Taxi", 1, "12:15")))
    wait_until(1, "12:10")
    trip.tick(hike)
    trip.follow_up(trip.bo, hike, :no_answer)
    expect who_is_on_it(trip) == "nobody since 12:05"
    trip.follow_up(trip.bo, noon.bus, :no_answer)
    wait_until(1, "12:20")
    trip.follow_up(trip.bo, noon.bus, :heard_safe)
    expect who_is_on_it(trip) == "Bo from 12:10 to 13:10"
    trip.tick(taxi)
    expect who_is_on_it(trip) == "no alarm"
    wait_until(1, "12:25")
    trip.follow_up(trip.bo, noon.bus, :called_for_help)
    expect who_is_on_it(trip) == "Bo from 12:25 to 13:25"
  })
}

test "of two friends who press at once, exactly one is in charge" {
  play(() => {
    noon = before_noon([("11:00", "16:00")], cy: [("11:00", "16:00")])
    both = [copy noon.trip.bo, copy noon.cy]
    wait_until(1, "12:10")
    simulate(only: [], () => {
      refusals = tasks.map_index(2, turn => {
        take_charge(noon.trip, both[turn]) catch e { return copy e.message }
        ""
      })

      winner = if refusals[0].is_empty() { "Bo" } else { "Cy" }
      expect refusals.sorted() == ["", "{winner} is already on it."]
      expect who_is_on_it(noon.trip) == "{winner} from 12:10 to 13:10"
    })
  })
}

// ## Through the page

test "every board and the list of trips say who is on it, and only he can hand it back"
    with test_tabs {
  play(() => {
    noon = before_noon([("11:00", "16:00")], cy: [("11:00", "12:30")])
    trip = noon.trip
    wait_until(1, "12:10")
    (hers, his, other) = (trip.open(trip.ann), trip.open(trip.bo), trip.open(noon.cy))
    list = noon.cy.open_tab("/")
    expect hers.texts(css(".on-it p > *")) == ["Nobody is on it", "Unanswered for 10 min."]
    expect hers.count(css(".on-it button")) == 0 and list.is_visible("Nobody is on it")

    his.click("I'm on it")
    wait(2s)
    for tab in [hers, his, other] {
      expect tab.texts(css(".on-it p > *")) == ["Bo is on it", "Since 12:10 PM, until 1:10 PM."]
    }

    expect other.count(css(".on-it button")) == 0 and list.is_visible("Bo is on it")
    wait_until(1, "12:12")
    his.click("I'm still on it")
    expect his.is_visible("Since 12:10 PM, until 1:12 PM.")
    his.click("Hand it back")
    wait_until(1, "12:15:10")
    expect other.texts(css(".on-it p > *")) == ["Nobody is on it", "Unanswered for 3 min."]
    other.click("I'm on it")
    expect other.texts(css(".on-it p > *")) == ["Cy is on it", "Since 12:15 PM, until 12:30 PM."]
  })
}

test "a friend whose page is behind is told who has it" with test_tabs {
  play(() => {
    noon = before_noon([("11:00", "16:00")], cy: [("11:00", "16:00")])
    wait_until(1, "12:10")
    tab = noon.trip.open(noon.cy)
    tab.set_network(:late_request(5s))
    tab.click("I'm on it")
    take_charge(noon.trip, noon.trip.bo)
    expect becomes_true(10s, () => tab.has_text(css("body"), "Bo is already on it."))
    wait(10s)  // for the late request
    expect who_is_on_it(noon.trip) == "Bo from 12:10 to 13:10"
  })
}
