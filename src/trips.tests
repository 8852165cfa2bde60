import test_tabs { css, open_tab }
import server/scenarios { checkpoint, set_peer, wait }
import ./account { join_by_form, joined }
import ./friends
import ./main { play }
import ./board
import ./scenes { befriend, hours, last_to, plan, shared_trip, start_trip, subjects_to, wait_until }
import ./subjects { checked_in }

test "the example in README.md runs as it's shown" with scenarios, test_tabs {
  play(() => {
    (hers, his) = (open_tab("/"), open_tab("/", browser: "private"))
    join_by_form(hers, "Ann")
    join_by_form(his, "Bo")
    hers.click("Plan a trip")
    hers.type("Where are you going?", "Andes")
    hers.click("Create trip")
    hers.type("A friend's email", "bo@example.com")
    hers.click("Invite")
    wait(5s)
    his.click("Accept")

    hers.click("Add a check-in")
    hers.type("After what?", "Night bus")
    hers.type("Day", "2027-03-02")
    hers.type("Deadline", "12:00")
    hers.click("Add")
    wait(5s)
    expect hers.is_visible("Could go unnoticed indefinitely.")
    expect his.is_visible("Could go unnoticed indefinitely.")

    his.click("Offer hours")
    his.type("From", "12:30")
    his.type("Until", "14:00")
    his.type("Day", "2027-03-02")
    his.click("Offer")
    wait(5s)
    expect his.is_visible("Could go unnoticed for 30 min.")
    expect hers.is_visible("Could go unnoticed for 30 min. Next on watch: Bo, from 12:30 PM.")
  })
}

test "a newcomer joins and starts a trip, which nobody else sees" with scenarios, test_tabs {
  play(() => {
    tab = open_tab("/")
    join_by_form(tab, "Ann")
    tab.click("Plan a trip")
    tab.type("Where are you going?", " ")
    tab.click("Create trip")
    expect tab.is_visible("Enter a few words, up to 100 characters.")
    tab.type("Where are you going?", "Andes")
    tab.click("Create trip")
    tab.visit("/")
    expect tab.texts(css(".trips h2")) == ["Andes"]
    expect joined("Bo").open_tab("/", browser: "bo").count(css(".trips h2")) == 0
  })
}

test "a traveler can have 50 trips" with scenarios {
  play(() => {
    ann = joined("Ann")
    for _ in 0..50 { _ = start_trip(ann) }
    expect start_trip(ann) fails e and e.message.contains("Delete an old one")
  })
}

test "a traveler edits her trip, and then deletes it for everyone" with scenarios, test_tabs {
  play(() => {
    ann = joined("Ann")
    trip_id = start_trip(ann)
    (bo, tab) = (befriend(ann, trip_id, "Bo"), ann.open_tab("/trips/{trip_id}"))
    tab.click("Trip options")
    tab.click("Edit trip")
    tab.type("What should friends do if you miss a check-in?", "Call my sister.")
    tab.click("Save")
    expect tab.texts(css(".instructions p")) == ["Call my sister."]

    tab.click("Trip options")
    tab.click("Delete trip")
    tab.click("Delete")
    expect tab.address() == "/"
    expect bo.send(Server.board.show(trip_id)) fails e and e.kind is :not_found
  })
}

test "she's told to check in before she deletes a trip with a miss" with scenarios, test_tabs {
  play(() => {
    trip = shared_trip()
    bus = trip.add(plan("Bus", 1, "09:10"))
    trip.offer(trip.bo, hours(1, "09:00", "10:00"))
    wait_until(1, "09:15")
    if each(false, true) { trip.follow_up(trip.bo, bus, :heard_safe) }
    if each(false, true) { trip.move(bus, 1, "18:00") }
    tab = trip.open(trip.ann)
    tab.click("Trip options")
    tab.click("Delete trip")
    tab.click("Delete")
    expect tab.has_text(css("body"), "Check in first. You missed “Bus”")
    expect trip.entry(bus).was_missed
  })
}

test "her all-clear outlasts the trip, but not for a friend who has gone" with scenarios {
  play(() => {
    trip = shared_trip()
    (cy, bus) = (befriend(trip.ann, trip.id, "Cy"), trip.add(plan("Bus", 1, "12:00")))
    wait_until(1, "12:05")
    trip.move(bus, 1, "18:00")
    (since, ticks_first) = (checkpoint(), each(false, true))
    set_peer("smtp", :down)
    if ticks_first { trip.tick(bus) }
    if each(true, false) {
      trip.ann.send(Server.friends.remove(trip.id, "cy@example.com"))
    } else {
      cy.send(Server.friends.leave(trip.id))
    }

    if not ticks_first { trip.tick(bus) }
    trip.ann.send(Server.trips.delete(trip.id))
    scenarios.kill()
    scenarios.start([])
    wait(1m)
    set_peer("smtp", :ok)
    wait(15m)
    expect subjects_to("bo", since) == [checked_in]
    expect since.outgoing_calls("MAIL").size == 1
    expect last_to("bo", since).contains("has been deleted")
      and not last_to("bo", since).contains(trip.id)
  })
}
