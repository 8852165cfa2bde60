import test_tabs { css, open_tab }
import server/scenarios { TestClient }
import ./account { join_by_form, joined }
import ./friends { befriend }
import ./main { play }
import ./board

pub fn start_trip(traveler: TestClient, title: Str = "Andes") -> Text {
  traveler.send(Server.trips.start(TripDetails { title, if_missed: "Call the hostel." }))
}

test "a newcomer joins and starts a trip, which nobody else sees" with scenarios, test_tabs {
  play(() => {
    tab = open_tab("/")
    join_by_form(tab, "Ann")
    tab.click("Plan a trip")
    tab.type("Where are you going?", " ")
    tab.click("Create trip")
    expect tab.is_visible("Enter a few words, up to 100 characters.")
    tab.type("Where are you going?", "Andes")
    tab.click("Create trip")
    tab.visit("/")
    expect tab.texts(css(".trips h2")) == ["Andes"]
    expect joined("Bo").open_tab("/", browser: "bo").count(css(".trips h2")) == 0
  })
}

test "a traveler can have 50 trips" with scenarios {
  play(() => {
    ann = joined("Ann")
    for _ in 0..50 { _ = start_trip(ann) }
    expect start_trip(ann) fails e and e.message.contains("Delete an old one")
  })
}

test "a traveler edits her trip, and then deletes it for everyone" with scenarios, test_tabs {
  play(() => {
    ann = joined("Ann")
    trip_id = start_trip(ann)
    (bo, tab) = (befriend(ann, trip_id, "Bo"), ann.open_tab("/trips/{trip_id}"))
    tab.click("Trip options")
    tab.click("Edit trip")
    tab.type("What should friends do if you miss a check-in?", "Call my sister.")
    tab.click("Save")
    expect tab.texts(css(".instructions p")) == ["Call my sister."]

    tab.click("Trip options")
    tab.click("Delete trip")
    tab.click("Delete")
    expect tab.address() == "/"
    expect bo.send(Server.board.show(trip_id)) fails e and e.kind is :not_found
  })
}
