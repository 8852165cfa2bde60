import test_tabs { css, open_tab }
import server/scenarios { TestClient }
import ./account { join_by_form, joined }
import ./main { play }

pub fn start_trip(traveler: TestClient, title: Str = "Andes") -> Text {
  traveler.send(Server.trips.start(TripDetails { title, if_missed: "Call the hostel." }))
}

test "a newcomer joins and starts a trip, which nobody else sees" with scenarios, test_tabs {
  play(() => {
    tab = open_tab("/")
    join_by_form(tab, "Ann")
    tab.click("Plan a trip")
    tab.type("Where are you going?", " ")
    tab.click("Create trip")
    expect tab.is_visible("Enter a few words, up to 100 characters.")
    tab.type("Where are you going?", "Andes")
    tab.click("Create trip")
    tab.visit("/")
    expect tab.texts(css("h3")) == ["Andes"]
    expect joined("Bo").open_tab("/", browser: "bo").count(css("h3")) == 0
  })
}

test "a traveler can have 50 trips" with scenarios {
  play(() => {
    ann = joined("Ann")
    for _ in 0..50 { _ = start_trip(ann) }
    expect start_trip(ann) fails e and e.message.contains("Delete an old one")
  })
}
