// What a page says once it can't reach the server.
import test_tabs { BrowserTab, css }
import server/scenarios { becomes_true, kill, start, wait }
import ./main { play }
import ./scenes { hours, plan, shared_trip, wait_until }

with scenarios, test_tabs

const unconfirmed = "A check-in is due and unconfirmed"

test "a page that has lost the server says that a check-in is due, and no more than that" {
  play(() => {
    trip = shared_trip()
    bus = trip.add(plan("Bus", 1, "12:00"))
    wait_until(1, "11:55")
    tab = trip.open(trip.bo)
    expect tab.is_visible("In 5 min")
    tab.set_network(:offline)
    wait_until(1, "11:58")
    trip.tick(bus)
    wait_until(1, "12:01")
    expect tab.title() == "{unconfirmed}: Andes" and tab.is_visible(unconfirmed)
    expect tab.has_text(css(".unconfirmed"), "can't tell whether Ann has checked in")
    expect tab.texts(css(".unconfirmed h3")) == ["Bus"] and tab.count(css("#upcoming h3")) == 0
    expect tab.texts(css("#next-check-in dd")) == ["Due, unconfirmed", "Bus"]
    expect tab.name_of(css(".mark")) == "Bus, 12:00 PM: due and unconfirmed"
    expect tab.count(css("#coverage")) == 0 and not tab.is_visible("Ann hasn't checked in")

    tab.set_network(:ok)
    expect becomes_true(30s, () => tab.texts(css(".cover")) == ["Checked in 11:58 AM."])
    expect tab.title() == "Andes" and not tab.screen().contains("unconfirmed")
  })
}
