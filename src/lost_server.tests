// What a page says once it can't reach the server.
import test_tabs { BrowserTab, css }
import server/scenarios { becomes_true, kill, start, wait }
import ./main { play }
import ./scenes { hours, plan, shared_trip, take_charge, wait_until }

with scenarios, test_tabs

const unconfirmed = "A check-in is due and unconfirmed"

test "a page that has lost the server says that a check-in is due, and no more than that" {
  set_time_limit(2m)
  play(() => {
    trip = shared_trip()
    bus = trip.add(plan("Bus", 1, "12:00"))
    trip.offer(trip.bo, hours(1, "11:00", "11:57"))
    trip.offer(trip.bo, hours(1, "12:00", "13:00"))
    wait_until(1, "11:55")
    tab = trip.open(trip.bo)
    expect tab.is_visible("In 5 min")
    tab.set_network(:offline)
    wait_until(1, "11:58")
    trip.tick(bus)
    wait_until(1, "12:01")
    expect tab.title() == "{unconfirmed}: Andes" and tab.is_visible(unconfirmed)
    expect tab.has_text(css(".unconfirmed"), "can't tell whether Ann has checked in")
    expect tab.texts(css(".unconfirmed h3")) == ["Bus"] and tab.count(css("#upcoming h3")) == 0
    expect tab.texts(css("#next-check-in dd")) == ["Due, unconfirmed", "Bus"]
    expect tab.texts(css("#on-watch dd")) == ["Watched by you", "Until 1:00 PM"]
    expect tab.texts(css(".my-watches small")) == ["12:00 PM to 1:00 PM"]
    expect tab.name_of(css(".mark")) == "Bus, 12:00 PM: due and unconfirmed"
    expect tab.count(css("#coverage")) == 0 and not tab.is_visible("Ann hasn't checked in")

    tab.set_network(:ok)
    expect becomes_true(30s, () => tab.texts(css(".cover")) == ["Checked in 11:58 AM."])
    expect tab.title() == "Andes" and not tab.screen().contains("unconfirmed")
  })
}

test "it says so beside an earlier miss, and though the notice of the outage was dismissed" {
  play(() => {
    trip = shared_trip()
    for due in ["09:01", "09:05"] { _ = trip.add(plan("Bus", 1, due)) }
    wait_until(1, "09:02")
    tab = trip.open(trip.bo)
    kill()
    wait(30s)
    tab.click("Dismiss")
    wait_until(1, "09:04:30")
    expect tab.title() == "Missed check-in! Andes" and tab.is_visible("In 1 min")
    wait_until(1, "09:05:02")
    expect tab.title() == "Missed check-in! {unconfirmed}: Andes"
    start([])
    expect becomes_true(30s, () => tab.count(css(".alarm h3")) == 2)
    expect tab.title() == "Missed check-in! Andes"
  })
}

test "going back to an older screen doesn't set its clock back" {
  play(() => {
    trip = shared_trip()
    _ = trip.add(plan("Bus", 1, "09:04"))
    tab = trip.bo.open_tab("/")
    tab.click(css(".trips a"))
    wait_until(1, "09:03:10")
    tab.set_network(:offline)
    tab.back()
    wait_until(1, "09:04:02")
    expect tab.title() == "{unconfirmed}: Someone Awake"
  })
}

test "a screen stops saying that a friend is on it when his time is up, with or without the server" {
  set_time_limit(2m)
  play(() => {
    trip = shared_trip()
    _ = trip.add(plan("Bus", 1, "09:01"))
    trip.offer(trip.bo, hours(1, "09:00", "09:04:30"))
    wait_until(1, "09:02")
    take_charge(trip, trip.bo)
    tab = if each(true, false) { trip.open(trip.ann) } else { trip.ann.open_tab("/") }
    is_lost = each(true, false)
    if is_lost { kill() }
    wait_until(1, "09:04:28")
    expect tab.is_visible("Bo is on it")
    wait_until(1, "09:04:32")
    expect not tab.screen().contains("Bo is on it")
    expect tab.is_visible(
      if is_lost { "Nobody is on it, as far as this page can tell" } else { "Nobody is on it" }
    )
  })
}

type Connection = fine | offline | server_down
type Screen = board | home
type Seconds = Int where 0 <= it <= 50

test "any screen's title and text change at the deadline, and only say what it knows" (
  screen: Screen,
  connection: Connection,
  is_hidden: Bool,
  opened_after: Seconds,
) {
  set_time_limit(5m)
  play(() => {
    trip = shared_trip()
    for due in ["09:03", "15:00"] { _ = trip.add(plan("Bus", 1, due)) }
    trip.tick(trip.add(plan("Taxi", 1, "09:02")))
    wait(1s * opened_after)
    tab = if screen is :board { trip.open(trip.bo) } else { trip.bo.open_tab("/") }
    if is_hidden { tab.hide() }
    if connection is :offline { tab.set_network(:offline) }
    if connection is :server_down { kill() }
    is_lost = connection is not :fine
    for (at, is_due) in [("09:02:58", false), ("09:03:02", true), ("09:04:00", true)] {
      wait_until(1, at)
      expect says_unconfirmed(tab) == (is_due and is_lost)
    }

    expect tab.title().contains("Missed") == not is_lost
    expect not tab.screen().contains("In 3 min")
      and not tab.screen().contains("check-in: Mon, Mar 1, 9:03")
  })
}

fn says_unconfirmed(tab: BrowserTab) -> Bool {
  expect tab.title().contains(unconfirmed) == tab.screen().contains(unconfirmed)
  tab.title().contains(unconfirmed)
}
