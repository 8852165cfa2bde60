import test_tabs { BrowserTab, css }
import server/scenarios { kill, move_clock, start, wait }
import ../share/coverage { Span }
import ./main { play }
import ./scenes {
  SharedTrip, hours, plan, plan_at, remove_as_shown, shared_trip, undo_call, utc, wait_until,
}

with scenarios

test "check-ins are listed by when they're due, whatever their own clocks say" {
  play(() => {
    trip = shared_trip()
    _ = trip.add(plan("Lima", 2, "08:00", "America/Lima"))
    _ = trip.add(plan("Tokyo", 2, "20:00", "Asia/Tokyo"))
    expect trip.board().entries.map(entry => entry.deadline) == [utc(2, "11:00"), utc(2, "13:00")]
    expect trip.board().entries[0].plan == plan("Tokyo", 2, "20:00", "Asia/Tokyo")
  })
}

test "a deadline can't be in the past, or years away" {
  play(() => {
    trip = shared_trip()
    expect trip.add(plan("Bus", 1, "17:00", "Asia/Tokyo")) fails e and e.message.contains("passed")
    typo = Plan { ..plan("Bus", 1, "12:00"), date: time.Date.of(2072, 3, 1) else never }
    expect trip.add(typo) fails e and e.message.contains("Check the year")
    bus = trip.add(plan("Bus", 1, "12:00"))
    expect trip.move(bus, 1, "08:00") fails e and e.message.contains("passed")
  })
}

test "a missed check-in can be reworded or moved, but not removed" {
  play(() => {
    trip = shared_trip()
    bus = trip.add(plan("Bus", 1, "10:00"))
    wait_until(1, "10:05")
    expect remove_as_shown(trip, bus) fails e and e.message.contains("stays on the record")
    rewording = Edit.of(plan("Bus", 1, "10:00"), plan("Coach", 1, "10:00"))
    _ = trip.ann.send(Server.check_ins.update(trip.id, bus, rewording))
    expect trip.entry(bus).moved_from is none
    trip.move(bus, 1, "12:00")
    expect trip.entry(bus).moved_from == utc(1, "10:00")
  })
}

test "a missed check-in stays on the record, however often it's moved" {
  play(() => {
    trip = shared_trip()
    bus = trip.add(plan("Bus", 1, "10:00"))
    wait_until(1, "10:05")
    for due in ["12:00", "13:00"] {
      trip.move(bus, 1, due)
      expect remove_as_shown(trip, bus) fails e and e.message.contains("stays on the record")
      expect trip.entry(bus).was_missed and trip.entry(bus).first_miss == utc(1, "10:00")
    }
  })
}

test "a screen that's behind can't overwrite or remove a check-in that has moved" {
  play(() => {
    (trip, shown) = (shared_trip(), plan("Bus", 1, "10:00"))
    bus = trip.add(shown)
    trip.move(bus, 1, "12:00")
    stale_edit = Server.check_ins.update(trip.id, bus, Edit.of(shown, plan("Bus", 1, "11:00")))
    stale_removal = Server.check_ins.remove(trip.id, bus, Seen.of(shown))
    expect trip.ann.send(stale_edit) fails e and e.code == "changed_elsewhere"
    expect trip.ann.send(stale_removal) fails e and e.code == "changed_elsewhere"
    remove_as_shown(trip, bus)
    expect trip.board().entries.is_empty()
  })
}

test "a tick can be undone until its deadline, but not by an undo of an earlier tick" {
  play(() => {
    trip = shared_trip()
    bus = trip.add(plan("Bus", 1, "10:00"))
    trip.tick(bus, "Oops")
    expect trip.move(bus, 1, "12:00") fails e and e.message.contains("already ticked")
    expect trip.tick(bus) fails e and e.message.contains("already ticked")
    first_undo = undo_call(trip, bus)
    trip.ann.send(first_undo)
    trip.tick(bus, "Here")
    expect trip.ann.send(first_undo) fails e and e.code == "changed_elsewhere"
    wait_until(1, "10:00")
    expect trip.ann.send(undo_call(trip, bus)) fails e and e.message.contains("the tick stays")
  })
}

test "a tick whose reply never came can be sent again, even through a crash" {
  play(() => {
    trip = shared_trip()
    bus = trip.add(plan("Bus", 2, "10:00"))
    same_call = trip.ann.with_header("idempotency-key", "tick")
    _ = simulate(() => same_call.post_call(Server.check_ins.tick(trip.id, bus, "Here")))
    same_call.send(Server.check_ins.tick(trip.id, bus, "Here"))
    kill()
    start([])
    expect trip.entry(bus).tick?.message == "Here"
  })
}

// ## Through the page

test "she plans a check-in by Lima's clocks, and Bo reads it by Tokyo's" with test_tabs {
  play(() => {
    trip = shared_trip()
    tab = trip.open(trip.ann)
    tab.click("Add a check-in")
    tab.type("After what?", "Night bus")
    tab.type("Day", "2027-03-02")
    tab.type("Deadline", "18:30")
    tab.type("Time zone", "lima")
    tab.click("America/Lima")
    tab.set_network(each(:ok, :lost_reply(1)))
    tab.click("Add")
    wait(45s)
    expect trip.board().entries.map(entry => entry.deadline) == [utc(2, "23:30")]

    his = trip.open_in("Asia/Tokyo", trip.bo)
    expect his.texts(css(".due")) == ["8:30 AM Wed, Mar 3"]
    expect his.is_visible("Tue, Mar 2, 6:30 PM, Lima time") and not his.is_visible("Add a check-in")
  })
}

test "she sees the gap that a move would open before she saves it" with test_tabs {
  play(() => {
    trip = shared_trip()
    _ = trip.add(plan("Bus", 2, "21:00"))
    for span in [hours(2, "20:00", "22:00"), hours(3, "07:00", "08:00")] {
      trip.offer(trip.bo, span)
    }

    tab = trip.open(trip.ann)
    expect tab.texts(css(".cover")) == ["Watched by Bo until 10:00 PM."]
    tab.click("Options for Bus")
    tab.click("Move or edit")
    tab.type("Deadline", "22:30")
    warning = "Could go unnoticed for 8 h 30 min. Next on watch: Bo, from Wed, Mar 3, 7:00 AM."
    expect tab.texts(css("dialog .cover")) == [warning]
    tab.click("Save")
    expect tab.texts(css(".cover")) == [warning] and tab.is_visible("Moved from 9:00 PM")
  })
}

test "she ticks off the wrong check-in, undoes that, and removes it" with test_tabs {
  play(() => {
    trip = shared_trip()
    _ = trip.add(plan("Bus", 1, "21:00"))
    tab = trip.open(trip.ann)
    tab.click("Check in: Bus")
    tab.type("A word for your friends, if you like", "Made it")
    tab.click("I'm safe")
    expect tab.texts(css("#earlier .cover")) == ["Checked in 9:00 AM. “Made it”"]
    tab.click("Undo Bus")
    expect tab.texts(css("#upcoming .cover b")) == ["Could go unnoticed indefinitely."]
    tab.click("Options for Bus")
    tab.click("Remove")
    tab.click("Remove")
    expect trip.board().entries.is_empty()
  })
}

fn moment(text: Str) -> Moment { time.parse("{text}:00Z") else panic("no such time") }

test "she's warned before ticking over 12 hours early, and next year's date shows its year"
    with test_tabs {
  play(() => {
    move_clock(moment("2027-01-08T08:00") - utc(1, "09:00"))
    trip = shared_trip()
    cases = [
      ("Bus", "2027-01-08T20:00", none),
      ("Hike", "2027-01-08T20:01", some("12 h 1 min")),
      ("Ferry", "2028-01-09T08:00", some("366 days")),
    ]
    for (title, due, _) in cases { _ = trip.add(plan_at(title, moment(due))) }
    tab = trip.open(trip.ann)
    expect tab.texts(css(".due span")) == ["Fri, Jan 8", "Fri, Jan 8", "Sun, Jan 9, 2028"]
    for (title, _, left) in cases {
      tab.click("Check in: {title}")
      expect tab.texts(css("dialog .alert")).first() == left.map(length => {
        "This deadline is {length} away. If you check in now, nobody will be alarmed then."
      })

      tab.click("I'm safe")
    }

    expect trip.board().entries.all(entry => entry.status is :ticked)
  })
}

type Hours = Int where 0 <= it <= 30
type Nudge = Int where -1 <= it <= 1

test "around New Year, each date and each tick's form says how far off it is" (
  due: Hours,
  nudge: Nudge,
  looks_at: Hours,
) with test_tabs {
  set_time_limit(5m)
  play(() => {
    eve = moment("2027-12-31T12:00")
    (deadline, now) = (eve + 1h * due + 1m * nudge, eve + 1h * looks_at)
    move_clock(eve - 1h - utc(1, "09:00"))
    trip = shared_trip()
    _ = trip.add(Plan { ..plan_at("Bus", deadline - 5h), zone: "America/Lima" })
    trip.offer(trip.bo, Span { start: eve + 16h, end: eve + 31h })
    move_clock(now - eve + 1h)
    shows_other_years(trip.bo.open_tab("/").screen(), time.date(now).year)
    (hers, his) = (trip.open(trip.ann), trip.open(trip.bo))
    his.type("Show times in", "Lima time")
    parts = his.texts(css(".overview, .day > p, .check-in, aside"))
    shows_other_years(parts.join("\n"), time.date(now - 5h).year)
    hers.click("Check in: Bus")
    expect hers.has_text(css("dialog"), "nobody will be alarmed") == (deadline - now > 12h)
  })
}

fn shows_other_years(screen: Str, this_year: Int) {
  for (day, year) in [("Dec 31", 2027), ("Jan 1", 2028)] {
    for rest in screen.split_text(day).list()[1..] {
      expect rest.starts_with(", {year}") == (year != this_year)
    }
  }
}

// ## Where the server's clocks and the browser's disagree

fn city_of(zone: Str) -> Text { (zone.cut('/').1 else never).replace("_", " ") }

// Bo watches from 16:30 to 18:00 UTC on March 5, and Ann types a deadline for that day.
fn type_bus(of_day: Str, zone: Str) -> (SharedTrip, BrowserTab) {
  trip = shared_trip()
  trip.offer(trip.bo, hours(5, "16:30", "18:00"))
  tab = trip.open(trip.ann)
  tab.click("Add a check-in")
  tab.type("After what?", "Bus")
  tab.type("Time zone", city_of(zone))
  tab.click(zone.replace("_", " "))
  tab.type("Day", "2027-03-05")
  tab.type("Deadline", of_day)
  (trip, tab)
}

// The server has Havana at UTC-4 that day, and the tests' browsers have it at UTC-5. Once they've
// caught up, this needs a zone and a day that they still disagree about.
test "the form gives the gap of the server's deadline, and says that her browser disagrees"
    with test_tabs {
  play(() => {
    (trip, tab) = type_bus("12:00", "America/Havana")
    expect tab.texts(css("dialog .cover b")) == ["Could go unnoticed for 30 min."]
    expect tab.has_text(css("dialog .alert"), "Your browser shows this 12:00 PM as 11:00 AM")
    tab.click("Add")
    expect trip.board().entries.map(it => it.deadline) == [utc(5, "16:00")]
    expect tab.texts(css(".cover b")) == ["Could go unnoticed for 30 min."]

    tab.click("Options for Bus")
    tab.click("Move or edit")
    expect tab.has_text(css("dialog .alert"), "Your browser shows this 12:00 PM as 11:00 AM")
    tab.type("Deadline", "00:30")
    expect tab.texts(css("dialog .cover b")) == ["Could go unnoticed for 12 h."]
    expect tab.has_text(css("dialog .alert"), "shows this 12:30 AM as Thu, Mar 4, 11:30 PM")
  })
}

test "the form has no such notice where they agree" with test_tabs {
  play(() => {
    (_, tab) = type_bus("12:00", "America/Lima")
    expect tab.texts(css("dialog .cover")) == ["Watched by Bo until 1:00 PM."]
    expect tab.count(css("dialog .alert")) == 0
  })
}

test "the form gives no gap until the server has answered, and she can save meanwhile"
    with test_tabs {
  play(() => {
    (trip, tab) = type_bus("12:00", "America/Lima")
    tab.set_network(:offline)
    tab.type("Deadline", "11:00")
    expect tab.count(css("dialog .cover")) == 0
    saves_at_once = each(false, true)
    if saves_at_once { tab.click("Add") }
    tab.set_network(:ok)
    wait(10s)
    expect tab.texts(css(".cover b")) == ["Could go unnoticed for 30 min."]
    expect trip.board().entries.size == if saves_at_once { 1 } else { 0 }
  })
}

test "the form gives no gap for a time that the clocks skip, which won't be saved" with test_tabs {
  play(() => {
    (_, tab) = type_bus("02:30", "America/New_York")
    tab.type("Day", "2027-03-14")
    expect tab.count(css("dialog .cover")) == 0 and not tab.screen().contains("skip")
    tab.click("Add")
    expect tab.has_text(css("dialog .form-error"), "The clocks there skip that time.")
  })
}

// These have lately changed their clocks, or change them at odd times or by odd amounts.
const odd_zones: List<Text> = [
  "America/Havana",
  "America/Vancouver",
  "America/Asuncion",
  "Africa/Casablanca",
  "Asia/Gaza",
  "Australia/Lord_Howe",
]

type OddZone = Int where 0 <= it <= 5
type Day = Int where 1 <= it <= 700
type Hour = Int where 4 <= it <= 22

test "in any zone, the form has the card's gap, and a notice just if the card has another time" (
  odd_zone: OddZone,
  day: Day,
  hour: Hour,
) with test_tabs {
  set_time_limit(5m)
  play(() => {
    (zone, typed) = (odd_zones[odd_zone], utc(1, "00:00") + 24h * day + 1h * hour)
    (trip, tab) = type_bus("{hour.zero_pad(2)}:00", zone)
    trip.offer(trip.bo, Span { start: typed + 9h, end: typed + 10h })
    tab.type("Day", "{time.date(typed)}")
    wait(3s)
    (gap, notices) = (tab.texts(css("dialog .cover b")), tab.texts(css("dialog .alert")))
    tab.click("Add")
    expect gap.size == 1 and tab.texts(css(".cover b")) == gap

    tab.type("Show times in", "{city_of(zone)} time")
    shown = tab.texts(css(".due b"))[0]
    typed_time = "{(hour + 11) % 12 + 1}:00 {if hour < 12 { "AM" } else { "PM" }}"
    expect notices.size == if shown == typed_time { 0 } else { 1 }
    expect notices.all(it => it.starts_with("Your browser shows this {typed_time} as {shown}."))
  })
}
