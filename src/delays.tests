import tasks
import test_tabs { BrowserTab, css }
import time
import server/scenarios { TestClient, checkpoint, kill, start, wait }
import ./account { joined }
import ./check_ins { Plan }
import ./main { play }
import ../share/coverage
import ./scenes {
  SharedTrip, befriend, delay_call, hours, listed_for, plan, push_back_as_shown, remove_as_shown,
  shared_trip, subjects_to, take_charge, utc, wait_until, who_is_on_it,
}
import ./subjects { missed, moved, overdue }

with scenarios

// Ann has Bus at 12:00, Hostel at 14:00 and Dinner at 19:00. Bo watches from 11:00 to 15:00, and Cy
// from 16:00 to 20:00.
data Day { trip: SharedTrip, cy: TestClient, bus: Text, hostel: Text, dinner: Text }

fn planned_day() -> Day {
  trip = shared_trip()
  cy = befriend(trip.ann, trip.id, "Cy")
  trip.offer(trip.bo, hours(1, "11:00", "15:00"))
  trip.offer(cy, hours(1, "16:00", "20:00"))

  // They're added out of order, so that their ids don't sort as their deadlines do.
  dinner = trip.add(plan("Dinner", 1, "19:00"))
  (bus, hostel) = (trip.add(plan("Bus", 1, "12:00")), trip.add(plan("Hostel", 1, "14:00")))
  wait(10s)
  Day { trip, cy, bus, hostel, dinner }
}

fn deadlines(trip: SharedTrip) -> List<Moment> { trip.board().entries.map(it => it.deadline) }

fn today(times: [Str]) -> List<Moment> { times.map(of_day => utc(1, of_day)) }

const everyone: List<Text> = ["ann", "bo", "cy"]

test "a delayed check-in is missed at its new deadline, and not at its old one" {
  play(() => {
    (day, since) = (planned_day(), checkpoint())
    push_back_as_shown(day.trip, day.bus, 60)
    if each(false, true) {
      kill()
      start([])
    }

    wait_until(1, "12:59")
    expect everyone.all(name => subjects_to(name, since).is_empty())
    expect not day.trip.entry(day.bus).was_missed
    wait_until(1, "13:01")
    expect day.trip.entry(day.bus).status is :missed
    expect subjects_to("ann", since) == [overdue]
    for name in ["bo", "cy"] { expect subjects_to(name, since) == [missed] }
  })
}

test "a delay takes a check-in that's due at the same moment, and leaves a ticked one" {
  play(() => {
    Day { trip, bus, dinner, .. } = planned_day()
    lima = Plan { ..plan("Call home", 1, "07:00", "America/Lima"), note: "Ask for Mom" }
    call_home = trip.add(lima)
    trip.tick(dinner)
    (ticked, watches) = (trip.entry(dinner), trip.board().watches)
    push_back_as_shown(trip, each(bus, call_home), 60)
    expect deadlines(trip) == today(["13:00", "13:00", "15:00", "19:00"])
    expect trip.entry(call_home).plan == Plan { ..lima, time: scenes.clock("08:00") }
    expect trip.entry(dinner) == ticked and trip.board().watches == watches
    expect push_back_as_shown(trip, dinner, 60) fails e and e.message.contains("already ticked")
  })
}

test "a delay is from 5 minutes to 48 hours, in whole minutes" {
  play(() => {
    Day { trip, dinner, .. } = planned_day()
    valid = trip.ann.new_call(delay_call(trip, dinner, 77))
    for minutes in ["-30", "0", "4", "2881", "7.5"] {
      body = valid.body.replace("\"minutes\":77", "\"minutes\":{minutes}")
      reply =
        trip.ann.with_header("idempotency-key", minutes).post("/_calls/delays/push_back", body)
      expect reply.status() == 400 and trip.entry(dinner).deadline == utc(1, "19:00")
    }

    push_back_as_shown(trip, dinner, 5)
    expect deadlines(trip) == today(["12:00", "14:00", "19:05"])
    push_back_as_shown(trip, dinner, 48 * 60)
    expect trip.entry(dinner).deadline == utc(3, "19:05")
  })
}

test "a delay is refused if other check-ins would move than were listed, or from other deadlines" {
  play(() => {
    Day { trip, hostel, bus, dinner, .. } = planned_day()
    stale = delay_call(trip, hostel, 60)
    match each("delay", "add", "move", "move an earlier one past it", "tick", "remove") {
      "delay" => trip.ann.send(stale)
      "add" => _ = trip.add(plan("Bar", 1, "21:00"))
      "move" => trip.move(dinner, 1, "19:01")
      "move an earlier one past it" => trip.move(bus, 1, "14:00")
      "tick" => trip.tick(dinner)
      else => remove_as_shown(trip, dinner)
    }

    before = trip.board().entries
    expect trip.ann.send(stale) fails e and e.message == out_of_date
    expect trip.board().entries == before
  })
}

test "it isn't refused over a change to anything else" {
  play(() => {
    Day { trip, cy, hostel, bus, dinner } = planned_day()
    call = delay_call(trip, hostel, 60)
    trip.take_back(cy)
    trip.tick(bus)
    trip.tick(trip.add(plan("Bar", 1, "21:00")))
    renaming = calls.Edit.of(plan("Dinner", 1, "19:00"), plan("Supper", 1, "19:00"))
    _ = trip.ann.send(Server.check_ins.update(trip.id, dinner, renaming))
    trip.ann.send(call)
    expect deadlines(trip) == today(["12:00", "15:00", "20:00", "21:00"])
    expect trip.entry(dinner).plan.title == "Supper"
  })
}

test "a stranger is refused as for a trip that doesn't exist, and a friend is refused too" {
  play(() => {
    (Day { trip, bus, .. }, mal) = (planned_day(), joined("Mal"))
    expect trip.bo.send(delay_call(trip, bus, 60)) fails e and e.kind is :forbidden
    nowhere =
      mal.post_call(Server.delays.push_back("none", bus, Seen.of(listed_for(trip, bus)), 60))
    here = mal.post_call(delay_call(trip, bus, 60))
    expect here.status() == 404 and (here.status(), here.body) == (nowhere.status(), nowhere.body)
    expect deadlines(trip) == today(["12:00", "14:00", "19:00"])
  })
}

test "nothing moves if the last check-in would be over two years away" {
  play(() => {
    Day { trip, bus, .. } = planned_day()
    _ = trip.add(Plan { ..plan("Home", 1, "08:00"), date: time.Date.of(2029, 3, 1) else never })
    before = deadlines(trip)
    expect push_back_as_shown(trip, bus, 61) fails e
      and e.message == "“Home” would be over two years away."
    expect deadlines(trip) == before
    push_back_as_shown(trip, bus, 60)
  })
}

// ## When the clocks change

test "an hour's delay over the clocks going forward is two hours by them" with test_tabs {
  play(() => {
    trip = shared_trip()
    ferry = trip.add(plan("Ferry", 14, "01:30", "America/New_York"))
    tab = trip.open(trip.ann)
    choose(tab, "Ferry", "1 hour")
    expect tab.texts(css(".new-deadlines small")) == ["Sun, Mar 14, 3:30 AM, New York time"]
    tab.click("Push back")
    expect trip.entry(ferry).plan == plan("Ferry", 14, "03:30", "America/New_York")
    expect deadlines(trip) == [utc(14, "07:30")]
  })
}

test "a delay into the hour that the clocks repeat isn't undone by an edit" with test_tabs {
  play(() => {
    (trip, night) = (shared_trip(), time.Date.of(2027, 11, 7) else never)
    ferry = trip.add(Plan { ..plan("Ferry", 1, "01:30", "America/New_York"), date: night })
    (earlier, later) = (night.at(scenes.clock("05:30")), night.at(scenes.clock("06:30")))
    trip.offer(trip.bo, coverage.Span { start: later, end: later + 1h })
    push_back_as_shown(trip, ferry, 60)

    tab = trip.open(trip.ann)
    tab.click("Options for Ferry")
    tab.click("Move or edit")
    tab.type("After what?", "Night ferry")
    expect tab.texts(css("dialog .cover b")) == ["Watched"]
    tab.click("Save")
    saved = trip.entry(ferry)
    expect (saved.plan.title, saved.deadline, saved.moved_from) == ("Night ferry", later, earlier)

    // A time that she types still means the earlier.
    tab.click("Options for Night ferry")
    tab.click("Move or edit")
    tab.type("Deadline", "01:45")
    expect tab.texts(css("dialog .cover b")) == ["Could go unnoticed for 45 min."]
    tab.click("Save")
    expect deadlines(trip) == [earlier + 15m]
  })
}

// ## During an alarm

test "a delay has to take a missed check-in past now, and then stands each friend down once" {
  play(() => {
    Day { trip, bus, hostel, .. } = planned_day()
    wait_until(1, "14:05")
    take_charge(trip, trip.bo)
    since = checkpoint()
    expect push_back_as_shown(trip, bus, 125) fails e
      and e.message.starts_with("“Bus” would still be overdue.")
    expect deadlines(trip) == today(["12:00", "14:00", "19:00"])
    push_back_as_shown(trip, bus, 180)
    wait_until(1, "14:59")
    expect trip.board().entries.map(it => it.first_miss)
      == [some(utc(1, "12:00")), utc(1, "14:00"), none]
    expect trip.board().response is none and subjects_to("ann", since).is_empty()
    for name in ["bo", "cy"] { expect subjects_to(name, since) == [moved] }

    expect remove_as_shown(trip, hostel) fails e and e.message.contains("stays on the record")
  })
}

test "a delay that leaves an earlier miss stands nobody down, and its friend stays in charge" {
  play(() => {
    Day { trip, hostel, .. } = planned_day()
    wait_until(1, "14:05")
    take_charge(trip, trip.bo)
    since = checkpoint()
    push_back_as_shown(trip, hostel, 180)
    wait(10m)
    expect deadlines(trip) == today(["12:00", "17:00", "22:00"])
    expect who_is_on_it(trip) == "Bo from 14:05 to 15:00"
    expect everyone.all(name => subjects_to(name, since).is_empty())
  })
}

// ## Never twice

test "of two tabs that confirm at once, only one moves anything" {
  play(() => {
    Day { trip, bus, .. } = planned_day()
    call = delay_call(trip, bus, 60)
    simulate(only: [], () => {
      refusals = tasks.map_index(2, _ => {
        trip.ann.send(call) catch e { return copy e.message }
        ""
      })

      expect refusals.sorted() == ["", out_of_date]
      expect deadlines(trip) == today(["13:00", "15:00", "20:00"])
    })
  })
}

test "a crash moves all of them or none, and sending it again moves them once" {
  play(() => {
    Day { trip, bus, .. } = planned_day()
    (call, same_tab) = (delay_call(trip, bus, 60), trip.ann.with_header("idempotency-key", "late"))
    (before, after) = (today(["12:00", "14:00", "19:00"]), today(["13:00", "15:00", "20:00"]))
    _ = simulate(() => same_tab.post_call(call))
    expect deadlines(trip) == before or deadlines(trip) == after
    same_tab.send(call)
    kill()
    start([])
    expect deadlines(trip) == after
  })
}

// ## Through the page

fn open_form(tab: BrowserTab, title: Str) {
  tab.click("Options for {title}")
  tab.click("Running late")
}

fn choose(tab: BrowserTab, title: Str, amount: Str) {
  open_form(tab, title)
  tab.click(amount)
}

fn listed_on(tab: BrowserTab) -> List<Text> { tab.texts(css(".new-deadlines .row")) }

test "she sees each new deadline and its gap, and then every board has them" with test_tabs {
  play(() => {
    (Day { trip, cy, .. }, since) = (planned_day(), checkpoint())
    (hers, his, other) = (trip.open(trip.ann), trip.open(trip.bo), trip.open(cy))
    open_form(hers, "Bus")
    hers.type("Minutes late", "90")
    expect hers.is_visible("3 check-ins move by 1 h 30 min.")
    expect hers.has_text(css(".delay-summary"), "1 of 3 watched.")
    expect listed_on(hers) == ["Bus 1:30 PM", "Hostel 3:30 PM", "Dinner 8:30 PM"]
    expect hers.texts(css("dialog .cover"))
      == ["Watched", "Could go unnoticed for 30 min.", "Could go unnoticed indefinitely."]
    expect deadlines(trip) == today(["12:00", "14:00", "19:00"])

    hers.click("Push back")
    wait(30s)
    for tab in [hers, his, other] {
      expect tab.texts(css(".due b")) == ["1:30 PM", "3:30 PM", "8:30 PM"]
      expect tab.is_visible("1 of 3 watched") and tab.count(css("dialog")) == 0
    }

    expect everyone.all(name => subjects_to(name, since).is_empty())
    expect his.count(css(".check-in [aria-haspopup]")) == 0 and not his.is_visible("Running late")
  })
}

test "she can run late twice, and each check-in shows its latest move" with test_tabs {
  play(() => {
    trip = planned_day().trip
    tab = trip.open(trip.ann)
    for (hostel, dinner) in [("2:30", "7:30"), ("3:00", "8:00")] {
      choose(tab, "Hostel", "30 minutes")
      expect listed_on(tab) == ["Hostel {hostel} PM", "Dinner {dinner} PM"]
      tab.click("Push back")
    }

    expect deadlines(trip) == today(["12:00", "15:00", "20:00"])
    expect tab.texts(css(".about small")) == ["Moved from 2:30 PM", "Moved from 7:30 PM"]
  })
}

test "the form lists a check-in that's due at the same moment, and no ticked one" with test_tabs {
  play(() => {
    Day { trip, dinner, .. } = planned_day()
    _ = trip.add(plan("Call home", 1, "12:00"))
    trip.tick(dinner)
    tab = trip.open(trip.ann)
    expect not tab.is_visible("Options for Dinner")
    choose(tab, each("Bus", "Call home"), "1 hour")
    expect listed_on(tab) == ["Bus 1:00 PM", "Call home 1:00 PM", "Hostel 3:00 PM"]
    tab.click("Push back")
    expect deadlines(trip) == today(["13:00", "13:00", "15:00", "19:00"])
  })
}

test "the form says why an amount is refused" with test_tabs {
  play(() => {
    trip = planned_day().trip
    tab = trip.open(trip.ann)
    open_form(tab, "Dinner")
    tab.click("Push back")
    expect tab.texts(css(".field-error")) == ["This is required."]
    tab.click("1 hour")
    expect tab.count(css(".field-error")) == 0
    for typed in ["-30", "0", "4", "2881", "7.5"] {
      reason = if typed == "7.5" {
        "Enter a whole number."
      } else {
        "Choose from 5 minutes to 48 hours, which is 2,880 minutes."
      }

      tab.type("Minutes late", typed)
      tab.click("Push back")
      expect tab.texts(css(".field-error")) == [reason]
      expect listed_on(tab).is_empty() and deadlines(trip) == today(["12:00", "14:00", "19:00"])
    }

    tab.type("Minutes late", "2880")
    expect listed_on(tab) == ["Dinner Wed, Mar 3, 7:00 PM"]
    tab.click("Push back")
    expect deadlines(trip).last() == utc(3, "19:00")
  })
}

test "on a missed check-in, the form says when a delay isn't enough" with test_tabs {
  play(() => {
    trip = planned_day().trip
    wait_until(1, "13:00")
    tab = trip.open(trip.ann)
    choose(tab, "Bus", "1 hour")
    expect tab.texts(css("dialog .alert")) == ["That isn't enough, since “Bus” was due 1 h ago."]
    expect listed_on(tab).is_empty()
    tab.click("Push back")
    expect tab.has_text(css("dialog .form-error"), "“Bus” would still be overdue.")
    tab.click("3 hours")
    tab.click("Push back")
    expect deadlines(trip) == today(["15:00", "17:00", "22:00"]) and tab.count(css(".alarm")) == 0
  })
}

test "the refusal of too short a delay goes once she changes the amount" with test_tabs {
  play(() => {
    trip = planned_day().trip
    wait_until(1, "15:00")
    tab = trip.open(trip.ann)
    choose(tab, "Bus", "1 hour")
    tab.click("Push back")
    expect tab.has_text(css("dialog"), "“Bus” would still be overdue.")
    tab.type("Minutes late", "240")
    expect listed_on(tab)[0] == "Bus 4:00 PM"
    expect not tab.screen().contains("would still be overdue")
    tab.click("Push back")
    expect deadlines(trip)[0] == utc(1, "16:00")
  })
}

test "a second tab is refused and told why, whether or not it has heard" with test_tabs {
  set_time_limit(2m)
  play(() => {
    Day { trip, cy, bus, .. } = planned_day()
    (first, second) = (trip.open(trip.ann), trip.ann.open_tab("/trips/{trip.id}", browser: "other"))
    for tab in [first, second] { choose(tab, "Bus", "1 hour") }
    second.set_network(each(:offline, :ok))
    (change, refusal) = each(
      ("delay", out_of_date),
      ("add", out_of_date),
      ("tick", "You've already ticked that one off."),
      ("remove", "That check-in has been removed."),
      ("take back", ""),
    )
    match change {
      "delay" => first.click("Push back")
      "add" => _ = trip.add(plan("Bar", 1, "21:00"))
      "tick" => trip.tick(bus)
      "remove" => remove_as_shown(trip, bus)
      else => trip.take_back(cy)
    }

    wait(2s)
    before = deadlines(trip)
    second.click("Push back")
    second.set_network(:ok)
    wait(10s)
    if refusal.is_empty() {
      expect deadlines(trip) == today(["13:00", "15:00", "20:00"])
      return
    }

    expect second.has_text(css("dialog .form-error"), refusal)
    second.click("Push back")
    expect deadlines(trip) == before
    if change == "delay" { expect before == today(["13:00", "15:00", "20:00"]) }
  })
}

test "starting again lists the latest deadlines, once she has chosen an amount afresh"
    with test_tabs {
  play(() => {
    Day { trip, bus, .. } = planned_day()
    tab = trip.open(trip.ann)
    choose(tab, "Bus", "1 hour")
    push_back_as_shown(trip, bus, 60)
    wait(2s)
    tab.click("Start again")
    expect tab.value("Minutes late") == "" and listed_on(tab).is_empty()
    tab.click("30 minutes")
    expect listed_on(tab) == ["Bus 1:30 PM", "Hostel 3:30 PM", "Dinner 8:30 PM"]
    tab.click("Push back")
    expect deadlines(trip) == today(["13:30", "15:30", "20:30"])
  })
}

test "a second tap, or a reply that's lost or late, moves them once" with test_tabs {
  play(() => {
    trip = planned_day().trip
    tab = trip.open(trip.ann)
    choose(tab, "Bus", "1 hour")
    tab.set_network(each(:ok, :lost_reply(1), :lost_reply(100), :late_request(5s), :repeat(5s)))
    tab.double_click("Push back")
    wait(1m)
    tab.set_network(:ok)
    wait(1m)
    if tab.is_visible("Push back") { tab.click("Push back") }
    expect deadlines(trip) == today(["13:00", "15:00", "20:00"])
  })
}
