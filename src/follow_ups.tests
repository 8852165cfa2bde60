import tasks
import test_tabs { BrowserTab, css }
import server/saved_state
import server/scenarios { TestClient, becomes_true, checkpoint, kill, start, wait }
import ./check_ins
import ./friends
import ./main { play }
import ./scenes {
  Noon, SharedTrip, before_noon, befriend, hours, plan, shared_trip, subjects_to, wait_until,
  who_is_on_it,
}
import ./state { sample_state }
import ./subjects { reported_safe }
import ./watches

with scenarios

test "only a friend who's on watch right now records a follow-up" {
  play(() => {
    trip = shared_trip()
    (cy, bus) = (befriend(trip.ann, trip.id, "Cy"), trip.add(plan("Bus", 1, "10:00")))
    trip.offer(trip.bo, hours(1, "09:30", "11:00"))
    trip.offer(cy, hours(1, "11:00", "12:00"))
    wait_until(1, "10:00")
    expect trip.follow_up(each(cy, trip.ann), bus, :no_answer) fails e and e.kind is :forbidden
    trip.follow_up(trip.bo, bus, :no_answer)

    wait_until(1, "11:00")
    expect trip.follow_up(trip.bo, bus, :no_answer) fails e and e.message.contains("Go on watch")
    trip.follow_up(cy, bus, :no_answer)
    trip.bo.send(Server.watches.start_now(trip.id))
    trip.follow_up(trip.bo, bus, :no_answer)
    expect trip.entry(bus).follow_ups.map(it => it.author) == ["Bo", "Cy", "Bo"]
  })
}

test "a check-in that was ticked late can be followed up, but not one that's ahead or on time" {
  play(() => {
    trip = shared_trip()
    [prompt, late, ahead] =
      ["10:00", "10:00", "12:00"].map(due => trip.add(plan("Bus", 1, due))) else never
    trip.offer(trip.bo, hours(1, "09:30", "13:00"))
    trip.tick(prompt)
    wait_until(1, "10:30")
    trip.tick(late)
    trip.follow_up(trip.bo, late, :heard_safe)
    expect trip.follow_up(trip.bo, each(prompt, ahead), :heard_safe) fails e
      and e.message.contains("isn't overdue")
  })
}

test "only fresh word that she's safe calms a missed check-in" {
  play(() => {
    trip = shared_trip()
    bus = trip.add(plan("Bus", 1, "10:00"))
    trip.offer(trip.bo, hours(1, "09:30", "13:00"))
    wait_until(1, "10:00")
    if each(false, true) {
      trip.follow_up(trip.bo, bus, :heard_safe, "This turns out to be wrong.")
    }

    trip.follow_up(trip.bo, bus, each(:no_answer, :called_for_help))
    expect trip.entry(bus).status is :missed
    trip.follow_up(trip.bo, bus, :heard_safe)
    expect trip.entry(bus).status is :found_safe

    trip.move(bus, 1, "12:00")
    expect trip.entry(bus).status is :upcoming
    wait_until(1, "12:00")
    expect trip.entry(bus).status is :missed
  })
}

test "a follow-up outlasts its author's leaving, and keeps its check-in from being removed" {
  play(() => {
    trip = shared_trip()
    bus = trip.add(plan("Bus", 1, "10:00"))
    trip.offer(trip.bo, hours(1, "09:30", "13:00"))
    wait_until(1, "10:00")
    trip.follow_up(trip.bo, bus, :no_answer)
    trip.bo.send(Server.friends.leave(trip.id))
    trip.move(bus, 1, "12:00")
    removal = Server.check_ins.remove(trip.id, bus, calls.Seen.of(trip.entry(bus).plan))
    expect trip.ann.send(removal) fails e and e.message.contains("has followed it up")
    expect trip.entry(bus).follow_ups.map(it => it.author) == ["Bo"]
  })
}

test "a friend who keeps saying that all is well can't stop another from raising the alarm" {
  set_time_limit(2m)
  play(() => {
    trip = shared_trip()
    (cy, bus) = (befriend(trip.ann, trip.id, "Cy"), trip.add(plan("Bus", 1, "09:10")))
    wait_until(1, "09:15")
    for friend in [copy trip.bo, copy cy] { friend.send(Server.watches.start_now(trip.id)) }
    for _ in 0..1000 {
      trip.follow_up(trip.bo, bus, :heard_safe) catch _ { break }
    }

    expect trip.follow_up(trip.bo, bus, :heard_safe) fails e and e.message.contains("up to")
    trip.follow_up(cy, bus, :called_for_help)
    expect trip.entry(bus).status is :missed
  })
}

test "a trip's follow-ups are limited, however many friends have come and gone" {
  var db = sample_state(), tx = saved_state.fake_tx("bo", state.now)
  earlier = FollowUp {
    author_id: "gone",
    watch_id: "w",
    at: state.now,
    outcome: :no_answer,
    note: "",
  }

  // The sample has one already.
  for number in 0..9_998 {
    db.follow_ups.insert(("t", "done", "{number}"), Private("t", earlier))
  }

  (bo, report) = (backend.fake_user("bo"), Report { outcome: :no_answer, note: "" })
  record(bo, edit db, edit tx, "t", "missed", 0, report)
  expect record(bo, edit db, edit tx, "t", "missed", 0, report) fails e
    and "{e}".contains("up to 10,000")
}

test "a late tick and a follow-up at the same time are both kept" {
  play(() => {
    trip = shared_trip()
    bus = trip.add(plan("Bus", 1, "09:10"))
    wait_until(1, "09:15")
    trip.bo.send(Server.watches.start_now(trip.id))
    simulate(only: [], () => {
      _ = tasks.map_index(2, turn => if turn == 0 {
        trip.tick(bus)
      } else {
        trip.follow_up(trip.bo, bus, :no_answer)
      })
    })

    expect trip.entry(bus).status is :ticked and trip.entry(bus).follow_ups.size == 1
  })
}

test "word that all is well never lands on top of a call for help that's sent at the same time" {
  play(() => {
    simulate(only: [], () => {
      trip = shared_trip()
      both = [copy trip.bo, befriend(trip.ann, trip.id, "Cy")]
      bus = trip.add(plan("Bus", 1, "09:01"))
      for friend in both { friend.send(Server.watches.start_now(trip.id)) }
      wait_until(1, "09:02")
      _ = tasks.map_index(2, turn => {
        report = Report {
          outcome: if turn == 0 { :heard_safe } else { :called_for_help },
          note: "",
        }

        both[turn].post_call(Server.follow_ups.record(trip.id, bus, 0, report))
      })

      expect trip.entry(bus).status is :missed
    })
  })
}

// ## Through the page

test "an open page raises the alarm by itself, until a friend hears that she's safe"
    with test_tabs {
  play(() => {
    trip = shared_trip()
    _ = trip.add(plan("Bus", 1, "09:02"))
    tab = trip.open(trip.bo)
    expect tab.count(css(".alarm")) == 0
    tab.hide()
    wait_until(1, "09:05:10")
    expect tab.title() == "Missed check-in! Andes"
    tab.show()
    expect tab.is_visible("Ann hasn't checked in") and tab.is_visible("Overdue by 3 min.")
    expect tab.has_text(css(".alarm"), "Call the hostel.") and not tab.is_visible("Follow up: Bus")

    tab.click(css(".alarm button"))
    tab.click("Follow up: Bus")
    tab.click("Heard that all is well")
    tab.type("Details for the next friend", "Flat battery.")
    tab.click("Record")
    expect tab.count(css(".alarm")) == 0 and tab.title() == "Andes"
    expect tab.texts(css("#earlier .follow-ups li > *"))
      == ["Heard that all is well", "Bo, 9:05 AM", "Flat battery."]
  })
}

test "a deadline passes while the server is down, and she then checks in late" with test_tabs {
  play(() => {
    trip = shared_trip()
    _ = trip.add(plan("Bus", 1, "10:00"))
    kill()
    wait_until(1, "11:19:30")
    start([])
    (hers, his) = (trip.open(trip.ann), trip.open(trip.bo))
    expect hers.is_visible("You haven't checked in") and his.is_visible("Overdue by 1 h 19 min.")
    hers.click("Check in: Bus")
    hers.click("I'm safe")
    expect becomes_true(5s, () => his.count(css(".alarm")) == 0)
    expect his.texts(css(".cover")) == ["Checked in 11:19 AM, 1 h 20 min late."]
  })
}

test "a friend whose watch ends as they type has to agree to more, and loses nothing"
    with test_tabs {
  play(() => {
    trip = shared_trip()
    bus = trip.add(plan("Bus", 1, "09:30"))
    trip.offer(trip.bo, hours(1, "09:15", "10:00"))
    wait_until(1, "09:59")
    tab = trip.open(trip.bo)
    tab.click("Follow up: Bus")
    tab.click("Called for help")
    tab.type("Details for the next friend", "Rang the hostel.")
    wait_until(1, "10:00:10")
    tab.click("Record")
    expect tab.has_text(css("dialog"), "Go on watch first.")
    tab.click(css("dialog .alert button"))
    tab.click("Record")
    expect trip.entry(bus).follow_ups.map(it => it.note) == ["Rang the hostel."]
  })
}

test "a friend who has called for help can record that, though she moves the deadline as they type"
    with test_tabs {
  play(() => {
    trip = shared_trip()
    bus = trip.add(plan("Bus", 1, "09:30"))
    trip.offer(trip.bo, hours(1, "09:15", "10:00"))
    wait_until(1, "09:45")
    tab = trip.open(trip.bo)
    tab.click("Follow up: Bus")
    tab.click("Called for help")
    trip.move(bus, 1, "12:00")
    tab.click("Record")
    expect trip.entry(bus).follow_ups.map(it => it.outcome) == [:called_for_help]
    expect tab.is_visible("Follow up: Bus") and tab.is_visible("Watch this: Bus")
    trip.tick(bus)
    expect becomes_true(5s, () => tab.texts(css(".cover")) == ["Checked in 9:45 AM."])
    expect tab.is_visible("Missed its deadline of 9:30 AM")
  })
}

// ## While the form is open

const details = "Details for the next friend"

// Bus is missed, Bo and Cy are both on watch, and Bo has filled in his form.
fn filled_in(choice: Str) -> (Noon, BrowserTab) {
  noon = before_noon([("11:00", "15:00")], [("11:00", "15:00")])
  wait_until(1, "12:05")
  tab = noon.trip.open(noon.trip.bo)
  tab.click("Follow up: Bus")
  tab.click(choice)
  tab.type(details, "Her sister says so")
  (noon, tab)
}

fn news_in_form(tab: BrowserTab) -> List<Text> { tab.texts(css("dialog .follow-ups li > *")) }

const crash: List<Text> = ["Called for help", "Cy, 12:05 PM", "Police say the bus crashed"]

test "an open form shows another friend's follow-up, and one press then records his"
    with test_tabs {
  play(() => {
    (Noon { trip, cy, bus, .. }, tab) = filled_in("Heard that all is well")
    trip.follow_up(cy, bus, :called_for_help, "Police say the bus crashed")
    wait(3s)
    expect news_in_form(tab) == crash
    tab.click("Record")
    expect trip.entry(bus).status is :found_safe and tab.is_visible("Reported safe")
  })
}

test "word that all is well is refused over news that his form hadn't shown, and then shows it"
    with test_tabs {
  play(() => {
    (Noon { trip, cy, bus, .. }, tab) = filled_in("Heard that all is well")
    since = checkpoint()
    tab.set_network(:offline)
    trip.follow_up(cy, bus, :called_for_help, "Police say the bus crashed")
    tab.click("Record")
    tab.set_network(:ok)
    wait(10s)
    expect trip.entry(bus).status is :missed
    expect trip.entry(bus).follow_ups.map(it => it.author) == ["Cy"]
    expect who_is_on_it(trip) == "Cy from 12:05 to 13:05"
      and since.outgoing_calls("MAIL").is_empty()
    expect news_in_form(tab) == crash
    expect tab.is_checked("Heard that all is well") and tab.value(details) == "Her sister says so"

    tab.click("Record")
    wait(10s)
    expect trip.entry(bus).status is :found_safe
    expect subjects_to("cy", since) == [reported_safe]
  })
}

test "the other outcomes are recorded over news that his form hadn't shown" with test_tabs {
  play(() => {
    (Noon { trip, cy, bus, .. }, tab) =
      filled_in(each("Tried, but no answer yet", "Called for help"))
    tab.set_network(:offline)
    trip.follow_up(cy, bus, :called_for_help, "Police say the bus crashed")
    tab.click("Record")
    tab.set_network(:ok)
    wait(10s)
    expect trip.entry(bus).follow_ups.map(it => it.author) == ["Cy", "Bo"]
  })
}

test "pressing again after a lost reply records it once, though the form now shows it"
    with test_tabs {
  play(() => {
    (Noon { trip, bus, .. }, tab) = filled_in("Heard that all is well")
    tab.set_network(:lost_reply(100))
    tab.click("Record")
    wait(1m)
    tab.set_network(:ok)
    wait(1m)
    expect news_in_form(tab) == ["Heard that all is well", "Bo, 12:05 PM", "Her sister says so"]
    tab.click("Record")
    expect trip.entry(bus).follow_ups.size == 1 and tab.count(css("dialog")) == 0
  })
}

// Bo's own come from another device.
data News { is_bos: Bool, is_on_hike: Bool, outcome: Outcome }
type SomeNews = List<News> where it.size <= 2

table Choice | label: Str {
  no_answer  | "Tried, but no answer yet"
  called     | "Called for help"
  all_well   | "Heard that all is well"
}

test "whatever is recorded meanwhile, nobody reports her safe over news that they weren't shown" (
  earlier: SomeNews,
  heard: SomeNews,
  unheard: SomeNews,
  is_behind_at_first: Bool,
  choice: Choice,
) with test_tabs {
  set_time_limit(5m)
  play(() => {
    trip = shared_trip()
    cy = befriend(trip.ann, trip.id, "Cy")
    (bus, hike) = (trip.add(plan("Bus", 1, "09:01")), trip.add(plan("Hike", 1, "09:01")))
    for friend in [copy trip.bo, copy cy] { friend.send(Server.watches.start_now(trip.id)) }
    wait_until(1, "09:01:10")
    _ = record_all(earlier, "Earlier", trip, cy, bus, hike)

    tab = trip.open(trip.bo)
    var notes = List<Text>()
    if not is_behind_at_first {
      tab.click("Follow up: Bus")
      notes = record_all(heard, "Heard", trip, cy, bus, hike)
      wait(3s)
    }

    tab.set_network(:offline)
    unshown = record_all(unheard, "Unheard", trip, cy, bus, hike)
    if is_behind_at_first { tab.click("Follow up: Bus") }
    expect tab.texts(css("dialog .follow-ups .typed")) == notes
    tab.click(css("dialog label", text: choice.label))
    tab.type(details, "Mine")
    tab.click("Record")
    tab.set_network(:ok)
    wait(10s)

    if choice is :all_well and unheard.any(it => not it.is_bos and not it.is_on_hike) {
      expect trip.entry(bus).follow_ups.all(it => it.note != "Mine")
      expect tab.texts(css("dialog .follow-ups .typed")) == notes + unshown
      tab.click("Record")
    }

    expect trip.entry(bus).follow_ups.count(it => it.note == "Mine") == 1
  })
}

// Returns the details of those that are about Bus.
fn record_all(
  items: [News],
  word: Str,
  trip: SharedTrip,
  cy: TestClient,
  bus: Str,
  hike: Str,
) -> List<Text> {
  var notes = List<Text>()
  for i, news in items {
    author = if news.is_bos { trip.bo } else { cy }
    trip.follow_up(author, if news.is_on_hike { hike } else { bus }, news.outcome, "{word} {i}")
    if not news.is_on_hike { notes.push("{word} {i}") }
  }

  notes
}
