import tasks
import test_tabs { BrowserTab, css }
import time
import server/scenarios { TestClient, becomes_true, checkpoint, wait }
import ./friends
import ./main { play }
import ./check_ins { Plan }
import ./rows { Outcome }
import ./scenes {
  SharedTrip, before_noon, befriend, clock, hours, plan, shared_trip, subjects_to, utc, wait_until,
}
import ./subjects { nobody_on_watch, unwatched }
import ./zones

with scenarios

test "moving a deadline past a friend's hours opens a gap, and leaves the hours as they were" {
  play(() => {
    trip = shared_trip()
    bus = trip.add(plan("Bus", 2, "21:00"))
    offered = [hours(2, "20:00", "22:00"), hours(3, "07:00", "08:00")]
    trip.bo.send(Server.watches.offer(trip.id, offered))
    expect trip.entry(bus).gap == 0s
    trip.move(bus, 2, "22:00")
    expect trip.entry(bus).gap == 9h
    trip.move(bus, 2, "19:30")
    expect trip.entry(bus).gap == 30m
    trip.move(bus, 3, "08:00")
    expect trip.entry(bus).gap is none
    expect trip.board().watches.map(watch => watch.span) == offered
  })
}

test "a friend who leaves or is removed no longer counts, but the others do" {
  play(() => {
    trip = shared_trip()
    bus = trip.add(plan("Bus", 2, "21:00"))
    trip.offer(trip.bo, hours(2, "20:00", "22:00"))
    trip.offer(befriend(trip.ann, trip.id, "Cy"), hours(2, "23:00", "23:30"))
    if each(true, false) {
      trip.bo.send(Server.friends.leave(trip.id))
    } else {
      trip.ann.send(Server.friends.remove(trip.id, "bo@example.com"))
    }

    expect trip.entry(bus).gap == 2h
  })
}

test "an offer can't reach into the past, so it doesn't hide a gap that has happened" {
  play(() => {
    trip = shared_trip()
    bus = trip.add(plan("Bus", 1, "10:00"))
    wait_until(1, "11:00")
    trip.offer(trip.bo, hours(1, "09:30", "12:00"))
    expect trip.entry(bus).gap?.round_down(1m) == 1h
  })
}

test "hours that make no sense are refused, and so is the rest of their offer" {
  play(() => {
    trip = shared_trip()
    (bad, reason) = each(
      (hours(1, "07:00", "08:00"), "already passed"),
      (hours(2, "08:00", "08:00"), "end after it starts"),
      (Span { start: utc(2, "08:00"), end: utc(3, "09:01") }, "up to a day"),
      (Span { start: utc(2, "08:00") + 20_000h, end: utc(2, "09:00") + 20_000h }, "Check the year"),
    )
    offering = Server.watches.offer(trip.id, [hours(5, "08:00", "09:00"), bad])
    expect trip.bo.send(offering) fails e and e.message.contains(reason)
    expect trip.board().watches.is_empty()
  })
}

test "hours that a friend has already offered aren't listed twice" {
  play(() => {
    trip = shared_trip()
    for end in ["22:00", "22:00", "21:00", "23:00"] { trip.offer(trip.bo, hours(2, "20:00", end)) }
    for _ in 0..2 { trip.bo.send(Server.watches.start_now(trip.id)) }
    expect trip.board().watches.map(watch => watch.span.end - watch.span.start) == [1h, 2h, 3h]
  })
}

test "going on and off watch can't fill the server" {
  set_time_limit(2m)
  play(() => {
    trip = shared_trip()
    for count in 0..400 {
      trip.bo.send(Server.watches.start_now(trip.id))
      wait(1s)
      trip.bo.send(trip.take_back_call(trip.board().watches[count].id))
    }

    expect trip.bo.send(Server.watches.start_now(trip.id)) fails e
      and e.message.contains("up to 400")
  })
}

test "taking back a watch that has begun keeps only what has passed" {
  play(() => {
    trip = shared_trip()
    (early, late) = (trip.add(plan("Bus", 1, "10:30")), trip.add(plan("Hike", 1, "11:30")))
    trip.offer(trip.bo, hours(1, "10:00", "12:00"))
    taking_back = trip.take_back_call(trip.board().watches[0].id)
    wait_until(1, "11:00")
    expect befriend(trip.ann, trip.id, "Cy").send(taking_back) fails e and e.kind is :not_found
    trip.bo.send(taking_back)
    expect trip.entry(early).gap == 0s and trip.entry(late).gap is none
    expect trip.bo.send(taking_back) fails e and e.message.contains("already over")
  })
}

test "a move, an offer and a withdrawal at the same time all take effect" {
  play(() => {
    simulate(only: [], () => {
      trip = shared_trip()
      (cy, bus) = (befriend(trip.ann, trip.id, "Cy"), trip.add(plan("Bus", 2, "18:00")))
      trip.offer(trip.bo, hours(2, "20:00", "22:00"))
      taking_back = trip.take_back_call(trip.board().watches[0].id)
      moving = calls.Edit.of(plan("Bus", 2, "18:00"), plan("Bus", 2, "21:00"))
      _ = tasks.map_index(3, turn => match turn {
        0 => trip.ann.post_call(Server.check_ins.update(trip.id, bus, moving))
        1 => trip.bo.post_call(taking_back)
        else => cy.post_call(Server.watches.offer(trip.id, [hours(2, "23:00", "23:30")]))
      })

      expect trip.entry(bus).gap == 2h and trip.board().watches.size == 1
    })
  })
}

// ## Through the page

test "Bo covers a check-in and then takes that back, and Ann's screen follows" with test_tabs {
  play(() => {
    trip = shared_trip()
    _ = trip.add(plan("Bus", 2, "21:10"))
    (hers, his) = (trip.open(trip.ann), trip.open(trip.bo))
    his.click("Watch this: Bus")
    expect his.texts(css("dialog .cover"))
      == ["Tue, Mar 2, 8:30 PM to 10:30 PM. That covers “Bus”."]
    his.click("Offer")
    expect his.texts(css(".cover")) == ["Watched by you until 10:30 PM."]
    expect becomes_true(5s, () => hers.texts(css(".cover")) == ["Watched by Bo until 10:30 PM."])

    his.click("Take back Tue, Mar 2, 8:30 PM to 10:30 PM")
    expect his.is_visible("Nobody else is watching “Bus”.")
    his.click("Take it back")
    expect becomes_true(5s, () => hers.is_visible("Could go unnoticed indefinitely."))
  })
}

fn offer_nightly(tab: BrowserTab, from: Str, until: Str, first: Str, days: Int) {
  tab.click("Offer hours")
  tab.type("From", from)
  tab.type("Until", until)
  tab.type("Day", first)
  tab.type("Days in a row", "{days}")
  tab.click("Offer")
}

test "a nightly offer keeps to the friend's own clocks when those go forward" with test_tabs {
  play(() => {
    trip = shared_trip()
    trip.offer(befriend(trip.ann, trip.id, "Cy"), hours(2, "08:00", "09:00"))
    tab = trip.open_in("America/New_York", trip.bo)
    offer_nightly(tab, "22:00", "01:00", "2027-03-13", 2)
    expect trip.board().watches[1..].map(watch => watch.span)
      == [hours(14, "03:00", "06:00"), hours(15, "02:00", "05:00")]
    expect tab.texts(css(".my-watches b")) == ["Sat, Mar 13", "Sun, Mar 14"]
    expect tab.texts(css(".my-watches small")) == ["10:00 PM to 1:00 AM", "10:00 PM to 1:00 AM"]
  })
}

test "a nightly offer leaves out a night on which the clocks skip its hours" with test_tabs {
  play(() => {
    trip = shared_trip()
    tab = trip.open_in("America/New_York", trip.bo)
    offer_nightly(tab, "02:00", "03:00", "2027-03-13", 3)
    expect trip.board().watches.map(watch => watch.span)
      == [hours(13, "07:00", "08:00"), hours(15, "06:00", "07:00")]
  })
}

// New York's clocks go back at 06:00 UTC that day.
fn on_november_7(take planned: Plan) -> Plan {
  Plan { ..planned, date: time.Date.of(2027, 11, 7) else never }
}

test "the suggested hours cover a check-in that's due just before the clocks go back"
    with test_tabs {
  play(() => {
    trip = shared_trip()
    bus = trip.add(on_november_7(plan("Bus", 1, "05:30")))
    tab = trip.open_in("America/New_York", trip.bo)
    tab.click("Watch this: Bus")
    tab.click("Offer")
    expect trip.entry(bus).gap == 0s
  })
}

test "when the clocks go forward, a friend is on watch just while those show the hours that they typed"
    with test_tabs {
  set_time_limit(5m)
  play(() => {
    trip = shared_trip()
    tab = trip.open_in("America/New_York", trip.bo)
    times = ["01:30", "02:00", "02:30", "03:00", "04:00"]
    for i, from in times {
      for until in times[i + 1..] {
        offer_nightly(tab, from, until, "2027-03-13", 2)
        offered = trip.board().watches
        expect not offered.is_empty()
        for quarter in 0..16 {
          moment = utc(14, "05:00") + 15m * quarter
          shown = zones.local_time(moment, "America/New_York").time
          expect offered.any(watch => watch.span.includes(moment))
            == (clock(from) <= shown < clock(until))
        }

        for watch in offered { trip.bo.send(trip.take_back_call(watch.id)) }
      }
    }
  })
}

test "the suggested hours cover a check-in at any time around a change of the clocks"
    with test_tabs {
  set_time_limit(5m)
  play(() => {
    trip = shared_trip()
    for due in ["04:45", "05:00", "05:15", "06:00", "06:15", "06:45", "07:00", "07:15"] {
      _ = trip.add(plan("March {due}", 14, due))
      _ = trip.add(on_november_7(plan("November {due}", 1, due)))
    }

    tab = trip.open_in("America/New_York", trip.bo)
    for entry in trip.board().entries {
      tab.click("Watch this: {entry.plan.title}")
      expect tab.has_text(css("dialog .cover"), entry.plan.title)
      tab.click("Cancel")
    }
  })
}

test "what a friend is told allows for the other friends, the past and repeats" with test_tabs {
  play(() => {
    trip = shared_trip()
    cy = befriend(trip.ann, trip.id, "Cy")
    for (title, day) in [("Bus", 2), ("Hike", 3), ("Ferry", 4)] {
      _ = trip.add(plan(title, day, "21:00"))
    }

    for span in [hours(1, "09:00", "09:30"), hours(2, "20:00", "22:00")] {
      trip.offer(trip.bo, span)
    }

    for span in [hours(2, "21:00", "23:00"), hours(4, "22:00", "23:00")] { trip.offer(cy, span) }
    wait_until(1, "10:00")
    tab = trip.open(trip.bo)
    expect tab.texts(css(".my-watches b")) == ["Tue, Mar 2"]
    expect tab.texts(css(".cover")) == [
      "Watched by you until 10:00 PM and Cy until 11:00 PM.",
      "Could go unnoticed for 1 day 1 h. Next on watch: Cy, from Thu, Mar 4, 10:00 PM.",
      "Could go unnoticed for 1 h. Next on watch: Cy, from 10:00 PM.",
    ]

    tab.click("Watch this: Hike")
    tab.type("Days in a row", "2")
    expect tab.has_text(css("dialog .cover"), "for 2 days. That covers “Hike” and “Ferry”.")
    tab.click("Cancel")
    tab.click("Take back Tue, Mar 2, 8:00 PM to 10:00 PM")
    expect tab.is_visible("No check-in will lose its only watcher.")
  })
}

test "the only friend on watch while she's missing is warned before they stop" with test_tabs {
  play(() => {
    trip = shared_trip()
    _ = trip.add(plan("Bus", 1, "09:10"))
    trip.offer(trip.bo, hours(1, "09:05", "11:00"))
    wait_until(1, "09:15")
    tab = trip.open(trip.bo)
    tab.click("Take back Mon, Mar 1, 9:05 AM to 11:00 AM")
    expect tab.is_visible("Nobody else is watching “Bus”.")
  })
}

test "a friend is watching until the end of their unbroken hours" with test_tabs {
  play(() => {
    trip = shared_trip()
    _ = trip.add(plan("Bus", 1, "12:00"))
    trip.offer(trip.bo, hours(1, "11:00", "13:00"))
    trip.offer(trip.bo, hours(1, "13:00", "15:00"))
    trip.offer(befriend(trip.ann, trip.id, "Cy"), hours(1, "15:00", "16:00"))
    wait_until(1, "11:30")
    tab = trip.open(trip.ann)
    expect tab.texts(css(".cover")) == ["Watched by Bo until 3:00 PM."]
    expect tab.texts(css("#on-watch dd")) == ["Watched by Bo", "Until 3:00 PM"]
    tab.click("Options for Bus")
    tab.click("Move or edit")
    expect tab.texts(css("dialog .cover")) == ["Watched by Bo until 3:00 PM."]
  })
}

test "a friend who takes back a watch is first told which of its hours they still have"
    with test_tabs {
  play(() => {
    trip = shared_trip()
    _ = trip.add(plan("Bus", 1, "21:00"))
    for end in ["22:00", "23:00"] { trip.offer(trip.bo, hours(1, "20:00", end)) }
    tab = trip.open(trip.bo)
    tab.click("Take back Mon, Mar 1, 8:00 PM to 11:00 PM")
    expect tab.has_text(css("dialog"), "you'll still be on watch from 8:00 PM to 10:00 PM.")
    tab.click("Take it back")
    expect trip.open(trip.ann).texts(css(".cover")) == ["Watched by Bo until 10:00 PM."]
  })
}

// Minutes after 09:00. Bo looks at 09:03:30, when his watch may be ahead or on.
type Minute = Int where 1 <= it <= 8

test "a friend is warned just when taking back a watch leaves a check-in unnoticed for longer" (
  due: Minute,
  bo_from: Minute,
  cy_from: Minute,
  cy_for: Minute,
) with test_tabs {
  set_time_limit(5m)
  play(() => {
    (trip, nine) = (shared_trip(), utc(1, "09:00"))
    _ = trip.add(plan("Bus", 1, "09:0{due}"))
    trip.offer(trip.bo, Span { start: nine + 1m * bo_from, end: nine + 1m * (bo_from + 4) })
    cy = befriend(trip.ann, trip.id, "Cy")
    trip.offer(cy, Span { start: nine + 1m * cy_from, end: nine + 1m * (cy_from + cy_for) })
    wait_until(1, "09:03:30")

    var is_bo_first = false
    for minute in max(due, 3)..20 {
      if cy_from <= minute < cy_from + cy_for { break }
      if bo_from <= minute < bo_from + 4 { is_bo_first = true }
    }

    tab = trip.open(trip.bo)
    tab.click(css(".my-watches li button"))
    expect tab.is_visible(
      if is_bo_first {
        "Nobody else is watching “Bus”."
      } else {
        "No check-in will lose its only watcher."
      }
    )
  })
}

// Whole hours, from 13:00 to 23:00.
type Start = Int where 13 <= it <= 19
type Length = Int where 1 <= it <= 4
data Hours { is_bos: Bool, start: Start, length: Length }
type SomeHours = List<Hours> where it.size <= 6

test "what's said of a friend's hours is what going through them an hour at a time finds" (
  offers: SomeHours,
) with test_tabs {
  set_time_limit(5m)
  play(() => {
    trip = shared_trip()
    (cy, _) = (befriend(trip.ann, trip.id, "Cy"), trip.add(plan("Bus", 1, "12:00")))
    trip.offer(trip.bo, hours(1, "09:00", "13:00"))
    var his_hours = Set<Int>()
    for offered in offers {
      end = offered.start + offered.length
      trip.offer(
        if offered.is_bos { trip.bo } else { cy },
        hours(1, "{offered.start}:00", "{end}:00"),
      )
      if not offered.is_bos { continue }
      for hour in offered.start..end { his_hours.add(hour) }
    }

    var until = 13
    while his_hours.has(until) { until += 1 }
    tab = trip.open(trip.bo)
    expect tab.texts(css(".cover")) == ["Watched by you until {until - 12}:00 PM."]
    expect tab.texts(css("#on-watch dd")) == ["Watched by you", "Until {until - 12}:00 PM"]

    var kept = List<Text>(), from = 15
    for hour in 15..21 {
      if not his_hours.has(hour) {
        from = hour + 1
      } else if hour == 20 or not his_hours.has(hour + 1) {
        kept.push("from {from - 12}:00 PM to {hour - 11}:00 PM")
      }
    }

    trip.offer(trip.bo, hours(1, "15:00", "21:00"))
    tab.reload()
    tab.click("Take back Mon, Mar 1, 3:00 PM to 9:00 PM")
    question = tab.texts(css("dialog")).join("")
    expect kept.all(words => question.contains(words))
    expect question.split_text("from ").list().size == kept.size + 1
  })
}

// ## While the question is open

const nobody_else = "Nobody else is watching “Bus”."

test "the question follows the board, so a friend who is now the last on watch is told"
    with test_tabs {
  play(() => {
    noon = before_noon([("11:00", "15:00")], [("11:00", "15:00")])
    wait_until(1, "12:05")
    (tab, since) = (noon.trip.open(noon.trip.bo), checkpoint())
    tab.click("Take back Mon, Mar 1, 11:00 AM to 3:00 PM")
    expect tab.is_visible("End this watch now?")
      and tab.is_visible("No check-in will lose its only watcher.")
    noon.trip.take_back(noon.cy)
    wait(3s)
    expect tab.is_visible(nobody_else)
    tab.click("Take it back")
    wait(10s)
    expect noon.trip.board().watches.all(it => it.phase is :over) and tab.count(css("dialog")) == 0
    expect subjects_to("cy", since) == [nobody_on_watch]
  })
}

test "a friend whose page hasn't heard that he's the last on watch stays on, and is asked again"
    with test_tabs {
  play(() => {
    trip = shared_trip()
    (cy, _) = (befriend(trip.ann, trip.id, "Cy"), trip.add(plan("Bus", 1, "12:00")))
    for friend in [copy trip.bo, copy cy] { trip.offer(friend, hours(1, "11:00", "15:00")) }
    (at, name, subject) = each(("12:05", "cy", nobody_on_watch), ("11:30", "ann", unwatched))
    wait_until(1, at)
    wait(10s)
    (tab, since) = (trip.open(trip.bo), checkpoint())
    tab.click("Take back Mon, Mar 1, 11:00 AM to 3:00 PM")
    tab.set_network(:offline)
    trip.take_back(cy)
    expect tab.is_visible("No check-in will lose its only watcher.")
    tab.click("Take it back")
    tab.set_network(:ok)
    wait(10s)
    expect trip.board().watches.filter(it => it.phase is :on).map(it => it.friend.name) == ["Bo"]
    expect since.outgoing_calls("MAIL").is_empty()
    expect tab.is_visible("End this watch now?") and tab.is_visible(nobody_else)

    tab.click("Take it back")
    wait(10s)
    expect trip.board().watches.all(it => it.phase is :over)
    expect subjects_to(name, since) == [subject] and since.outgoing_calls("MAIL").size == 1
  })
}

// Times are in tens of minutes after 09:00.
type Tens = Int where 1 <= it <= 6
type Stop = bus | hike

type Change =
  | cy_offers(Tens)
  | cy_takes_back
  | cy_is_removed
  | cy_follows_up(Outcome)
  | bo_offers(Tens)
  | add(Tens)
  | move(Stop, Tens)
  | tick(Stop)

type Changes = List<Change> where it.size <= 3

// A change that's refused is as good as any other.
fn make(change: Change, trip: SharedTrip, cy: TestClient, stops: [Text]) {
  nine = utc(1, "09:00")
  {
    match change {
      :cy_offers(at) => trip.offer(cy, Span { start: nine + 10m * at, end: nine + 10m * (at + 2) })
      :cy_takes_back => if trip.board().watches
          .any(it => it.friend.name == "Cy" and it.phase is not :over) {
        trip.take_back(cy)
      }
      :cy_is_removed => trip.ann.send(Server.friends.remove(trip.id, "cy@example.com"))
      :cy_follows_up(outcome) => trip.follow_up(cy, stops[0], outcome)
      :bo_offers(at) => trip.offer(trip.bo, Span { start: nine + 10m * at, end: nine + 2h })
      :add(at) => _ = trip.add(plan("Stop {trip.board().entries.size}", 1, tens_text(at)))
      :move(stop, at) => trip.move(stops[Int(stop)], 1, tens_text(at))
      :tick(stop) => trip.tick(stops[Int(stop)])
    }
  } catch _ {}
}

fn tens_text(tens: Tens) -> Text {
  if tens == 6 { "10:00" } else { "09:{tens}0" }
}

// Goes through the minutes, to find the check-ins that this watch alone would notice first.
fn titles_relying_on(watch_id: Str, shown: board.Board) -> List<Text> {
  var titles = List<Text>()
  for entry in shown.entries {
    if entry.status is not :missed | :upcoming { continue }
    for minute in 0..180 {
      moment = max(entry.deadline, Clock.now()) + 1m * minute
      watching = shown.watches.filter(it => it.span.includes(moment))
      if watching.is_empty() { continue }
      if watching.all(it => it.id == watch_id) { titles.push("“{entry.plan.title}”") }
      break
    }
  }

  titles
}

test "whatever changes while he's asked, a friend stops just when he has been told what it costs" (
  is_ahead: Bool,
  earlier: Changes,
  meanwhile: Changes,
  has_heard: Bool,
) with test_tabs {
  set_time_limit(5m)
  play(() => {
    trip = shared_trip()
    cy = befriend(trip.ann, trip.id, "Cy")
    stops = [trip.add(plan("Bus", 1, "09:01")), trip.add(plan("Hike", 1, "09:30"))]
    trip.offer(trip.bo, hours(1, if is_ahead { "09:05" } else { "09:00" }, "09:45"))
    watch_id = copy trip.board().watches[0].id
    trip.offer(cy, hours(1, "09:00", "09:35"))
    wait_until(1, "09:01:30")
    for change in earlier { make(change, trip, cy, stops) }

    tab = trip.open(trip.bo)
    tab.click(css(".my-watches li:first-child button"))
    if not has_heard { tab.set_network(:offline) }
    for change in meanwhile { make(change, trip, cy, stops) }
    wait(if has_heard { 3s } else { 0s })
    at_stake = titles_relying_on(watch_id, trip.board())
    was_told = at_stake.all(title => tab.has_text(css("dialog"), title))
    expect was_told or not has_heard

    tab.click("Take it back")
    tab.set_network(:ok)
    wait(10s)
    expect still_has(trip, watch_id) == not was_told
    if was_told { return }
    expect at_stake.all(title => tab.has_text(css("dialog"), title))
    tab.click("Take it back")
    expect not still_has(trip, watch_id)
  })
}

fn still_has(trip: SharedTrip, watch_id: Str) -> Bool {
  trip.board().watches.any(it => it.id == watch_id and it.phase is not :over)
}

test "of two friends who each confirm at once that the other is watching, one stays on watch" {
  play(() => {
    simulate(only: [], () => {
      trip = shared_trip()
      both = [copy trip.bo, befriend(trip.ann, trip.id, "Cy")]
      _ = trip.add(plan("Bus", 1, "12:00"))
      for i, friend in both { trip.offer(friend, hours(1, "1{i}:00", "13:00")) }
      ids = trip.board().watches.map(it => it.id)
      _ = tasks.map_index(
        2,
        i => both[i].post_call(Server.watches.take_back(trip.id, ids[i], Set())),
      )
      expect trip.board().watches.size == 1
    })
  })
}
