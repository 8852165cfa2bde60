import time
import server/scenarios { Checkpoint, anonymous, as_user, checkpoint, kill, set_peer, start, wait }
import ./account { joined, mailed_code }
import ./check_ins { Plan }
import ./friends
import ./main { play }
import ./scenes {
  befriend, count_to, hours, invite_by_name, last_to, plan, shared_trip, start_trip, subjects_to,
  wait_until,
}
import ./subjects {
  checked_in, invited, may_need_help, missed, moved, nobody_on_watch, overdue, partly_checked_in,
  reported_safe, unanswered,
}
import ./trips
import ./watches

with scenarios

test "an invitation is mailed, without the trip's title" {
  play(() => {
    (ann, since) = (joined("Ann"), checkpoint())
    invite_by_name(ann, start_trip(ann), "bo")
    wait(10s)
    expect last_to("bo", since).contains(invited)
    expect count_to("bo", since) == 1 and not last_to("bo", since).contains("Andes")
  })
}

test "inviting someone over and over is stopped until the next day" {
  play(() => {
    ann = joined("Ann")
    trip_id = start_trip(ann)
    for _ in 0..40 {
      invite_by_name(ann, trip_id, "bo")
      ann.send(Server.friends.remove(trip_id, "bo@example.com"))
    }

    expect invite_by_name(ann, start_trip(ann), "bo") fails e and e.message.contains("tomorrow")
    wait(24h)
    invite_by_name(ann, trip_id, "bo")
  })
}

test "a line break in the traveler's name doesn't stop her mail" {
  play(() => {
    since = checkpoint()
    name = "Zoë\r\nBcc: mal@example.com"
    anonymous().send(Server.account.join(name, "zoe@example.com", "a-password", none))
    joining = Server.account.join(name, "zoe@example.com", "a-password", mailed_code("zoe", since))
    zoe = as_user("zoe").with_login(anonymous().post_call(joining))
    invite_by_name(zoe, start_trip(zoe), "bo")
    wait(10s)
    expect count_to("bo", since) == 1 and count_to("mal", since) == 0
  })
}

test "a missed check-in is mailed once to those on the trip, even after a restart" {
  play(() => {
    trip = shared_trip()
    bus = trip.add(plan("Night bus", 1, "10:00"))
    _ = befriend(trip.ann, trip.id, "Cy")
    trip.ann.send(Server.friends.remove(trip.id, "cy@example.com"))
    invite_by_name(trip.ann, trip.id, "di")
    wait_until(1, "09:59")
    since = checkpoint()
    if each(false, true) {
      kill()
      wait(10m)
      start([])
    }

    wait_until(1, "10:30")
    expect ["ann", "bo", "cy", "di"].map(name => count_to(name, since)) == [1, 1, 0, 0]
    expect last_to("bo", since).starts_with("https://app.example/trips/{trip.id}")
    expect last_to("bo", since).contains("Ann has missed")
      and not last_to("bo", since).contains("bus")
    trip.tick(bus)
    wait(10s)
    expect last_to("bo", since).contains(checked_in)
  })
}

test "a deadline that was met or moved alerts nobody, until the new one passes" {
  play(() => {
    trip = shared_trip()
    wait(10s)
    since = checkpoint()
    trip.tick(trip.add(plan("Bus", 1, "10:00")))
    trip.move(trip.add(plan("Hike", 1, "10:00")), 1, "11:00")
    wait_until(1, "10:59")
    expect count_to("bo", since) == 0
    wait_until(1, "11:01")
    expect count_to("bo", since) == 1
  })
}

test "friends who were told of a miss hear that she has checked in, even if she moved it first" {
  play(() => {
    trip = shared_trip()
    bus = trip.add(plan("Bus", 1, "09:10"))
    wait_until(1, "09:15")
    since = checkpoint()
    trip.move(bus, 1, "11:00")
    trip.tick(bus)
    wait(10s)
    expect subjects_to("bo", since) == [moved, checked_in]
  })
}

test "everyone is mailed once when a follow-up raises the alarm again" {
  play(() => {
    trip = shared_trip()
    (_, bus) = (befriend(trip.ann, trip.id, "Cy"), trip.add(plan("Bus", 1, "12:00")))
    trip.offer(trip.bo, hours(1, "11:00", "13:00"))
    wait_until(1, "12:05")
    before = checkpoint()
    trip.follow_up(trip.bo, bus, :no_answer)
    trip.follow_up(trip.bo, bus, :heard_safe)
    wait(1m)
    expect before.outgoing_calls("MAIL").map(it => it.header("subject"))
      == [reported_safe, reported_safe]

    since = checkpoint()
    trip.follow_up(trip.bo, bus, each(:called_for_help, :no_answer), "Rang the police.")
    trip.follow_up(trip.bo, bus, :no_answer)
    wait(1m)
    for name in ["bo", "cy"] { expect subjects_to(name, since) == [may_need_help] }
    expect subjects_to("ann", since) == [overdue]
    expect ["Andes", "Bus", "Bo", "police"].all(word => not last_to("cy", since).contains(word))
  })
}

test "a renewed alarm drops an all-clear that's still waiting" {
  play(() => {
    trip = shared_trip()
    (bus, hike) = (trip.add(plan("Bus", 1, "09:10")), trip.add(plan("Hike", 1, "09:10")))
    trip.offer(trip.bo, hours(1, "09:00", "10:00"))
    wait_until(1, "09:15")
    since = checkpoint()
    set_peer("smtp", :down)
    trip.follow_up(trip.bo, hike, :heard_safe)
    trip.tick(bus)
    trip.follow_up(trip.bo, hike, :called_for_help)
    wait(1m)
    set_peer("smtp", :ok)
    wait(15m)
    expect subjects_to("bo", since) == [may_need_help]
  })
}

test "the other friends are mailed when the last one on watch goes while she's missing" {
  play(() => {
    trip = shared_trip()
    (cy, bus) = (befriend(trip.ann, trip.id, "Cy"), trip.add(plan("Bus", 1, "09:10")))
    for friend in [copy trip.bo, copy cy] { trip.offer(friend, hours(1, "09:00", "10:00")) }
    wait_until(1, "09:15")
    (is_safe, leaves) = (each(false, true), each(false, true))
    if is_safe { trip.follow_up(trip.bo, bus, :heard_safe) }
    wait(10s)
    since = checkpoint()
    trip.take_back(cy)
    wait(1m)
    expect since.outgoing_calls("MAIL").is_empty()

    if leaves { trip.bo.send(Server.friends.leave(trip.id)) } else { trip.take_back(trip.bo) }
    wait(1m)
    expect since.outgoing_calls("MAIL").size == if is_safe { 0 } else { 1 }
    expect is_safe or subjects_to("cy", since) == [nobody_on_watch]
  })
}

test "a watch that runs out while she's missing is mailed, but taking back a later one isn't" {
  play(() => {
    trip = shared_trip()
    (_, _) = (befriend(trip.ann, trip.id, "Cy"), trip.add(plan("Bus", 1, "09:10")))
    trip.offer(trip.bo, hours(1, "09:00", "09:20"))
    trip.offer(trip.bo, hours(1, "10:00", "11:00"))
    wait_until(1, "09:15")
    since = checkpoint()
    wait_until(1, "09:25")
    trip.take_back(trip.bo)
    wait(1m)
    expect since.outgoing_calls("MAIL").size == 2
    for name in ["bo", "cy"] { expect subjects_to(name, since) == [nobody_on_watch] }
  })
}

test "a friend who stops watching still gets the all-clear that their alert drops for the others" {
  play(() => {
    trip = shared_trip()
    (_, bus) = (befriend(trip.ann, trip.id, "Cy"), trip.add(plan("Bus", 1, "09:10")))
    _ = trip.add(plan("Hike", 1, "09:10"))
    trip.offer(trip.bo, hours(1, "09:00", "10:00"))
    wait_until(1, "09:15")
    since = checkpoint()
    set_peer("smtp", :down)
    trip.tick(bus)
    trip.take_back(trip.bo)
    wait(1m)
    set_peer("smtp", :ok)
    wait(15m)
    expect subjects_to("bo", since) == [partly_checked_in]
      and subjects_to("cy", since) == [nobody_on_watch]
  })
}

test "she's warned when a check-in loses its last watcher, and not before" {
  play(() => {
    trip = shared_trip()
    (cy, _) = (befriend(trip.ann, trip.id, "Cy"), trip.add(plan("Bus", 2, "10:00")))
    trip.offer(trip.bo, hours(2, "09:00", "11:00"))
    trip.offer(cy, hours(2, "09:30", "11:00"))
    since = checkpoint()
    leaves = each(true, false)
    for warnings, friend in [copy trip.bo, cy] {
      watch_id = copy trip.board().watches[0].id
      friend.send(
        if leaves { Server.friends.leave(trip.id) } else { trip.take_back_call(watch_id) }
      )
      wait(10s)
      expect count_to("ann", since) == warnings
    }

    expect last_to("ann", since).contains("could go unnoticed for longer")
  })
}

test "mail waits for the relay, and then skips a friend who was removed meanwhile" {
  play(() => {
    trip = shared_trip()
    (_, _) = (befriend(trip.ann, trip.id, "Cy"), trip.add(plan("Bus", 1, "09:10")))
    wait(10s)
    since = checkpoint()
    kill()
    start(["SMTP=127.0.0.1:1"])
    wait_until(1, "09:11")
    trip.ann.send(Server.friends.remove(trip.id, "cy@example.com"))
    expect count_to("bo", since) == 0
    kill()
    start(["SMTP={scenarios.mail_relay_address("smtp")}"])
    wait(15m)
    expect count_to("bo", since) == 1 and count_to("cy", since) == 0
  })
}

test "friends aren't told that she has now checked in once she has missed the next one" {
  play(() => {
    trip = shared_trip()
    (bus, _) = (trip.add(plan("Bus", 1, "09:10")), trip.add(plan("Hike", 1, "09:20")))
    wait_until(1, "09:15")
    set_peer("smtp", :down)
    trip.tick(bus)
    wait_until(1, "09:21")
    since = checkpoint()
    set_peer("smtp", :ok)
    wait(15m)
    expect subjects_to("bo", since) == [missed]
  })
}

test "after an outage, friends hear of a miss before they hear that she has checked in" {
  play(() => {
    trip = shared_trip()
    (_, bus) = (befriend(trip.ann, trip.id, "Cy"), trip.add(plan("Bus", 1, "12:00")))
    wait_until(1, "11:55")
    since = checkpoint()
    set_peer("smtp", :down)
    wait_until(1, "12:59")
    trip.tick(bus)
    wait_until(1, "13:00")
    if each(false, true) {
      kill()
      start([])
    }

    set_peer("smtp", :ok)
    wait(15m)
    for name in ["bo", "cy"] { expect subjects_to(name, since) == [missed, checked_in] }
  })
}

test "one friend's delayed alert doesn't hold up another's all-clear" {
  play(() => {
    trip = shared_trip()
    bus = trip.add(plan("Bus", 1, "09:10"))
    wait(10s)
    set_peer("smtp", :status(552))
    wait_until(1, "09:31")
    set_peer("smtp", :ok)
    (_, since) = (befriend(trip.ann, trip.id, "Cy"), checkpoint())
    trip.tick(bus)
    wait(20s)
    expect subjects_to("cy", since) == [checked_in] and count_to("bo", since) == 0
    wait(15m)
    expect subjects_to("bo", since) == [missed, checked_in]
  })
}

test "an alert that the relay refuses, as for a sending limit, is sent once that's over" {
  play(() => {
    trip = shared_trip()
    _ = trip.add(plan("Bus", 1, "09:10"))
    wait_until(1, "09:09")
    since = checkpoint()
    set_peer("smtp", :status(each(550, 552)))
    wait_until(1, "09:11")
    set_peer("smtp", :ok)
    wait(20m)
    expect subjects_to("bo", since) == [missed]
  })
}

test "a refused invitation is given up at once, and other mail after three days" {
  set_time_limit(2m)
  play(() => {
    trip = shared_trip()
    _ = trip.add(plan("Bus", 1, "09:10"))
    wait(10s)
    since = checkpoint()
    set_peer("smtp", :status(550))
    invite_by_name(trip.ann, trip.id, "typo")
    (outage, subjects) = each<(Duration, List<Text>)>((71h, [missed, unanswered]), (74h, []))
    wait(outage, jumps: 150)
    set_peer("smtp", :ok)
    wait(25m)
    expect subjects_to("bo", since).sorted() == subjects and count_to("typo", since) == 0
  })
}

table Refusal  | code: Int {
  closing      | 421
  try_later    | 451
  not_accepted | 550
  mailbox_full | 552
  failed       | 554
}

type Event =
  | miss
  | renew
  | desert
  | tick
  | report_safe
  | move
  | pause
  | relay_down
  | relay_refuses(Refusal)
  | relay_up

type Events = List<Event> where it.size <= 10

test "whatever the relay does, each alert reaches a friend, and their last mail is the latest news" (
  events: Events,
  is_reminder_near: Bool,
  removes_cy: Bool,
  deletes_trip: Bool,
) {
  set_time_limit(5m)
  play(() => {
    trip = shared_trip()
    cy = befriend(trip.ann, trip.id, "Cy")
    wait(10s)
    since = checkpoint()
    var raising = List<Text>(), alerts = List<Text>(), since_tick: Checkpoint? = none
    var settled = List<Text>(), stand_down: (Checkpoint, Text)? = none
    for turn, event in [Event.miss] + events {
      match event {
        :miss => {
          soon = Plan { ..plan("Bus", 1, "09:00"), time: time.time_of_day(Clock.now() + 5s) }
          raising.push(trip.add(soon))
          alerts.push(missed)
          stand_down = none
          since_tick = none
        }
        :renew => if raising.last() is some(id) {
          cy.send(Server.watches.start_now(trip.id))
          trip.follow_up(cy, id, :heard_safe)
          trip.follow_up(cy, id, :called_for_help)
          alerts.push(may_need_help)
          since_tick = none
        }
        :desert => if not raising.is_empty() {
          cy.send(Server.watches.start_now(trip.id))
          trip.take_back(cy)
          alerts.push(nobody_on_watch)
          since_tick = none
        }
        :tick => if raising.pop() is some(id) {
          since_tick = checkpoint()
          trip.tick(id)
        }
        :report_safe | :move => if raising.pop() is some(id) {
          settled.push(id)
          if raising.is_empty() {
            stand_down = (checkpoint(), if event is :move { moved } else { reported_safe })
          }

          if event is :move {
            trip.move(id, 2, "12:00")
          } else {
            cy.send(Server.watches.start_now(trip.id))
            trip.follow_up(cy, id, :heard_safe)
          }
        }
        :pause => wait(3m)
        :relay_down => set_peer("smtp", :down, optional: true)
        :relay_refuses(refusal) => set_peer("smtp", :status(refusal.code), optional: true)
        :relay_up => set_peer("smtp", :ok, optional: true)
      }

      wait(if turn == 0 and is_reminder_near { 29m + 40s } else { 10s })
    }

    if deletes_trip {
      for id in raising + settled {
        expect trip.ann.send(Server.trips.delete(trip.id)) fails e and e.kind is :invalid
        since_tick = checkpoint()
        trip.tick(id)
      }
    }

    if removes_cy {
      wait(10s)  // A letter that's already on its way can't be recalled.
      trip.ann.send(Server.friends.remove(trip.id, "cy@example.com"))
    }

    since_removal = checkpoint()
    if deletes_trip { trip.ann.send(Server.trips.delete(trip.id)) }
    set_peer("smtp", :ok, optional: true)
    wait(30m)
    expect not removes_cy or count_to("cy", since_removal) == 0
    subjects = subjects_to("bo", since)
    all_clears = [checked_in, reported_safe, moved]
    expect subjects
        .filter(it => not all_clears.has(it) and it != partly_checked_in and it != unanswered)
        .sorted()
      == alerts.sorted()

    // A reminder is the latest news if she's still missing.
    last = subjects.last() else panic("he was never told")
    if last == unanswered and not raising.is_empty() and not deletes_trip { return }
    if stand_down is some((ended, word)) {
      expect subjects_to("bo", ended).has(word)
      expect subjects[(subjects.find_last_where(it => it == word) else never)..].all(
        it => all_clears.has(it)
      )
    } else if since_tick is none {
      expect alerts.has(last)
    }

    if since_tick is some(ticked) {
      word = if raising.is_empty() or deletes_trip { checked_in } else { partly_checked_in }
      after_tick = subjects_to("bo", ticked)

      // If the alarm ended some other way, word of her tick may have gone before that.
      expect after_tick.has(word) or (stand_down is not none and after_tick.has(partly_checked_in))
      expect last == word or last == stand_down?.1
    }
  })
}
