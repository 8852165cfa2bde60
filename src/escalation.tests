import server/scenarios { checkpoint, kill, move_clock, set_peer, start, wait }
import ./charge
import ./friends
import ./letters { Line }
import ./main { play }
import ./scenes {
  at, before_noon, hours, last_to, plan, push_back_as_shown, step_until, subjects_to, take_charge,
  undo_call, utc, wait_until, who_is_on_it,
}
import ./state { sample_state }
import ./subjects {
  checked_in, may_need_help, missed, moved, nobody_on_watch, overdue, partly_checked_in,
  reported_safe, unanswered, watch_begun,
}
import ./trip_mail
import ./trips
import ./watches

with scenarios

pub fn run_escalation_job(edit db: State, edit tx: Tx, trip_id: Text) {
  if db.escalation_rows().get(trip_id)?.due is some(due) and due <= tx.now {
    catch_up_on(edit db, edit tx, trip_id)
    expect not (db.escalation_rows().get(trip_id)?.due is some(next) and next <= tx.now)
  }
}

// ## Standing down

test "friends are stood down when the last miss is reported safe, and not before" {
  play(() => {
    noon = before_noon([("11:00", "16:00")])
    (trip, hike) = (noon.trip, noon.trip.add(plan("Hike", 1, "12:05")))
    wait_until(1, "12:10")
    trip.follow_up(trip.bo, noon.bus, :heard_safe)
    expect who_is_on_it(trip) == "nobody since 12:05"
    wait_until(1, "12:12")
    for _ in 0..2 { trip.follow_up(trip.bo, hike, :heard_safe) }
    wait_until(1, "12:40")
    trip.follow_up(trip.bo, hike, :called_for_help)
    wait(1m)
    expect who_is_on_it(trip) == "Bo from 12:40 to 13:40"
    for name in ["bo", "cy"] {
      expect noon.mail_to(name) == [
        at("12:00", missed),
        at("12:05", missed),
        at("12:12", reported_safe),
        at("12:40", may_need_help),
      ]
    }

    expect subjects_to("ann", noon.since) == [overdue, overdue, overdue]
  })
}

test "a move stands friends down only if it ends the alarm" {
  play(() => {
    noon = before_noon([("11:00", "16:00")])
    trip = noon.trip
    (hike, taxi) = (trip.add(plan("Hike", 1, "12:01")), trip.add(plan("Taxi", 1, "12:02")))
    wait_until(1, "12:05")
    trip.follow_up(trip.bo, taxi, :heard_safe)
    trip.move(noon.bus, 1, "18:00")
    trip.move(hike, 1, "12:01")
    wait_until(1, "12:06")
    trip.move(hike, 1, "18:00")
    wait_until(1, "12:07")
    for id in [hike, taxi] { trip.move(id, 1, "19:00") }
    wait(1m)
    for name in ["bo", "cy"] { expect noon.mail_to(name)[3..] == [at("12:06", moved)] }
    expect ["Andes", "Hike", "18:00"].all(word => not last_to("cy", noon.since).contains(word))
  })
}

test "after an outage, friends hear of the miss, then of the move, and then of her tick" {
  play(() => {
    noon = before_noon([])
    set_peer("smtp", :down)
    wait_until(1, "12:05")
    noon.trip.move(noon.bus, 1, "18:00")
    noon.trip.tick(noon.bus)
    if each(false, true) { noon.trip.ann.send(Server.trips.delete(noon.trip.id)) }
    set_peer("smtp", :ok)
    wait(15m)
    for name in ["bo", "cy"] {
      expect subjects_to(name, noon.since) == [missed, moved, checked_in]
    }
  })
}

test "a call for help on a check-in that she has pushed back is saved, and does nothing else" {
  play(() => {
    noon = before_noon([("11:00", "15:00")])
    trip = noon.trip
    wait_until(1, "12:05")
    push_back_as_shown(trip, noon.bus, 60)
    wait_until(1, "12:07")
    since = checkpoint()
    trip.follow_up(trip.bo, noon.bus, :called_for_help)
    wait(5m)
    bus = trip.entry(noon.bus)
    expect bus.status is :upcoming and bus.follow_ups.map(it => it.outcome) == [:called_for_help]
    expect who_is_on_it(trip) == "no alarm" and since.outgoing_calls("MAIL").is_empty()
  })
}

test "undoing a tick mails nobody, and the check-in can then be missed again" {
  play(() => {
    noon = before_noon([("11:00", "15:00")])
    trip = noon.trip
    wait_until(1, "12:05")
    push_back_as_shown(trip, noon.bus, 60)
    wait_until(1, "12:10")
    trip.tick(noon.bus)
    wait_until(1, "12:15")
    trip.ann.send(undo_call(trip, noon.bus))
    step_until(1, "13:02")
    expect noon.mail_to("cy")
      == [at("12:00", missed), at("12:05", moved), at("12:10", checked_in), at("13:00", missed)]
  })
}

test "word of her tick doesn't count a check-in that was reported safe as overdue" {
  play(() => {
    noon = before_noon([("11:00", "15:00")])
    (trip, hostel) = (noon.trip, noon.trip.add(plan("Hostel", 1, "12:10")))
    wait_until(1, "12:05")
    trip.follow_up(trip.bo, noon.bus, :heard_safe)
    wait_until(1, "12:12")
    trip.tick(hostel)
    wait(10s)
    expect noon.mail_to("cy") == [
      at("12:00", missed),
      at("12:05", reported_safe),
      at("12:10", missed),
      at("12:12", checked_in),
    ]
  })
}

// ## Reminders

test "an alarm that nobody answers keeps calling for 72 hours" {
  set_time_limit(2m)
  play(() => {
    noon = before_noon([("11:00", "14:00")])
    step_until(4, "16:00")
    hourly = List.filled_by(72, i => utc(1, "12:30") + 1h * i)
    expect hourly.last() == utc(4, "11:30")
    to_both =
      hourly.map(due => (due, "{unanswered}")) + [at("12:00", missed), at("14:00", nobody_on_watch)]
    expect noon.mail_to("bo") == (to_both + [at("12:15", unanswered)]).sorted()
    expect noon.mail_to("cy") == to_both.sorted()
    expect noon.mail_to("ann") == [at("12:00", overdue)] + hourly.map(due => (due, "{overdue}"))
    expect who_is_on_it(noon.trip) == "nobody since 12:00"
  })
}

test "the first reminders follow the end of a charge, which only its own friend renews" {
  play(() => {
    noon = before_noon([("11:00", "16:00")], cy: [("11:00", "16:00")])
    trip = noon.trip
    wait_until(1, "12:10")
    take_charge(trip, trip.bo)
    for reader in [trip.ann, trip.bo, noon.cy] {
      expect who_is_on_it(trip, reader) == "Bo from 12:10 to 13:10"
    }

    expect take_charge(trip, noon.cy) fails e and e.message == "Bo is already on it."
    wait_until(1, "12:20")
    trip.follow_up(noon.cy, noon.bus, :no_answer)
    expect trip.entry(noon.bus).follow_ups.size == 1
      and who_is_on_it(trip) == "Bo from 12:10 to 13:10"
    wait_until(1, "12:50")
    trip.follow_up(trip.bo, noon.bus, :no_answer)
    expect who_is_on_it(trip) == "Bo from 12:10 to 13:50"
    wait_until(1, "13:00")
    (hands_back, first, later) = each((false, "14:05", "14:19"), (true, "13:15", "13:29"))
    if hands_back { trip.bo.send(Server.charge.hand_back(trip.id)) }
    for time in [first, later] { wait_until(1, time) }
    for name in ["bo", "cy"] {
      expect noon.mail_to(name) == [at("12:00", missed), at(first, unanswered)]
    }

    expect noon.mail_to("ann") == [at("12:00", overdue)]
  })
}

test "the count starts when she removes the friend in charge, who gets no more mail" {
  play(() => {
    noon = before_noon([("11:00", "16:00")])
    wait_until(1, "12:10")
    take_charge(noon.trip, noon.trip.bo)
    wait_until(1, "12:20")
    noon.trip.ann.send(Server.friends.remove(noon.trip.id, "bo@example.com"))
    wait_until(1, "13:00")
    expect noon.mail_to("bo") == [at("12:00", missed)]
    expect noon.mail_to("cy") == [at("12:00", missed), at("12:50", unanswered)]
    expect noon.mail_to("ann") == [at("12:00", overdue), at("12:50", overdue)]
    expect ["Andes", "Bus", "Bo"].all(word => not last_to("cy", noon.since).contains(word))
  })
}

test "a move ends the charge, and the next miss starts with nobody on it" {
  play(() => {
    noon = before_noon([("11:00", "20:00")])
    trip = noon.trip
    wait_until(1, "12:10")
    take_charge(trip, trip.bo)
    wait_until(1, "12:20")
    trip.move(noon.bus, 1, "12:40")
    wait_until(1, "12:41")
    expect who_is_on_it(trip) == "nobody since 12:40"
    wait_until(1, "13:00")
    trip.tick(noon.bus)
    wait_until(1, "21:00")
    both = [at("12:00", missed), at("12:20", moved), at("12:40", missed)]
    expect noon.mail_to("bo") == both[..] + [at("12:55", unanswered), at("13:00", checked_in)]
    expect noon.mail_to("cy") == both[..] + [at("13:00", checked_in)]
  })
}

test "word of her tick says that another check-in is still overdue, until none is" {
  play(() => {
    noon = before_noon([])
    hostel = noon.trip.add(plan("Hostel", 1, "12:05"))
    wait_until(1, "12:10")
    noon.trip.tick(hostel)
    step_until(1, "12:35")
    wait_until(1, "12:40")
    noon.trip.tick(noon.bus)
    wait(10s)
    for name in ["bo", "cy"] {
      expect noon.mail_to(name) == [
        at("12:00", missed),
        at("12:05", missed),
        at("12:10", partly_checked_in),
        at("12:35", unanswered),
        at("12:40", checked_in),
      ]
    }
  })
}

test "word of a tick that has waited for the relay doesn't say that she's still overdue" {
  play(() => {
    noon = before_noon([])
    hostel = noon.trip.add(plan("Hostel", 1, "12:05"))
    wait_until(1, "12:09")
    set_peer("smtp", :down)
    since = checkpoint()
    wait_until(1, "12:10")
    noon.trip.tick(hostel)

    // The reminder at 12:35 drops word of the first tick.
    (second_tick, count) = each(("12:20", 2), ("12:40", 1))
    wait_until(1, second_tick)
    noon.trip.tick(noon.bus)
    set_peer("smtp", :ok)
    wait(15m)
    for name in ["bo", "cy"] {
      expect subjects_to(name, since) == List<Text>.filled(count, checked_in)
    }
  })
}

test "a further miss starts the count afresh, even once she has ticked it off" {
  play(() => {
    noon = before_noon([])
    hike = noon.trip.add(plan("Hike", 1, "12:30"))
    wait_until(1, "12:35")
    noon.trip.tick(hike)
    step_until(1, "13:45")
    expect noon.mail_to("cy") == [
      at("12:00", missed),
      at("12:30", missed),
      at("12:35", partly_checked_in),
      at("13:00", unanswered),
    ]
  })
}

test "reminders still come if a fast clock is put right, and her deadline then passes again" {
  play(() => {
    noon = before_noon([])
    wait_until(1, "12:01")
    move_clock(-2h)
    wait(5s)
    noon.trip.offer(noon.cy, hours(2, "11:00", "12:00"))
    expect who_is_on_it(noon.trip) == "no alarm"
    wait(3h)
    expect subjects_to("cy", noon.since) == [missed, unanswered]
  })
}

// ## Watches that begin and end

test "only the ends of unbroken hours are mailed, and a charge ends with them" {
  play(() => {
    noon = before_noon([("11:00", "12:30"), ("12:30", "12:45")], cy: [
      ("15:00", "16:00"), ("16:00", "17:00"),
    ])
    wait_until(1, "12:10")
    take_charge(noon.trip, noon.trip.bo)
    expect who_is_on_it(noon.trip) == "Bo from 12:10 to 12:45"
    step_until(1, "16:10")
    both: List<(Moment, Text)> = [
      at("12:00", missed),
      at("12:45", nobody_on_watch),
      at("13:15", unanswered),
      at("14:15", unanswered),
      at("15:15", unanswered),
    ]
    expect noon.mail_to("bo") == both
    expect noon.mail_to("cy") == (both + [at("15:00", watch_begun)]).sorted()
  })
}

test "a watch that takes over is mailed though someone is in charge, and leaves no gap to mail" {
  play(() => {
    noon = before_noon([("12:00", "12:30")], cy: [
      ("11:00", "12:00"), ("12:20", "12:25"), ("12:30", "13:00"),
    ])
    wait_until(1, "12:10")
    take_charge(noon.trip, noon.trip.bo)
    wait_until(1, "12:40")
    expect noon.mail_to("bo") == [at("12:00", missed)]
    expect noon.mail_to("cy")
      == [at("12:00", missed), at("12:20", watch_begun), at("12:30", watch_begun)]
  })
}

test "hours that are offered during an alarm are mailed as they begin, unless that's at once" {
  play(() => {
    noon = before_noon([])
    wait_until(1, "12:05")
    if each(false, true) {
      noon.trip.bo.send(Server.watches.start_now(noon.trip.id))
    } else {
      noon.trip.offer(noon.trip.bo, hours(1, "11:00", "13:00"))
    }

    noon.trip.offer(noon.cy, hours(1, "12:10", "13:00"))
    wait_until(1, "12:14")
    expect noon.mail_to("bo") == [at("12:00", missed)]
    expect noon.mail_to("cy") == [at("12:00", missed), at("12:10", watch_begun)]
  })
}

// ## Outages

test "a server that comes back sends what it owes once" {
  play(() => {
    noon = before_noon([("11:00", "18:00")], cy: [("13:00", "18:00")])
    wait_until(1, "12:05")
    kill()
    wait_until(1, "15:10")
    start([])
    wait_until(1, "15:31")
    both: List<(Moment, Text)> = [
      at("12:00", missed),
      at("15:10", unanswered),
      at("15:30", unanswered),
    ]
    expect noon.mail_to("bo") == both
    expect noon.mail_to("cy").sorted() == (both + [at("15:10", watch_begun)]).sorted()
    expect noon.mail_to("ann") == ["12:00", "15:10", "15:30"].map(time => at(time, overdue))
  })
}

test "a watch that came and went while the server was down is only mailed as having run out" {
  play(() => {
    noon = before_noon([], cy: [("12:02", "12:04")])
    wait_until(1, each("11:55", "12:01"))
    kill()
    wait_until(1, "12:10")
    start([])
    wait(1m)
    for name in ["bo", "cy"] {
      expect subjects_to(name, noon.since).sorted() == [missed, nobody_on_watch]
    }
  })
}

test "a relay that comes back after she's reported safe brings only the miss and the all-clear" {
  play(() => {
    noon = before_noon([("11:00", "18:00")], cy: [("13:00", "18:00")])
    wait_until(1, "11:55")
    set_peer("smtp", :down)
    wait_until(1, "15:00")
    noon.trip.follow_up(noon.trip.bo, noon.bus, :heard_safe)
    wait_until(1, "15:10")
    set_peer("smtp", :ok)
    wait_until(1, "19:00")
    for name in ["bo", "cy"] {
      expect subjects_to(name, noon.since) == [missed, reported_safe]
    }

    expect subjects_to("ann", noon.since) == [overdue]
  })
}

test "a relay that comes back says once that a watch has begun, and only if it's still on" {
  play(() => {
    noon = before_noon([("11:00", "18:00")], cy: [("12:10", "12:15"), ("12:20", "12:45")])
    wait_until(1, "12:05")
    take_charge(noon.trip, noon.trip.bo)
    set_peer("smtp", :down)
    (back, count) = each(("12:25", 1), ("12:46", 0))
    wait_until(1, back)
    set_peer("smtp", :ok)
    wait_until(1, "13:04")
    expect subjects_to("cy", noon.since)[1..] == List<Text>.filled(count, watch_begun)
  })
}

test "a server that was down over the deadline sends one reminder, and keeps the old times" {
  play(() => {
    noon = before_noon([("11:00", "18:00")])
    kill()
    wait_until(1, "15:10")
    start([])
    wait_until(1, "15:31")
    expect noon.mail_to("cy").sorted()
      == [at("15:10", missed), at("15:10", unanswered), at("15:30", unanswered)]
    expect noon.mail_to("ann") == [at("15:10", overdue), at("15:30", overdue)]
  })
}

test "a relay that comes back brings one reminder, unless someone has taken charge" {
  play(() => {
    noon = before_noon([("11:00", "18:00")])
    wait_until(1, "12:05")
    set_peer("smtp", :down)
    wait_until(1, "15:00")
    is_answered = each(false, true)
    if is_answered { take_charge(noon.trip, noon.trip.bo) }
    if each(false, true) {
      kill()
      wait(5m)
      start([])
    }

    set_peer("smtp", :ok)
    wait_until(1, "15:29")
    count = if is_answered { 0 } else { 1 }
    for name in ["bo", "cy"] {
      expect subjects_to(name, noon.since)[1..] == List<Text>.filled(count, unanswered)
    }

    expect subjects_to("ann", noon.since) == List<Text>.filled(1 + count, overdue)
  })
}

test "a reminder that's out of date doesn't hold up her all-clear" {
  play(() => {
    noon = before_noon([("11:00", "18:00")])
    wait_until(1, "12:05")
    set_peer("smtp", :status(451))
    wait_until(1, "13:00")
    set_peer("smtp", :ok)
    noon.trip.tick(noon.bus)
    wait_until(1, "14:00")
    for name in ["bo", "cy"] {
      expect noon.mail_to(name) == [at("12:00", missed), at("13:00", checked_in)]
    }
  })
}

// The sample's miss was an hour ago and has been mailed, and its last watch ends in six hours.
test "an earlier build's alarm is picked up, and a long-forgotten one mails nobody" {
  (later, count) = each((7h, 1), (72h, 0))
  var db = sample_state(), tx = saved_state.fake_tx("", state.now + later)
  for id in ["next", "moved"] { db.check_ins.remove(("t", id)) }
  catch_up_on(edit db, edit tx, "t")
  for line in [Line.reminders, :lasting_alerts] {
    expect trip_mail.waiting_count(tx, line, "t", "cy@example.com") == count
  }

  expect db.escalation_rows().get("t")?.answer == Answer.nobody(state.now - 1h)
}

test "her all-clear waits for a reminder that's already on its way" {
  play(() => {
    noon = before_noon([("11:00", "18:00")])
    wait_until(1, "12:14:50")
    set_peer("smtp", :slow(20s))
    wait_until(1, "12:15:02")
    set_peer("smtp", :ok)
    noon.trip.tick(noon.bus)
    wait(5s)
    expect subjects_to("cy", noon.since) == [missed, checked_in]
    expect not subjects_to("bo", noon.since).has(checked_in)
    wait(5m)
    expect subjects_to("bo", noon.since) == [missed, unanswered, checked_in]
  })
}
