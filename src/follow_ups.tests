import tasks
import server/scenarios
import ./check_ins
import ./friends { befriend }
import ./main { play }
import ./scenes { hours, plan, shared_trip, wait_until }
import ./watches

with scenarios

test "only a friend who's on watch right now records a follow-up" {
  play(() => {
    trip = shared_trip()
    (cy, bus) = (befriend(trip.ann, trip.id, "Cy"), trip.add(plan("Bus", 1, "10:00")))
    trip.offer(trip.bo, hours(1, "09:30", "11:00"))
    trip.offer(cy, hours(1, "11:00", "12:00"))
    wait_until(1, "10:00")
    expect trip.follow_up(each(cy, trip.ann), bus, :no_answer) fails e and e.kind is :forbidden
    trip.follow_up(trip.bo, bus, :no_answer)

    wait_until(1, "11:00")
    expect trip.follow_up(trip.bo, bus, :no_answer) fails e and e.message.contains("Go on watch")
    trip.follow_up(cy, bus, :no_answer)
    trip.bo.send(Server.watches.start_now(trip.id))
    trip.follow_up(trip.bo, bus, :no_answer)
    expect trip.entry(bus).follow_ups.map(it => it.author) == ["Bo", "Cy", "Bo"]
  })
}

test "a check-in that was ticked late can be followed up, but not one that's ahead or on time" {
  play(() => {
    trip = shared_trip()
    [prompt, late, ahead] =
      ["10:00", "10:00", "12:00"].map(due => trip.add(plan("Bus", 1, due))) else never
    trip.offer(trip.bo, hours(1, "09:30", "13:00"))
    trip.tick(prompt)
    wait_until(1, "10:30")
    trip.tick(late)
    trip.follow_up(trip.bo, late, :heard_safe)
    expect trip.follow_up(trip.bo, each(prompt, ahead), :heard_safe) fails e
      and e.message.contains("isn't overdue")
  })
}

test "only fresh word that she's safe calms a missed check-in" {
  play(() => {
    trip = shared_trip()
    bus = trip.add(plan("Bus", 1, "10:00"))
    trip.offer(trip.bo, hours(1, "09:30", "13:00"))
    wait_until(1, "10:00")
    trip.follow_up(trip.bo, bus, each(:no_answer, :called_for_help))
    expect trip.entry(bus).status is :missed
    trip.follow_up(trip.bo, bus, :heard_safe)
    expect trip.entry(bus).status is :found_safe

    trip.move(bus, 1, "12:00")
    expect trip.entry(bus).status is :upcoming
    wait_until(1, "12:00")
    expect trip.entry(bus).status is :missed
  })
}

test "a follow-up outlasts its author's leaving, and keeps its check-in from being removed" {
  play(() => {
    trip = shared_trip()
    bus = trip.add(plan("Bus", 1, "10:00"))
    trip.offer(trip.bo, hours(1, "09:30", "13:00"))
    wait_until(1, "10:00")
    trip.follow_up(trip.bo, bus, :no_answer)
    trip.bo.send(Server.friends.leave(trip.id))
    trip.move(bus, 1, "12:00")
    removal = Server.check_ins.remove(trip.id, bus, calls.Seen.of(trip.entry(bus).plan))
    expect trip.ann.send(removal) fails e and e.message.contains("has followed it up")
    expect trip.entry(bus).follow_ups.map(it => it.author) == ["Bo"]
  })
}

test "a late tick and a follow-up at the same time are both kept" {
  play(() => {
    trip = shared_trip()
    bus = trip.add(plan("Bus", 1, "09:10"))
    wait_until(1, "09:15")
    trip.bo.send(Server.watches.start_now(trip.id))
    simulate(only: [], () => {
      _ = tasks.map_index(2, turn => if turn == 0 {
        trip.tick(bus)
      } else {
        trip.follow_up(trip.bo, bus, :no_answer)
      })
    })

    expect trip.entry(bus).status is :ticked and trip.entry(bus).follow_ups.size == 1
  })
}
