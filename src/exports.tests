// Runs generated steps on the exports and on a plain model, which goes by whole hours. A proof that
// a call is accepted leaves out a panic, and a refusal by a rule that's only checked. This doesn't.
import calls { Edit, Seen }
import server/backend
import server/saved_state { Tx }
import ../share/coverage { Span }
import ./board
import ./check_ins
import ./delays { Listed }
import ./follow_ups { Report }
import ./friends
import ./letters { Line }
import ./rig { Rig, start_rig }
import ./rows { Outcome }
import ./scenes { plan_at }
import ./state
import ./status { Status }
import ./timers { run_timer_job }
import ./watches

type Friend = bo | cy
type Hours = Int where 0 <= it <= 3

// Hours are counted from now, except that an offer is counted from an hour ago. A delay is two.
type Step =
  | wait
  | move(Hours)
  | delay
  | tick
  | offer(Friend, Hours, Hours)
  | take_back(Friend, was_told: Bool)
  | follow_up(Friend, Outcome, has_read: Bool)
  | leave(Friend)

fn caller_of(step: Step) -> Text {
  match step {
    :offer(friend, _, _) | :take_back(friend, _) | :follow_up(friend, _, _) | :leave(friend) =>
      friend.name
    else => "ann"
  }
}

// ## The model

data Watch { friend: Friend, start: Int, end: Int }

// Ann's trip has one check-in.
data Model {
  now: Int = 0,
  deadline: Int = 1,
  moved_from: Int? = none,
  ticked_at: Int? = none,
  was_missed: Bool = false,
  friends: List<Friend> = [:bo, :cy],
  watches: List<Watch> = [],
  latest_news: (Outcome, Int)? = none,
  authors: List<Friend> = [],
}

// Returns whether the step is accepted.
fn Model.apply(edit self, step: Step) -> Bool {
  match step {
    :wait => @now += 1
    :move(ahead) => {
      if @ticked_at is not none { return false }
      if @now + ahead == @deadline { return true }
      if ahead == 0 { return false }
      (@moved_from, @deadline) = (@deadline, @now + ahead)
    }
    :delay => {
      if @ticked_at is not none or @deadline + 2 <= @now { return false }
      (@moved_from, @deadline) = (@deadline, @deadline + 2)
    }
    :tick => {
      if @ticked_at is not none { return false }
      @ticked_at = @now
    }
    :offer(friend, from, length) => {
      (start, end) = (max(@now - 1 + from, @now), @now - 1 + from + length)
      if not @friends.has(friend) or end <= start { return false }
      is_repeat = @watches.any(it => it.friend == friend and it.start <= start and end <= it.end)
      if not is_repeat { @watches.push(Watch { friend, start, end }) }
    }
    :take_back(friend, was_told) => {
      position = @last_offered(friend) else return false
      var without = copy self
      without.watches[position].end = @now
      is_open = @status() is :missed | :upcoming
      if is_open and without.noticed_at() != @noticed_at() and not was_told { return false }
      @watches[position].end = @now
    }
    :follow_up(friend, outcome, has_read) => {
      if not @watched().has((friend, @now)) or not @was_missed { return false }
      if outcome is :heard_safe and not has_read and @authors.any(it => it != friend) {
        return false
      }

      @authors.push(friend)
      @latest_news = (outcome, @now)
    }
    :leave(friend) => {
      if not @friends.has(friend) { return false }
      @friends.retain(other => other != friend)
      @watches.retain(it => it.friend != friend)
    }
  }

  if @status() is :missed { @was_missed = true }
  true
}

fn Model.watched(self) -> List<(Friend, Int)> {
  var found = List<(Friend, Int)>()
  for watch in @watches {
    for number in watch.start..watch.end { found.push((watch.friend, number)) }
  }

  found
}

fn Model.is_watched_now(self) -> Bool { @watched().any(((_, number)) => number == @now) }

// This is the watch that a step takes back.
fn Model.last_offered(self, friend: Friend) -> Size? {
  @watches.find_last_where(it => it.friend == friend and it.end > @now)
}

fn Model.status(self) -> Status {
  if @ticked_at is not none { return :ticked }
  if @now < @deadline { return :upcoming }
  if @latest_news is some((:heard_safe, at)) and at >= @deadline { :found_safe } else { :missed }
}

fn Model.gap(self) -> Duration? {
  @watched().map(((_, number)) => 1h * (number - @deadline)).filter(wait => wait >= 0s).min()
}

// The first hour, from now on, in which someone would see that she's overdue.
fn Model.noticed_at(self) -> Int? {
  @watched().map(((_, number)) => number).filter(number => number >= max(@deadline, @now)).min()
}

// Whom one step mails, by name.
data Mailed { alerts: List<Text> = [], stand_downs: List<Text> = [], ticks: List<Text> = [] }

fn mail_owed(before: Model, after: Model, caller: Str) -> Mailed {
  var owed = Mailed {}
  names: List<Text> = after.friends.map(friend => "{friend.name}")
  if after.status() is :missed and before.status() is not :missed { owed.alerts = names + ["ann"] }
  is_deserted = before.is_watched_now() and not after.is_watched_now()
  if before.status() is :missed and after.status() is :missed and is_deserted {
    owed.alerts = names.filter(it => it != caller)
  }

  if before.status() is :missed and after.status() is :found_safe | :upcoming {
    owed.stand_downs = names
  }

  if after.was_missed and after.ticked_at != before.ticked_at { owed.ticks = names }
  owed
}

// ## The server

fn hour(number: Int) -> Moment { state.now + 1h * number }

fn call(edit rig: Rig, edit tx: Tx, step: Step, model: Model) {
  (user, bus) = (backend.fake_user(tx.user_id), copy rig.stops[0])
  match step {
    :wait => run_timer_job(edit rig.db, edit tx, (rig.trip_id, bus))
    :move(ahead) => {
      change =
        Edit.of(plan_at("Bus", hour(model.deadline)), plan_at("Bus", hour(model.now + ahead)))
      _ = check_ins.update(user, edit rig.db, edit tx, rig.trip_id, bus, change)
    }
    :delay => {
      listed: List<Listed> = [Listed { id: bus, deadline: hour(model.deadline) }]
      delays.push_back(user, edit rig.db, edit tx, rig.trip_id, bus, Seen.of(listed), 120)
    }
    :tick => check_ins.tick(user, edit rig.db, edit tx, rig.trip_id, bus, "")
    :offer(_, from, length) => {
      start = hour(model.now - 1 + from)
      watches.offer(user, edit rig.db, edit tx, rig.trip_id, [
        Span { start, end: start + 1h * length },
      ])
    }
    :take_back(friend, was_told) => {
      wanted = model.last_offered(friend)
        .map(at => Span { start: hour(model.watches[at].start), end: hour(model.watches[at].end) })
      shown = board.show(user, rig.db, hour(model.now), rig.trip_id)
      id = shown.watches.first_where(it => it.friend.is_me and it.span == wanted)?.id else ""
      named: List<Text> = if was_told { [bus] } else { [] }
      watches.take_back(user, edit rig.db, edit tx, rig.trip_id, id, Set.of(named))
    }
    :follow_up(friend, outcome, has_read) => {
      // One who hasn't read them all has missed just the last.
      count = model.authors.count(it => it != friend)
      shown = if has_read or count == 0 { count } else { count - 1 }
      follow_ups.record(user, edit rig.db, edit tx, rig.trip_id, bus, shown, Report {
        outcome,
        note: "",
      })
    }
    :leave(_) => friends.leave(user, edit rig.db, edit tx, rig.trip_id)
  }
}

fn mail_in(tx: Tx, rig: Rig) -> Mailed {
  Mailed {
    alerts: addressees(tx, rig, :lasting_alerts),
    stand_downs: addressees(tx, rig, :stand_downs),
    ticks: addressees(tx, rig, :ticks),
  }
}

fn addressees(tx: Tx, rig: Rig, line: Line) -> List<Text> {
  ["bo", "cy", "ann"].flat_map(name => List.filled(rig.queued_for(name, tx, line), "{name}"))
}

test "the exports accept what a plain model does, and the board and the mail agree with it" (
  steps: List<Step>,
) {
  var model = Model {}, rig = start_rig([hour(model.deadline)])
  for step in steps {
    before = copy model
    now = hour(if step is :wait { model.now + 1 } else { model.now })
    saved =
      rig.change(caller_of(step), now, (server, tx) => call(edit server, edit tx, step, model))
    expect (saved is not none) == model.apply(step)
    mailed = if saved is some(tx) { mail_in(tx, rig) } else { Mailed {} }
    expect mailed == mail_owed(before, model, caller_of(step))
    shown = board.show(backend.fake_user("ann"), rig.db, hour(model.now), rig.trip_id)
    entry = shown.entries[0]
    expect (entry.status, entry.gap) == (model.status(), model.gap())
    expect entry.was_missed == model.was_missed
    expect (entry.deadline, entry.moved_from) == (hour(model.deadline), model.moved_from.map(hour))
    expect (shown.outlook.watched == 1) == (model.status() is :upcoming and model.gap() == 0s)
  }
}
