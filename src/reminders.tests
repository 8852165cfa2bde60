// Runs generated steps on the server and on a plain model of an alarm, which goes through every
// quarter of an hour. The server's jobs only run when their rows say that they're due.
import calls { Edit, Seen }
import server/backend
import server/saved_state { Tx }
import ../share/coverage { Span }
import ./board { InCharge, Response }
import ./charge
import ./check_ins
import ./delays { Listed }
import ./escalation { run_escalation_job }
import ./follow_ups { Report }
import ./letters { Line }
import ./rig { Rig, start_rig }
import ./rows { Outcome }
import ./scenes { plan_at }
import ./state
import ./timers { run_timer_job }
import ./watches

type Friend = bo | cy
type Stop = bus | hike
type Quarters = Int where 1 <= it <= 5

type Step =
  | wait(Quarters)
  | outage(Quarters)
  | three_days_down
  | offer(Friend, Quarters, Quarters)
  | take_back(Friend)
  | press(Friend)
  | hand_back(Friend)
  | follow_up(Friend, Stop, Outcome)
  | move(Stop, Quarters)
  | delay(Stop, Quarters)
  | tick(Stop)

// ## The model

type Mail = lasting_alert | reminder | watch_begun | stand_down

data Watch { friend: Friend, start: Int, end: Int }
data Due { deadline: Int, is_ticked: Bool = false, is_safe: Bool = false, was_missed: Bool = false }
data Held { friend: Friend, since: Int, hour_ends: Int }

data Model {
  now: Int = 0,
  stops: List<Due> = [Due { deadline: 1 }, Due { deadline: 4 }],
  watches: List<Watch> = [],
  held: Held? = none,
  count_from: Int = 0,
  waiting: List<(Text, Mail)> = [],
  has_run_out: Bool = false,
  is_first_reminder_due: Bool = false,
}

fn Due.moves_with(self, first: Due) -> Bool { not @is_ticked and first.deadline <= @deadline }

fn Model.is_raising(self, stop: Due) -> Bool {
  stop.deadline <= @now and not stop.is_ticked and not stop.is_safe
}

fn Model.is_in_alarm(self) -> Bool { @stops.any(stop => @is_raising(stop)) }

fn Model.is_on(self, friend: Friend, at: Int) -> Bool {
  @watches.any(it => it.friend == friend and it.start <= at < it.end)
}

fn Model.is_watched(self, at: Int) -> Bool { Friend.all.any(friend => @is_on(friend, at)) }

fn Model.tell(edit self, names: [Str], mail: Mail) {
  for name in names { @waiting.push(("{name}", mail)) }
}

fn Model.end_charge_if_lost(edit self) {
  held = @held else return
  if @now >= held.hour_ends or not @is_on(held.friend, @now) or not @is_in_alarm() {
    (@held, @count_from) = (none, @now)
  }
}

fn Model.take_charge(edit self, friend: Friend) -> Bool {
  if @held is some(held) and held.friend != friend { return false }
  @held = Held { friend, since: @held?.since else @now, hour_ends: @now + 4 }
  true
}

fn Model.pass_a_quarter(edit self) {
  was_in_alarm = @is_in_alarm()
  @now += 1
  for i in 0..@stops.size {
    if @stops[i].deadline != @now or @stops[i].is_ticked { continue }
    (@stops[i].was_missed, @count_from) = (true, @now)
    @waiting.retain(((_, mail)) => mail is not :reminder)
    @tell(["ann", "bo", "cy"], :lasting_alert)
  }

  if not was_in_alarm { return }
  @end_charge_if_lost()
  for friend in Friend.all {
    if @is_on(friend, @now) and not @is_on(friend, @now - 1) { @tell([friend.name], :watch_begun) }
  }

  if @is_watched(@now - 1) and not @is_watched(@now) { @has_run_out = true }
  if @held is none and @now - @count_from == 1 { @is_first_reminder_due = true }
  if @held is none and (@now - @count_from) % 4 == 2 { @tell(["ann", "bo", "cy"], :reminder) }
}

// What goes out now, given all that has happened since the server last ran.
fn Model.send(edit self) -> List<(Text, Mail)> {
  if @has_run_out and not @is_watched(@now) { @tell(["bo", "cy"], :lasting_alert) }
  for friend in Friend.all {
    if @is_first_reminder_due and @is_on(friend, @now) { @tell([friend.name], :reminder) }
  }

  var sent = List<(Text, Mail)>()
  for (name, mail) in @waiting {
    is_repeat =
      sent.has((name, mail)) or (name == "ann" and @waiting.has((name, Mail.lasting_alert)))
    goes = match mail {
      :reminder => not is_repeat and 1 <= @now - @count_from < 72 * 4
      :watch_begun => not is_repeat and @is_on(Friend.from_name(name) else never, @now)
      else => true
    }

    if goes { sent.push((name, mail)) }
  }

  (@waiting, @has_run_out, @is_first_reminder_due) = ([], false, false)
  sent
}

fn Model.first_open(self, friend: Friend) -> Size? {
  @watches.find_where(it => it.friend == friend and it.end > max(it.start, @now))
}

// Returns whether the call is accepted.
fn Model.call(edit self, step: Step) -> Bool {
  (was_in_alarm, was_watched) = (@is_in_alarm(), @is_watched(@now))
  match step {
    :offer(friend, from, length) => {
      (start, end) = (@now + from - 1, @now + from - 1 + length)
      is_repeat = @watches.any(it => it.friend == friend and it.start <= start and end <= it.end)
      if not is_repeat { @watches.push(Watch { friend, start, end }) }
    }
    :take_back(friend) => {
      @watches[@first_open(friend) else return false].end = @now
      if was_in_alarm and was_watched and not @is_watched(@now) {
        @tell([if friend is :bo { "cy" } else { "bo" }], :lasting_alert)
      }
    }
    :press(friend) => return was_in_alarm and @is_on(friend, @now) and @take_charge(friend)
    :hand_back(friend) => {
      if @held?.friend != friend { return false }
      (@held, @count_from) = (none, @now)
    }
    :follow_up(friend, stop, outcome) => {
      was = copy @stops[Int(stop)]
      if not was.was_missed or not @is_on(friend, @now) { return false }
      @stops[Int(stop)].is_safe = outcome is :heard_safe and was.deadline <= @now
      if @is_raising(@stops[Int(stop)]) {
        if not @is_raising(was) { @tell(["ann", "bo", "cy"], :lasting_alert) }
        _ = @take_charge(friend)
      }
    }
    :move(stop, ahead) => {
      if @stops[Int(stop)].is_ticked { return false }
      (@stops[Int(stop)].deadline, @stops[Int(stop)].is_safe) = (@now + ahead, false)
    }
    :delay(stop, quarters) => {
      first = copy @stops[Int(stop)]
      if first.is_ticked or first.deadline + quarters <= @now { return false }
      for edit due in @stops {
        if due.moves_with(first) {
          (due.deadline, due.is_safe) = (due.deadline + quarters, false)
        }
      }
    }
    :tick(stop) => {
      if @stops[Int(stop)].is_ticked { return false }
      @stops[Int(stop)].is_ticked = true
    }
    else => panic("that isn't a call")
  }

  @end_charge_if_lost()
  if was_in_alarm and not @is_in_alarm() and step is not :tick(_) {
    @tell(["bo", "cy"], :stand_down)
  }

  true
}

fn Model.response(self) -> Response? {
  if not @is_in_alarm() { return none }
  held = @held else return Response.nobody(quarter(@count_from))
  var end = @now
  while end < held.hour_ends and @is_on(held.friend, end) { end += 1 }
  (since, until) = (quarter(held.since), quarter(end))
  Response.friend(InCharge { name: held.friend.name, is_me: false, since, until })
}

// ## The server

fn quarter(number: Int) -> Moment { state.now + 15m * number }

fn caller_of(step: Step) -> Text {
  match step {
    :offer(friend, _, _)
      | :take_back(friend)
      | :press(friend)
      | :hand_back(friend)
      | :follow_up(friend, _, _) => friend.name
    else => "ann"
  }
}

fn call(edit rig: Rig, edit tx: Tx, step: Step, model: Model) {
  user = backend.fake_user(tx.user_id)
  match step {
    :offer(_, from, length) => {
      start = quarter(model.now + from - 1)
      watches.offer(user, edit rig.db, edit tx, rig.trip_id, [
        Span { start, end: start + 15m * length },
      ])
    }
    :take_back(friend) => {
      wanted = model.first_open(friend).map(at => Span {
        start: quarter(model.watches[at].start),
        end: quarter(model.watches[at].end),
      })

      shown = board.show(user, rig.db, tx.now, rig.trip_id)
      id = shown.watches.first_where(it => it.friend.is_me and it.span == wanted)?.id else ""
      watches.take_back(user, edit rig.db, edit tx, rig.trip_id, id, Set.of(rig.stops))
    }
    :press(_) => charge.take_on(user, edit rig.db, edit tx, rig.trip_id)
    :hand_back(_) => charge.hand_back(user, edit rig.db, edit tx, rig.trip_id)
    :follow_up(_, stop, outcome) => follow_ups.record(
      user,
      edit rig.db,
      edit tx,
      rig.trip_id,
      rig.stops[Int(stop)],
      rig.change_count,  // which is more than there are to have read
      Report { outcome, note: "" },
    )
    :move(stop, ahead) => {
      was = plan_at("Bus", quarter(model.stops[Int(stop)].deadline))
      change = Edit.of(was, plan_at("Bus", quarter(model.now + ahead)))
      _ = check_ins.update(user, edit rig.db, edit tx, rig.trip_id, rig.stops[Int(stop)], change)
    }
    :delay(stop, quarters) => {
      var listed = List<Listed>()
      for i, due in model.stops {
        if due.moves_with(model.stops[Int(stop)]) {
          listed.push(Listed { id: rig.stops[i], deadline: quarter(due.deadline) })
        }
      }

      delays.push_back(
        user,
        edit rig.db,
        edit tx,
        rig.trip_id,
        rig.stops[Int(stop)],
        Seen.of(listed),
        15 * quarters,
      )
    }
    :tick(stop) => check_ins.tick(user, edit rig.db, edit tx, rig.trip_id, rig.stops[Int(stop)], "")
    else => panic("that isn't a call")
  }
}

fn run_jobs(edit rig: Rig, edit tx: Tx, rings_first: Bool) {
  if not rings_first { run_escalation_job(edit rig.db, edit tx, rig.trip_id) }
  for id in rig.stops {
    if timers.is_due(rig.db, (rig.trip_id, id), tx.now) {
      run_timer_job(edit rig.db, edit tx, (rig.trip_id, id))
    }
  }

  run_escalation_job(edit rig.db, edit tx, rig.trip_id)
}

table line_for(mail: Mail) -> Line {
  :lasting_alert => :lasting_alerts
  :reminder      => :reminders
  :watch_begun   => :watch_starts
  :stand_down    => :stand_downs
}

fn compare(rig: Rig, tx: Tx, edit model: Model) {
  sent = model.send()
  for name in ["ann", "bo", "cy"] {
    for mail in Mail.all {
      queued = rig.queued_for(name, tx, line_for(mail))
      expect (name, mail, queued) == (name, mail, sent.count(it => it.0 == name and it.1 == mail))
    }
  }

  expect board.show(backend.fake_user("ann"), rig.db, tx.now, rig.trip_id).response
    == model.response()
}

fn pass(edit rig: Rig, edit model: Model, quarters: Int, rings_first: Bool) {
  for _ in 0..quarters { model.pass_a_quarter() }
  now = quarter(model.now)
  saved = rig.change("", now, (server, tx) => run_jobs(edit server, edit tx, rings_first))
  compare(rig, saved else panic("a job is never refused"), edit model)
}

fn try_call(edit rig: Rig, edit model: Model, step: Step) {
  now = quarter(model.now)
  saved = rig.change(caller_of(step), now, (server, tx) => call(edit server, edit tx, step, model))
  expect (saved is not none) == model.call(step)
  if saved is some(tx) { compare(rig, tx, edit model) }
}

test "who is on it, and the mail at each quarter of an hour, agree with a plain model" (
  steps: List<Step>,
  rings_first: Bool,
) {
  var model = Model {}, rig = start_rig(model.stops.map(it => quarter(it.deadline)))
  for step in [Step.offer(:bo, 1, 5), :offer(:cy, 3, 5), :wait(1)] + steps {
    match step {
      :wait(quarters) => for _ in 0..quarters { pass(edit rig, edit model, 1, rings_first) }
      :outage(quarters) => pass(edit rig, edit model, quarters, rings_first)
      :three_days_down => pass(edit rig, edit model, 71 * 4, rings_first)
      else => try_call(edit rig, edit model, step)
    }
  }
}
