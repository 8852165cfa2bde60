// These tests break each rule on purpose. The mutations never do, so nothing else would notice if
// one were weakened.
import ../share/coverage { Span }
import ./trip_mail

pub const now = Moment.epoch() + 100h

fn trip_of(traveler: Str, title: Str = "Andes") -> Private<Trip> {
  Private(traveler, Trip { title, if_missed: "" })
}

// Ann is the traveler on the trip "t". Bo and Cy are her friends, and she has invited Di.
// Bo is on watch, and Cy will be later.
pub fn sample_state() -> State {
  var db = State {}
  for id in ["ann", "bo", "cy", "di"] { db.people.insert(id, person(id)) }
  db.trips.insert("t", trip_of("ann"))
  for id in ["bo", "cy"] { db.friends.insert(("t", id), now) }
  db.invitations.insert(("t", "di@example.com"), now)
  db.check_ins.insert(("t", "done"), due(-2h, ticked: -3h))
  db.check_ins.insert(("t", "missed"), due(-1h))
  db.check_ins.insert(("t", "next"), due(5h))
  db.timers.insert(("t", "next"), now + 5h)
  db.check_ins.insert(("t", "moved"), due(8h, was: 7h))
  db.timers.insert(("t", "moved"), now + 8h)
  db.watches.insert(("t", "bo", "over"), watch(-5h, -3h))
  db.watches.insert(("t", "bo", "w"), watch(-1h, 1h))
  db.watches.insert(("t", "cy", "w"), watch(4h, 6h))
  db.follow_ups.insert(("t", "missed", "first"), follow_up_by("bo"))
  db.warning_pauses.insert("t", WarningPause { until: now + 5m, is_owed: true })
  db
}

// Times are counted from now.
fn due(
  wait: Duration,
  ticked: Duration? = none,
  was: Duration? = none,
  trip_id: Str = "t",
) -> Private<CheckIn> {
  tick = ticked.map(offset => rows.Tick { at: now + offset, message: "" })
  (deadline, moved_from) = (now + wait, was.map(offset => now + offset))
  Private(trip_id, CheckIn { title: "Bus", note: "", deadline, zone: "UTC", moved_from, tick })
}

fn watch(start: Duration, end: Duration) -> Private<SavedWatch> {
  Private("t", SavedWatch { span: Span { start: now + start, end: now + end } })
}

fn follow_up_by(author_id: Str, at: Moment = now, note: Str = "") -> Private<FollowUp> {
  Private("t", FollowUp { author_id, watch_id: "w", at, outcome: :no_answer, note })
}

fn person(id: Str) -> Person { Person { name: id, email: "{id}@example.com" } }

fn first_broken_rule(user_id: Str, before: State, make_edit: fn(edit State)) -> Text? {
  var after = copy before, tx = saved_state.fake_tx(user_id, now)
  make_edit(edit after)
  saved_state.run_rules(before, after, edit tx)
  tx.broken_rule.map(rule => "{rule.text()}")
}

fn is_allowed(user_id: Str, make_edit: fn(edit State)) -> Bool {
  first_broken_rule(user_id, sample_state(), make_edit) is none
}

// A bad change often breaks several rules, so this takes some words from the name of the one that
// has to refuse it. Otherwise a later rule could hide a hole in that one.
fn breaks(rule: Str, user_id: Str, make_edit: fn(edit State)) -> Bool {
  first_broken_rule(user_id, sample_state(), make_edit) is some(name) and name.contains(rule)
}

test "a name and an address are set once, by their owner" {
  expect is_allowed("ed", db => db.people.put("ed", person("ed")))
  expect breaks("set once", "bo", db => db.people.put("ed", person("ed")))
  expect breaks("set once", "bo", db => db.people.put("bo", person("di")))
}

test "only its traveler changes a trip" {
  expect is_allowed("ann", db => db.trips.put("t", trip_of("ann", "Alps")))
  expect breaks("changes a trip", "ann", db => db.trips.put(each("t", "new"), trip_of("bo")))
  expect breaks("changes a trip", "bo", db => db.trips.put("t", trip_of(each("ann", "bo"), "Alps")))
  expect breaks("changes a trip", "bo", db => db.trips.remove("t"))
}

test "only the traveler invites, and only she or its addressee ends an invitation" {
  expect is_allowed("ann", db => db.invitations.put(("t", "ed@example.com"), now))
  expect breaks("invites", each("bo", "ed"), db => db.invitations.put(("t", "ed@example.com"), now))
  expect is_allowed(each("ann", "di"), db => db.invitations.remove(("t", "di@example.com")))
  expect breaks("invites", "bo", db => db.invitations.remove(("t", "di@example.com")))
}

fn accept_as(edit db: State, id: Str) {
  db.invitations.remove(("t", "{id}@example.com"))
  db.friends.put(("t", id), now)
}

test "a friend was invited and has accepted, which uses up the invitation" {
  expect is_allowed("di", db => accept_as(edit db, "di"))
  expect breaks("has accepted", "di", db => db.friends.put(("t", "di"), now))
  expect breaks("has accepted", "ann", db => accept_as(edit db, each("ann", "di")))
  expect breaks("has accepted", "ed", db => accept_as(edit db, "ed"))
  expect is_allowed(each("ann", "cy"), db => remove_friend(edit db, "cy"))
  expect breaks("has accepted", "bo", db => remove_friend(edit db, "cy"))
}

fn remove_friend(edit db: State, id: Str) {
  db.friends.remove(("t", id))
  db.watches.remove(("t", id, "w"))
}

test "a deleted trip leaves no rows" {
  forgotten = each(
    "nothing",
    "invitations",
    "friends",
    "check-ins",
    "watches",
    "follow-ups",
    "timers",
    "pauses",
    "escalations",
  )
  var settled = sample_state()
  settled.check_ins.put(("t", "missed"), due(-1h, ticked: -1m))
  settled.escalations.put("t", in_charge("bo", now))
  broken = first_broken_rule("ann", settled, db => {
    db.trips.remove("t")
    if forgotten != "invitations" { _ = db.invitations.remove_range(:all) }
    if forgotten != "friends" { _ = db.friends.remove_range(:all) }
    if forgotten != "check-ins" { _ = db.check_ins.remove_range(:all) }
    if forgotten != "watches" { _ = db.watches.remove_range(:all) }
    if forgotten != "follow-ups" { _ = db.follow_ups.remove_range(:all) }
    if forgotten != "timers" { _ = db.timers.remove_range(:all) }
    if forgotten != "pauses" { _ = db.warning_pauses.remove_range(:all) }
    if forgotten != "escalations" { _ = db.escalations.remove_range(:all) }
  })

  expect (broken is none) == (forgotten == "nothing")
}

fn set_deadline(edit db: State, id: Str, wait: Duration, owner: Str = "t") {
  was = if id == "next" { some(5h) } else { none }
  db.check_ins.put(("t", id), due(wait, was: was, trip_id: owner))
  db.timers.put(("t", id), now + wait)
}

fn remove_check_in(edit db: State, id: Str) {
  db.check_ins.remove(("t", id))
  db.timers.remove(("t", id))
}

test "only the traveler changes a check-in" {
  id = each("next", "new")
  expect is_allowed("ann", db => set_deadline(edit db, id, 6h))
  expect breaks(
    "changes a check-in",
    "ann",
    db => set_deadline(edit db, id, 6h, owner: "another trip"),
  )
  expect breaks("changes a check-in", "bo", db => set_deadline(edit db, id, 6h))
  expect breaks(
    "changes a check-in",
    "bo",
    db => db.check_ins.put(("t", "missed"), due(-1h, ticked: 0s)),
  )
  expect is_allowed("ann", db => remove_check_in(edit db, "next"))
  expect breaks("changes a check-in", "bo", db => remove_check_in(edit db, "next"))
}

test "a moved deadline shows what it was moved from" {
  (id, check_in) = each(
    ("next", due(6h)),
    ("next", due(6h, was: 4h)),
    ("missed", due(6h)),
    ("new", due(6h, was: 5h)),
    ("moved", due(8h)),
    ("moved", due(8h, ticked: 0s)),
    ("moved", due(9h, was: 7h)),
  )
  expect breaks("moved from", "ann", db => db.check_ins.put(("t", id), check_in))
}

test "a miss stays on the record" {
  expect breaks("a miss stays", "ann", db => db.check_ins.put(("t", "missed"), due(6h, was: -1h)))
}

test "a miss is ticked off before it goes" {
  expect breaks("ticked off before", "ann", db => db.delete_trip("t"))
}

test "a timer follows its deadline" {
  (id, check_in) = each(("next", due(6h, was: 5h)), ("new", due(6h)))
  expect breaks("follows its deadline", "ann", db => db.check_ins.put(("t", id), check_in))
  expect breaks(
    "follows its deadline",
    "ann",
    db => db.check_ins.put(("t", "next"), due(5h, ticked: 0s)),
  )
  expect breaks("follows its deadline", each("ann", ""), db => db.timers.remove(("t", "next")))
}

test "a timer that has rung isn't set for another time" {
  expect breaks("follows its deadline", "", db => db.timers.put(("t", "missed"), now + 1h))
}

test "a timer that's due is mailed before it goes" {
  (tells_friends, tells_traveler) = (each(false, true), each(false, true))
  before = sample_state()
  var after = copy before, tx = saved_state.fake_tx(each("", "ann", "bo"), now + 5h)
  after.timers.remove(("t", "next"))
  if tells_friends { trip_mail.alert_friends(after, edit tx, :missed, "t") }
  if tells_traveler { trip_mail.tell_traveler(after, edit tx, :overdue, "t") }
  saved_state.run_rules(before, after, edit tx)
  expect (tx.broken_rule is none) == (tells_friends and tells_traveler)
}

test "a check-in's past isn't rewritten" {
  expect is_allowed("ann", db => db.check_ins.put(("t", "missed"), due(-1h, ticked: 0s)))
  expect breaks("rewritten", "ann", db => db.check_ins.put(("t", "missed"), due(-1h, ticked: -2h)))
  expect breaks("rewritten", "ann", db => db.check_ins.put(("t", each("next", "new")), due(0s)))
  expect breaks("rewritten", "ann", db => db.check_ins.put(("t", "done"), due(-2h)))
  expect breaks("rewritten", "ann", db => db.check_ins.remove(("t", each("missed", "done"))))
}

test "only a friend sets their own hours" {
  expect is_allowed("cy", db => db.watches.put(("t", "cy", "new"), watch(4h, 8h)))
  expect breaks(
    "own hours",
    each("ann", "bo"),
    db => db.watches.put(("t", "cy", each("w", "new")), watch(4h, 8h)),
  )
  expect breaks("own hours", each("ann", "bo"), db => db.watches.remove(("t", "cy", "w")))
  for id in ["ann", "di"] {
    expect breaks("own hours", id, db => db.watches.put(("t", id, "new"), watch(4h, 8h)))
  }
}

// The rules about who may do what refuse this too, so it's put to its own rule.
test "moving a deadline never extends anyone's hours" {
  before = sample_state()
  var after = copy before
  after.check_ins.put(("t", "next"), due(7h))
  after.watches.put(("t", "cy", each("w", "new")), watch(4h, 8h))
  expect not Change { before, after, user_id: "ann", now }.keeps_check_ins_and_watches_apart()
}

test "nobody offers to have been watching" {
  expect is_allowed("bo", db => db.watches.put(("t", "bo", "w"), watch(-1h, 0s)))
  expect breaks(
    "have been watching",
    "bo",
    db => db.watches.put(("t", "bo", each("w", "new")), watch(-2h, 1h)),
  )
}

test "a friend's past hours stay" {
  expect is_allowed("cy", db => db.watches.remove(("t", "cy", "w")))
  (id, cut) = each(
    ("w", watch(-1h, -1ms)),
    ("w", watch(-30m, 1h)),
    ("w", watch(2h, 3h)),
    ("over", watch(-5h, -4h)),
  )
  expect breaks("past hours", "bo", db => db.watches.put(("t", "bo", id), cut))
  expect breaks("past hours", "bo", db => db.watches.remove(("t", "bo", id)))
}

test "a friend who has gone has no watches" {
  expect breaks("has gone", each("ann", "cy"), db => db.friends.remove(("t", "cy")))
}

test "a warning stays owed until it's mailed" {
  cleared = each(none, some(WarningPause { until: now + 5m, is_owed: false }))
  expect breaks("stays owed", each("", "bo"), db => db.save_pause("t", cleared))
}

test "only a friend on watch follows up, in their own name, on a check-in that was missed" {
  expect is_allowed("bo", db => db.follow_ups.put(("t", "missed", "new"), follow_up_by("bo")))
  (user_id, check_in, follow_up) = each(
    ("cy", "missed", follow_up_by("cy")),
    ("ann", "missed", follow_up_by("ann")),
    ("bo", "missed", follow_up_by("cy")),
    ("bo", "missed", follow_up_by("bo", at: now - 1m)),
    ("bo", "next", follow_up_by("bo")),
    ("bo", "done", follow_up_by("bo")),
  )
  expect breaks("follows up", user_id, db => db.follow_ups.put(("t", check_in, "new"), follow_up))
}

test "a follow-up is never changed" {
  reworded = follow_up_by("bo", note: "On second thoughts")
  expect breaks("never changed", "bo", db => db.follow_ups.put(("t", "missed", "first"), reworded))
  expect breaks(
    "never changed",
    each("ann", "bo"),
    db => db.follow_ups.remove(("t", "missed", "first")),
  )
}

fn in_charge(friend_id: Str, renewed_at: Moment) -> Escalation {
  Escalation {
    answer: :friend(rows.Charge { friend_id, since: now - 5m, renewed_at }),
    as_of: now,
    due: none,
  }
}

test "a friend takes charge by their own act" {
  expect is_allowed("bo", db => db.escalations.put("t", in_charge("bo", now)))
  (user_id, row) = each(
    ("cy", in_charge("bo", now)),
    ("", in_charge("bo", now)),
    ("ann", in_charge("ann", now)),
    ("bo", in_charge("bo", now + 1m)),
  )
  var before = sample_state()
  if each(false, true) { before.escalations.put("t", in_charge("bo", now - 5m)) }
  expect first_broken_rule(user_id, before, db => db.escalations.put("t", row)) is some(name)
    and name.contains("own act")
}
