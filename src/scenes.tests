// What the scenes share. Each starts on Monday, March 1, 2027, just after 09:00 UTC, and they name
// a day by its number in that month.
import calls { Edit, Seen }
import email { Email }
import test_tabs { BrowserTab, open_blank_tab }
import time
import server/scenarios { Checkpoint, TestClient, checkpoint, last_as_reply, wait }
import ../share/coverage { Span }
import ../share/delay { Minutes }
import ./account { joined }
import ./board { Board, Entry }
import ./charge
import ./check_ins { Plan }
import ./delays { Listed }
import ./follow_ups { Report }
import ./friends
import ./rows { Outcome }
import ./trips { TripDetails }
import ./watches

// ## Setting up

pub fn start_trip(traveler: TestClient, title: Str = "Andes") -> Text {
  traveler.send(Server.trips.start(TripDetails { title, if_missed: "Call the hostel." }))
}

pub fn invite_by_name(traveler: TestClient, trip_id: Str, name: Str) {
  address = Email.read("{name}@example.com") else panic("that's an address")
  traveler.send(Server.friends.invite(trip_id, address))
}

// Has someone join the site and become a friend on the trip.
pub fn befriend(traveler: TestClient, trip_id: Str, name: Str) -> TestClient {
  friend = joined(name)
  invite_by_name(traveler, trip_id, name)
  friend.send(Server.friends.accept(trip_id))
  friend
}

// Ann is the traveler, and Bo is her friend.
pub data SharedTrip { id: Text, ann: TestClient, bo: TestClient }

pub fn shared_trip() -> SharedTrip {
  ann = joined("Ann")
  id = start_trip(ann)
  bo = befriend(ann, id, "Bo")
  SharedTrip { id, ann, bo }
}

// Ann is about to miss her bus at 12:00. Bo and Cy are her friends.
pub data Noon { trip: SharedTrip, cy: TestClient, bus: Text, since: Checkpoint }

pub fn before_noon(bo: [(Str, Str)], cy: [(Str, Str)] = []) -> Noon {
  trip = shared_trip()
  (other, bus) = (befriend(trip.ann, trip.id, "Cy"), trip.add(plan("Bus", 1, "12:00")))
  for (from, until) in bo { trip.offer(trip.bo, hours(1, from, until)) }
  for (from, until) in cy { trip.offer(other, hours(1, from, until)) }
  wait_until(1, "11:50")
  Noon { trip, cy: other, bus, since: checkpoint() }
}

// ## Times

fn date(day: Int) -> time.Date { time.Date.of(2027, 3, day) else panic("no such day") }
pub fn clock(text: Str) -> time.TimeOfDay { time.TimeOfDay.parse(text) else panic("no such time") }

pub fn utc(day: Int, of_day: Str) -> Moment { date(day).at(clock(of_day)) }

pub fn hours(day: Int, from: Str, until: Str) -> Span {
  Span { start: utc(day, from), end: utc(day, until) }
}

pub fn wait_until(day: Int, of_day: Str) { wait(utc(day, of_day) - Clock.now()) }

// A long wait moves the clock in jumps, which would make mail late. This lands on each quarter
// hour.
pub fn step_until(day: Int, of_day: Str) {
  while Clock.now().round_down(15m) + 15m < utc(day, of_day) {
    wait(Clock.now().round_down(15m) + 15m - Clock.now(), jumps: 2)
    wait(3s)
  }

  wait_until(day, of_day)
}

pub fn plan(title: Str, day: Int, of_day: Str, zone: Str = "UTC") -> Plan {
  Plan { title, note: "", date: date(day), time: clock(of_day), zone }
}

pub fn plan_at(title: Str, deadline: Moment) -> Plan {
  Plan { title, note: "", date: time.date(deadline), time: time.time_of_day(deadline), zone: "UTC" }
}

// ## Calls

pub fn SharedTrip.add(self, planned: Plan) -> Text { @ann.send(Server.check_ins.add(@id, planned)) }

pub fn SharedTrip.move(self, id: Str, day: Int, of_day: Str) {
  was = @entry(id).plan
  moved = Plan { ..was, date: date(day), time: clock(of_day) }
  _ = @ann.send(Server.check_ins.update(@id, id, Edit.of(was, moved)))
}

pub fn SharedTrip.tick(self, id: Str, message: Str = "") {
  @ann.send(Server.check_ins.tick(@id, id, message))
}

pub fn remove_as_shown(trip: SharedTrip, id: Str) {
  trip.ann.send(Server.check_ins.remove(trip.id, id, Seen.of(trip.entry(id).plan)))
}

pub fn undo_call(trip: SharedTrip, id: Str) -> calls.ExportCall<()> {
  Server.check_ins.undo_tick(trip.id, id, Seen.of(trip.entry(id).tick else panic("no tick")))
}

// What the form on this check-in would list just now.
pub fn listed_for(trip: SharedTrip, id: Str) -> List<Listed> {
  first = trip.entry(id)
  trip.board().entries
    .filter(it => it.tick is none and it.deadline >= first.deadline)
    .map(it => Listed { id: it.id, deadline: it.deadline })
    .sorted_by(it => it.id)
}

pub fn delay_call(trip: SharedTrip, id: Str, minutes: Minutes) -> calls.ExportCall<()> {
  Server.delays.push_back(trip.id, id, Seen.of(listed_for(trip, id)), minutes)
}

pub fn push_back_as_shown(trip: SharedTrip, id: Str, minutes: Minutes) {
  trip.ann.send(delay_call(trip, id, minutes))
}

pub fn SharedTrip.offer(self, friend: TestClient, span: Span) {
  friend.send(Server.watches.offer(@id, [span]))
}

// This is sent as if the friend had been warned about every check-in.
pub fn SharedTrip.take_back_call(self, watch_id: Str) -> calls.ExportCall<()> {
  Server.watches.take_back(@id, watch_id, Set.of(@board().entries.map(it => it.id)))
}

// Takes back the first of their watches that isn't over.
pub fn SharedTrip.take_back(self, friend: TestClient) {
  shown = friend.send(Server.board.show(@id))
  watch = shown.watches.first_where(it => it.friend.is_me and it.phase is not :over)
  friend.send(@take_back_call(watch?.id else panic("they have none")))
}

// This is sent as if the friend had read every follow-up, however many there are.
pub fn SharedTrip.follow_up(self, friend: TestClient, id: Str, outcome: Outcome, note: Str = "") {
  friend.send(Server.follow_ups.record(@id, id, 10_000, Report { outcome, note }))
}

pub fn take_charge(trip: SharedTrip, friend: TestClient) {
  friend.send(Server.charge.take_on(trip.id))
}

// ## Reading the board

pub fn SharedTrip.board(self) -> Board { @ann.send(Server.board.show(@id)) }

pub fn SharedTrip.entry(self, id: Str) -> Entry {
  copy (@board().entries.first_where(entry => entry.id == id) else panic("it isn't on the board"))
}

// What someone's board says, with its times to the minute.
pub fn who_is_on_it(trip: SharedTrip, reader: TestClient? = none) -> Text {
  match (reader else trip.ann).send(Server.board.show(trip.id)).response {
    none => "no alarm"
    some(:nobody(since)) => "nobody since {minute(since)}"
    some(:friend(it)) => "{it.name} from {minute(it.since)} to {minute(it.until)}"
    some(:lapsed(_)) => panic("only a page says that")
  }
}

fn minute(moment: Moment) -> Text { "{moment}"[11..16] }

pub fn SharedTrip.open(self, person: TestClient) -> BrowserTab { person.open_tab("/trips/{@id}") }

// A page reads its time zone as it loads, so the first tab only signs the browser in.
pub fn SharedTrip.open_in(self, zone: Str, person: TestClient) -> BrowserTab {
  person.open_tab("/account", browser: "abroad").close()
  tab = open_blank_tab("abroad")
  tab.set_time_zone(zone)
  tab.visit("/trips/{@id}")
  tab
}

// ## Reading the mail

pub fn count_to(name: Str, since: Checkpoint) -> Int {
  since.outgoing_calls("MAIL {name}@example.com").size
}

pub fn last_to(name: Str, since: Checkpoint) -> Text {
  last_as_reply(since.outgoing_calls("MAIL {name}@example.com")).body
}

pub fn subjects_to(name: Str, since: Checkpoint) -> List<Text> {
  since.outgoing_calls("MAIL {name}@example.com").map(sent => sent.header("subject"))
}

// Lists someone's mail so far, each with the minute in which the relay took it.
pub fn Noon.mail_to(self, name: Str) -> List<(Moment, Text)> {
  @since.outgoing_calls("MAIL {name}@example.com").map(mail => {
    sent = Clock.now() - Duration.from_ms(scenarios.now() - mail.at)
    (sent.round_down(1m), mail.header("subject"))
  })
}

pub fn at(of_day: Str, subject: Str) -> (Moment, Text) { (utc(1, of_day), subject) }
