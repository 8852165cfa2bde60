// What the scenes share. Each starts on Monday, March 1, 2027, just after 09:00 UTC, and they name
// a day by its number in that month.
import calls { Edit }
import test_tabs { BrowserTab, open_blank_tab }
import time
import server/scenarios { TestClient, wait }
import ../share/coverage { Span }
import ./account { joined }
import ./board { Board, Entry }
import ./check_ins { Plan }
import ./follow_ups { Report }
import ./friends { befriend }
import ./rows { Outcome }
import ./trips { start_trip }
import ./watches

// Ann is the traveler, and Bo is her friend.
pub data SharedTrip { id: Text, ann: TestClient, bo: TestClient }

pub fn shared_trip() -> SharedTrip {
  ann = joined("Ann")
  id = start_trip(ann)
  bo = befriend(ann, id, "Bo")
  SharedTrip { id, ann, bo }
}

fn date(day: Int) -> time.Date { time.Date.of(2027, 3, day) else panic("no such day") }
pub fn clock(text: Str) -> time.TimeOfDay { time.TimeOfDay.parse(text) else panic("no such time") }

pub fn utc(day: Int, of_day: Str) -> Moment { date(day).at(clock(of_day)) }

pub fn hours(day: Int, from: Str, until: Str) -> Span {
  Span { start: utc(day, from), end: utc(day, until) }
}

pub fn wait_until(day: Int, of_day: Str) { wait(utc(day, of_day) - Clock.now()) }

pub fn plan(title: Str, day: Int, of_day: Str, zone: Str = "UTC") -> Plan {
  Plan { title, note: "", date: date(day), time: clock(of_day), zone }
}

pub fn SharedTrip.add(self, planned: Plan) -> Text { @ann.send(Server.check_ins.add(@id, planned)) }

pub fn SharedTrip.move(self, id: Str, day: Int, of_day: Str) {
  was = @entry(id).plan
  moved = Plan { ..was, date: date(day), time: clock(of_day) }
  _ = @ann.send(Server.check_ins.update(@id, id, Edit.of(was, moved)))
}

pub fn SharedTrip.tick(self, id: Str, message: Str = "") {
  @ann.send(Server.check_ins.tick(@id, id, message))
}

pub fn SharedTrip.offer(self, friend: TestClient, span: Span) {
  friend.send(Server.watches.offer(@id, [span]))
}

// This is sent as if the friend had been warned about every check-in.
pub fn SharedTrip.take_back_call(self, watch_id: Str) -> calls.ExportCall<()> {
  Server.watches.take_back(@id, watch_id, Set.of(@board().entries.map(it => it.id)))
}

// Takes back the first of their watches that isn't over.
pub fn SharedTrip.take_back(self, friend: TestClient) {
  shown = friend.send(Server.board.show(@id))
  watch = shown.watches.first_where(it => it.friend.is_me and it.phase is not :over)
  friend.send(@take_back_call(watch?.id else panic("they have none")))
}

// This is sent as if the friend had read every follow-up, however many there are.
pub fn SharedTrip.follow_up(self, friend: TestClient, id: Str, outcome: Outcome, note: Str = "") {
  friend.send(Server.follow_ups.record(@id, id, 10_000, Report { outcome, note }))
}

pub fn SharedTrip.board(self) -> Board { @ann.send(Server.board.show(@id)) }

pub fn SharedTrip.entry(self, id: Str) -> Entry {
  copy (@board().entries.first_where(entry => entry.id == id) else panic("it isn't on the board"))
}

pub fn SharedTrip.open(self, person: TestClient) -> BrowserTab { person.open_tab("/trips/{@id}") }

// A page reads its time zone as it loads, so the first tab only signs the browser in.
pub fn SharedTrip.open_in(self, zone: Str, person: TestClient) -> BrowserTab {
  person.open_tab("/account", browser: "abroad").close()
  tab = open_blank_tab("abroad")
  tab.set_time_zone(zone)
  tab.visit("/trips/{@id}")
  tab
}
