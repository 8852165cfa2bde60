// Lays a trip out as days that run from midnight to midnight. Positions are percentages of a day.
import time
import ../../share/coverage { Span }
import ../../src/board { Board, Entry, Watch }
import ./clocks { Clocks }

pub data Day {
  key date: time.Date,
  marks: List<Mark> = [],
  gaps: List<Gap> = [],
  lanes: Map<Text, List<Bar>> = Map(),  // by friend
  now: F64? = none,
}

pub data Extent { left: F64, width: F64 }
pub data Mark { entry: Entry, left: F64 }
pub data Gap { entry: Entry, extent: Extent }
pub data Bar { watch: Watch, extent: Extent }

// The days that have a check-in or a watch, from today on, and any with a check-in that may be
// missed.
pub fn busy_dates(trip: Board, clocks: Clocks) -> List<time.Date> {
  today = clocks.date_of(trip.now)
  var dates = Set<time.Date>()
  for entry in trip.entries {
    date = clocks.date_of(entry.deadline)
    if date >= today or entry.status is :missed | :unconfirmed { dates.add(date) }
  }

  for watch in trip.watches {
    for date in clocks.date_of(watch.span.start).through(clocks.date_of(watch.span.end - 1ms)) {
      if date >= today { dates.add(date) }
    }
  }

  dates.keys().sorted()
}

pub fn lay_out(trip: Board, dates: [time.Date], clocks: Clocks) -> List<Day> {
  var days = dates.map(date => Day { date, now: position(clocks.as_if_utc(trip.now), date) })
  for entry in trip.entries { add_check_in(edit days, entry, clocks) }
  for friend in trip.friends {
    for watch in trip.watches.filter(it => it.friend.id == friend.id) {
      add_watch(edit days, watch, clocks)
    }
  }

  days
}

fn add_check_in(edit days: List<Day>, entry: Entry, clocks: Clocks) {
  start = clocks.as_if_utc(entry.deadline)
  noticed = entry.gap.map(gap => clocks.as_if_utc(entry.deadline + gap))
  for edit day in days {
    if position(start, day.date) is some(left) { day.marks.push(Mark { entry, left }) }
    gap = Span { start, end: noticed else whole(day.date).end }
    if entry.status is :upcoming | :missed | :unconfirmed
        and extent_of(gap, day.date) is some(extent) {
      day.gaps.push(Gap { entry, extent })
    }
  }
}

fn add_watch(edit days: List<Day>, watch: Watch, clocks: Clocks) {
  span = Span { start: clocks.as_if_utc(watch.span.start), end: clocks.as_if_utc(watch.span.end) }
  for edit day in days {
    extent = extent_of(span, day.date) else continue
    day.lanes.get_or_insert(watch.friend.id, []).push(Bar { watch, extent })
  }
}

fn whole(date: time.Date) -> Span {
  Span { start: date.start_of_day(), end: date.start_of_day() + 24h }
}

fn percent(length: Duration) -> F64 { 100.0 * length.float_seconds() / 24h.float_seconds() }

fn position(moment: Moment, date: time.Date) -> F64? {
  if whole(date).includes(moment) { percent(moment - date.start_of_day()) } else { none }
}

fn extent_of(span: Span, date: time.Date) -> Extent? {
  day = whole(date)
  (start, end) = (max(span.start, day.start), min(span.end, day.end))
  if end <= start { return none }
  Extent { left: percent(start - day.start), width: percent(end - start) }
}
