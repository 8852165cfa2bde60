// The check-ins that have come due since the page lost the server.
import icons { Icon }
import ../../share/outlook { outlook_of }
import ../../src/board { Board, Entry, Response }
import ./board_forms { BoardForm }
import ./check_in_card { CheckInList }
import ./clocks { Clocks }

pub const unconfirmed_headline = "A check-in is due and unconfirmed"

// Moves a board on to `now`, so that no part of it shows a deadline that has passed as still ahead.
pub fn as_of(take trip: Board, now: Moment) -> Board {
  trip.now = now.round_down(1m)
  for edit entry in trip.entries {
    if entry.status is :upcoming and entry.deadline <= now { entry.status = :unconfirmed }
  }

  for edit watch in trip.watches {
    if watch.phase is :ahead and watch.span.start <= now { watch.phase = :on }
    if watch.span.end <= now { watch.phase = :over }
  }

  trip.response = response_as_of(trip.response, now)
  trip.outlook = outlook_of(trip.entries.filter(it => it.status is :upcoming).map(it => it.gap))
  trip
}

pub fn response_as_of(heard: Response?, now: Moment) -> Response? {
  if heard is some(:friend(it)) and it.until <= now { Response.lapsed(it.until) } else { heard }
}

pub fn tab_title(name: Str, has_missed: Bool, has_unconfirmed: Bool) -> Text {
  rest: Text = if has_unconfirmed { "{unconfirmed_headline}: {name}" } else { name }
  if has_missed { "Missed check-in! {rest}" } else { rest }
}

pub fn cannot_tell(traveler: Str, is_traveler: Bool) -> Text {
  who: Text = if is_traveler { "you have" } else { "{traveler} has" }
  "This page has lost the server, so it can't tell whether {who} checked in."
}

pub view Unconfirmed(trip: Board, entries: List<Entry>, clocks: Clocks, on.open: BoardForm) {
  <div class="unconfirmed stack">
    <div role="alert"><h2><Icon name={icons.wifi_off}/>{unconfirmed_headline}</h2></div>
    <p>{cannot_tell(trip.traveler, trip.is_traveler)}</p>
    <CheckInList trip={trip} entries={entries} clocks={clocks} on.open={on.open(value)}/>
  </div>
}
