// Everything that a trip's screen shows, as one person may see it.
part lemmas/board

import time
import server/backend { Now, User }
import ../share/coverage { Span }
import ../share/outlook { Outlook, outlook_of }
import ./access { Viewer }
import ./check_ins { Plan }
import ./escalation
import ./facts
import ./rows { CheckIn, FollowUp, Outcome, Tick }
import ./state { State }
import ./status { Status, status_of, was_missed }
import ./trips { TripDetails }

pub data Board {
  trip_id: Text,
  now: Moment,  // to the minute, by the server's clock, since a phone's may be wrong
  details: TripDetails,
  traveler: Text,
  is_traveler: Bool,
  friends: List<Friend>,
  invited: List<Text>,
  entries: List<Entry>,  // by deadline
  watches: List<Watch>,  // by start
  outlook: Outlook,
  response: Response?,  // none unless a check-in is raising the alarm
}

// Who is on the alarm, or since when nobody has been. Only a page that has lost the server finds
// that a charge has `lapsed`, since it may have been renewed.
pub type Response = nobody(since: Moment) | friend(InCharge) | lapsed(at: Moment)
pub data InCharge { name: Text, is_me: Bool, since: Moment, until: Moment }

pub data Friend { key id: Text, name: Text, email: Text?, is_me: Bool }

// A check-in, with what the board says about it.
pub data Entry {
  key id: Text,
  number: Int = 0,  // its place in the itinerary, from 1
  plan: Plan,
  deadline: Moment,
  moved_from: Moment?,
  first_miss: Moment?,  // none unless she moved it after missing it
  tick: Tick?,
  gap: time.Milliseconds?,  // none if nobody is on watch at the deadline or after it
  status: Status,
  was_missed: Bool,
  follow_ups: List<ShownFollowUp>,  // oldest first
}

pub data ShownFollowUp { author: Text, is_mine: Bool, at: Moment, outcome: Outcome, note: Text }

pub data Watch { key id: Text, friend: Friend, span: Span, phase: Phase }
pub type Phase = ahead | on | over

spec fn Entry.is_right(self, db: State, trip_id: Str, now: Moment) -> Bool {
  facts.check_in(db, trip_id, @id) is some(saved)
    and (@deadline, @moved_from, @tick) == (saved.deadline, saved.moved_from, saved.tick)
    and (@first_miss, @was_missed) == (saved.first_miss, was_missed(saved, now))
    and facts.is_gap(db, trip_id, saved.deadline, @gap)
    and @status
      == if saved.tick is not none {
        :ticked
      } else if now < saved.deadline {
        :upcoming
      } else if facts.is_heard_safe(db, trip_id, @id, saved.deadline) {
        :found_safe
      } else {
        :missed
      }
}

// Each of the trip's check-ins is there once, and nothing else is.
pub spec fn are_right(entries: [Entry], db: State, trip_id: Str, now: Moment) -> Bool {
  (every entry in entries { entry.is_right(db, trip_id, now) })
    and entries.all_distinct(entry => entry.id)
    and every id: Text {
      if facts.check_in(db, trip_id, id) is not none {
        any entry in entries { entry.id == id }
      }
    }
}

// Each watch of each current friend is there under its own id, and nothing else is.
pub spec fn are_right_watches(watches: [Watch], db: State, trip_id: Str) -> Bool {
  (every watch in watches {
    db.friend_rows().row((trip_id, watch.friend.id)) is not none
      and facts.watch(db, trip_id, watch.friend.id, watch.id) == watch.span
  })
    and every friend_id: Text {
      every id: Text {
        if db.friend_rows().row((trip_id, friend_id)) is not none
            and facts.watch(db, trip_id, friend_id, id) is not none {
          any watch in watches { watch.friend.id == friend_id and watch.id == id }
        }
      }
    }
}

spec fn is_longest_gap(gap: Duration?, entries: [Entry]) -> Bool {
  (gap == 0s or any entry in entries { entry.status is :upcoming and entry.gap == gap })
    and every entry in entries {
      if entry.status is :upcoming and gap is some(longest) {
        entry.gap is some(length) and length <= longest
      }
    }
}

pub spec fn Board.is_right(self, db: State, trip_id: Str, now: Moment) -> Bool {
  @trip_id == trip_id
    and are_right(@entries, db, trip_id, now)
    and is_longest_gap(@outlook.longest_gap, @entries)
    and @outlook.upcoming == @entries.count(entry => entry.tick is none and now < entry.deadline)
    and @outlook.watched == @entries.count(entry => {
      entry.tick is none and now < entry.deadline and facts.is_watched(db, trip_id, entry.deadline)
    })
}

spec fn is_right_response(response: Response?, db: State, trip_id: Str, now: Moment) -> Bool {
  (response is not none) == facts.is_in_alarm(db, trip_id, now) and match response {
    none => true
    some(:nobody(_)) => every id: Text { not facts.holds_charge(db, trip_id, id, now) }
    some(:friend(shown)) => db.escalation_rows().row(trip_id)?.answer is some(:friend(charge))
      and facts.holds_charge(db, trip_id, charge.friend_id, now)
      and db.people.row(charge.friend_id)?.name == shown.name
      and now < shown.until <= charge.renewed_at + 1h
      and (shown.until == charge.renewed_at + 1h
        or not facts.is_on_watch(db, trip_id, charge.friend_id, shown.until))
      and every moment: Moment {
        if now <= moment < shown.until { facts.is_on_watch(db, trip_id, charge.friend_id, moment) }
      }
    some(:lapsed(_)) => false
  }
}

export query show(user: User, db: State, now: Now, trip_id: Text) -> Board {
  claim succeeds == facts.may_see(db, trip_id, user.id)
  claim if succeeds { result.is_right(db, trip_id, now) }
  claim if succeeds { is_right_response(result.response, db, trip_id, now) }

  build(db, access.viewer(db, user, trip_id), now)
}

pub fn build(db: State, viewer: Viewer, now: Moment) -> Board {
  claim result.is_right(db, viewer.trip_id, now)
  claim is_right_response(result.response, db, viewer.trip_id, now)
  claim are_right_watches(result.watches, db, viewer.trip_id)
  claim (any watch in result.watches { watch.span.includes(now) })
    == facts.is_watched(db, viewer.trip_id, now)

  watches = list_watches(db, viewer, now)
  proof lists_all_watches(db, viewer, now)
  spans = watches.map(watch => watch.span)
  prove are_watched_hours(spans, db, viewer.trip_id)
  unordered = list_entries(db, viewer, spans, now)
  prove are_right(unordered, db, viewer.trip_id, now) by {
    lists_right_entries(db, viewer, spans, now)
  }

  entries = in_order(unordered)
  outlook = sum_up(entries)
  prove every entry in entries {
    (entry.status is :upcoming) == (entry.tick is none and now < entry.deadline)
      and (entry.gap == 0s) == facts.is_watched(db, viewer.trip_id, entry.deadline)
  }

  Board {
    trip_id: viewer.trip_id,
    now: now.round_down(1m),
    details: trips.details_of(viewer.trip),
    traveler: db.person(viewer.traveler_id).name,
    is_traveler: viewer.is_traveler(),
    friends: list_friends(db, viewer),
    invited: viewer.invited_addresses(db),
    response: response_to(db, viewer, entries, now),
    entries,
    watches,
    outlook,
  }
}

fn response_to(db: State, viewer: Viewer, entries: [Entry], now: Moment) -> Response? {
  claim if are_right(entries, db, viewer.trip_id, now) {
    is_right_response(result, db, viewer.trip_id, now)
  }

  latest_miss = try entries.filter(entry => entry.status is :missed).map(it => it.deadline).max()
  match escalation.answer_after(db, viewer, latest_miss, now) {
    :nobody(since) => Response.nobody(since)
    :friend(charge) => Response.friend(InCharge {
      name: db.person(charge.friend_id).name,
      is_me: charge.friend_id == viewer.user_id,
      since: charge.since,
      until: escalation.charge_end(db, viewer, charge, now),
    })
  }
}

fn sum_up(entries: [Entry]) -> Outlook {
  claim result.upcoming == entries.count(entry => entry.status is :upcoming)
  claim result.watched == entries.count(entry => entry.status is :upcoming and entry.gap == 0s)
  claim is_longest_gap(result.longest_gap, entries)

  outlook_of(entries.filter(entry => entry.status is :upcoming).map(entry => entry.gap))
}

fn list_friends(db: State, viewer: Viewer) -> List<Friend> {
  viewer.friend_ids(db).map(id => Friend {
    id,
    name: db.person(id).name,
    email: viewer.friend_address(db, id),
    is_me: id == viewer.user_id,
  })
}

fn list_watches(db: State, viewer: Viewer, now: Moment) -> List<Watch> {
  by_start(list_friends(db, viewer).map(friend => watches_by(db, viewer, friend, now)))
}

fn by_start(lists: [List<Watch>]) -> List<Watch> {
  claim every watch: Watch {
    result.has(watch) == any list in lists { list.has(watch) }
  }

  lists.flat_map(list => list).sorted_by(watch => watch.span.start)
}

fn watches_by(db: State, viewer: Viewer, friend: Friend, now: Moment) -> List<Watch> {
  viewer.watches_of(db, friend.id)
    .map(((id, span)) => Watch { id, friend, span, phase: phase_of(span, now) })
}

fn phase_of(span: Span, now: Moment) -> Phase {
  if span.includes(now) { :on } else if now < span.start { :ahead } else { :over }
}

spec fn are_watched_hours(spans: [Span], db: State, trip_id: Str) -> Bool {
  every moment: Moment {
    coverage.is_watched(moment, spans) == facts.is_watched(db, trip_id, moment)
  }
}

fn list_entries(db: State, viewer: Viewer, spans: [Span], now: Moment) -> List<Entry> {
  viewer.check_ins(db).map(((id, check_in)) => entry_for(db, viewer, id, check_in, spans, now))
}

spec fn Entry.is_numbered(self, original: Entry) -> Bool {
  identical(self, Entry { ..original, number: @number })
}

fn in_order(take entries: List<Entry>) -> List<Entry> {
  claim every entry in entries {
    any shown in result { shown.is_numbered(entry) }
  }

  claim every shown in result {
    any entry in entries { shown.is_numbered(entry) }
  }

  claim if entries.all_distinct(entry => entry.id) { result.all_distinct(entry => entry.id) }
  claim every i in 1..result.size { result[i - 1].deadline <= result[i].deadline }

  entries.sort_by(entry => entry.deadline)
  for i, edit entry in entries { entry.number = i + 1 }
  entries
}

fn entry_for(
  db: State,
  viewer: Viewer,
  id: Str,
  check_in: CheckIn,
  spans: [Span],
  now: Moment,
) -> Entry {
  claim result.id == id
  claim if are_watched_hours(spans, db, viewer.trip_id)
      and facts.check_in(db, viewer.trip_id, id) == check_in {
    result.is_right(db, viewer.trip_id, now)
  }

  follow_ups = viewer.follow_ups(db, id)
  proof access.lists_latest_follow_up_last(db, viewer, id)
  Entry {
    id,
    plan: check_ins.plan_of(check_in),
    deadline: check_in.deadline,
    moved_from: check_in.moved_from,
    first_miss: check_in.first_miss,
    tick: check_in.tick,
    gap: coverage.unnoticed_gap(check_in.deadline, spans),
    status: status_of(check_in, follow_ups.last(), now),
    was_missed: was_missed(check_in, now),
    follow_ups: follow_ups.map(follow_up => show_follow_up(db, viewer, follow_up)),
  }
}

fn show_follow_up(db: State, viewer: Viewer, follow_up: FollowUp) -> ShownFollowUp {
  FollowUp { author_id, at, outcome, note, .. } = follow_up
  ShownFollowUp {
    author: db.person(author_id).name,
    is_mine: author_id == viewer.user_id,
    at,
    outcome,
    note,
  }
}
