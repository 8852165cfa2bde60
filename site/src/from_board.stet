// What several views work out from a board.
import locale
import ../../share/coverage { Span }
import ../../src/board { Board, Entry, Friend, Watch }

// The board's time is to the minute, and a watch that's on may have begun since.
pub fn latest_known_time(trip: Board) -> Moment {
  starts = trip.watches.filter(it => it.phase is :on).map(it => it.span.start)
  max(trip.now, starts.max() else trip.now)
}

// ## Who is on watch

// Whether the reader is.
pub fn is_on_watch(trip: Board) -> Bool {
  trip.watches.any(watch => watch.friend.is_me and watch.phase is :on)
}

// `until` is the end of their unbroken hours, which may be several watches.
pub data Watcher { name: Text, until: Moment }

// Who is on watch at this moment, in the order in which they'll stop.
pub fn watchers_at(watches: [Watch], moment: Moment) -> List<Watcher> {
  var hours = Map<Text, List<Span>>(), names = Map<Text, Text>()
  for watch in watches {
    friend = watch.friend
    hours.get_or_insert(friend.id, []).push(watch.span)
    if watch.span.includes(moment) {
      names[friend.id] = if friend.is_me { "you" } else { friend.name }
    }
  }

  names
    .map((id, name) => Watcher { name, until: coverage.watched_until(moment, hours[id]) })
    .sorted_by(it => it.until)
}

pub fn names_of(watchers: [Watcher]) -> Text { locale.list(watchers.map(it => it.name)) }

pub fn names_on_watch(watches: [Watch], moment: Moment) -> Text {
  names_of(watchers_at(watches, moment))
}

// ## Colors

// Which of the classes friend-1 to friend-6 is theirs.
pub fn hue_of(trip: Board, friend: Friend) -> Int { (trip.friends.find(friend) else 0) % 6 + 1 }

// The class of a check-in's pin, and of its gap.
pub fn tone(entry: Entry) -> Literal {
  match entry.status {
    :ticked | :found_safe => "settled"
    :upcoming if entry.gap == 0s => "watched"
    :upcoming if entry.gap is not none => "unwatched"
    else => "urgent"
  }
}
