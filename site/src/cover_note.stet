// The sentence that says who would notice if a deadline were missed, and how soon.
import icons { Icon }
import locale
import ../../share/coverage { Span }
import ../../src/board { Board, Watch }
import ./clocks { Clocks, length_text }

// A brief one leaves out who, to suit a long list.
pub view CoverNote(
  deadline: Moment,
  gap: Duration?,
  watches: List<Watch>,
  clocks: Clocks,
  is_brief: Bool = false,
) {
  match gap {
    none => <p class="cover danger">
      <Icon name={icons.eye_off}/>
      <span>
        <b>"Could go unnoticed indefinitely."</b>
        if not is_brief { " Nobody has offered to watch then, or later." }
      </span>
    </p>
    some(length) if length > 0s => <p class="cover warning">
      <Icon name={icons.moon}/>
      <span>
        <b>"Could go unnoticed for {length_text(length)}."</b>
        if not is_brief {
          " Next on watch: {names_on_watch(watches, deadline + length)}, from {clocks.time_near(deadline + length, deadline)}."
        }
      </span>
    </p>
    else => <p class="cover success">
      <Icon name={icons.eye}/>
      <span>
        <b>"Watched"</b>
        if not is_brief { " by {who_until_when(watches, deadline, clocks)}." }
      </span>
    </p>
  }
}

// `until` is the end of their unbroken hours, which may be several watches.
pub data Watcher { name: Text, until: Moment }

// Who is on watch at this moment, in the order in which they'll stop.
pub fn watchers_at(watches: [Watch], moment: Moment) -> List<Watcher> {
  var hours = Map<Text, List<Span>>(), names = Map<Text, Text>()
  for watch in watches {
    friend = watch.friend
    hours.get_or_insert(friend.id, []).push(watch.span)
    if watch.span.includes(moment) {
      names[friend.id] = if friend.is_me { "you" } else { friend.name }
    }
  }

  names
    .map((id, name) => Watcher { name, until: coverage.watched_until(moment, hours[id]) })
    .sorted_by(it => it.until)
}

pub fn names_of(watchers: [Watcher]) -> Text { locale.list(watchers.map(it => it.name)) }

pub fn names_on_watch(watches: [Watch], moment: Moment) -> Text {
  names_of(watchers_at(watches, moment))
}

fn who_until_when(watches: [Watch], since: Moment, clocks: Clocks) -> Text {
  locale.list(
    watchers_at(watches, since).map(it => "{it.name} until {clocks.time_near(it.until, since)}")
  )
}

// The board's time is to the minute, and a watch that's on may have begun since.
pub fn latest_known_time(trip: Board) -> Moment {
  starts = trip.watches.filter(it => it.phase is :on).map(it => it.span.start)
  max(trip.now, starts.max() else trip.now)
}
