// The sentence that says who would notice if a deadline were missed, and how soon.
import icons { Icon }
import locale
import ../../src/board { Watch }
import ./clocks { Clocks, length_text }

pub view CoverNote(deadline: Moment, gap: Duration?, watches: List<Watch>, clocks: Clocks) {
  match gap {
    none => <p class="cover danger">
      <Icon name={icons.eye_off}/>
      <span>
        <b>"Could go unnoticed indefinitely."</b> " Nobody has offered to watch then, or later."
      </span>
    </p>
    some(length) if length > 0s => <p class="cover warning">
      <Icon name={icons.moon}/>
      <span>
        <b>"Could go unnoticed for {length_text(length)}."</b>
        " Next on watch: {names_on_watch(watches, deadline + length)}, from {clocks.time_near(deadline + length, deadline)}."
      </span>
    </p>
    else => <p class="cover success">
      <Icon name={icons.eye}/>
      <span>
        <b>"Watched"</b>
        " by {who_until_when(watches.filter(it => it.span.includes(deadline)), deadline, clocks)}."
      </span>
    </p>
  }
}

fn name_on(watch: Watch) -> Text {
  if watch.friend.is_me { "you" } else { watch.friend.name }
}

// A friend's own watches may overlap, so this keeps the one of each that ends last.
fn one_per_friend(watches: [Watch]) -> List<Watch> {
  var latest = Map<Text, Watch>()
  for watch in watches.sorted_by(it => it.span.end) { latest[watch.friend.id] = watch }
  latest.values()
}

pub fn names_of(watches: [Watch]) -> Text { locale.list(one_per_friend(watches).map(name_on)) }

pub fn names_on_watch(watches: [Watch], moment: Moment) -> Text {
  names_of(watches.filter(it => it.span.includes(moment)))
}

fn who_until_when(watches: [Watch], since: Moment, clocks: Clocks) -> Text {
  locale.list(
    one_per_friend(watches).map(it => "{name_on(it)} until {clocks.time_near(it.span.end, since)}")
  )
}
