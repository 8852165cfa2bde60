// The sentence that says who would notice if a deadline were missed, and how soon.
import icons { Icon }
import locale
import ../../src/board { Watch }
import ./clocks { Clocks, length_text }
import ./from_board { names_on_watch, watchers_at }

// A brief one leaves out who, to suit a long list.
pub view CoverNote(
  deadline: Moment,
  gap: Duration?,
  watches: List<Watch>,
  clocks: Clocks,
  is_brief: Bool = false,
) {
  match gap {
    none => <p class="cover danger">
      <Icon name={icons.eye_off}/>
      <span>
        <b>"Could go unnoticed indefinitely."</b>
        if not is_brief { " Nobody has offered to watch then, or later." }
      </span>
    </p>
    some(length) if length > 0s => <p class="cover warning">
      <Icon name={icons.moon}/>
      <span>
        <b>"Could go unnoticed for {length_text(length)}."</b>
        if not is_brief {
          " Next on watch: {names_on_watch(watches, deadline + length)}, from {clocks.time_near(deadline + length, deadline)}."
        }
      </span>
    </p>
    else => <p class="cover success">
      <Icon name={icons.eye}/>
      <span>
        <b>"Watched"</b>
        if not is_brief { " by {who_until_when(watches, deadline, clocks)}." }
      </span>
    </p>
  }
}

fn who_until_when(watches: [Watch], since: Moment, clocks: Clocks) -> Text {
  locale.list(
    watchers_at(watches, since).map(it => "{it.name} until {clocks.time_near(it.until, since)}")
  )
}
