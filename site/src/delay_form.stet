// The form in which the traveler pushes back the rest of her trip.
import calls { Seen }
import form_state
import ../../share/coverage
import ../../share/delay { Minutes }
import ../../share/outlook { outlook_of }
import ../../src/board { Board, Entry }
import ../../src/delays { Listed }
import ./check_in_card { TimeThere }
import ./clocks { Clocks, length_text }
import ./cover_note { CoverNote }
import ./layout { Field, FormButtons, FormDialog, drop_refusal }

const usual_delays: List<(Minutes, Text)> = [(30, "30 minutes"), (60, "1 hour"), (180, "3 hours")]

// This is empty once that check-in has been ticked off or removed.
fn moving_with(trip: Board, id: Str) -> List<Entry> {
  first = trip.entries.first_where(it => it.id == id and it.tick is none) else return []
  trip.entries.filter(it => it.tick is none and it.deadline >= first.deadline)
}

fn as_listed(entries: [Entry]) -> List<Listed> {
  entries.map(it => Listed { id: it.id, deadline: it.deadline }).sorted_by(it => it.id)
}

pub view DelayDialog(trip: Board, id: Text, clocks: Clocks, on.close) {
  // If this followed the board, a delay from another tab would be offered again on top of itself.
  var listed = moving_with(trip, id)
  var minutes: Minutes? = none
  live latest = moving_with(trip, id)

  <FormDialog title="Running late" on.close={on.close()}>
    <form
      id="delay"
      data-never-store=""
      on.input={drop_refusal()}
      on.submit={
        // allow(unchecked-edit): no refresh changes `listed`.
        await Server.delays.push_back(trip.trip_id, id, Seen.of(as_listed(@listed)), form)
        on.close()
      }
    >
      <div class="segmented" role="group" aria-label="By how much?">
        for (amount, label) in usual_delays key amount {
          <button
            type="button"
            aria-pressed={@minutes == amount}
            on.click={await form_state.enter("delay", "minutes", "{amount}")}
          >
            {label}
          </button>
        }
      </div>
      <Field
        label="Minutes late"
        name="minutes"
        inputmode="numeric"
        autocomplete="off"
        value={edit @minutes}
      />
      if @latest.is_empty() {
        <p class="alert warning" role="alert">"This check-in has been ticked off or removed."</p>
      } else if as_listed(@latest) != as_listed(@listed) {
        <div class="alert warning stack" role="alert">
          <p>"Your check-ins have changed since you opened this. They may already have moved."</p>
          <button
            type="button"
            on.click={
              @listed = @latest
              @minutes = none
            }
          >
            "Start again"
          </button>
        </div>
      } else if @minutes is some(amount) {
        <DelayPreview trip={trip} entries={@listed} amount={1m * amount} clocks={clocks}/>
      } else {
        <p class="muted">
          "Choose from 5 minutes to 48 hours, to see the new deadlines. Your friends' hours stay as they are."
        </p>
      }
      <FormButtons submit="Push back" on.cancel={on.close()}/>
    </form>
  </FormDialog>
}

view DelayPreview(trip: Board, entries: List<Entry>, amount: Duration, clocks: Clocks) {
  live spans = trip.watches.map(watch => watch.span)
  live gaps = entries.map(entry => coverage.unnoticed_gap(entry.deadline + amount, @spans))

  if entries.first() is some(first) and first.deadline + amount <= trip.now {
    <p class="alert warning" role="status">
      "That isn't enough, since “{first.plan.title}” was due {length_text(trip.now - first.deadline)} ago."
    </p>
    return
  }

  <p class="delay-summary" role="status">
    <b>"{entries.size.with_noun("check-in moves", "check-ins move")} by {length_text(amount)}."</b>
    " {outlook_of(@gaps).watched} of {entries.size} watched."
  </p>

  // A long list scrolls by itself, so that the amount and the buttons stay in view.
  <ol class="list new-deadlines" aria-label="New deadlines" tabindex="0">
    for i, entry in entries {
      deadline = entry.deadline + amount
      <li>
        <p class="row">
          <b>{entry.plan.title}</b> " "
          <span class="end">{clocks.time_near(deadline, trip.now)}</span>
        </p>
        <TimeThere at={deadline} zone={entry.plan.zone} clocks={clocks}/>
        <CoverNote
          deadline={deadline}
          gap={@gaps[i]}
          watches={trip.watches}
          clocks={clocks}
          is_brief
        />
      </li>
    }
  </ol>
}
