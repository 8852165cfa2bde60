// What friends did about a missed check-in, and the form that adds to that.
import ../../src/board { Board, Entry }
import ../../src/follow_ups { Outcome }
import ../../src/watches
import ./clocks { Clocks }
import ./from_board { is_on_watch }
import ./layout { FormButtons, FormDialog, LongField }

table outcome_text(outcome: Outcome) -> Str {
  :no_answer       => "Tried, but no answer yet"
  :called_for_help => "Called for help"
  :heard_safe      => "Heard that all is well"
}

pub view GoOnWatchButton(trip_id: Text) {
  <button type="button" class="primary" on.click={await Server.watches.start_now(trip_id)}>
    "Go on watch for an hour"
  </button>
}

// This leaves out the first `skipped` of them.
pub view FollowUpLog(entry: Entry, clocks: Clocks, skipped: Int = 0) {
  <ol class="follow-ups" aria-label="Follow-ups">
    for i, follow_up in entry.follow_ups[skipped..] key i {
      <li>
        <b>{outcome_text(follow_up.outcome)}</b>
        <small class="muted">
          " {follow_up.author}, {clocks.time_near(follow_up.at, entry.deadline)}"
        </small>
        if not follow_up.note.is_blank() { <p class="typed">{follow_up.note}</p> }
      </li>
    }
  </ol>
}

pub view FollowUpDialog(trip: Board, entry: Entry, clocks: Clocks, on.close) {
  // The card had shown this many, and the form shows the rest.
  var count_at_first = entry.follow_ups.size

  // Their own don't count, so that pressing again after a lost reply is still the same call.
  live others_shown = entry.follow_ups.count(it => not it.is_mine)

  <FormDialog title="Follow up: {entry.plan.title}" on.close={on.close()}>
    if entry.tick is not none {
      <p class="alert success">"{trip.traveler} has now checked in."</p>
    }

    // A watch may end while its friend is typing.
    if not is_on_watch(trip) {
      <div class="alert warning row">
        "Your watch has ended." <GoOnWatchButton trip_id={trip.trip_id}/>
      </div>
    }
    <form
      key={entry.id}
      on.submit={
        await Server.follow_ups.record(trip.trip_id, entry.id, @others_shown, form)
        on.close()
      }
    >
      <fieldset name="outcome">
        <legend>"What happened?"</legend>
        for outcome in Outcome.all {
          <label>
            <input type="radio" name="outcome" value={outcome.name} required/> {outcome_text(
              outcome
            )}
          </label>
        }
      </fieldset>
      <LongField
        label="Details for the next friend"
        name="note"
        placeholder="Whom you called, and what they said"
      />
      if entry.follow_ups.size > @count_at_first {
        <div class="alert warning" role="alert">
          <b>"New since you opened this"</b>
          <FollowUpLog entry={entry} clocks={clocks} skipped={@count_at_first}/>
        </div>
      }
      <FormButtons submit="Record" on.cancel={on.close()}/>
    </form>
  </FormDialog>
}
