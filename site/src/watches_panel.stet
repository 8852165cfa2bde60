// A friend's own watches, which they can take back.
import icons { Icon }
import locale
import widgets/dialog
import ../../share/coverage { Span }
import ../../src/board { Board, Entry, Watch }
import ../../src/watches
import ./board_forms { BoardForm }
import ./clocks { Clocks }
import ./from_board { latest_known_time }
import ./layout { FormButtons }

pub view WatchesPanel(trip: Board, clocks: Clocks, on.open: BoardForm) {
  live mine = trip.watches.filter(watch => watch.friend.is_me and watch.phase is not :over)

  <section class="card stack my-watches">
    <h2>"Your watches"</h2>
    if @mine.is_empty() {
      <p class="muted">"You have none coming up. Only you can add to your hours."</p>
    } else {
      <ul class="list">
        for watch in @mine {
          <WatchRow watch={watch} clocks={clocks} on.take_back={on.open(:take_back(watch.id))}/>
        }
      </ul>
    }
    <button on.click={on.open(:offer(trip.now + 1h))}>
      <Icon name={icons.plus}/>"Offer hours"
    </button>
  </section>
}

view WatchRow(watch: Watch, clocks: Clocks, on.take_back) {
  <li>
    <div>
      <b>{clocks.day(watch.span.start)}</b>
      <small>"{clocks.time(watch.span.start)} to {clocks.time(watch.span.end)}"</small>
    </div>
    if watch.phase is :on { <span class="badge success">"Now"</span> }
    <button
      class="ghost icon"
      aria-label="Take back {clocks.hours(watch.span)}"
      on.click={on.take_back()}
    >
      <Icon name={icons.x}/>
    </button>
  </li>
}

// This isn't `dialog.confirm`, whose words would stay as they were while the board changed.
pub view TakeBackDialog(trip: Board, watch: Watch, clocks: Clocks, on.close) {
  live question = if watch.phase is :on { "End this watch now?" } else { "Take back this watch?" }
  live stranded = stranded_without(trip, watch)

  <dialog.AlertDialog aria-label={@question} aria-describedby="cost" on.close={on.close()}>
    <form
      on.submit={
        await Server.watches.take_back(trip.trip_id, watch.id, Set.of(@stranded.map(it => it.id)))
        await on.close()
      }
    >
      <h2>{@question}</h2>
      <p id="cost" role="status">{cost_of_losing(@stranded) + hours_kept(trip, watch, clocks)}</p>
      <FormButtons submit="Take it back" on.cancel={on.close()}/>
    </form>
  </dialog.AlertDialog>
}

// The open check-ins that would go unnoticed for longer, from now on.
fn stranded_without(trip: Board, watch: Watch) -> List<Entry> {
  others = trip.watches.filter(it => it.phase is not :over and it.id != watch.id).map(it => it.span)
  now = latest_known_time(trip)
  trip.entries.filter(entry => {
    entry.status is :upcoming | :missed | :unconfirmed
      and coverage.relies_on(max(entry.deadline, now), [watch.span], others)
  })
}

fn cost_of_losing(stranded: [Entry]) -> Text {
  if stranded.is_empty() { return "No check-in will lose its only watcher." }
  "Nobody else is watching {locale.list(stranded.map(entry => "“{entry.plan.title}”"))}."
}

// Says which of this watch's remaining hours the friend's other watches still commit them to.
fn hours_kept(trip: Board, watch: Watch, clocks: Clocks) -> Text {
  others =
    trip.watches.filter(it => it.friend.is_me and it.id != watch.id and it.phase is not :over)
  left = Span { start: max(watch.span.start, latest_known_time(trip)), end: watch.span.end }
  kept = coverage.watched_parts(left, others.map(it => it.span)).map(part => {
    "from {clocks.time_near(part.start, left.start)} to {clocks.time_near(part.end, part.start)}"
  })

  if kept.is_empty() { return "" }
  " Your other watches stay, so you'll still be on watch {locale.list(kept)}."
}
