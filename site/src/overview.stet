// The top of a board: who is on watch, what's next, and how well the rest is watched.
import ../../share/outlook { Outlook }
import ../../src/board { Board }
import ./board_forms { BoardForm }
import ./clocks { Clocks, length_text }
import ./from_board { latest_known_time, names_of, names_on_watch, watchers_at }

pub view Overview(trip: Board, clocks: Clocks, on.open: BoardForm) {
  <dl class="overview dark">
    <OnWatchNow trip={trip} clocks={clocks}/>
    <NextCheckIn trip={trip} on.open={on.open(value)}/>
    <Coverage outlook={trip.outlook}/>
  </dl>
}

view OnWatchNow(trip: Board, clocks: Clocks) {
  live current =
    watchers_at(trip.watches.filter(watch => watch.phase is not :over), latest_known_time(trip))

  <div id="on-watch">
    <dt><span class="lamp" class.lit={not @current.is_empty()}></span>"Right now"</dt>
    if @current.map(watcher => watcher.until).max() is some(end) {
      <dd>"Watched by {names_of(@current)}"</dd>
      <dd>"Until {clocks.time_near(end, trip.now)}"</dd>
    } else {
      <dd>"Nobody is on watch"</dd>
      match trip.watches.first_where(watch => watch.phase is :ahead)?.span.start {
        some(start) => <dd>
          "Next: {names_on_watch(trip.watches, start)}, from {clocks.time_near(start, trip.now)}"
        </dd>
        none => <dd>"No hours are on offer"</dd>
      }
    }
  </div>
}

view NextCheckIn(trip: Board, on.open: BoardForm) {
  <div id="next-check-in">
    <dt>"Next check-in"</dt>
    if trip.entries.first_where(entry => entry.status is :unconfirmed) is some(due) {
      <dd>"Due, unconfirmed"</dd>
      <dd>{due.plan.title}</dd>
    } else if trip.entries.first_where(entry => entry.status is :upcoming) is some(next) {
      left = next.deadline - trip.now
      <dd>"In {length_text(if left > 24h { left.round_down(1h) } else { left })}"</dd>
      <dd>{next.plan.title}</dd>

      // While an earlier one is open, she might press this for that, and tick off the wrong one.
      if trip.is_traveler
          and left <= 3h
          and trip.entries.all(it => it.status is :upcoming | :ticked) {
        <dd><button on.click={on.open(:tick(next.id))}>"Check in now"</button></dd>
      }
    } else {
      <dd>"None planned"</dd>
    }
  </div>
}

view Coverage(outlook: Outlook) {
  if outlook.upcoming == 0 { return }
  <div id="coverage">
    <dt>"Still to come"</dt>
    <dd>"{outlook.watched} of {outlook.upcoming} watched"</dd>
    <dd>{worst_gap_text(outlook)}</dd>
  </div>
}

pub fn worst_gap_text(outlook: Outlook) -> Text {
  longest = outlook.longest_gap else return "Longest gap: no end"
  if longest > 0s { "Longest gap: {length_text(longest)}" } else { "No gaps" }
}
