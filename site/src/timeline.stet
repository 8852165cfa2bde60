// A picture of the trip with a row for each day, in which the unwatched hours stand out.
import locale
import ../../src/board { Board, Entry }
import ./clocks { Clocks, length_text }
import ./from_board { hue_of, tone }
import ./timeline_layout { Bar, Day, Mark, busy_dates, lay_out }

const days_at_first = 7

pub view Timeline(trip: Board, clocks: Clocks) {
  var shows_all = false
  live dates = busy_dates(trip, clocks)
  live shown = if @shows_all { @dates.size } else { min(@dates.size, days_at_first) }
  live days = lay_out(trip, @dates[..@shown], clocks)

  if @days.is_empty() { return }
  <section class="stack">
    <h2>"Who's awake when"</h2>
    <div class="card timeline">
      <div class="axis" aria-hidden="true">
        <span>"Midnight"</span> <span>"6"</span> <span>"Noon"</span> <span>"6"</span>
      </div>
      for day in @days { <DayRow trip={trip} day={day} clocks={clocks}/> }
      <Legend trip={trip}/>
      if @shown < @dates.size {
        <button class="ghost" on.click={@shows_all = true}>"Show all {@dates.size} days"</button>
      }
    </div>
  </section>
}

view DayRow(trip: Board, day: Day, clocks: Clocks) {
  <div class="day">
    <p>
      <b>
        {if day.now is none { locale.date(day.date, :short_weekday) } else { "Today" }}
      </b>
      " {locale.date(day.date, clocks.style_for(day.date))}"
    </p>
    <div class="hours">
      if day.now is some(left) { <span class="now" style.left="{left}%"></span> }
      <div class="lane marks">
        for gap in day.gaps key gap.entry.id {
          <span
            class="gap {tone(gap.entry)}"
            style.left="{gap.extent.left}%"
            style.width="{gap.extent.width}%"
          ></span>
        }
        for mark in day.marks key mark.entry.id { <CheckInMark mark={mark} clocks={clocks}/> }
      </div>
      for friend_id, bars in day.lanes key friend_id {
        <div class="lane">
          for bar in bars key bar.watch.id { <WatchBar trip={trip} bar={bar} clocks={clocks}/> }
        </div>
      }
    </div>
  </div>
}

view CheckInMark(mark: Mark, clocks: Clocks) {
  entry = mark.entry
  label = "{entry.plan.title}, {clocks.time(entry.deadline)}: {verdict(entry)}"

  <a
    href="#check-in-{entry.number}"
    class="mark pin {tone(entry)}"
    style.left="{mark.left}%"
    aria-label={label}
    data-tip={label}
  >
    "{entry.number}"
  </a>
}

view WatchBar(trip: Board, bar: Bar, clocks: Clocks) {
  label = "{bar.watch.friend.name}: {clocks.hours(bar.watch.span)}"

  <span
    class="bar friend-{hue_of(trip, bar.watch.friend)}"
    style.left="{bar.extent.left}%"
    style.width="{bar.extent.width}%"
    role="img"
    tabindex="0"
    aria-label={label}
    data-tip={label}
  >
    <span>{bar.watch.friend.name}</span>
  </span>
}

view Legend(trip: Board) {
  <p class="legend">
    for friend in trip.friends {
      <span><i class="friend-{hue_of(trip, friend)}"></i>{friend.name}</span>
    }
    <span><i class="hatched"></i>"A missed check-in would go unnoticed"</span>
  </p>
}

fn verdict(entry: Entry) -> Text {
  match (entry.status, entry.gap) {
    (:ticked, _) => "checked in"
    (:found_safe, _) => "reported safe"
    (:missed, _) => "missed"
    (:unconfirmed, _) => "due and unconfirmed"
    (:upcoming, none) => "unnoticed indefinitely"
    (:upcoming, some(gap)) => if gap > 0s { "unnoticed for {length_text(gap)}" } else { "watched" }
  }
}
