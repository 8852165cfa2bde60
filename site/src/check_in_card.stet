// One check-in: when it's due, who would notice, and what has happened.
import calls
import icons { Icon }
import widgets/dialog
import widgets/menus
import ../../src/board { Board, Entry }
import ../../src/check_ins
import ./board_forms { BoardForm }
import ./clocks { Clocks, city_of, length_text }
import ./cover_note { CoverNote }
import ./follow_up_views { FollowUpLog, GoOnWatchButton }
import ./from_board { is_on_watch, tone }

pub view CheckInList(trip: Board, entries: List<Entry>, clocks: Clocks, on.open: BoardForm) {
  <ol class="check-ins">
    for entry in entries {
      <li class="card check-in" id="check-in-{entry.number}">
        <span class="pin {tone(entry)}">"{entry.number}"</span>
        <p class="due">
          <b>{clocks.time(entry.deadline)}</b> " " <span>{clocks.day(entry.deadline)}</span>
        </p>
        <Description trip={trip} entry={entry} clocks={clocks}/>
        if trip.is_traveler {
          <TravelerButtons trip={trip} entry={entry} on.open={on.open(value)}/>
        } else {
          <FriendButtons trip={trip} entry={entry} on.open={on.open(value)}/>
        }
      </li>
    }
  </ol>
}

view Description(trip: Board, entry: Entry, clocks: Clocks) {
  <div class="about">
    <h3>{entry.plan.title}</h3>
    <TimeThere at={entry.deadline} zone={entry.plan.zone} clocks={clocks}/>
    if entry.moved_from is some(earlier) {
      <small class="muted">"Moved from {clocks.time_near(earlier, entry.deadline)}"</small>
    }
    if entry.first_miss is some(missed) {
      <small class="muted">
        "Missed its deadline of {clocks.time_near(missed, entry.deadline)}"
      </small>
    }
    if not entry.plan.note.is_blank() { <p class="typed">{entry.plan.note}</p> }
    <StatusNote trip={trip} entry={entry} clocks={clocks}/>
    if not entry.follow_ups.is_empty() { <FollowUpLog entry={entry} clocks={clocks}/> }
  </div>
}

// A deadline by the clocks where she'll be, if the reader's differ.
pub view TimeThere(at: Moment, zone: Text?, clocks: Clocks) {
  there = Clocks { ..clocks, zone: zone else "" }

  if there.day_and_time(at) != clocks.day_and_time(at) {
    <small class="muted">"{there.day_and_time(at)}, {city_of(there.zone)} time"</small>
  }
}

view StatusNote(trip: Board, entry: Entry, clocks: Clocks) {
  match entry.status {
    :upcoming => <CoverNote
      deadline={entry.deadline}
      gap={entry.gap}
      watches={trip.watches}
      clocks={clocks}
    />
    :missed => <p class="cover danger">
      <Icon name={icons.clock_alert}/>
      <b>"Overdue by {length_text(max(trip.now - entry.deadline, 1m))}."</b>
    </p>
    :unconfirmed => <p class="cover warning">
      <Icon name={icons.clock_alert}/>
      <b>"Due and unconfirmed."</b>
    </p>
    :found_safe => <p class="cover success">
      <Icon name={icons.heart_handshake}/>
      <span><b>"Reported safe"</b> " by a friend, but not ticked off."</span>
    </p>
    :ticked => <TickNote entry={entry} clocks={clocks}/>
  }
}

view TickNote(entry: Entry, clocks: Clocks) {
  tick = entry.tick else return
  lateness = if tick.at >= entry.deadline {
    ", {length_text(tick.at - entry.deadline)} late"
  } else {
    ""
  }

  <p class="cover success">
    <Icon name={icons.circle_check}/>
    <span>
      <b>"Checked in"</b>
      " {clocks.time_near(tick.at, entry.deadline)}{lateness}."
      if not tick.message.is_blank() { " “{tick.message}”" }
    </span>
  </p>
}

view TravelerButtons(trip: Board, entry: Entry, on.open: BoardForm) {
  live title = entry.plan.title
  live decision = calls.deciding_on(entry.plan)

  action remove() {
    skip if running

    if await dialog.confirm("Remove “{@title}”?", accept: "Remove", is_destructive: true) {
      await Server.check_ins.remove(trip.trip_id, entry.id, @decision.seen)
    }
  }

  <div class="row buttons">
    if entry.tick is none {
      <button
        class.primary={entry.status is not :upcoming}
        aria-label="Check in: {@title}"
        on.click={on.open(:tick(entry.id))}
      >
        <Icon name={icons.check}/>
        "Check in"
      </button>
      <menus.Menu aria-label="Options for {@title}" class="ghost icon">
        view label() { <Icon name={icons.ellipsis}/> }
        <menus.MenuItem on.click={on.open(:delay(entry.id))}>"Running late"</menus.MenuItem>
        <menus.MenuItem on.click={on.open(:change(entry.id))}>"Move or edit"</menus.MenuItem>
        if not entry.was_missed and entry.follow_ups.is_empty() {
          <menus.MenuItem on.click={remove()}>"Remove"</menus.MenuItem>
        }
      </menus.Menu>
    } else if entry.tick is some(tick) and trip.now < entry.deadline {
      <UndoButton trip_id={trip.trip_id} entry={entry} tick={tick}/>
    }
  </div>
}

view UndoButton(trip_id: Text, entry: Entry, tick: check_ins.Tick) {
  live decision = calls.deciding_on(tick)

  <button
    class="ghost"
    aria-label="Undo {entry.plan.title}"
    on.click={await Server.check_ins.undo_tick(trip_id, entry.id, @decision.seen)}
  >
    "Undo"
  </button>
}

view FriendButtons(trip: Board, entry: Entry, on.open: BoardForm) {
  if entry.status is :upcoming and entry.gap != 0s {
    <button aria-label="Watch this: {entry.plan.title}" on.click={on.open(:offer(entry.deadline))}>
      <Icon name={icons.eye}/>
      "Watch this"
    </button>
  }
  if entry.was_missed and is_on_watch(trip) {
    <button
      class.primary={entry.status is :missed}
      aria-label="Follow up: {entry.plan.title}"
      on.click={on.open(:follow_up(entry.id))}
    >
      <Icon name={icons.phone}/>
      "Follow up"
    </button>
  } else if entry.status is :missed {
    <GoOnWatchButton trip_id={trip.trip_id}/>
  }
}
