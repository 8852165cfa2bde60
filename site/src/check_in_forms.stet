// The traveler's forms, which add a check-in, change one and tick one off.
import editing { Draft }
import locale
import time
import widgets/combobox { Option, SelectField }
import ../../share/coverage
import ../../src/board { Board, Entry }
import ../../src/check_ins { Plan }
import ../../src/zones
import ./clocks { Clocks, city_of, length_text, own_zone }
import ./cover_note { CoverNote }
import ./layout { Field, FormButtons, FormDialog, LongField, drop_refusal }

// A new check-in is probably in the same time zone as the last one.
pub view NewCheckInDialog(trip: Board, on.close) {
  var draft = Draft<Plan>.blank()
    .preset((edit new) => new.zone.set(trip.entries.last()?.plan.zone else own_zone()))

  <FormDialog title="A new check-in" on.close={on.close()}>
    <form
      edits={edit @draft}
      key={trip.trip_id}
      on.input={drop_refusal()}
      on.submit={
        _ = await Server.check_ins.add(trip.trip_id, form)
        on.close()
      }
    >
      <PlanFields plan={edit @draft} trip={trip}/>
      <FormButtons submit="Add" on.cancel={on.close()}/>
    </form>
  </FormDialog>
}

pub view EditCheckInDialog(trip: Board, entry: Entry, on.close) {
  var draft = Draft.of(entry.plan)

  <FormDialog title="Change this check-in" on.close={on.close()}>
    <p class="muted">"If you move the deadline, your friends' hours stay as they are."</p>
    <form
      edits={edit @draft}
      key={entry.id}
      on.input={drop_refusal()}
      on.submit={
        await Server.check_ins.update(trip.trip_id, entry.id, form)
        on.close()
      }
    >
      <PlanFields plan={edit @draft} trip={trip} saved={copy entry}/>
      <FormButtons submit="Save" on.cancel={on.close()}/>
    </form>
  </FormDialog>
}

view PlanFields(edit plan: Draft<Plan>, trip: Board, saved: Entry? = none) {
  <Field
    label="After what?"
    value={edit @plan.title}
    placeholder="Night bus to Cusco"
    required
    autofocus
  />
  <div class="field-row">
    <Field label="Day" type="date" value={edit @plan.date} required/>
    <Field label="Deadline" type="time" value={edit @plan.time} required/>
  </div>
  <ZoneField zone={edit @plan.zone}/>
  <LongField
    label="Details for your friends"
    value={edit @plan.note}
    placeholder="The bus company, the trail, where you're staying"
  />
  if @plan.date.value() is some(date)
      and @plan.time.value() is some(of_day)
      and @plan.zone.value() is some(zone) {
    <DeadlinePreview
      key="{date} {of_day} {zone}"
      trip={trip}
      date={date}
      of_day={of_day}
      zone={zone}
      saved={saved}
    />
  }
}

// This is empty until the server has said what moment that is.
view DeadlinePreview(
  trip: Board,
  date: time.Date,
  of_day: time.TimeOfDay,
  zone: Text,
  saved: Entry?,
) {
  var found: Moment? = none

  // A live query would hold the form back while it loaded, and show its own refusal.
  task ask_server {
    while @found is none {
      @found = await Server.zones.find_moment(date, of_day, zone) catch refusal {
        if refusal.kind is :invalid { return }
        await sleep(2s)
        continue
      }
    }
  }

  deadline = kept_deadline(date, of_day, zone, saved) else @found else return
  clocks = Clocks { zone, now: trip.now }

  <CoverNote
    deadline={deadline}
    gap={coverage.unnoticed_gap(deadline, trip.watches.map(watch => watch.span))}
    watches={trip.watches}
    clocks={clocks}
  />
  if clocks.as_if_utc(deadline) != date.at(of_day) {
    shown = if clocks.date_of(deadline) == date {
      clocks.time(deadline)
    } else {
      clocks.day_and_time(deadline)
    }
    <p class="alert warning" role="status">
      "Your browser shows this {locale.time(of_day)} as {shown}. It disagrees with the server about the clocks in {city_of(zone)}, and the server decides."
    </p>
  }
}

// A saved deadline may be the later of two that the clocks show alike. It stays so until it's
// retyped.
fn kept_deadline(date: time.Date, of_day: time.TimeOfDay, zone: Str, saved: Entry?) -> Moment? {
  entry = try saved
  if entry.plan == Plan { ..entry.plan, date, time: of_day, zone } { entry.deadline } else { none }
}

view ZoneField(edit zone: Draft<Text?>) {
  var typed = ""
  live found = Server.zones.search(@typed)

  <div class="zone-field">
    <label>
      "Time zone"
      <SelectField
        value={edit @zone}
        options={@found?.map(name => zone_option(name))}
        saved={@zone.value().map(name => zone_option(name))}
        mode={:auto_highlight}
        no_options="Try the nearest capital or large city."
        on.search={@typed = value}
        required
      />
    </label>
  </div>
}

fn zone_option(name: Str) -> Option { Option { value: name, label: name.replace("_", " ") } }

pub view TickDialog(trip: Board, entry: Entry, on.close) {
  live left = entry.deadline - trip.now

  <FormDialog title="Check in: {entry.plan.title}" on.close={on.close()}>
    // A tick this early may be a slip.
    if @left > 12h {
      <p class="alert warning">
        "This deadline is {length_text(@left)} away. If you check in now, nobody will be alarmed then."
      </p>
    }
    <form
      key={entry.id}
      on.submit={
        await Server.check_ins.tick(trip.trip_id, entry.id, form)
        on.close()
      }
    >
      <Field label="A word for your friends, if you like" name="message" autocomplete="off"/>
      <FormButtons submit="I'm safe" on.cancel={on.close()}/>
    </form>
  </FormDialog>
}
