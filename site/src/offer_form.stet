// The form in which a friend offers hours. They're always typed by the friend's own clocks.
import icons { Icon }
import locale
import time
import widgets/toasts
import ../../share/coverage { Span }
import ../../src/board { Board }
import ../../src/watches
import ./clocks { Clocks, city_of, own_zone, zone_as_if_utc }
import ./layout { Field, FormButtons, FormDialog, drop_refusal }

type DayCount = Int where 1 <= it <= 31, "Choose from 1 to 31 days."

// Suggests some time beforehand, and an hour afterward in which to follow up.
// It's counted on the friend's clocks, as if those were UTC, since they may change in between.
fn hours_around(deadline: Moment) -> Span {
  shown = zone_as_if_utc(deadline)
  Span { start: shown.round_down(30m) - 30m, end: shown.round_up(30m) + 1h }
}

// The first moment at which the clocks show this time or a later one. `locale.moment_at` moves a
// skipped 02:30 on to 03:30, and this gives 03:00.
fn when_clocks_reach(day: time.Date, of_day: time.TimeOfDay) -> Moment? {
  var moment = try locale.moment_at(day, of_day)
  while zone_as_if_utc(moment - 1m) >= day.at(of_day) { moment -= 1m }
  moment
}

// Each day is worked out from the clocks, so the hours stay the same when those change.
fn daily_spans(
  first: time.Date,
  from: time.TimeOfDay,
  until: time.TimeOfDay,
  days: DayCount,
) -> watches.Offer? {
  if from == until { return none }
  nights = if until < from { 1 } else { 0 }
  var spans = List<Span>()
  for day in 0..days {
    start = try when_clocks_reach(try first.plus_days(day), from)
    end = try when_clocks_reach(try first.plus_days(day + nights), until)
    if start < end { spans.push(Span { start, end }) }
  }

  watches.Offer.of(spans)
}

pub view OfferDialog(trip: Board, around: Moment, on.close) {
  var day = time.date(hours_around(around).start)
  var from = time.time_of_day(hours_around(around).start)
  var until = time.time_of_day(hours_around(around).end)
  var days: DayCount = 1
  live spans = daily_spans(@day, @from, @until, @days)

  <FormDialog title="Offer to watch" on.close={on.close()}>
    <p class="muted">
      "When will you be awake, and willing to look at this page? These are {city_of(own_zone())} times."
    </p>
    <form
      on.input={drop_refusal()}
      on.submit={
        await Server.watches.offer(trip.trip_id, @spans else return)
        toasts.show("Thank you. {trip.traveler} can see your hours.", kind: :success)
        on.close()
      }
    >
      <div class="field-row">
        <Field label="From" type="time" value={edit @from} required/>
        <Field label="Until" type="time" value={edit @until} required/>
      </div>
      <div class="field-row">
        <Field label="Day" type="date" value={edit @day} required/>
        <Field label="Days in a row" type="number" min="1" max="31" value={edit @days} required/>
      </div>
      match @spans {
        some(offered) => <OfferPreview trip={trip} spans={offered}/>
        none if @from != @until => <p class="danger">"Your clocks skip those hours that day."</p>
        none => <p class="danger">"A watch has to end at a different time than it starts."</p>
      }
      <FormButtons submit="Offer" on.cancel={on.close()}/>
    </form>
  </FormDialog>
}

view OfferPreview(trip: Board, spans: List<Span>) {
  first = spans.first() else return
  covered =
    trip.entries.filter(it => it.status is :upcoming and coverage.is_watched(it.deadline, spans))

  <p class="cover" class.success={not covered.is_empty()}>
    <Icon name={icons.eye}/>
    <span>
      <b>
        {Clocks { now: trip.now }.hours(first)}
        if spans.size > 1 { ", for {spans.size} days" }
        ". "
      </b>
      if covered.is_empty() {
        "No check-in is due then."
      } else {
        "That covers {locale.list(covered.map(it => "“{it.plan.title}”"))}."
      }
    </span>
  </p>
}
