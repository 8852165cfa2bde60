// The form that's open on a board. The screen keeps it, and not a check-in's card, since a card
// moves to another list when its deadline passes, and someone may be typing just then.
import ../../src/board { Board, Entry, Watch }
import ./check_in_forms { EditCheckInDialog, NewCheckInDialog, TickDialog }
import ./clocks { Clocks }
import ./delay_form { DelayDialog }
import ./follow_up_views { FollowUpDialog }
import ./offer_form { OfferDialog }
import ./watches_panel { TakeBackDialog }

pub type BoardForm =
  | add_check_in
  | change(id: Text)
  | delay(id: Text)
  | tick(id: Text)
  | follow_up(id: Text)
  | offer(around: Moment)
  | take_back(id: Text)

pub view OpenForm(trip: Board, wanted: BoardForm, clocks: Clocks, on.close) {
  match wanted {
    :add_check_in => <NewCheckInDialog trip={trip} on.close={on.close()}/>
    :offer(around) => <OfferDialog trip={trip} around={around} on.close={on.close()}/>
    :change(id) => if find_entry(trip, id) is some(entry) {
      <EditCheckInDialog trip={trip} entry={entry} on.close={on.close()}/>
    }

    // This outlasts its check-in, so that it can still say why it was refused.
    :delay(id) => <DelayDialog trip={trip} id={id} clocks={clocks} on.close={on.close()}/>
    :follow_up(id) => if find_entry(trip, id) is some(entry) {
      <FollowUpDialog key={id} trip={trip} entry={entry} clocks={clocks} on.close={on.close()}/>
    }
    :tick(id) => if find_entry(trip, id) is some(entry) {
      <TickDialog trip={trip} entry={entry} on.close={on.close()}/>
    }
    :take_back(id) => if find_open_watch(trip, id) is some(watch) {
      <TakeBackDialog trip={trip} watch={watch} clocks={clocks} on.close={on.close()}/>
    }
  }
}

fn find_entry(trip: Board, id: Str) -> Entry? { trip.entries.first_where(entry => entry.id == id) }

fn find_open_watch(trip: Board, id: Str) -> Watch? {
  trip.watches.first_where(watch => watch.id == id and watch.phase is not :over)
}
