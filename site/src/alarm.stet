// The check-ins that have been missed, which go above everything else on a board.
import icons { Icon }
import ../../src/board { Board, Entry, Response }
import ../../src/charge
import ./board_forms { BoardForm }
import ./check_in_card { CheckInList }
import ./clocks { Clocks, length_text }
import ./from_board { is_on_watch }

pub view Alarm(trip: Board, missed: List<Entry>, clocks: Clocks, on.open: BoardForm) {
  <div class="alarm stack">
    <div role="alert">
      <h2>
        <Icon name={icons.bell_ring}/>
        if trip.is_traveler {
          "You haven't checked in"
        } else {
          "{trip.traveler} hasn't checked in"
        }
      </h2>
    </div>
    if trip.response is some(response) {
      <WhoIsOnIt trip={trip} response={response} clocks={clocks}/>
    }
    if not trip.is_traveler and not trip.details.if_missed.is_blank() {
      <p class="typed"><b>"What to do: "</b> {trip.details.if_missed}</p>
    }
    <CheckInList trip={trip} entries={missed} clocks={clocks} on.open={on.open(value)}/>
  </div>
}

pub fn who_is_on_it(response: Response) -> Text {
  match response {
    :friend(it) => "{it.name} is on it"
    :nobody(_) => "Nobody is on it"
    :lapsed(_) => "Nobody is on it, as far as this page can tell"
  }
}

view WhoIsOnIt(trip: Board, response: Response, clocks: Clocks) {
  <div class="on-it row">
    <p>
      <b role="status">{who_is_on_it(response)}</b>
      <span>
        match response {
          :friend(
            it
          ) => "Since {clocks.time_near(it.since, trip.now)}, until {clocks.time_near(it.until, trip.now)}."
          :nobody(since) => "Unanswered for {length_text(max(trip.now - since, 1m))}."
          :lapsed(
            at
          ) => "It has lost the server, and only knows of a friend in charge until {clocks.time_near(at, trip.now)}."
        }
      </span>
    </p>
    if response is :friend(it) {
      if it.is_me {
        <button on.click={await Server.charge.take_on(trip.trip_id)}>"I'm still on it"</button>
        <button on.click={await Server.charge.hand_back(trip.trip_id)}>"Hand it back"</button>
      }
    } else if is_on_watch(trip) {
      <button class="primary" on.click={await Server.charge.take_on(trip.trip_id)}>
        "I'm on it"
      </button>
    }
  </div>
}
