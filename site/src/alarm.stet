// The check-ins that have been missed, which go above everything else on a board.
import icons { Icon }
import ../../src/board { Board, Entry }
import ./board_forms { BoardForm }
import ./check_in_card { CheckInList }
import ./clocks { Clocks }

pub view Alarm(trip: Board, missed: List<Entry>, clocks: Clocks, on.open: BoardForm) {
  <div class="alarm stack">
    <div role="alert">
      <h2>
        <Icon name={icons.bell_ring}/>
        if trip.is_traveler {
          "You haven't checked in"
        } else {
          "{trip.traveler} hasn't checked in"
        }
      </h2>
    </div>
    if not trip.is_traveler and not trip.details.if_missed.is_blank() {
      <p class="typed"><b>"What to do: "</b> {trip.details.if_missed}</p>
    }
    <CheckInList trip={trip} entries={missed} clocks={clocks} on.open={on.open(value)}/>
  </div>
}
