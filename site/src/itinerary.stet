// The check-ins that are still to come, and those that are settled.
import icons { Icon }
import ../../src/board { Board }
import ./board_forms { BoardForm }
import ./check_in_card { CheckInList }
import ./clocks { Clocks }

pub view Itinerary(trip: Board, clocks: Clocks, on.open: BoardForm) {
  live upcoming = trip.entries.filter(entry => entry.status is :upcoming)
  live earlier = trip.entries.filter(entry => entry.status is :ticked | :found_safe).reversed()

  <section class="stack" id="upcoming">
    <header class="row">
      <h2>"Coming up"</h2>
      if trip.is_traveler {
        <button
          class="end"
          class.primary={trip.entries.is_empty()}
          on.click={on.open(:add_check_in)}
        >
          <Icon name={icons.plus}/>"Add a check-in"
        </button>
      }
    </header>
    if not @upcoming.is_empty() {
      <CheckInList trip={trip} entries={@upcoming} clocks={clocks} on.open={on.open(value)}/>
    } else if trip.is_traveler {
      <p class="empty">
        "When should friends expect to hear from you? Think of night buses and long hikes."
      </p>
    } else {
      <p class="empty">"{trip.traveler} has no check-ins coming up."</p>
    }
  </section>
  if not @earlier.is_empty() {
    <section class="stack" id="earlier">
      <h2>"So far"</h2>
      <CheckInList trip={trip} entries={@earlier} clocks={clocks} on.open={on.open(value)}/>
    </section>
  }
}
