// The first screen lists someone's trips.
import icons { Icon }
import ../../src/trips
import ./layout { Shell }
import ./trip_forms { NewTripDialog }

view HomeScreen() at "/" in Shell {
  live all_trips = await Server.trips.list()
  var is_planning = false

  <main class="flow">
    <header>
      <h1>"Trips"</h1>
      <button class="primary" on.click={@is_planning = true}>
        <Icon name={icons.plus}/>"Plan a trip"
      </button>
    </header>
    for trip in @all_trips { <h3>{trip.title}</h3> }
  </main>
  if @is_planning { <NewTripDialog on.close={@is_planning = false}/> }
}
