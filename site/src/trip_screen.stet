// A trip's board, which its traveler and her friends share.
import icons { Icon }
import router
import widgets/dialog
import widgets/menus
import ../../src/board { Board }
import ../../src/friends
import ../../src/trips
import ./alarm { Alarm }
import ./board_forms { BoardForm, OpenForm }
import ./clocks { Clocks, city_of, own_zone }
import ./friends_panel { FriendsPanel }
import ./itinerary { Itinerary }
import ./layout { Shell }
import ./overview { Overview }
import ./server_clock { server_clock }
import ./timeline { Timeline }
import ./trip_forms { EditTripDialog }
import ./unconfirmed { Unconfirmed, as_of, tab_title }
import ./watches_panel { WatchesPanel }

// `zone` is the time zone that the reader has chosen to see times in.
view TripScreen(id: Text, edit zone: Text = "") at "/trips/{id}" in Shell {
  live heard = await Server.board.show(id)
  live server_time = server_clock(@heard.now)
  live trip = as_of(@heard, @server_time.now)
  live clocks = Clocks {
    zone: if other_zones(@trip).has(@zone) { @zone } else { "" },
    now: @trip.now,
  }

  live missed = @trip.entries.filter(entry => entry.status is :missed)
  live due = @trip.entries.filter(entry => entry.status is :unconfirmed)
  var open_form: BoardForm? = none

  <title>{tab_title(@trip.details.title, not @missed.is_empty(), not @due.is_empty())}</title>
  <main class="flow">
    <TripHeader trip={@trip}>
      <ZoneChoice trip={@trip} clocks={@clocks} on.choose={@zone = value}/>
    </TripHeader>
    if not @missed.is_empty() {
      <Alarm trip={@trip} missed={@missed} clocks={@clocks} on.open={@open_form = value}/>
    }
    if not @due.is_empty() {
      <Unconfirmed trip={@trip} entries={@due} clocks={@clocks} on.open={@open_form = value}/>
    }
    <Overview trip={@trip} clocks={@clocks} on.open={@open_form = value}/>
    <div class="board">
      <div>
        <Timeline trip={@trip} clocks={@clocks}/>
        <Itinerary trip={@trip} clocks={@clocks} on.open={@open_form = value}/>
      </div>
      <aside>
        <Instructions trip={@trip}/>
        if not @trip.is_traveler {
          <WatchesPanel trip={@trip} clocks={@clocks} on.open={@open_form = value}/>
        }
        <FriendsPanel trip={@trip}/>
      </aside>
    </div>
  </main>
  if @open_form is some(wanted) {
    <OpenForm trip={@trip} wanted={wanted} clocks={@clocks} on.close={@open_form = none}/>
  }
}

fn other_zones(trip: Board) -> List<Text> {
  Set.of(trip.entries.filter_map(entry => entry.plan.zone))
    .keys()
    .filter(zone => zone != own_zone())
}

view ZoneChoice(trip: Board, clocks: Clocks, on.choose: Text) {
  <select aria-label="Show times in" value={clocks.zone} on.change={on.choose(value)}>
    <option value="">"Your time ({city_of(own_zone())})"</option>
    for zone in other_zones(trip) { <option value={zone}>"{city_of(zone)} time"</option> }
  </select>
}

view TripHeader(trip: Board, children: view()) {
  var is_editing = false

  <header class="trip-header">
    <hgroup>
      <h1>{trip.details.title}</h1>
      <p>
        if trip.is_traveler {
          "Only you and the friends you've chosen can see this."
        } else {
          "{trip.traveler} has shared this trip with you."
        }
      </p>
    </hgroup>
    children()
    <menus.Menu aria-label="Trip options" class="ghost icon">
      view label() { <Icon name={icons.ellipsis}/> }
      if trip.is_traveler {
        <menus.MenuItem on.click={@is_editing = true}>"Edit trip"</menus.MenuItem>
        <menus.MenuItem on.click={delete_trip(trip.trip_id)}>"Delete trip"</menus.MenuItem>
      } else {
        <menus.MenuItem on.click={leave_trip(trip.trip_id)}>"Leave trip"</menus.MenuItem>
      }
    </menus.Menu>
  </header>
  if @is_editing {
    <EditTripDialog trip={trip} on.close={@is_editing = false}/>
  }
}

action delete_trip(id: Text) {
  skip if running

  detail = "Its check-ins, watches and follow-ups will be gone for everyone."
  if await dialog.confirm("Delete this trip?", detail, accept: "Delete", is_destructive: true) {
    await Server.trips.delete(id)
    router.replace("/")
  }
}

action leave_trip(id: Text) {
  skip if running

  detail = "You'll no longer see it, and your watches will be taken back."
  if await dialog.confirm("Leave this trip?", detail, accept: "Leave", is_destructive: true) {
    await Server.friends.leave(id)
    router.replace("/")
  }
}

view Instructions(trip: Board) {
  <section class="card stack instructions">
    <h2>"If a check-in is missed"</h2>
    if not trip.details.if_missed.is_blank() {
      <p class="typed">{trip.details.if_missed}</p>
    } else if trip.is_traveler {
      <p class="muted">"Edit the trip to tell your friends whom to call, and how soon."</p>
    } else {
      <p class="muted">"{trip.traveler} hasn't left any instructions."</p>
    }
  </section>
}
