// The first screen lists someone's invitations and trips.
import avatar { Avatar }
import icons { Icon }
import router
import ../../src/friends { Invitation }
import ../../src/home { TripSummary }
import ./alarm { who_is_on_it }
import ./clocks { Clocks }
import ./layout { Shell }
import ./overview { worst_gap_text }
import ./server_clock { server_clock }
import ./trip_forms { NewTripDialog }
import ./unconfirmed { cannot_tell, response_as_of, tab_title, unconfirmed_headline }

view HomeScreen() at "/" in Shell {
  live all_trips = await Server.home.list()
  live invitations = await Server.friends.invitations()
  var is_planning = false

  <main class="flow">
    <header>
      <h1>"Trips"</h1>
      <button class="primary" on.click={@is_planning = true}>
        <Icon name={icons.plus}/>"Plan a trip"
      </button>
    </header>
    for invitation in @invitations { <InvitationCard invitation={invitation}/> }
    if @all_trips.first() is some(first) {
      <TripList trips={@all_trips} heard={first.now}/>
    } else {
      <NoTrips/>
    }
  </main>
  if @is_planning { <NewTripDialog on.close={@is_planning = false}/> }
}

view NoTrips() {
  <div class="empty">
    <Icon name={icons.tent_tree}/>
    <h2>"No trips yet"</h2>
    <p>
      "Plan one of your own, or ask a friend who's traveling to invite you by your email address."
    </p>
  </div>
}

fn is_unconfirmed(trip: TripSummary, now: Moment) -> Bool {
  trip.next_deadline is some(deadline) and deadline <= now
}

view TripList(trips: List<TripSummary>, heard: Moment) {
  live server_time = server_clock(heard)
  live has_missed = trips.any(trip => trip.missed > 0)
  live has_unconfirmed = trips.any(trip => is_unconfirmed(trip, @server_time.now))

  <title>{tab_title("Someone Awake", @has_missed, @has_unconfirmed)}</title>
  <ul class="trips">
    for trip in trips { <TripCard trip={trip} now={@server_time.now}/> }
  </ul>
}

view TripCard(trip: TripSummary, now: Moment) {
  live outlook = trip.outlook

  <li>
    <a class="card" class.missed={trip.missed > 0} href="/trips/{trip.id}">
      <h2>{trip.title}</h2>
      <p class="muted">
        {if trip.is_traveler { "Your trip" } else { "{trip.traveler}'s trip" }}
      </p>
      if is_unconfirmed(trip, now) {
        <p class="warning">
          <b>"{unconfirmed_headline}."</b> " {cannot_tell(trip.traveler, trip.is_traveler)}"
        </p>
      } else if trip.next_deadline is some(deadline) {
        <p>"Next check-in: {Clocks { now }.day_and_time(deadline)}"</p>
        <p class={if @outlook.watched == @outlook.upcoming { "success" } else { "warning" }}>
          "{@outlook.watched} of {@outlook.upcoming} watched. {worst_gap_text(@outlook)}"
        </p>
      } else {
        <p>"No check-ins coming up"</p>
      }
      if trip.missed > 0 {
        <p class="badge danger">{trip.missed.with_noun("missed check-in", "missed check-ins")}</p>
      }
      if response_as_of(trip.response, now) is some(response) {
        <p><b>{who_is_on_it(response)}</b></p>
      }
    </a>
  </li>
}

view InvitationCard(invitation: Invitation) {
  <div class="card row invitation">
    <Avatar name={invitation.traveler}/>
    <p>
      <b>"{invitation.traveler} would like you to watch over a trip."</b>
      <small class="muted">"From {invitation.traveler_email}. You choose your own hours."</small>
    </p>
    <div class="row end">
      <button on.click={await Server.friends.decline(invitation.trip_id)}>"Decline"</button>
      <button class="primary" on.click={accept(invitation.trip_id)}>"Accept"</button>
    </div>
  </div>
}

action accept(trip_id: Text) {
  skip if running

  await Server.friends.accept(trip_id)
  router.push("/trips/{trip_id}")
}
