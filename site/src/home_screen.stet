// The first screen lists someone's invitations and trips.
import avatar { Avatar }
import icons { Icon }
import router
import ../../src/friends { Invitation }
import ../../src/trips
import ./layout { Shell }
import ./trip_forms { NewTripDialog }

view HomeScreen() at "/" in Shell {
  live all_trips = await Server.trips.list()
  live invitations = await Server.friends.invitations()
  var is_planning = false

  <main class="flow">
    <header>
      <h1>"Trips"</h1>
      <button class="primary" on.click={@is_planning = true}>
        <Icon name={icons.plus}/>"Plan a trip"
      </button>
    </header>
    for invitation in @invitations { <InvitationCard invitation={invitation}/> }
    for trip in @all_trips { <h3><a href="/trips/{trip.id}">{trip.title}</a></h3> }
  </main>
  if @is_planning { <NewTripDialog on.close={@is_planning = false}/> }
}

view InvitationCard(invitation: Invitation) {
  <div class="card row invitation">
    <Avatar name={invitation.traveler}/>
    <p>
      <b>"{invitation.traveler} would like you to watch over a trip."</b>
      <small class="muted">"From {invitation.traveler_email}. You choose your own hours."</small>
    </p>
    <div class="row end">
      <button on.click={await Server.friends.decline(invitation.trip_id)}>"Decline"</button>
      <button class="primary" on.click={accept(invitation.trip_id)}>"Accept"</button>
    </div>
  </div>
}

action accept(trip_id: Text) {
  skip if running

  await Server.friends.accept(trip_id)
  router.push("/trips/{trip_id}")
}
