// Who can see a trip. Its traveler invites and removes them here.
import avatar { Avatar }
import icons { Icon }
import widgets/dialog
import ../../src/board { Board, Friend }
import ../../src/friends
import ./from_board { hue_of }
import ./layout { Field }

pub view FriendsPanel(trip: Board) {
  <section class="card stack friends">
    <h2>"Friends"</h2>
    if trip.friends.is_empty() and trip.invited.is_empty() {
      <p class="muted">"Nobody yet. Friends in other time zones are good for the small hours."</p>
    } else {
      <ul class="list">
        for friend in trip.friends { <FriendRow trip={trip} friend={friend}/> }
        for address in trip.invited { <InvitedRow trip_id={trip.trip_id} address={address}/> }
      </ul>
    }
    if trip.is_traveler { <InviteForm trip_id={trip.trip_id}/> }
  </section>
}

view FriendRow(trip: Board, friend: Friend) {
  action remove(address: Text) {
    skip if running

    detail = "They'll no longer see this trip, and their watches will stop counting."
    if await dialog.confirm(
      "Remove {friend.name}?",
      detail,
      accept: "Remove",
      is_destructive: true,
    ) {
      await Server.friends.remove(trip.trip_id, address)
    }
  }

  <li>
    <Avatar name={friend.name} class="friend-{hue_of(trip, friend)}"/>
    <div>
      <b>
        {friend.name}
        if friend.is_me { " (you)" }
      </b>
      if friend.email is some(address) { <small>{address}</small> }
    </div>
    if friend.email is some(address) {
      <button class="ghost icon" aria-label="Remove {friend.name}" on.click={remove(address)}>
        <Icon name={icons.x}/>
      </button>
    }
  </li>
}

view InvitedRow(trip_id: Text, address: Text) {
  <li>
    <span class="avatar invited"><Icon name={icons.mail}/></span>
    <div><b>{address}</b><small>"Hasn't answered yet"</small></div>
    <button
      class="ghost icon"
      aria-label="Uninvite {address}"
      on.click={await Server.friends.remove(trip_id, address)}
    >
      <Icon name={icons.x}/>
    </button>
  </li>
}

view InviteForm(trip_id: Text) {
  <form
    on.submit={
      await Server.friends.invite(trip_id, form)
      form.reset()
    }
  >
    <Field label="A friend's email" name="address" type="email" required autocomplete="off"/>
    <button><Icon name={icons.user_plus}/>"Invite"</button>
  </form>
}
