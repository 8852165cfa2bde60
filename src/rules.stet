// What every change to the saved data has to obey. `State.rules` asks each of these questions.
import ./state { State }

pub data Change { before: read State, after: read State, user_id: Text, now: Moment }

fn Change.is_by_traveler(self, trip_id: Str) -> Bool { @before.is_traveler(trip_id, @user_id) }

// ## People and trips

// Invitations go by address, so someone who could change theirs could take another person's.
pub fn Change.only_adds_own_account(self) -> Bool {
  @after.people.all_changes(@before.people, (id, was, _) => id == @user_id and was is none)
}

pub fn Change.only_edits_own_trips(self) -> Bool {
  @after.trips.all_old_rows(@before.trips, trip => trip.owner == @user_id)
    and @after.trips.all_new_values(@before.trips, trip => trip.owner, id => id == @user_id)
}

pub fn Change.deletes_whole_trips(self) -> Bool {
  @after.trips.all_changes(@before.trips, (trip_id, _, trip) => {
    trip is not none
      or (@after.invitations.count_under(trip_id) == 0 and @after.friends.count_under(trip_id) == 0)
  })
}

// ## Friends

// All that an invitation's addressee can do to it is answer it, which removes it.
pub fn Change.only_invites_to_own_trips(self) -> Bool {
  @after.invitations.all_changes(@before.invitations, ((trip_id, email), _, invitation) => {
    @is_by_traveler(trip_id)
      or (invitation is none and @before.people.get(@user_id)?.email == email)
  })
}

pub fn Change.only_adds_chosen_friends(self) -> Bool {
  @after.friends.all_changes(@before.friends, ((trip_id, friend_id), _, friend) => {
    if friend is none { return friend_id == @user_id or @is_by_traveler(trip_id) }
    friend_id == @user_id and @uses_up_invitation(trip_id) and not @is_by_traveler(trip_id)
  })
}

// An invitation that was left over would let a friend come back after being removed.
fn Change.uses_up_invitation(self, trip_id: Str) -> Bool {
  person = @before.people.get(@user_id) else return false
  @before.invitations.has((trip_id, person.email))
    and not @after.invitations.has((trip_id, person.email))
}
