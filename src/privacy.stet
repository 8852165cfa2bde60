// Proves that someone who isn't on a trip learns nothing of it from a reply. Nothing calls this.
import calls { CallError, Edit, Seen }
import email { Email }
import server/backend { Now, Tx, User }
import ../share/delay { Minutes }
import ./access
import ./account
import ./board
import ./charge
import ./check_ins { Plan }
import ./delays { Listed }
import ./facts
import ./follow_ups { Report }
import ./friends
import ./home
import ./rows { Note, Tick }
import ./state { State }
import ./trips { TripDetails }
import ./watches { Offer }

// ## Calls on a trip that isn't theirs

// Every export that's given a trip's id, with its other arguments. Add a case for each new one.
pub type TripCall =
  | show(Now)
  | update_trip(Edit<TripDetails>)
  | delete_trip
  | invite(Email)
  | remove_friend(Text)
  | accept
  | decline
  | leave
  | add_check_in(Plan)
  | update_check_in(Text, Edit<Plan>)
  | remove_check_in(Text, Seen<Plan>)
  | push_back(Text, Seen<List<Listed>>, Minutes)
  | tick(Text, Note)
  | undo_tick(Text, Seen<Tick>)
  | offer(Offer)
  | start_now
  | take_back(Text, Set<Text>)
  | follow_up(Text, Size, Report)
  | take_charge
  | hand_back

fn make(call: TripCall, user: User, edit db: State, edit tx: Tx, trip_id: Text) {
  match call {
    :show(now) => _ = board.show(user, db, now, trip_id)
    :update_trip(change) => _ = trips.update(user, edit db, trip_id, change)
    :delete_trip => trips.delete(user, edit db, edit tx, trip_id)
    :invite(address) => friends.invite(user, edit db, edit tx, trip_id, address)
    :remove_friend(address) => friends.remove(user, edit db, edit tx, trip_id, address)
    :accept => friends.accept(user, edit db, edit tx, trip_id)
    :decline => friends.decline(user, edit db, trip_id)
    :leave => friends.leave(user, edit db, edit tx, trip_id)
    :add_check_in(plan) => _ = check_ins.add(user, edit db, edit tx, trip_id, plan)
    :update_check_in(id, change) =>
      _ = check_ins.update(user, edit db, edit tx, trip_id, id, change)
    :remove_check_in(id, seen) => check_ins.remove(user, edit db, edit tx, trip_id, id, seen)
    :push_back(id, seen, minutes) =>
      delays.push_back(user, edit db, edit tx, trip_id, id, seen, minutes)
    :tick(id, message) => check_ins.tick(user, edit db, edit tx, trip_id, id, message)
    :undo_tick(id, seen) => check_ins.undo_tick(user, edit db, edit tx, trip_id, id, seen)
    :offer(spans) => watches.offer(user, edit db, edit tx, trip_id, spans)
    :start_now => watches.start_now(user, edit db, edit tx, trip_id)
    :take_back(id, named) => watches.take_back(user, edit db, edit tx, trip_id, id, named)
    :follow_up(id, shown, report) =>
      follow_ups.record(user, edit db, edit tx, trip_id, id, shown, report)
    :take_charge => charge.take_on(user, edit db, edit tx, trip_id)
    :hand_back => charge.hand_back(user, edit db, edit tx, trip_id)
  }
}

// Whatever is saved, and whether or not the trip exists, they get the same fixed words.
pub fn outsider_is_refused(
  call: TripCall,
  user: User,
  edit db: State,
  edit tx: Tx,
  trip_id: Text,
) -> ProofOnly<Bool> fails nothing {
  proved require not facts.may_see(db, trip_id, user.id)
  proved require if call is :accept | :decline { not facts.is_invited(db, trip_id, user.id) }
  claim result

  make(call, user, edit db, edit tx, trip_id) catch refusal {
    words = if call is :accept | :decline {
      "That invitation has been withdrawn, or you've already answered it."
    } else {
      "That trip has been deleted, or it isn't shared with you."
    }

    return proof_only(refusal is CallError(sent) and identical(sent, calls.not_found(words)))
  }

  proof_only(false)
}

// ## Queries
// These are all the queries that read the saved data. Add a lemma for each new one.

pub proof fn board_tells_nothing(a: State, b: State, user: User, now: Now, trip_id: Text) {
  require facts.look_alike(a, b, user.id)
  claim if board.show(user, a, now, trip_id) returns first
      and board.show(user, b, now, trip_id) returns second {
    identical(first, second)
  }

  claim if board.show(user, a, now, trip_id) fails first {
    board.show(user, b, now, trip_id) fails second and identical(first, second)
  }

  if access.viewer(a, user, trip_id) returns viewer { board.same_board(a, b, viewer, now) }
}

pub proof fn trip_list_tells_nothing(a: State, b: State, user: User, now: Now) {
  require facts.look_alike(a, b, user.id)
  claim if home.list(user, a, now) returns first and home.list(user, b, now) returns second {
    identical(first, second)
  }

  home.same_summaries(a, b, user, now)
}

pub proof fn invitations_tell_nothing(a: State, b: State, user: User) {
  require facts.look_alike(a, b, user.id)
  claim if friends.invitations(user, a) returns first
      and friends.invitations(user, b) returns second {
    identical(first, second)
  }

  access.same_inviters(a, b, user)
}

pub proof fn own_name_tells_nothing(a: State, b: State, user: User) {
  require facts.look_alike(a, b, user.id)
  claim if account.my_name(user, a) returns first and account.my_name(user, b) returns second {
    first == second
  }
}

// ## Between friends

pub proof fn friend_gets_no_addresses(db: State, user: User, now: Now, trip_id: Text) {
  require facts.is_friend(db, trip_id, user.id)
  claim if board.show(user, db, now, trip_id) returns shown {
    shown.invited.is_empty()
      and (every friend in shown.friends { friend.email is none })
      and every watch in shown.watches { watch.friend.email is none }
  }
}
