// A trip's alarm as a whole, from the first miss until no check-in is raising it.
import server/saved_state { Tx }
import ./access { Viewer }
import ./state { State }
import ./status { status_of }
import ./trip_mail

// A check-in that's raising the alarm.
data Miss { id: Text, deadline: Moment }

fn list_misses(db: State, viewer: Viewer, now: Moment) -> List<Miss> {
  var misses = List<Miss>()
  for (id, check_in) in viewer.check_ins(db) {
    if status_of(check_in, viewer.latest_follow_up(db, id), now) is :missed {
      misses.push(Miss { id, deadline: check_in.deadline })
    }
  }

  misses
}

// For a check-in that has just stopped raising the alarm without a tick. `news` says why.
pub fn stand_down(db: State, edit tx: Tx, viewer: Viewer, news: trip_mail.News) {
  if list_misses(db, viewer, tx.now).is_empty() {
    trip_mail.tell_friends(db, edit tx, news, viewer.trip_id)
  }
}
