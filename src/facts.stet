// The words in which claims describe the saved rows. They're written from NOTES.md, and share no
// helper or limit with the code, so that one slip can't change both.
import server/private_rows { Private }
import ../share/coverage { Span }
import ./rows { CheckIn, FollowUp }
import ./state { State }

pub spec fn inside<T: Copy + Owned>(stored: Private<T>?) -> T? {
  row = try stored
  row.read(private_rows.read_as(row.owner))
}

pub spec fn is_traveler(db: State, trip_id: Str, user_id: Str) -> Bool {
  db.trips.row(trip_id) is some(trip) and trip.owner == user_id
}

pub spec fn is_friend(db: State, trip_id: Str, user_id: Str) -> Bool {
  db.trips.row(trip_id) is some(trip)
    and trip.owner != user_id
    and db.friend_rows().row((trip_id, user_id)) is not none
}

pub spec fn may_see(db: State, trip_id: Str, user_id: Str) -> Bool {
  is_traveler(db, trip_id, user_id) or is_friend(db, trip_id, user_id)
}

pub spec fn is_on_trip(db: State, trip_id: Str, user_id: Str) -> Bool {
  is_traveler(db, trip_id, user_id) or db.friend_rows().row((trip_id, user_id)) is not none
}

pub spec fn is_invited(db: State, trip_id: Str, user_id: Str) -> Bool {
  db.people.row(user_id) is some(person)
    and db.invitation_rows().row((trip_id, person.email)) is not none
}

pub spec fn alone_has_address(db: State, user_id: Str, address: Str) -> Bool {
  every id: Text {
    (db.people.row(id) is some(person) and person.email == address) == (id == user_id)
  }
}

pub spec fn check_in(db: State, trip_id: Str, id: Str) -> CheckIn? {
  inside(db.check_ins.row((trip_id, id)))
}

pub spec fn follow_up(db: State, trip_id: Str, check_in_id: Str, id: Str) -> FollowUp? {
  inside(db.follow_ups.row((trip_id, check_in_id, id)))
}

pub spec fn is_written_by(db: State, key: (Text, Text, Text), author_id: Str) -> Bool {
  inside(db.follow_ups.row(key))?.author_id == author_id
}

pub spec fn follow_up_count(db: State, trip_id: Str, author_id: Str) -> Int {
  db.follow_ups.keys_in(:under(trip_id)).count(key => is_written_by(db, key, author_id))
}

pub spec fn others_follow_up_count(db: State, trip_id: Str, check_in_id: Str, user_id: Str) -> Int {
  db.follow_ups.keys_in(:under((trip_id, check_in_id)))
    .count(key => not is_written_by(db, key, user_id))
}

// Ids sort in the order in which they were made.
pub spec fn is_latest_follow_up(db: State, trip_id: Str, check_in_id: Str, id: Str) -> Bool {
  follow_up(db, trip_id, check_in_id, id) is not none and every other: Text {
    if follow_up(db, trip_id, check_in_id, other) is not none { other <= id }
  }
}

pub spec fn is_heard_safe(db: State, trip_id: Str, check_in_id: Str, since: Moment) -> Bool {
  any id: Text {
    is_latest_follow_up(db, trip_id, check_in_id, id)
      and follow_up(db, trip_id, check_in_id, id) is some(news)
      and news.outcome is :heard_safe
      and news.at >= since
  }
}

pub spec fn is_reported_safe(db: State, trip_id: Str, id: Str, now: Moment) -> Bool {
  check_in(db, trip_id, id) is some(saved)
    and saved.tick is none
    and saved.deadline <= now
    and is_heard_safe(db, trip_id, id, saved.deadline)
}

pub spec fn is_within_two_years(moment: Moment, now: Moment) -> Bool { moment <= now + 24h * 731 }

pub spec fn watch(db: State, trip_id: Str, friend_id: Str, id: Str) -> Span? {
  inside(db.watch_rows().row((trip_id, friend_id, id)))?.span
}

pub spec fn is_on_watch(db: State, trip_id: Str, friend_id: Str, moment: Moment) -> Bool {
  any id: Text {
    watch(db, trip_id, friend_id, id) is some(span) and span.start <= moment < span.end
  }
}

pub spec fn is_watched(db: State, trip_id: Str, moment: Moment) -> Bool {
  any friend_id: Text {
    db.friend_rows().row((trip_id, friend_id)) is not none
      and is_on_watch(db, trip_id, friend_id, moment)
  }
}

// The gap runs from the deadline to the first moment that anyone is on watch, if there is one.
pub spec fn is_gap(db: State, trip_id: Str, deadline: Moment, gap: Duration?) -> Bool {
  ends_on_a_watch = if gap is some(length) {
    length >= 0s and is_watched(db, trip_id, deadline + length)
  }

  ends_on_a_watch and every moment: Moment {
    if moment >= deadline and is_watched(db, trip_id, moment) {
      gap is some(length) and length <= moment - deadline
    }
  }
}

pub spec fn is_raising(db: State, trip_id: Str, id: Str, now: Moment) -> Bool {
  check_in(db, trip_id, id) is some(saved)
    and saved.tick is none
    and saved.deadline <= now
    and not is_heard_safe(db, trip_id, id, saved.deadline)
}

pub spec fn is_in_alarm(db: State, trip_id: Str, now: Moment) -> Bool {
  any id: Text { is_raising(db, trip_id, id, now) }
}

// They took it or renewed it within the hour, and have been on watch since that was last saved.
pub spec fn holds_charge(db: State, trip_id: Str, friend_id: Str, now: Moment) -> Bool {
  db.escalation_rows().row(trip_id) is some(row)
    and row.answer is :friend(charge)
    and charge.friend_id == friend_id
    and now < charge.renewed_at + 1h
    and every moment: Moment {
      if min(row.as_of, now) <= moment <= now { is_on_watch(db, trip_id, friend_id, moment) }
    }
}

// The trip is in alarm, and the change has left nobody on watch.
// It's opaque because the proofs that only pass it on get lost inside it.
pub spec fn is_deserted(before: State, after: State, trip_id: Str, now: Moment) -> Bool {
  opaque

  is_in_alarm(after, trip_id, now)
    and is_watched(before, trip_id, now)
    and not is_watched(after, trip_id, now)
}

// The check-in is missed or upcoming, and would go unnoticed for longer: someone would have been on
// watch for it by some moment, and now nobody is. If it's missed, its wait counts from now.
spec fn waits_longer(
  db: State,
  trip_id: Str,
  id: Str,
  now: Moment,
  was_covered: fn(Moment) -> Bool,
  is_covered: fn(Moment) -> Bool,
) -> Bool {
  check_in(db, trip_id, id) is some(saved)
    and saved.tick is none
    and not is_reported_safe(db, trip_id, id, now)
    and any moment: Moment {
      moment >= max(saved.deadline, now) and was_covered(moment) and every sooner: Moment {
        if max(saved.deadline, now) <= sooner <= moment { not is_covered(sooner) }
      }
    }
}

// A change has had that effect on this check-in.
pub spec fn is_left_longer(
  before: State,
  after: State,
  trip_id: Str,
  id: Str,
  now: Moment,
) -> Bool {
  waits_longer(
    after,
    trip_id,
    id,
    now,
    moment => is_watched(before, trip_id, moment),
    moment => is_watched(after, trip_id, moment),
  )
}

// It has had that effect on one that's upcoming.
pub spec fn is_noticed_later(before: State, after: State, trip_id: Str, now: Moment) -> Bool {
  any id: Text {
    check_in(after, trip_id, id) is some(saved)
      and now < saved.deadline
      and is_left_longer(before, after, trip_id, id, now)
  }
}

// Taking back this watch would have that effect.
pub spec fn relies_on_watch(
  db: State,
  trip_id: Str,
  id: Str,
  friend_id: Str,
  watch_id: Str,
  now: Moment,
) -> Bool {
  watch(db, trip_id, friend_id, watch_id) is some(span)
    and waits_longer(
      db,
      trip_id,
      id,
      now,
      moment => span.start <= moment < span.end,
      moment => is_watched_without(db, trip_id, friend_id, watch_id, moment),
    )
}

pub spec fn is_watched_without(
  db: State,
  trip_id: Str,
  friend_id: Str,
  watch_id: Str,
  moment: Moment,
) -> Bool {
  any other_id: Text {
    db.friend_rows().row((trip_id, other_id)) is not none and any id: Text {
      (other_id != friend_id or id != watch_id)
        and watch(db, trip_id, other_id, id) is some(span)
        and span.start <= moment < span.end
    }
  }
}

// Two states have the same accounts, and the same rows for this trip.
pub spec fn agree_on(a: State, b: State, trip_id: Str) -> Bool {
  identical(a.people, b.people)
    and identical(a.trips.row(trip_id), b.trips.row(trip_id))
    and identical(a.escalation_rows().row(trip_id), b.escalation_rows().row(trip_id))
    and (every key: (Text, Text) {
      if key.0 == trip_id {
        identical(a.invitation_rows().row(key), b.invitation_rows().row(key))
          and identical(a.friend_rows().row(key), b.friend_rows().row(key))
          and identical(a.check_ins.row(key), b.check_ins.row(key))
      }
    })
    and every key: (Text, Text, Text) {
      if key.0 == trip_id {
        identical(a.watch_rows().row(key), b.watch_rows().row(key))
          and identical(a.follow_ups.row(key), b.follow_ups.row(key))
      }
    }
}

// Two states agree on all that this user may know: the trips that they're on, and who has invited
// them to which. Any other trip may differ in every row, or exist in only one.
pub spec fn look_alike(a: State, b: State, user_id: Str) -> Bool {
  identical(a.people, b.people)
    and (every id: Text {
      if is_on_trip(a, id, user_id) or is_on_trip(b, id, user_id) { agree_on(a, b, id) }
    })
    and (every id: Text { is_invited(a, id, user_id) == is_invited(b, id, user_id) })
    and every id: Text {
      if is_invited(a, id, user_id) { a.trips.row(id)?.owner == b.trips.row(id)?.owner }
    }
}
