// How each kind of letter reads. It has only the traveler's name and a link, since mail gets
// forwarded, and stays with a friend who has been removed.
import ./escalation
import ./facts
import ./letters { News }
import ./mail_settings
import ./state { State }

pub data Wording { subject: Text, body: Text }

// This is for the moment of sending, so that a letter that has waited still matches the board.
pub fn compose(db: State, news: News, trip_id: Str, traveler: Str, now: Moment) -> Wording {
  site_url = mail_settings.site_url()
  (subject, closing) = subject_and_closing(db, news, trip_id, traveler, now)
  body = if not db.trips.has(trip_id) {
    "{site_url}\n\n{subject}. No check-in is overdue any more, and the trip has been deleted.\n"
  } else {
    // An invitee can't open the trip yet.
    link: Href = if news.addressee is :invitee { site_url } else { "{site_url}/trips/{trip_id}" }
    "{link}\n\n{subject}. {closing}\n"
  }

  Wording { subject, body }
}

fn subject_and_closing(
  db: State,
  news: News,
  trip_id: Str,
  traveler: Str,
  now: Moment,
) -> (Text, Text) {
  claim if news is :checked_in_late {
    (result.0 == "{traveler} has now checked in")
      == (db.trips.row(trip_id) is none or not facts.is_in_alarm(db, trip_id, now))
  }

  claim if news is :overdue | :still_overdue {
    result.1.starts_with("Your friends are being told.")
      == any id: Text { db.friend_rows().row((trip_id, id)) is not none }
  }

  match news {
    :invited => (
      "{traveler} would like you to watch over a trip",
      "To answer, open that link, and sign in or create an account with this address.",
    )
    :missed =>
      ("{traveler} has missed a check-in", "The board has the latest news, and says what to do.")
    :may_need_help =>
      ("{traveler} may still need help", "The board has the latest news, and says what to do.")
    :nobody_on_watch => (
      "Nobody is on watch for {traveler}",
      "A check-in is still overdue. If you can, open the board and go on watch.",
    )
    :overdue | :still_overdue => (
      "Your check-in is overdue",
      "{who_is_told(db, trip_id)} If you're safe, tick it off or move its deadline.",
    )
    :unanswered => (
      "Nobody has answered the alarm for {traveler}",
      "If you can, open the board, go on watch and press “I'm on it”.",
    )
    :watch_begun => (
      "Your watch has begun, and {traveler} is overdue",
      "The board says who is on it, and what to do.",
    )
    :reported_safe => (
      "{traveler} has been reported safe",
      "A friend has heard that all is well. The board has the latest news.",
    )
    :moved => ("{traveler} has moved her missed check-in", "The board shows the new deadline.")
    :checked_in_late => (
      if escalation.is_still_in_alarm(db, trip_id, now) {
        "{traveler} has checked in, but another check-in is still overdue"
      } else {
        "{traveler} has now checked in"
      },
      "The board shows whether any other check-in is overdue.",
    )
    :unwatched => (
      "One of your check-ins could go unnoticed for longer",
      "A friend has taken back their hours. The board shows the gap.",
    )
  }
}

fn who_is_told(db: State, trip_id: Str) -> Text {
  if db.friend_rows().count_under(trip_id) > 0 { return "Your friends are being told." }
  "Nobody is being told, since this trip has no friends on it. If you need help, call someone yourself."
}
