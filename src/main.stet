// Starts the server, which embeds the built page. Its settings are HOST, PORT, HOSTS, DATA,
// STET_BEHIND_PROXY and those in mail_settings.stet.

import cores
import settings
import system
import server/backend
import server/built_page
import server/compression
import server/config
import server/earlier_pages
import server/http
import server/private_rows
import server/saved_state
import ./access
import ./charge
import ./delivery
import ./escalation
import ./follow_ups
import ./friends
import ./lost_hours
import ./privacy
import ./routes
import ./state { database }
import ./timers
import ./trip_mail
import ./warnings
import ./watches

// Only a Viewer and the rules can look inside a trip's private rows. This doesn't cover a copy.
claim never uses private_rows.read_as except [access.viewer, access.for_job, state.State.rules]

// Only these jobs get one without being on the trip, and they reply to nobody.
claim never uses access.for_job except [
  timers.ring_when_due,
  escalation.catch_up_when_due,
  escalation.pick_up_earlier_alarms,
  delivery.send,
]

// Who is on a trip is read through a Viewer, about the caller, or to send them mail.
claim never uses state.State.friend_rows except [
  access.viewer,
  access.Viewer.friend_ids,
  access.trip_ids,
  trip_mail.send_all_clear,
  trip_mail.alert_friends,
  delivery.send,
  state.State.rules,
]

claim never uses state.State.invitation_rows except [
  access.Viewer.invited_addresses,
  access.inviters,
  access.own_invitation,
  delivery.send,
]

claim never uses state.State.watch_rows except [
  access.Viewer.watches_of,
  access.Viewer.own_watch,
  access.Viewer.own_watch_count,
]

// No query can read a timer, and one that's due is mailed before anything replaces it.
claim never uses state.State.timer_rows except [
  timers.ring_when_due,
  timers.ring,
  timers.set,
  timers.clear_for_tick,
  escalation.catch_up,
]

claim never uses state.State.save_timer except [timers.set]

// While they're a friend, only a new alert takes back an all-clear.
claim never uses trip_mail.withdraw_all_clears except [
  trip_mail.alert_friends,
  trip_mail.remind_friend,
  friends.drop,
]

claim never uses trip_mail.alert_friends except [
  trip_mail.alert_everyone,
  lost_hours.report,
  escalation.catch_up,
]

claim never uses trip_mail.remind_friend except [escalation.catch_up]

// No export can read a warning that's owed, or put it off.
claim never uses warnings.note_sent except [delivery.send_queued]

claim never uses state.State.pause_rows except [
  warnings.warn,
  warnings.note_sent,
  warnings.end_pauses_when_due,
]

claim never uses state.State.save_pause except [
  warnings.warn,
  warnings.note_sent,
  warnings.end_pauses_when_due,
]

// Who is in charge is read through a Viewer, and only a press or a follow-up puts them there.
claim never uses state.State.escalation_rows except [
  access.Viewer.escalation,
  escalation.catch_up_when_due,
]

claim never uses state.State.save_escalation except [
  escalation.catch_up,
  escalation.close,
  escalation.save,
]

claim never uses escalation.save except [
  escalation.catch_up,
  escalation.settle,
  charge.take_if_free,
  charge.hand_back,
]

claim never uses charge.take_if_free except [charge.take_on, follow_ups.record]

// A friend's waiting mail goes when they do.
claim never uses state.State.drop_friend except [friends.drop]

// A friend's hours only grow when they ask for that.
claim never uses state.State.add_watch except [watches.offer, watches.start_now]
claim never uses state.State.change_watch except [watches.take_back]

// They only shrink in the two calls that prove who is told, or when she removes that friend.
claim never uses state.State.remove_watch except [watches.take_back]
claim never uses friends.drop except [friends.leave, friends.remove]

fn main() {
  system.private_file_modes()  // so that this machine's other users can't read what it saves
  host = settings.host("HOST") else "127.0.0.1"
  port = settings.port("PORT") else 8080
  routes.config().validate(host)  // so that a bad setting stops it before it upgrades the data
  var page = built_page.load()
  with saved_state.Store = database.open(state.store_options) {
    // After a deploy, a returning visitor then downloads only what has changed in the scripts.
    earlier_pages.remember(edit page, database.upload_folder().path)

    // Up to four cores serve requests. They share what's provided above, and each has its own
    // copy of anything that's created inside this call (stet doc SERVICE.cores).
    cores.each(config.core_count(port), _ => {
      http.serve(
        host,
        port,
        routes.config(),
        routes.identify,
        backend.error_response,
        store: database.upkeep(),
        router => {
          routes.add(edit router)

          router.public_page("GET /*", page)
          router.health("/healthz", () => true)
        },
        order: compression.Gzipped(),
      )
    })
  }
}
