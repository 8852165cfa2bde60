import server/scenarios { Checkpoint, anonymous, as_user, checkpoint, last_as_reply, wait }
import ./account { joined, mailed_code }
import ./friends { invite_by_name }
import ./main { play }
import ./trips { start_trip }

with scenarios

fn count_to(name: Str, since: Checkpoint) -> Int {
  since.outgoing_calls("MAIL {name}@example.com").size
}

fn last_to(name: Str, since: Checkpoint) -> Text {
  last_as_reply(since.outgoing_calls("MAIL {name}@example.com")).body
}

test "an invitation is mailed, without the trip's title" {
  play(() => {
    (ann, since) = (joined("Ann"), checkpoint())
    invite_by_name(ann, start_trip(ann), "bo")
    wait(10s)
    expect last_to("bo", since).contains("Ann would like you to watch over a trip")
    expect count_to("bo", since) == 1 and not last_to("bo", since).contains("Andes")
  })
}

test "inviting someone over and over is stopped until the next day" {
  play(() => {
    ann = joined("Ann")
    trip_id = start_trip(ann)
    for _ in 0..40 {
      invite_by_name(ann, trip_id, "bo")
      ann.send(Server.friends.remove(trip_id, "bo@example.com"))
    }

    expect invite_by_name(ann, start_trip(ann), "bo") fails e and e.message.contains("tomorrow")
    wait(24h)
    invite_by_name(ann, trip_id, "bo")
  })
}

test "a line break in the traveler's name doesn't stop her mail" {
  play(() => {
    since = checkpoint()
    name = "Zoë\r\nBcc: mal@example.com"
    anonymous().send(Server.account.join(name, "zoe@example.com", "a-password", none))
    joining = Server.account.join(name, "zoe@example.com", "a-password", mailed_code("zoe", since))
    zoe = as_user("zoe").with_login(anonymous().post_call(joining))
    invite_by_name(zoe, start_trip(zoe), "bo")
    wait(10s)
    expect count_to("bo", since) == 1 and count_to("mal", since) == 0
  })
}
