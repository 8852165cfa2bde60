import tasks
import test_tabs { css }
import server/scenarios { TestClient, becomes_true, wait }
import ./account { joined }
import ./main { play }
import ./home
import ./scenes { befriend, invite_by_name, start_trip }

with scenarios

fn trip_count(client: TestClient) -> Int { client.send(Server.home.list()).size }

test "an invitation waits for its addressee to join, and shows only who sent it" {
  play(() => {
    ann = joined("Ann")
    trip_id = start_trip(ann)
    invite_by_name(ann, trip_id, "BO")
    wait(5s)  // so that `joined` doesn't take the invitation for the mail with his code
    (bo, mal) = (joined("Bo"), joined("Mal"))
    expect bo.send(Server.friends.invitations())
      == [Invitation { trip_id, traveler: "Ann", traveler_email: "ann@example.com" }]
    expect trip_count(bo) == 0 and mal.send(Server.friends.invitations()).is_empty()
    expect mal.send(Server.friends.accept(trip_id)) fails e and e.kind is :not_found

    bo.send(Server.friends.accept(trip_id))
    _ = start_trip(ann, "Another trip")
    expect trip_count(bo) == 1 and bo.send(Server.friends.invitations()).is_empty()
  })
}

test "someone who has declined, left or been removed can't let themselves back in" {
  play(() => {
    ann = joined("Ann")
    trip_id = start_trip(ann)
    (bo, cy, di) = (befriend(ann, trip_id, "Bo"), befriend(ann, trip_id, "Cy"), joined("Di"))
    invite_by_name(ann, trip_id, "Di")
    bo.send(Server.friends.leave(trip_id))
    ann.send(Server.friends.remove(trip_id, "cy@example.com"))
    di.send(Server.friends.decline(trip_id))
    for client in [bo, cy, di] {
      expect client.send(Server.friends.accept(trip_id)) fails e and e.kind is :not_found
      expect trip_count(client) == 0
    }
  })
}

test "a pointless invitation is refused with its reason" {
  play(() => {
    ann = joined("Ann")
    trip_id = start_trip(ann)
    _ = befriend(ann, trip_id, "Bo")
    for number in 0..19 { invite_by_name(ann, trip_id, "pal{number}") }
    expect invite_by_name(ann, trip_id, "ANN") fails e and e.message.contains("your own address")
    expect invite_by_name(ann, trip_id, "bo") fails e and e.message.contains("already a friend")
    expect invite_by_name(ann, trip_id, "pal0") fails e and e.message.contains("already invited")
    expect invite_by_name(ann, trip_id, "cy") fails e and e.message.contains("up to 20 friends")
  })
}

test "if she withdraws an invitation just as it's accepted, that friend is out" {
  play(() => {
    simulate(only: [], () => {
      (ann, bo) = (joined("Ann"), joined("Bo"))
      trip_id = start_trip(ann)
      invite_by_name(ann, trip_id, "Bo")
      _ = tasks.map_index(2, turn => match turn {
        0 => bo.post_call(Server.friends.accept(trip_id))
        else => ann.post_call(Server.friends.remove(trip_id, "bo@example.com"))
      })

      expect trip_count(bo) == 0 and bo.send(Server.friends.invitations()).is_empty()
    })
  })
}

// ## Through the page

test "a friend sees the trip from when they accept until they're removed" with test_tabs {
  play(() => {
    ann = joined("Ann")
    (hers, his) = (ann.open_tab("/trips/{start_trip(ann)}"), joined("Bo").open_tab("/"))
    hers.type("A friend's email", "bo@example.com")
    hers.click("Invite")
    expect hers.texts(css(".friends b")) == ["bo@example.com"]
    wait(5s)
    his.click("Accept")
    expect his.is_visible("Andes") and his.is_visible("Call the hostel.")
    expect his.texts(css(".friends b")) == ["Bo (you)"] and not his.is_visible("Invite")

    wait(5s)
    hers.click("Remove Bo")
    hers.click("Remove")
    expect becomes_true(5s, () => his.has_text(css("body"), "isn't shared with you"))
    expect not his.screen().contains("Andes")
  })
}

test "a friend sees the others' names but no addresses, and can leave" with test_tabs {
  play(() => {
    ann = joined("Ann")
    trip_id = start_trip(ann)
    _ = befriend(ann, trip_id, "Cy")
    invite_by_name(ann, trip_id, "Di")
    bo = befriend(ann, trip_id, "Bo")
    tab = bo.open_tab("/trips/{trip_id}")
    expect tab.texts(css(".friends b")) == ["Cy", "Bo (you)"]
    expect not tab.received_text().contains(each("cy@example.com", "di@example.com"))
    tab.click("Trip options")
    tab.click("Leave trip")
    tab.click("Leave")
    expect tab.address() == "/" and trip_count(bo) == 0
  })
}
