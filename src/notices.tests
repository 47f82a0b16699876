import keys { KeyChecks }
import tasks
import server/scenarios { wait }
import ./station {
  Person, Station, add_guest_at, add_local_guest, add_person, add_place, admin, cancel, move,
  new_york_rules, notices_for, open_station, refusal, rules, set_studio, tell, test_keys,
  with_server,
}

with scenarios
with Keys, KeyChecks = test_keys()

test "a rule change lists those whose time has changed, until it's undone" {
  with_server(() => {
    Station { pat, gia, new_york } = open_station()
    _ = pat.book(gia, "guest", "2027-04-06T10:00")
    _ = pat.book(gia, "studio", "2027-04-05T15:00")
    expect notices_for(pat.client).is_empty()

    _ = admin().put("/places/{new_york}", rules("New York", "-05:00"))
    for_gia = "gia: 2027-04-05T10:00 to 2027-04-05T09:00"
    expect notices_for(pat.client) == [for_gia, "pat: 2027-04-06T15:00 to 2027-04-06T16:00"]
    expect notices_for(gia.client) == [for_gia]
    expect notices_for(add_person("gus", "guest").client).is_empty()

    _ = admin().put("/places/{new_york}", new_york_rules())
    expect notices_for(pat.client).is_empty()
  })
}

test "a notice is only cleared by the latest time, and comes back if the time does" {
  with_server(() => {
    Station { pat, gia, new_york } = open_station()
    id = pat.book(gia, "studio", "2027-03-08T14:00").int_at("id")
    _ = admin().put("/places/{new_york}", rules("New York", "-04:00"))
    _ = admin().put("/places/{new_york}", rules("New York", "-03:00"))
    expect refusal(tell(pat.client, id, "guest", "2027-03-08T10:00")) == "409 time_changed"
    expect pat.client.post("/bookings/{id}/told", `{"party":"guest"}`).status() == 400
    expect notices_for(pat.client) == ["gia: 2027-03-08T09:00 to 2027-03-08T11:00"]

    expect tell(pat.client, id, "guest", "2027-03-08T11:00").status() == 204
    expect tell(pat.client, id, "guest", "2027-03-08T11:00").status() == 204
    expect notices_for(pat.client).is_empty()

    _ = admin().put("/places/{new_york}", new_york_rules())
    expect notices_for(pat.client) == ["gia: 2027-03-08T11:00 to 2027-03-08T09:00"]
  })
}

test "a time that's passed on as its change is undone is refused, and leaves no notice" {
  with_server(() => {
    (pat, gia) = (add_person("pat", "producer"), add_local_guest("gia"))
    id = pat.book(gia, "studio", "2030-03-20T18:00").int_at("id")
    _ = gia.travel(add_place(rules("New York", "-04:00")))
    expect notices_for(pat.client) == ["gia: 2030-03-20T18:00 to 2030-03-20T14:00"]

    _ = gia.travel(1)
    expect refusal(tell(pat.client, id, "guest", "2030-03-20T14:00")) == "409 time_changed"
    expect notices_for(pat.client).is_empty()
  })
}

test "both parties are listed when a booking loses its time" {
  with_server(() => {
    Station { pat, gia, new_york } = open_station()
    id = pat.book(gia, "guest", "2027-03-08T09:00").int_at("id")
    _ = admin()
      .put("/places/{new_york}", rules("New York", "-05:00", [("2027-03-08T14:30:00Z", "-06:00")]))
    expect notices_for(pat.client)
      == ["gia: 2027-03-08T09:00 to null", "pat: 2027-03-08T14:00 to null"]

    first = pat.client.get("/notices?limit=1")
    expect first.text_at("items.0.status") == "repeated_time"
    expect pat.client.get("/notices?after={first.text_at("next")}").text_at("items.0.name") == "pat"

    expect tell(gia.client, id, "guest", none).status() == 204
    _ = admin().put("/places/{new_york}", new_york_rules())
    expect notices_for(pat.client) == ["gia: null to 2027-03-08T09:00"]
  })
}

test "a notice outlasts the interview's start, and only those concerned can clear it" {
  with_server(() => {
    Station { pat, gia, .. } = open_station()
    id = pat.book(gia, "guest", "2027-03-01T10:00").int_at("id")
    _ = gia.travel(1)
    wait(2h)
    expect notices_for(pat.client) == ["pat: 2027-03-01T15:00 to 2027-03-01T10:00"]

    time = "2027-03-01T10:00"
    expect tell(add_person("gus", "guest").client, id, "guest", time).status() == 404
    expect tell(add_person("pam", "producer").client, id, "guest", time).status() == 403
    expect tell(gia.client, id, "producer", time).status() == 403
    expect tell(add_person("ada", "admin").client, id, "producer", time).status() == 204
    expect notices_for(pat.client).is_empty()
  })
}

test "a guest is listed until they're told that their booking is canceled, and it stays so" {
  with_server(() => {
    Station { pat, gia, .. } = open_station()
    id = pat.book(gia, "guest", "2027-03-08T09:00").int_at("id")
    expect cancel(pat.client, id).text_at("status") == "canceled"
    expect gia.travel(1).body == `{"changed_bookings":[]}`
    expect notices_for(pat.client) == ["gia: 2027-03-08T09:00 to null"]

    expect tell(pat.client, id, "guest", none).status() == 204
    expect cancel(pat.client, id).status() == 200
    expect notices_for(pat.client).is_empty()
    expect pat.client.get("/bookings?disturbed=true").int_at("items.size") == 0
  })
}

test "a guest who confirms a time just as it changes again stays listed" {
  with_server(() => {
    Station { pat, gia, new_york } = open_station()
    id = pat.book(gia, "studio", "2027-03-08T14:00").int_at("id")
    _ = admin().put("/places/{new_york}", rules("New York", "-04:00"))
    first = each(0..2)
    replies = simulate(only: [], () => tasks.map_index(2, i => if i == first {
      tell(gia.client, id, "guest", "2027-03-08T10:00")
    } else {
      admin().put("/places/{new_york}", rules("New York", "-03:00"))
    }))

    expect replies[1 - first].status() == 200
    was_in_time = replies[first].status() == 204
    expect was_in_time or refusal(replies[first]) == "409 time_changed"
    told = if was_in_time { "10:00" } else { "09:00" }
    expect notices_for(gia.client) == ["gia: 2027-03-08T{told} to 2027-03-08T11:00"]
  })
}

test "someone who was told an offset is listed once it's wrong, and not before" {
  with_server(() => {
    _ = set_studio("+01:00", [("2030-10-27T01:00:00Z", "+00:00")])
    (pat, gia) = (add_person("pat", "producer"), add_guest_at("gia", "+09:00"))
    _ = pat.book(gia, "studio", "2030-10-27T01:30+00:00")

    _ = set_studio("+01:00", [("2030-10-20T01:00:00Z", "+00:00")])
    expect pat.client.get("/bookings/1").text_at("starts_at") == "2030-10-27T01:30:00Z"
    expect notices_for(pat.client).is_empty()

    _ = set_studio("+01:00")
    shown = pat.client.get("/bookings/1")
    expect shown.text_at("starts_at") == "2030-10-27T00:30:00Z"
    expect shown.text_at("anchor_time") == "2030-10-27T01:30+00:00"
    for_gia = "gia: 2030-10-27T10:30 to 2030-10-27T09:30"
    expect notices_for(pat.client) == [for_gia, "pat: 2030-10-27T01:30+00:00 to 2030-10-27T01:30"]

    expect tell(pat.client, 1, "producer", "2030-10-27T01:30").status() == 204
    expect set_studio("+01:00").json_at("changed_bookings") == "[]"
    expect notices_for(pat.client) == [for_gia]
  })
}

// Booking 1's time comes to be skipped, and both parties are told that it has no time for now.
fn leave_gia_waiting() -> (Person, Person) {
  (pat, gia) = (add_person("pat", "producer"), add_guest_at("gia", "+09:00"))
  _ = pat.book(gia, "studio", "2030-03-31T01:30")
  _ = set_studio("+00:00", [("2030-03-31T01:00:00Z", "+01:00")])
  expect pat.client.get("/bookings/1").text_at("status") == "skipped_time"
  for party in ["producer", "guest"] { expect tell(pat.client, 1, party, none).status() == 204 }
  expect notices_for(pat.client).is_empty()
  (pat, gia)
}

test "a guest who's waiting for a time is listed when the booking is canceled, just once" {
  with_server(() => {
    (pat, gia) = leave_gia_waiting()
    expect cancel(pat.client, 1).status() == 200
    expect notices_for(pat.client) == ["gia: null to null"]
    expect gia.client.get("/notices").text_at("items.0.status") == "canceled"

    expect tell(pat.client, 1, "guest", none).status() == 204
    expect cancel(each(pat.client, admin()), 1).status() == 200
    expect notices_for(pat.client).is_empty()
  })
}

test "a producer who's waiting for a time is listed too, if an administrator cancels" {
  with_server(() => {
    (pat, _) = leave_gia_waiting()
    expect cancel(admin(), 1).status() == 200
    expect notices_for(pat.client) == ["gia: null to null", "pat: null to null"]
  })
}

test "after a canceled booking is booked again, what counts is the last thing each party heard" {
  with_server(() => {
    (pat, gia) = leave_gia_waiting()
    expect cancel(pat.client, 1).status() == 200
    _ = tell(gia.client, 1, "guest", none)
    _ = move(admin(), 1, "studio", "2030-03-31T03:30")
    expect cancel(admin(), 1).status() == 200
    expect notices_for(pat.client).is_empty()

    // This time Gia hears that it's on again, though it has no time for now.
    _ = move(admin(), 1, "studio", "2030-03-31T03:30")
    _ = set_studio("+00:00", [("2030-03-31T03:00:00Z", "+01:00")])
    expect tell(gia.client, 1, "guest", none).status() == 204
    expect cancel(admin(), 1).status() == 200
    expect notices_for(pat.client) == ["gia: null to null"]
  })
}

test "a notice isn't cleared with a status that the booking no longer has" {
  with_server(() => {
    (pat, gia) = leave_gia_waiting()
    expect cancel(pat.client, 1).status() == 200
    expect refusal(tell(gia.client, 1, "guest", none, "skipped_time")) == "409 time_changed"
    expect refusal(tell(gia.client, 1, "guest", "2030-03-31T10:30", "canceled"))
      == "409 time_changed"
    expect tell(gia.client, 1, "guest", none, "off").status() == 400
    expect notices_for(pat.client) == ["gia: null to null"]

    expect tell(gia.client, 1, "guest", none, "canceled").status() == 204
    expect notices_for(pat.client).is_empty()
  })
}
