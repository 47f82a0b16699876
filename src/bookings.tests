import keys { KeyChecks }
import tasks
import server/scenarios
import ./station {
  Person, Station, add_local_guest, add_person, admin, cancel, listed, move, notices_for,
  open_station, refusal, rules, test_keys, with_server,
}

with scenarios
with Keys, KeyChecks = test_keys()

test "a booking on either clock shows its time on both" {
  with_server(() => {
    Station { pat, gia, .. } = open_station()
    later = pat.book(gia, "guest", "2027-03-15T09:00")
    expect later.status() == 201 and later.text_at("status") == "scheduled"
    expect later.text_at("starts_at") == "2027-03-15T13:00:00Z"
    expect later.text_at("studio_time") == "2027-03-15T13:00"
    expect gia.client.get("/bookings/{later.int_at("id")}").body == later.body

    earlier = pat.book(gia, "studio", "2027-03-08T13:00+00:00")
    expect earlier.text_at("anchor_time") == "2027-03-08T13:00"
    expect earlier.text_at("guest_time") == "2027-03-08T08:00"

    first_page = pat.client.get("/bookings?limit=1")
    expect first_page.json_at("items") == "[{earlier.body}]"
    expect pat.client.get("/bookings?after={first_page.text_at("next")}").json_at("items")
      == "[{later.body}]"
    expect pat.client.get("/bookings?from=2027-03-15T13:00:00Z").json_at("items")
      == "[{later.body}]"
    expect pat.client.get("/bookings?until=2027-03-15T13:00:00Z").json_at("items")
      == "[{earlier.body}]"
  })
}

test "a booking needs a time that occurs once on its anchor clock, or is clarified" {
  with_server(() => {
    Station { pat, gia, .. } = open_station()
    _ = gia.set_hours("00:00", "24:00")
    expect refusal(pat.book(gia, "guest", "2027-03-14T02:30")) == "422 skipped_time"
    expect pat.book(gia, "studio", "2027-03-14T02:30").status() == 201
    expect refusal(pat.book(gia, "studio", "2027-10-31T01:30")) == "422 repeated_time"
    expect pat.book(gia, "studio", "2027-10-31T01:30+01:00").text_at("guest_time")
      == "2027-10-30T20:30"
    expect pat.book(gia, "studio", "2027-10-31T01:30+00:00").text_at("guest_time")
      == "2027-10-30T21:30"
  })
}

test "a booking has to be workable" {
  with_server(() => {
    Station { pat, gia, .. } = open_station()
    expect refusal(pat.book(gia, "guest", "2027-02-28T09:00")) == "422 time_passed"
    expect refusal(pat.book(gia, "guest", "2027-03-08T11:31")) == "409 outside_hours"
    expect refusal(pat.book(pat, "guest", "2027-03-08T09:00")) == "422 unknown_guest"
    expect refusal(pat.book(add_person("gus", "guest"), "guest", "2027-03-08T09:00"))
      == "409 no_itinerary"
    for minutes in [0, 721] {
      expect pat.book(gia, "guest", "2027-03-08T09:00", minutes).status() == 400
    }

    // The longest interview holds its first and last minutes.
    _ = gia.set_hours("00:00", "24:00")
    id = pat.book(gia, "studio", "2027-03-08T12:00", 720).int_at("id")
    expect refusal(pat.book(gia, "studio", "2027-03-08T23:59")) == "409 airtime_taken"
    expect refusal(pat.book(gia, "studio", "2027-03-08T00:01", 720)) == "409 airtime_taken"
    expect pat.book(gia, "studio", "2027-03-09T00:00").status() == 201

    expect cancel(pat.client, id).status() == 200
    expect pat.book(gia, "studio", "2027-03-08T23:59", 1).status() == 201
  })
}

test "a title has 1 to 200 characters" {
  with_server(() => {
    (pat, gia) = (add_person("pat", "producer"), add_local_guest("gia"))
    for (size, status) in [(0, 400), (201, 400), (200, 201)] {
      expect pat.book(gia, "studio", "2030-03-20T18:00", title: "é".repeat(size)).status() == status
    }
  })
}

test "a guest sees only their own bookings, and a producer cancels only their own" {
  with_server(() => {
    Station { pat, gia, .. } = open_station()
    (gus, pam) = (add_person("gus", "guest"), add_person("pam", "producer"))
    id = pat.book(gia, "guest", "2027-03-08T09:00").int_at("id")
    path = "/bookings/{id}"
    expect gus.client.get(path).status() == 404 and pam.client.get(path).status() == 200
    expect gus.client.get("/bookings?guest_id={gia.id}").int_at("items.size") == 0
    expect pam.client.get("/bookings?guest_id={gus.id}").int_at("items.size") == 0
    expect gia.book(gia, "guest", "2027-03-09T09:00").status() == 403
    for other in [gia, pam] { expect cancel(other.client, id).status() == 403 }

    expect cancel(admin(), id).status() == 200
    expect cancel(admin(), 99).status() == 404
  })
}

test "when producers book overlapping airtime at once, only one gets it" {
  with_server(() => {
    Station { pat, gia, .. } = open_station()
    producers = [pat, add_person("pam", "producer"), add_person("pip", "producer")]
    statuses = simulate(only: [], () => {
      tasks.map_index(3, i => producers[i].book(gia, "guest", "2027-03-08T09:0{i}").status())
    })

    expect statuses.sorted() == [201, 409, 409]
  })
}

test "when two moves and a new booking want the same airtime at once, only one gets it" {
  with_server(() => {
    Station { pat, gia, .. } = open_station()
    ids = ["09", "10"].map(day => pat.book(gia, "guest", "2027-03-{day}T09:00").int_at("id"))
    first = each(0..3)
    replies = simulate(only: [], () => tasks.map_index(3, i => match (first + i) % 3 {
      2 => pat.book(gia, "guest", "2027-03-08T09:29")
      which => move(pat.client, ids[which], "guest", "2027-03-08T09:0{which}")
    }))

    refused = replies.filter(reply => reply.status() >= 300)
    expect refused.map(reply => refusal(reply)) == ["409 airtime_taken", "409 airtime_taken"]
    expect pat.client.get("/bookings?until=2027-03-09T00:00:00Z").int_at("items.size") == 1
  })
}

test "a retry gets its booking, even if the first reply is lost" {
  with_server(() => {
    Station { pat, gia, .. } = open_station()
    careful = Person { id: pat.id, client: pat.client.with_header("idempotency-key", "k") }
    _ = simulate(only: [:lost_reply], () => careful.book(gia, "guest", "2027-03-08T09:00"))
    expect careful.book(gia, "guest", "2027-03-08T09:00").status() == 201
    expect pat.client.get("/bookings").int_at("items.size") == 1
  })
}

test "a booking can be moved to any workable time, and whoever didn't move it is to be told" {
  with_server(() => {
    Station { pat, gia, .. } = open_station()
    id = pat.book(gia, "guest", "2027-03-08T09:00").int_at("id")
    _ = pat.book(gia, "guest", "2027-03-08T10:00")
    expect refusal(move(pat.client, id, "guest", "2027-03-08T09:45")) == "409 airtime_taken"
    expect refusal(move(pat.client, id, "guest", "2027-03-08T07:00")) == "409 outside_hours"
    expect refusal(move(pat.client, id, "guest", "2027-03-14T02:00")) == "422 skipped_time"
    for other in [gia, add_person("pam", "producer")] {
      expect move(other.client, id, "guest", "2027-03-08T09:15").status() == 403
    }

    expect move(pat.client, id, "studio", "2027-03-08T14:00").text_at("anchor") == "studio"
    expect notices_for(pat.client).is_empty()

    expect move(pat.client, id, "studio", "2027-03-08T14:15").status() == 200
    expect notices_for(pat.client) == ["gia: 2027-03-08T09:00 to 2027-03-08T09:15"]

    expect move(admin(), id, "guest", "2027-03-08T09:00").status() == 200
    expect notices_for(pat.client) == ["pat: 2027-03-08T14:15 to 2027-03-08T14:00"]
  })
}

test "a time that has come to occur twice is clarified by moving the booking to it" {
  with_server(() => {
    Station { pat, gia, .. } = open_station()
    id = pat.book(gia, "studio", "2027-03-08T14:00").int_at("id")
    _ = admin().put("/places/1", rules("London", "+00:00", [("2027-03-08T14:30:00Z", "-01:00")]))
    expect refusal(move(pat.client, id, "studio", "2027-03-08T14:00")) == "422 repeated_time"
    expect move(pat.client, id, "studio", "2027-03-08T14:00-01:00").text_at("status") == "scheduled"
    expect notices_for(pat.client) == ["gia: 2027-03-08T09:00 to 2027-03-08T10:00"]
  })
}

test "a time at either end of the calendar is booked, or refused for the right reason" {
  with_server(() => {
    Station { pat, gia, .. } = open_station()
    _ = gia.set_hours("00:00", "24:00")
    expect refusal(pat.book(gia, "studio", "0001-01-01T00:00")) == "422 time_passed"
    expect pat.book(gia, "studio", "9998-12-31T23:59", 1).text_at("guest_time")
      == "9998-12-31T18:59"
    expect listed("from=0001-01-01T00:00:00Z&disturbed=false") == [1]
    for time in ["0000-06-01T09:00", "9999-01-01T00:00"] {
      expect pat.book(gia, "studio", time).status() == 400
    }
  })
}
