// Tries every route as every kind of caller.
import server/access_test { Customer }
import server/scenarios { wait }
import server/test_db
import ./station {
  Person, add_person, add_place, admin, cancel, journey, move, rules, tell, test_keys, with_server,
}
import ./stored
import ./times { Offset, WallTime }

with scenarios
with Keys, KeyChecks = test_keys()

// The guest lives at +01:00 until a booking has begun, so a move west will put that in doubt.
fn begin_interview(guest: Person, producer: Person, home: Int) {
  _ = guest.travel(home)
  soon = WallTime { local: stored.now().at_offset(Offset(61)) }
  expect producer.book(guest, "guest", "{soon}", 1).status() == 201
  wait(1m)
}

// Each guest has a booking in doubt, and two others with a notice about each.
fn set_up_guest(name: Str) -> Customer {
  (guest, producer) = (add_person(name, "guest"), add_person("producer", "producer"))
  place = rules("Place {guest.id}", "+01:00", [("2027-06-01T00:00:00Z", "+02:00")])
  place_id = add_place(place)
  _ = admin().put("/places/{place_id}", place)
  _ = guest.set_hours("08:00", "12:00")
  begin_interview(guest, producer, place_id)
  date = "2027-04-{guest.id.zero_pad(2)}"
  _ = guest.travel(1, [(date, 1), ("2027-05-01", 1)])
  expect guest.send_legs(1, [journey("{date}T11:00", "{date}T15:00", 1, (120, 60))]).status() == 200
  day = (guest.id + 1).zero_pad(2)
  id = producer.book(guest, "guest", "2027-03-{day}T09:00").int_at("id")
  _ = move(producer.client, id, "guest", "2027-03-{day}T10:00")
  _ = tell(guest.client, id, "guest", "2027-03-{day}T10:00", "scheduled")
  _ = move(producer.client, id, "guest", "2027-03-{day}T11:00")
  second = producer.book(guest, "guest", "2027-03-{day}T08:00").int_at("id")
  _ = cancel(producer.client, second)
  for list in ["/bookings", "/notices", "/places"] {
    _ = guest.client.get("{list}?after={guest.client.get("{list}?limit=1").text_at("next")}")
  }

  _ = guest.client.get("/guests/{guest.id}/time?local=2027-03-08T09:00")
  _ = guest.client.get("/bookings?from=2027-03-01T00:00:00Z&until=2027-04-01T00:00:00Z")
  _ = guest.client.get("/places/1/time?local=2027-03-08T09:00")
  _ = producer.client.get("/guests/{guest.id}/slots?from=2027-03-20&to=2027-03-20&minutes=60")
  Customer {
    people: [guest.client],
    staff: [admin(), producer.client],
    staff_only: [
      "/accounts/*",
      "POST /places",
      "PUT /places/:id",
      "GET /guests",
      "GET /guests/:id/slots",
      "POST /bookings",
      "PUT /bookings/:id/time",
      "POST /bookings/:id/cancel",
      "POST /bookings/:id/aired",
    ],
    never_changes: [
      ([guest.client, producer.client], "select * from place"),
      ([guest.client, producer.client], "select * from clock_change"),
      ([guest.client], "select id, anchor, anchor_time, minutes, producer_told from booking"),
    ],
  }
}

// This finds each route by itself, and fails if one guest can see or change another's data.
test "each route keeps guests apart" {
  set_time_limit(5m)
  access_test.run(
    with_server,
    set_up_guest,
    [
      :shared("GET /places/*"),
      :shared_input("PUT /guests/:id/itinerary", "home_place_id"),
      :shared_input("PUT /guests/:id/itinerary", "place_id"),
      :shared_table("turn"),
    ],
    read_rows: test_db.rows,
  )
}
