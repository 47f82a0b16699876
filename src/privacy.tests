// What a guest's replies may depend on. Each test plays a scene twice, with different things
// happening to other guests, and fails if any route then sends Gia anything different.
import keys { KeyChecks }
import server/scenarios { Reply, anonymous }
import server/two_worlds
import ./station {
  Person, Station, add_local_guest, add_person, add_place, admin, confirm_aired, journey, move,
  open_station, rules, test_keys, with_server,
}

with scenarios
with Keys, KeyChecks = test_keys()

// Gia is on air from 14:00 to 14:30 UTC, and has a notice about it.
fn book_gia(station: Station) -> Int {
  id = station.pat.book(station.gia, "guest", "2027-03-08T10:00").int_at("id")
  expect move(station.pat.client, id, "guest", "2027-03-08T09:00").status() == 200
  id
}

fn filters(other: Person) -> List<Text> {
  [
    "/bookings?limit=1",
    "/bookings?disturbed=true",
    "/bookings?disturbed=false",
    "/bookings?guest_id={other.id}",
    "/bookings?from=2027-03-08T14:30:00Z",
    "/bookings?until=2027-03-08T14:00:00Z",
    "/notices?limit=1",
    "/guests/{other.id}/time?at=2027-03-08T14:00:00Z",
  ]
}

test "a guest can't tell another's travels, hours or bookings, if none overlaps their own" {
  set_time_limit(5m)
  two_worlds.run(with_server, worlds => {
    station = open_station()
    gus = add_person("gus", "guest")
    _ = book_gia(station)
    _ = worlds.secretly(owner: gus.client, outsiders: [station.gia.client, anonymous()], () => {
      _ = gus.travel(1)
      _ = gus.set_hours("09:00", "18:00")

      // These touch Gia's on both sides. The trip then gives Gus a notice for each.
      expect station.pat.book(gus, "studio", "2027-03-08T13:30").status() == 201
      booked = station.pat.book(gus, "studio", "2027-03-08T14:30")
      expect gus.travel(1, [("2027-03-07", station.new_york)]).int_at("changed_bookings.size") == 2

      // And this leaves both in transit, with Gia's between them.
      flight = journey("2027-03-08T13:00", "2027-03-08T16:00", 1)
      expect gus.send_legs(1, [flight]).int_at("changed_bookings.size") == 2
      booked
    })

    worlds.also_get(filters(gus))
  })
}

test "a guest whose booking clashes can't tell with whom or what, when, or why" {
  set_time_limit(5m)
  two_worlds.run(with_server, worlds => {
    station = open_station()
    (gus, gil, pam) =
      (add_local_guest("gus"), add_local_guest("gil"), add_person("pam", "producer"))
    paris = add_place(rules("Paris", "+01:00"))
    id = book_gia(station)

    // One short interview comes to overlap her last minute, or else two others come to cover it
    // all.
    _ = worlds.secretly_either(
      owner: admin(),
      outsiders: [station.gia.client],
      () => {
        _ = station.pat.book(gus, "guest", "2027-03-08T15:29", 5)
        gus.travel(paris)
      },
      () => {
        _ = pam.book(gil, "guest", "2027-03-08T01:00", 490)
        _ = pam.book(gil, "guest", "2027-03-08T09:10", 60)
        gil.travel(1, [("2027-03-07", station.new_york)])
      },
    )
    expect station.gia.client.get("/bookings/{id}").json_at("has_clash") == "true"
    expect station.gia.client.get("/bookings/{id}").json_at("clashes_with") == "[]"
    expect confirm_aired(station.gia.client, id + 1).status() == 403
    worlds.also_get(filters(gus) + filters(gil))
  })
}
