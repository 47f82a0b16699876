// Lists of bookings, and their filters. clashes.tests has what each booking clashes with.
import keys { KeyChecks }
import server/scenarios { wait }
import ./station {
  Person, Station, add_local_guest, add_person, add_place, admin, cancel, disturbed, journey,
  listed, move, open_station, rules, tell, test_keys, with_server,
}

with scenarios
with Keys, KeyChecks = test_keys()

test "bookings that come to clash, or to be outside the guest's hours, are disturbed until they end" {
  with_server(() => {
    Station { pat, gia, .. } = open_station()
    _ = pat.book(gia, "guest", "2027-03-01T09:00")
    _ = pat.book(gia, "studio", "2027-03-01T15:29")
    _ = pat.book(gia, "studio", "2027-03-01T14:30")
    _ = pat.book(gia, "studio", "2027-03-01T13:00")
    expect disturbed().is_empty()

    _ = gia.travel(add_place(rules("Chicago", "-06:00")))
    shown = List.filled_by(4, i => pat.client.get("/bookings/{i + 1}"))
    expect shown.map(reply => reply.json_at("has_clash")) == ["true", "true", "false", "false"]
    expect shown.map(reply => reply.json_at("is_outside_hours"))
      == ["false", "false", "false", "true"]
    expect disturbed() == [4, 3, 1, 2]

    _ = tell(pat.client, 1, "producer", "2027-03-01T15:00")
    for id in 2..=4 {
      _ = tell(pat.client, id, "guest", shown[id - 1].text_at("guest_time"))
    }

    expect disturbed() == [4, 1, 2] and listed("disturbed=false") == [3]

    _ = gia.set_hours("07:00", "12:00")
    expect disturbed() == [1, 2]
    wait(7h)
    expect disturbed().is_empty()
  })
}

test "bookings that have lost their times come last in a list" {
  with_server(() => {
    Station { pat, gia, new_york } = open_station()
    for time in ["09:00", "11:00", "09:30"] { _ = pat.book(gia, "guest", "2027-03-08T{time}") }
    _ = admin()
      .put("/places/{new_york}", rules("New York", "-05:00", [("2027-03-08T14:00:00Z", "-04:00")]))
    expect listed("") == [2, 1, 3]
  })
}

// Gia's flight skips the time of booking 1, and leaves booking 2 in transit. Returns Pat.
fn fly_over_two_bookings() -> Person {
  (pat, gia) = (add_person("pat", "producer"), add_local_guest("gia"))
  _ = pat.book(gia, "guest", "2030-03-20T14:30")
  _ = pat.book(gia, "studio", "2030-03-20T18:00")
  _ = add_place(rules("New York", "-04:00"))
  _ = gia.send_legs(1, [journey("2030-03-20T11:00", "2030-03-20T15:00", 2)])
  expect pat.client.get("/bookings/1").text_at("status") == "skipped_time"
  expect pat.client.get("/bookings/2").json_at("is_in_transit") == "true"
  pat
}

const day_of_flight: Str = "from=2030-03-20T00:00:00Z&until=2030-03-21T00:00:00Z"
const day_after_flight: Str = "from=2030-03-21T00:00:00Z&until=2030-03-22T00:00:00Z"

test "a day's disturbed bookings include those that lost a start on that day" {
  with_server(() => {
    _ = fly_over_two_bookings()
    expect listed("disturbed=true&{day_of_flight}") == [2, 1]
    expect listed("disturbed=true&{day_after_flight}").is_empty()
    expect listed("disturbed=true&from=2030-03-20T14:30:00Z") == [2, 1]
    expect listed("disturbed=true&until=2030-03-20T14:30:00Z").is_empty()
    expect listed(day_of_flight) == [2]
  })
}

test "a booking that lost a start and is then canceled stays on its day, until its guest is told" {
  with_server(() => {
    pat = fly_over_two_bookings()
    expect cancel(pat.client, 1).status() == 200
    expect listed("disturbed=true&{day_of_flight}") == [2, 1]
    expect listed("disturbed=true&{day_after_flight}").is_empty()
    expect tell(pat.client, 1, "guest", none).status() == 204
    expect listed("disturbed=true&{day_of_flight}") == [2]
    expect listed("disturbed=false&{day_of_flight}").is_empty()
  })
}

test "a booking that lost a start and is then moved goes by its new day, even once it's canceled" {
  with_server(() => {
    pat = fly_over_two_bookings()
    old_day = "disturbed=true&{day_of_flight}"
    new_day = "disturbed=true&from=2030-03-22T00:00:00Z&until=2030-03-23T00:00:00Z"
    expect listed(old_day) == [2, 1] and listed(new_day).is_empty()
    expect move(pat.client, 1, "studio", "2030-03-22T18:00").status() == 200
    expect listed(old_day) == [2] and listed(new_day) == [1]
    expect cancel(pat.client, 1).status() == 200
    expect listed(old_day) == [2] and listed(new_day) == [1]
  })
}

test "bookings that lost a start on one day are paged by id, whatever those starts were" {
  with_server(() => {
    (pat, gia) = (add_person("pat", "producer"), add_local_guest("gia"))
    for time in ["20T23:30", "21T00:00", "20T00:00", "20T12:00", "20T13:00"] {
      _ = pat.book(gia, "studio", "2030-03-{time}")
    }

    for id in 1..=4 { _ = cancel(pat.client, id) }
    _ = gia.set_hours("08:00", "09:00")
    expect listed("disturbed=true&{day_of_flight}") == [5, 1, 3, 4]
  })
}
