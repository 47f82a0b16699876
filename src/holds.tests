// A booking that's waiting to be clarified holds airtime at each occurrence of its time.
import keys { KeyChecks }
import tasks
import server/scenarios { Reply }
import ./station {
  Person, add_guest_at, add_local_guest, add_person, add_place, admin, cancel, journey, move,
  put_clock_back, refusal, rules, set_studio, skip_to, test_keys, with_server,
}
import ./times

with scenarios
with Keys, KeyChecks = test_keys()

// Returns the half hours of UTC, from 00:00 to 22:30 on 2030-10-27, that this guest isn't offered.
fn not_offered(guest: Person) -> List<Text> {
  slots = admin().get("/guests/{guest.id}/slots?from=2030-10-27&to=2030-10-27&minutes=30&step=30")
  List
    .filled_by(46, i => times.hours_and_minutes(30 * i))
    .filter(time => not slots.contains("2030-10-27T{time}:00Z"))
}

// Pat books Gia for 01:30 on the studio's clock, which is 00:30Z. Returns Pat and Gus.
fn book_gia() -> (Person, Person) {
  _ = set_studio("+01:00")
  pat = add_person("pat", "producer")
  expect pat.book(add_local_guest("gia"), "studio", "2030-10-27T01:30").status() == 201
  (pat, add_local_guest("gus"))
}

test "each occurrence is held until the booking is clarified" {
  with_server(() => {
    (pat, gus) = book_gia()
    expect put_clock_back().json_at("changed_bookings") == "[1]"
    shown = admin().get("/bookings/1")
    expect shown.text_at("status") == "repeated_time" and shown.json_at("starts_at") == "null"
    expect not_offered(gus) == ["00:30", "01:30"]
    for time in ["01:30+01:00", "01:45+00:00"] {
      expect refusal(pat.book(gus, "studio", "2030-10-27T{time}")) == "409 airtime_taken"
    }

    expect pat.book(gus, "studio", "2030-10-27T01:00+00:00").status() == 201
    expect refusal(move(pat.client, 2, "studio", "2030-10-27T01:01+00:00")) == "409 airtime_taken"
    expect put_clock_back().json_at("changed_bookings") == "[]"
    expect move(pat.client, 1, "studio", "2030-10-27T01:30+00:00").status() == 200
    expect pat.book(gus, "studio", "2030-10-27T01:30+01:00").status() == 201
  })
}

test "a hold leaves a booking that's already there, follows each change, and ends on canceling" {
  with_server(() => {
    (pat, gia, gus) =
      (add_person("pat", "producer"), add_guest_at("gia", "+02:00"), add_local_guest("gus"))
    _ = pat.book(gia, "guest", "2030-10-27T02:30")
    _ = pat.book(gus, "studio", "2030-10-27T01:30")
    paris = rules("Paris", "+02:00", [("2030-10-27T01:00:00Z", "+01:00")])
    expect admin().put("/places/2", paris).json_at("changed_bookings") == "[1]"
    shown = [admin().get("/bookings/1"), admin().get("/bookings/2")]
    expect shown.map(booking => booking.text_at("status")) == ["repeated_time", "scheduled"]
    expect shown.all(booking => booking.json_at("has_clash") == "false")
    expect refusal(move(pat.client, 1, "guest", "2030-10-27T02:30+01:00")) == "409 airtime_taken"
    expect not_offered(gus) == ["00:30", "01:30"]
    expect refusal(pat.book(gus, "studio", "2030-10-27T00:30")) == "409 airtime_taken"

    later = rules("Paris", "+00:00", [("2030-10-27T03:00:00Z", "-01:00")])
    expect admin().put("/places/2", later).json_at("changed_bookings") == "[1]"
    expect admin().get("/bookings/1").text_at("status") == "repeated_time"
    expect not_offered(gus) == ["01:30", "02:30", "03:30"]

    expect cancel(pat.client, 1).status() == 200
    expect not_offered(gus) == ["01:30"]
  })
}

test "where two holds overlap, neither booking is moved there until the other has left" {
  with_server(() => {
    (gia, gus) = (add_guest_at("gia", "+02:00"), add_guest_at("gus", "+00:00"))
    pat = add_person("pat", "producer")
    hers = pat.book(gia, "guest", "2030-10-27T02:30").int_at("id")
    his = pat.book(gus, "guest", "2030-10-27T01:30").int_at("id")
    _ = admin().put("/places/2", rules("Paris", "+02:00", [("2030-10-27T01:00:00Z", "+01:00")]))
    _ = admin().put("/places/3", rules("Azores", "+00:00", [("2030-10-27T02:00:00Z", "-01:00")]))
    for id in [hers, his] {
      expect pat.client.get("/bookings/{id}").text_at("status") == "repeated_time"
      expect refusal(move(pat.client, id, "studio", "2030-10-27T01:30")) == "409 airtime_taken"
    }

    expect move(pat.client, hers, "studio", "2030-10-27T00:30").status() == 200
    expect move(pat.client, his, "studio", "2030-10-27T01:30").status() == 200
  })
}

test "the rest of an occurrence is held once it has begun" {
  with_server(() => {
    (pat, gus) = book_gia()
    _ = put_clock_back()
    skip_to("2030-10-27T00:40:00Z")
    expect put_clock_back().json_at("changed_bookings") == "[]"
    expect refusal(pat.book(gus, "studio", "2030-10-27T01:59+01:00", 1)) == "409 airtime_taken"
  })
}

test "a time that's shown in the air isn't held" {
  with_server(() => {
    (pat, gia) = (add_person("pat", "producer"), add_local_guest("gia"))
    _ = pat.book(gia, "guest", "2030-10-27T10:00")
    _ = add_place(rules("West", "-03:00", [("2030-10-27T13:30:00Z", "-04:00")]))
    _ = gia.send_legs(1, [journey("2030-10-27T09:00", "2030-10-27T08:00", 2)])
    expect not_offered(add_local_guest("gus")) == ["13:00", "14:00"]
  })
}

test "the occurrences that are furthest apart each hold all of the longest interview" {
  with_server(() => {
    (pat, gia, gus) =
      (add_person("pat", "producer"), add_guest_at("gia", "+23:59"), add_local_guest("gus"))
    _ = pat.book(gia, "guest", "2030-10-27T00:00", 720)
    _ = admin().put("/places/2", rules("Island", "+23:59", [("2030-10-27T00:00:00Z", "-23:59")]))
    for time in ["25T12:02", "26T12:00", "27T12:00", "28T11:58"] {
      expect refusal(pat.book(gus, "studio", "2030-10-{time}", 720)) == "409 airtime_taken"
    }

    for time in ["25T12:01", "26T12:01", "27T11:59", "28T11:59"] {
      expect pat.book(gus, "studio", "2030-10-{time}", 720).status() == 201
    }
  })
}

test "a booking that's made while another is clarified never gets the chosen occurrence" {
  with_server(() => {
    (pat, gus) = book_gia()
    _ = put_clock_back()
    first = each(0..2)
    replies = simulate(only: [], () => tasks.map_index(2, i => if i == first {
      move(pat.client, 1, "studio", "2030-10-27T01:30+00:00")
    } else {
      pat.book(gus, "studio", "2030-10-27T01:30+00:00")
    }))

    expect replies[first].status() == 200 and refusal(replies[1 - first]) == "409 airtime_taken"
  })
}
