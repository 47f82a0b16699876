// Journeys, through the server. A time with no date is on 2030-03-15. Itineraries with only dated
// legs are in itineraries.tests, and journeys.tests works out single journeys without a server.
import json
import keys { KeyChecks }
import tasks
import server/scenarios { Reply }
import ./station {
  Person, add_local_guest, add_person, add_place, admin, cancel, dated, disturbed, journey, move,
  notices_for, refusal, rules, skip_to, tell, test_keys, with_server,
}

with scenarios
with Keys, KeyChecks = test_keys()

const london = 1
const new_york = 2
const sydney = 3
const los_angeles = 4

const day: Str = "2030-03-15T"

fn brief(text: Str) -> Text { text.replace(day, "").replace("\"", "") }

// A journey that departs and arrives on that day.
fn flight(departs: Str, arrives: Str, place_id: Int, airports: (Int, Int)? = none) -> Text {
  journey(day + departs, day + arrives, place_id, airports)
}

fn on_time() -> Text { flight("11:00", "15:00", new_york, (120, 60)) }
fn delayed() -> Text { flight("13:30", "17:30", new_york, (120, 60)) }

fn add_traveler(name: Str, home: Int, legs: [Text]) -> Person {
  guest = add_person(name, "guest")
  _ = guest.set_hours("08:00", "20:00")
  expect guest.send_legs(home, legs).status() == 200
  guest
}

// Returns Pat, a producer, and Gia, who's in the air from 11:00Z until 19:00Z.
fn send_gia_to_new_york() -> (Person, Person) {
  for (name, offset) in [("New York", "-04:00"), ("Sydney", "+11:00"), ("Los Angeles", "-07:00")] {
    _ = add_place(rules(name, offset))
  }

  (add_person("pat", "producer"), add_traveler("gia", london, [on_time()]))
}

fn set_new_york(first_offset: Str, changes: [(Str, Str)] = []) -> Reply {
  admin().put("/places/{new_york}", rules("New York", first_offset, changes))
}

fn Person.legs(self) -> Text { @client.get("/guests/{@id}/itinerary").json_at("legs") }

fn Person.convert(self, name: Str, time: Str) -> Reply {
  @client.get("/guests/{@id}/time?{name}={day}{time.percent_encode()}")
}

// Lists the day's slots, each as its start and its time for the guest.
fn Person.slots(self) -> List<Text> {
  reply = admin().get("/guests/{@id}/slots?from=2030-03-15&to=2030-03-15&minutes=30&step=30")
  List.filled_by(reply.int_at("slots.size"), i => {
    brief("{reply.text_at("slots.{i}.starts_at")} {reply.text_at("slots.{i}.guest_time")}")
  })
}

// Returns a booking's status, start, time for the guest, and flags.
fn booking(id: Int) -> Text {
  shown = admin().get("/bookings/{id}")
  values = ["status", "starts_at", "guest_time"].map(name => shown.json_at(name))
  flags = ["is_in_transit", "is_outside_hours"].filter(name => shown.json_at(name) == "true")
  brief((values + flags.map(name => Text(name))).join(" "))
}

fn notices() -> List<Text> { notices_for(admin()).map(notice => brief(notice)) }

fn bad_time(reply: Reply) -> Text {
  brief("{refusal(reply)} {reply.text_at("field")} {reply.json_at("choices")}")
}

test "a travel day's slots leave out the journey, and follow each place's clock" {
  with_server(() => {
    (_, gia) = send_gia_to_new_york()
    evening = List.filled_by(8, i => {
      minutes = (i % 2 * 30).zero_pad(2)
      "{20 + i / 2}:{minutes}:00Z {16 + i / 2}:{minutes}"
    })

    expect gia.slots()[..2] == ["08:00:00Z 08:00", "08:30:00Z 08:30"]
    expect gia.slots()[2..] == evening
  })
}

test "an interview isn't booked or moved into transit" {
  with_server(() => {
    (pat, gia) = send_gia_to_new_york()
    id = pat.book(gia, "guest", day + "08:30").int_at("id")
    for (anchor, time) in [
      ("guest", "08:31"),
      ("guest", "15:30"),
      ("guest", "16:00+00:00"),
      ("studio", "12:00"),
    ] {
      expect refusal(pat.book(gia, anchor, day + time)) == "409 in_transit"
      expect refusal(move(pat.client, id, anchor, day + time)) == "409 in_transit"
    }

    aloft = pat.book(gia, "guest", day + "12:00")
    expect refusal(aloft) == "422 skipped_time" and aloft.json_at("choices") == "[]"
  })
}

test "an instant in the air is only named with its offset" {
  with_server(() => {
    (_, gia) = send_gia_to_new_york()
    expect gia.convert("at", "16:00:00Z").text_at("local") == day + "16:00+00:00"
    expect gia.convert("local", "16:00+00:00").text_at("at") == day + "16:00:00Z"
    expect gia.convert("local", "16:00").text_at("at") == day + "20:00:00Z"
    expect refusal(gia.convert("local", "12:00")) == "422 skipped_time"

    wrong = gia.convert("local", "16:00+01:00")
    expect refusal(wrong) == "422 wrong_offset"
      and brief(wrong.json_at("choices")) == "[16:00-04:00]"
  })
}

fn book_the_evening(pat: Person, gia: Person) {
  for (anchor, time) in [
    ("guest", "16:00"),
    ("studio", "21:00"),
    ("studio", "22:00"),
    ("studio", "22:30"),
  ] {
    expect pat.book(gia, anchor, day + time).status() == 201
  }
}

test "a delayed flight disturbs the bookings that it reaches, until it's undone" {
  with_server(() => {
    (pat, gia) = send_gia_to_new_york()
    book_the_evening(pat, gia)
    expect gia.send_legs(london, [delayed()]).json_at("changed_bookings") == "[1,2,3]"
    expect disturbed() == [2, 3, 1]
    expect booking(1) == "skipped_time null null"
    expect booking(2) == "scheduled 21:00:00Z 21:00+00:00 is_in_transit is_outside_hours"
    expect booking(3) == "scheduled 22:00:00Z 18:00 is_in_transit"
    expect notices() == ["gia: 16:00 to null", "pat: 20:00 to null", "gia: 17:00 to 21:00+00:00"]

    gus = add_traveler("gus", new_york, [])
    expect refusal(pat.book(gus, "studio", day + "22:00")) == "409 airtime_taken"

    expect gia.send_legs(london, [on_time()]).json_at("changed_bookings") == "[1,2,3]"
    expect disturbed().is_empty()
  })
}

test "a booking in transit is disturbed until it's over" {
  with_server(() => {
    (pat, gia) = send_gia_to_new_york()
    _ = pat.book(gia, "studio", day + "22:00")
    _ = gia.send_legs(london, [delayed()])
    skip_to(day + "22:29:00Z")
    expect disturbed() == [1]
    skip_to(day + "22:30:00Z")
    expect disturbed().is_empty()
  })
}

test "a journey that's entered once an interview has begun doesn't flag it" {
  with_server(() => {
    _ = add_place(rules("New York", "-04:00"))
    (pat, gia) = (add_person("pat", "producer"), add_local_guest("gia"))
    booked = pat.book(gia, "studio", "2030-03-20T10:00")
    skip_to("2030-03-20T10:00:00Z")
    leg = journey("2030-03-20T10:10", "2030-03-20T15:00", new_york)
    expect gia.send_legs(london, [leg]).json_at("changed_bookings") == "[]"
    shown = pat.client.get("/bookings/1")
    expect shown.body == booked.body and shown.json_at("is_in_transit") == "false"
    expect disturbed().is_empty()
  })
}

test "across the date line, only a time that occurs twice on the ground needs its offset" {
  with_server(() => {
    (pat, _) = send_gia_to_new_york()
    hal = add_traveler("hal", sydney, [flight("11:00", "06:30", los_angeles)])
    expect pat.book(hal, "guest", day + "12:00").text_at("starts_at") == day + "19:00:00Z"
    twice = pat.book(hal, "guest", day + "10:00")
    expect refusal(twice) == "422 repeated_time"
    expect brief(twice.json_at("choices")) == "[10:00+11:00,10:00-07:00]"

    id = pat.book(hal, "guest", day + "10:00+11:00").int_at("id")
    expect booking(id) == "scheduled 2030-03-14T23:00:00Z 10:00+11:00"
    _ = hal.send_legs(sydney, [flight("09:00", "06:30", los_angeles)])
    expect booking(id) == "scheduled 2030-03-14T23:00:00Z 10:00+11:00 is_in_transit"
    expect notices().is_empty()
  })
}

test "a journey keeps its local times when the rules change, and bookings are retimed" {
  with_server(() => {
    (pat, gia) = send_gia_to_new_york()
    _ = pat.book(gia, "studio", day + "20:00")
    expect set_new_york("-05:00").json_at("changed_bookings") == "[1]"
    expect booking(1) == "scheduled 20:00:00Z 15:00 is_in_transit"
    expect notices() == ["gia: 16:00 to 15:00"]
    expect gia.legs() == "[{on_time()}]"
  })
}

test "an arrival that comes to be repeated is the later one, and one that's skipped is the skip" {
  with_server(() => {
    (pat, gia) = send_gia_to_new_york()
    _ = set_new_york("-04:00", [("2030-03-15T19:30:00Z", "-05:00")])
    expect gia.slots()[2] == "21:00:00Z 16:00"
    expect bad_time(gia.send_legs(london, [on_time()]))
      == "422 repeated_time legs[0].arrives [15:00-04:00,15:00-05:00]"

    _ = set_new_york("-04:00", [("2030-03-15T18:30:00Z", "-03:00")])
    expect gia.slots()[2] == "19:30:00Z 16:30"
    expect pat.book(gia, "guest", day + "16:30").status() == 201
  })
}

test "a guest who only heard that a delay left no time isn't counted as told of a cancellation" {
  with_server(() => {
    (pat, gia) = send_gia_to_new_york()
    book_the_evening(pat, gia)
    _ = gia.send_legs(london, [delayed()])
    _ = cancel(admin(), 1)
    expect refusal(tell(pat.client, 1, "guest", none, "skipped_time")) == "409 time_changed"
    expect notices().has("gia: 16:00 to null")

    expect tell(pat.client, 1, "guest", none, each(some("canceled"), none)).status() == 204
    expect not notices().has("gia: 16:00 to null")
  })
}

test "a leg is either dated or a journey" {
  with_server(() => {
    (_, gia) = send_gia_to_new_york()
    for leg in [
      Text(`{"place_id":2}`),
      `{"place_id":2,"from":"2030-03-15","departs":"2030-03-15T11:00"}`,
      `{"place_id":2,"from":"2030-03-15","departs":"2030-03-15T11:00","arrives":"2030-03-15T15:00"}`,
      `{"place_id":2,"from":null,"departs":"2030-03-15T11:00","arrives":"2030-03-15T15:00"}`,
      `{"place_id":2,"from":"2030-03-15","arrives":"2030-03-15T15:00"}`,
      `{"place_id":2,"from":"2030-03-15","minutes_before":0}`,
      `{"place_id":2,"from":"2030-03-15","minutes_after":0}`,
      `{"place_id":2,"departs":"2030-03-15T11:00"}`,
      `{"place_id":2,"arrives":"2030-03-15T15:00"}`,
      flight("11:00", "15:00", new_york, (0, 721)),
      flight("11:00", "15:00", new_york, (-1, 0)),
    ] {
      expect gia.send_legs(london, [leg]).status() == 400
    }

    expect gia.legs() == "[{on_time()}]"
    expect gia.send_legs(london, [flight("11:00", "15:00", new_york, (720, 720))]).status() == 200
  })
}

test "an itinerary with a journey has to be in order" {
  with_server(() => {
    (_, gia) = send_gia_to_new_york()
    (onward, back) = (flight("15:00", "18:00", los_angeles), dated("2030-03-20", london))
    expect gia.send_legs(london, [on_time(), onward, back]).status() == 200
    kept = "[{on_time()},{flight("15:00", "18:00", los_angeles, (0, 0))},{back}]"
    expect gia.legs() == kept

    for legs in [
      [on_time(), flight("14:59", "18:00", los_angeles), back],
      [on_time(), onward, dated("2030-03-16", london)],
      [flight("11:00", "07:00", new_york), onward, back],
      [flight("11:00", "06:00", new_york), onward, back],
      [back, on_time(), onward],
      [on_time(), back, dated("2030-03-19", sydney)],
    ] {
      expect refusal(gia.send_legs(london, legs)) == "422 legs_out_of_order"
      expect gia.legs() == kept
    }
  })
}

test "beside a journey, dated legs go by when they begin, and not by their dates" {
  with_server(() => {
    (_, gia) = send_gia_to_new_york()
    (first, second) = (dated("2030-03-15", sydney), dated("2030-03-15", london))
    expect refusal(gia.send_legs(new_york, [second, first, on_time()])) == "422 legs_out_of_order"
    expect gia.send_legs(new_york, [first, second, on_time()]).status() == 200

    // She has already had that morning in Sydney.
    expect gia.slots()[..2] == ["08:00:00Z 08:00+00:00", "08:30:00Z 08:30+00:00"]
  })
}

test "a journey's time is refused as any other is, by its field, and an offset clarifies it" {
  with_server(() => {
    (_, gia) = send_gia_to_new_york()
    _ = set_new_york("-04:00", [
      ("2030-03-15T21:00:00Z", "-05:00"),
      ("2030-03-15T23:00:00Z", "-04:00"),
    ])
    for (departs, arrives, why) in [
      ("16:30", "20:00", "422 repeated_time legs[1].departs [16:30-04:00,16:30-05:00]"),
      ("18:30", "20:00", "422 skipped_time legs[1].departs []"),
      ("15:30+00:00", "20:00", "422 wrong_offset legs[1].departs [15:30-04:00]"),
      ("15:30", "20:00-04:00", "422 wrong_offset legs[1].arrives [20:00-07:00]"),
    ] {
      expect bad_time(gia.send_legs(london, [on_time(), flight(departs, arrives, los_angeles)]))
        == why
    }

    for arrives in ["soon", "9999-06-01T12:00"] {
      reply = gia.send_legs(london, [on_time().replace(day + "15:00", arrives)])
      expect reply.status() == 400 and reply.text_at("field") == "legs[0].arrives"
    }

    expect refusal(gia.send_legs(london, [flight("11:00", "15:00", 99)])) == "422 unknown_place"

    onward = flight("16:30-05:00", "20:00-07:00", los_angeles, (0, 0))
    expect gia.send_legs(london, [on_time(), onward]).status() == 200
    expect gia.legs() == "[{on_time()},{onward}]"
    expect gia.slots()[2..] == ["20:00:00Z 16:00-04:00", "20:30:00Z 16:30", "21:00:00Z 16:00-05:00"]
  })
}

test "an offset that the rules no longer have reads back, and is refused if it's sent again" {
  with_server(() => {
    (_, gia) = send_gia_to_new_york()
    _ = gia.send_legs(london, [journey("2030-03-20T11:00", "2030-03-20T15:00-04:00", new_york)])
    _ = set_new_york("-05:00")
    path = "/guests/{gia.id}/itinerary"
    shown = gia.client.get(path)
    expect shown.text_at("legs.0.arrives") == "2030-03-20T15:00-04:00"
    expect bad_time(gia.client.put(path, shown.body))
      == "422 wrong_offset legs[0].arrives [2030-03-20T15:00-05:00]"
  })
}

test "an itinerary is refused for an unknown place, then for a bad time, and then for its order" {
  with_server(() => {
    (_, gia) = send_gia_to_new_york()
    backward = journey("2030-03-20T11:00", "2030-03-20T06:00", new_york)
    for (departs, place_id, why) in [
      ("12:00+05:00", 99, "422 unknown_place"),
      ("12:00+05:00", london, "422 wrong_offset"),
      ("12:00", london, "422 legs_out_of_order"),
    ] {
      onward = journey("2030-03-20T{departs}", "2030-03-20T22:00", place_id)
      expect refusal(gia.send_legs(london, [backward, onward])) == why
    }
  })
}

test "a booking that's made just as a flight is delayed is either refused or flagged" {
  with_server(() => {
    (pat, gia) = send_gia_to_new_york()
    first = each(0..2)
    replies = simulate(only: [], () => tasks.map_index(2, i => if i == first {
      pat.book(gia, "studio", day + "22:00")
    } else {
      gia.send_legs(london, [delayed()])
    }))

    if replies[first].status() == 201 {
      expect booking(replies[first].int_at("id")) == "scheduled 22:00:00Z 18:00 is_in_transit"
      expect replies[1 - first].json_at("changed_bookings") == json.encode(disturbed())
    } else {
      expect refusal(replies[first]) == "409 in_transit"
      expect replies[1 - first].json_at("changed_bookings") == "[]"
    }
  })
}
