// What a booking clashes with. Times are on 2030-03-20, and the studio is in London, at +00:00.
import keys { KeyChecks }
import tasks
import server/scenarios { Reply }
import ./station {
  Person, Station, add_local_guest, add_person, add_place, admin, cancel, confirm_aired, journey,
  move, notices_for, open_station, rules, set_studio, skip_to, test_keys, with_server,
}

with scenarios
with Keys, KeyChecks = test_keys()

const london = 1
const new_york = 2
const paris = 3

const tides = 1
const moths = 2

const just_tides: Str = `[{"id":1,"title":"Tides","guest_name":"Gia","producer_name":"Pat","starts_at":"2030-03-20T18:00:00Z","minutes":60}]`

const just_moths: Str = `[{"id":2,"title":"Moths","guest_name":"Gus","producer_name":"Pia","starts_at":"2030-03-20T18:30:00Z","minutes":30}]`

data Cast { pat: Person, pia: Person, gia: Person, gus: Person, hal: Person }

// Returns the id of a new booking, which never has a clash.
fn book(
  producer: Person,
  title: Str,
  guest: Person,
  time: Str,
  anchor: Str = "guest",
  minutes: Int = 30,
) -> Int {
  reply = producer.book(guest, anchor, "2030-03-20T{time}", minutes, title)
  expect reply.status() == 201 and reply.json_at("clashes_with") == "[]"
  reply.int_at("id")
}

fn book_tides_and_moths() -> Cast {
  _ = add_place(rules("New York", "-04:00"))
  _ = add_place(rules("Paris", "+01:00"))
  (pat, pia) = (add_person("Pat", "producer"), add_person("Pia", "producer"))
  (gia, gus, hal) = (add_local_guest("Gia"), add_local_guest("Gus"), add_local_guest("Hal"))
  expect book(pat, "Tides", gia, "18:00", "studio", 60) == tides
  expect book(pia, "Moths", gus, "14:30") == moths
  Cast { pat, pia, gia, gus, hal }
}

fn Person.go_to(self, place_id: Int) -> Reply { @travel(london, [("2030-03-19", place_id)]) }

fn clash_ids(booking: Reply) -> List<Int> {
  List.filled_by(booking.int_at("clashes_with.size"), i => booking.int_at("clashes_with.{i}.id"))
}

fn Person.clashes_of(self, id: Int) -> List<Int> { clash_ids(@client.get("/bookings/{id}")) }

test "two bookings that come to overlap list each other, for any producer or administrator" {
  with_server(() => {
    Cast { pat, pia, gus, .. } = book_tides_and_moths()
    expect gus.go_to(new_york).json_at("changed_bookings") == "[{moths}]"
    for client in [pat.client, pia.client, admin()] {
      expect client.get("/bookings/{tides}").json_at("clashes_with") == just_moths
      expect client.get("/bookings/{moths}").json_at("clashes_with") == just_tides
      disturbed = client.get("/bookings?disturbed=true")
      expect disturbed.int_at("items.size") == 2
      expect disturbed.json_at("items.0.clashes_with") == just_moths
      expect disturbed.json_at("items.1.clashes_with") == just_tides
    }

    expect notices_for(pat.client) == ["Pia: 2030-03-20T14:30 to 2030-03-20T18:30"]
  })
}

test "a clash is listed even if a filter or a page leaves the other booking out" {
  with_server(() => {
    Cast { pat, gia, gus, .. } = book_tides_and_moths()
    _ = gus.go_to(new_york)
    for query in ["guest_id={gia.id}", "limit=1", "until=2030-03-20T18:30:00Z"] {
      page = pat.client.get("/bookings?{query}")
      expect page.int_at("items.size") == 1 and page.int_at("items.0.id") == tides
      expect page.json_at("items.0.clashes_with") == just_moths
    }
  })
}

test "clashes are in order of start, and bookings that only touch aren't listed" {
  with_server(() => {
    Cast { pat, pia, gus, .. } = book_tides_and_moths()
    (earlier, touching) = (book(pia, "Crows", gus, "13:45"), book(pia, "Dunes", gus, "15:00"))
    _ = gus.go_to(new_york)
    expect pat.clashes_of(tides) == [earlier, moths]
    expect pat.clashes_of(moths) == [tides] and pat.clashes_of(earlier) == [tides]
    expect pat.clashes_of(touching).is_empty()
  })
}

test "clashes that start together are in order of id" {
  with_server(() => {
    Cast { pat, gus, hal, .. } = book_tides_and_moths()
    eels = book(pat, "Eels", hal, "19:30")
    _ = hal.go_to(paris)
    _ = gus.go_to(new_york)
    expect pat.clashes_of(tides) == [moths, eels]
    expect pat.clashes_of(moths) == [tides, eels]
  })
}

test "the longest interview clashes in its first and last minutes, and not beyond them" {
  with_server(() => {
    Station { pat, gia, new_york: home } = open_station()
    _ = gia.set_hours("00:00", "24:00")
    long = pat.book(gia, "studio", "2027-03-08T12:00", 720).int_at("id")

    // Each of these starts a minute clear of it, and moves closer when New York's clock is changed.
    (time, minutes, offset, clashes) = each(
      ("2027-03-08T19:01", 1, "-04:59", false),
      ("2027-03-08T19:01", 1, "-04:58", true),
      ("2027-03-08T06:58", 1, "-05:01", false),
      ("2027-03-08T06:58", 1, "-05:02", true),
      ("2027-03-07T18:59", 720, "-05:01", false),
      ("2027-03-07T18:59", 720, "-05:02", true),
    )
    other = pat.book(gia, "guest", time, minutes).int_at("id")
    _ = admin().put("/places/{home}", rules("New York", offset))
    for id in [long, other] {
      shown = pat.client.get("/bookings/{id}")
      expect shown.json_at("has_clash") == "{clashes}"
      expect shown.int_at("clashes_with.size") == if clashes { 1 } else { 0 }
    }
  })
}

test "moving a booking clear empties both lists" {
  with_server(() => {
    Cast { pat, gus, .. } = book_tides_and_moths()
    _ = gus.go_to(new_york)
    expect clash_ids(move(pat.client, tides, "studio", "2030-03-20T17:30")).is_empty()
    expect pat.clashes_of(moths).is_empty()
  })
}

test "canceling a booking empties both lists" {
  with_server(() => {
    Cast { pat, pia, gus, .. } = book_tides_and_moths()
    _ = gus.go_to(new_york)
    expect clash_ids(cancel(pia.client, moths)).is_empty()
    expect pat.clashes_of(tides).is_empty()
  })
}

test "a booking that has lost its start clashes with nothing" {
  with_server(() => {
    Cast { pat, gus, .. } = book_tides_and_moths()
    _ = gus.go_to(new_york)
    flight = journey("2030-03-20T11:00", "2030-03-20T15:00", new_york)
    _ = gus.send_legs(london, [flight])
    expect pat.client.get("/bookings/{moths}").text_at("status") == "skipped_time"
    expect pat.clashes_of(tides).is_empty() and pat.clashes_of(moths).is_empty()
  })
}

test "a guest is shown a clash with their own booking, but never with another guest's" {
  with_server(() => {
    Cast { pat, pia, gia, gus, .. } = book_tides_and_moths()
    kites = book(pia, "Kites", gia, "14:00")
    _ = gia.go_to(new_york)
    just_kites = `[{"id":3,"title":"Kites","guest_name":"Gia","producer_name":"Pia","starts_at":"2030-03-20T18:00:00Z","minutes":30}]`
    expect gia.client.get("/bookings/{tides}").json_at("clashes_with") == just_kites

    _ = gus.go_to(new_york)
    expect pat.clashes_of(tides) == [kites, moths]
    expect gia.clashes_of(tides) == [kites]
    expect gia.client.get("/bookings").json_at("items.0.clashes_with") == just_kites
    his = gus.client.get("/bookings/{moths}")
    expect his.json_at("has_clash") == "true" and clash_ids(his).is_empty()
  })
}

test "a page that's read while a clash begins or ends shows it on both bookings, or on neither" {
  with_server(() => {
    Cast { pat, gus, .. } = book_tides_and_moths()
    (from, to) = each((london, new_york), (new_york, london))
    _ = gus.go_to(from)
    before = pat.client.get("/bookings").body
    first = each(0..2)
    replies = simulate(only: [], () => tasks.map_index(2, i => if i == first {
      pat.client.get("/bookings")
    } else {
      gus.go_to(to)
    }))

    after = pat.client.get("/bookings").body
    expect before != after and [before, after].has(replies[first].body)
  })
}

test "a retry of making a booking gets its first reply, even if a clash has come since" {
  with_server(() => {
    _ = add_place(rules("New York", "-04:00"))
    (pat, gia, gus) =
      (add_person("Pat", "producer"), add_local_guest("Gia"), add_local_guest("Gus"))
    careful = Person { id: pat.id, client: pat.client.with_header("idempotency-key", "k") }
    first = careful.book(gia, "studio", "2030-03-20T18:00")
    his = book(pat, "Moths", gus, "14:00")
    _ = gus.travel(new_york)

    retry = careful.book(gia, "studio", "2030-03-20T18:00")
    expect retry.status() == 201 and retry.body == first.body
    expect retry.json_at("has_clash") == "false" and clash_ids(retry).is_empty()
    expect pat.clashes_of(first.int_at("id")) == [his]
  })
}

test "confirming that a booking aired shows its clashes, and a retry doesn't show one that has ended" {
  with_server(() => {
    Cast { pat, pia, gus, .. } = book_tides_and_moths()
    _ = gus.go_to(new_york)
    skip_to("2030-03-20T18:10:00Z")
    _ = set_studio("-01:00")
    careful = pat.client.with_header("idempotency-key", "k")
    expect confirm_aired(careful, tides).json_at("clashes_with") == just_moths

    _ = cancel(pia.client, moths)
    retry = confirm_aired(careful, tides)
    expect retry.status() == 200 and clash_ids(retry).is_empty()
    expect retry.body == pat.client.get("/bookings/{tides}").body
  })
}

test "bookings that overlap still list each other once they're over" {
  with_server(() => {
    Cast { pat, gus, .. } = book_tides_and_moths()
    _ = gus.go_to(new_york)
    skip_to("2030-03-21T00:00:00Z")
    expect pat.clashes_of(tides) == [moths] and pat.clashes_of(moths) == [tides]
  })
}
