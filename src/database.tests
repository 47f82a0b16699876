// The database's own checks have to refuse writes that no route should make, and no others.
import keys { KeyChecks }
import random { Rng }
import sql
import server/scenarios
import server/test_db
import ./station {
  Person, Station, add_guest_at, add_person, add_place, admin, journey, notices_for, open_station,
  rules, test_keys, with_server,
}
import ./times { Instant, Offset, WallTime, instant }

with scenarios
with Keys, KeyChecks = test_keys()

type Change {}

// Returns the name of the rule that refuses this statement.
fn broken_by(statement: sql.Statement) -> Text? {
  with db.Pool = db.new_pool(), db.Db = test_db.of_scene() {
    _ = db.execute(statement) catch failure {
      :constraint(name) = failure.cause else fail failure
      return "{name}"
    }
  }

  none
}

test "the database refuses a booking whose time differs from its anchor time" {
  with_server(() => {
    Station { pat, gia, .. } = open_station()
    _ = pat.book(gia, "guest", "2027-03-08T09:00")
    expect broken_by("update booking set guest_time = '2027-03-08T10:00'") == "keeps_anchor_time"
  })
}

test "the database refuses a start at which the anchor clock shows another time" {
  with_server(() => {
    Station { pat, gia, .. } = open_station()
    _ = gia.set_hours("00:00", "24:00")
    expect pat.book(gia, each("guest", "studio"), "2027-03-08T09:00").status() == 201
    expect broken_by("update booking set starts_at = starts_at + interval '1 minute'")
      == "starts_at_anchor_time"

    ten = "2027-03-08T10:00"
    expect broken_by(
      "update booking set anchor_time = {ten}, studio_time = {ten}, guest_time = {ten}"
    ) == "starts_at_anchor_time"
  })
}

test "the database refuses a start that slips from one 01:30 to the other" {
  with_server(() => {
    Station { pat, gia, .. } = open_station()
    _ = gia.set_hours("00:00", "24:00")
    (anchor, time) = each(("studio", "2027-10-31T01:30+01:00"), ("guest", "2027-11-07T01:30-04:00"))
    expect pat.book(gia, anchor, time).status() == 201
    expect broken_by("update booking set starts_at = starts_at + interval '1 hour'")
      == "starts_at_anchor_time"
  })
}

test "the database refuses a change of clocks that keeps a start by altering its anchor time" {
  with_server(() => {
    Station { pat, gia, new_york } = open_station()
    chicago = add_place(rules("Chicago", "-06:00"))
    _ = pat.book(gia, "guest", "2027-03-08T09:00")

    // Each of these puts Gia's clock back an hour.
    change: sql.Fragment<Change> = match each("place", "clock_change", "itinerary", "leg") {
      "place" => "update place set first_offset = '-06:00' where id = {new_york}"
      "clock_change" => "insert into clock_change values ({new_york}, now(), '-06:00')"
      "itinerary" => "update itinerary set home_place_id = {chicago}"
      else => "insert into leg values ({gia.id}, '2027-03-02', {chicago}, 0)"
    }

    expect broken_by("""
      with changed as ({change})
      update booking set anchor_time = '2027-03-08T08:00', guest_time = '2027-03-08T08:00'
      """)
      == "terms_outlast_clocks"
  })
}

test "the database agrees that a leg has begun, even if its clock then goes back to the day before" {
  with_server(() => {
    Station { pat, gia, new_york } = open_station()
    _ = gia.set_hours("00:00", "24:00")
    island = add_place(rules("Island", "+00:00", [("2027-03-10T00:01:00Z", "-02:00")]))
    _ = gia.travel(new_york, [("2027-03-10", island)])
    for (time, start) in [("18:59", "2027-03-09T23:59:00Z"), ("23:00", "2027-03-10T01:00:00Z")] {
      expect pat.book(gia, "guest", "2027-03-09T{time}", 1).text_at("starts_at") == start
    }
  })
}

test "the database agrees on where a guest is, when their legs cross the date line" {
  with_server(() => {
    Station { pat, gia, new_york } = open_station()
    _ = gia.set_hours("00:00", "24:00")
    (west, east) = (add_place(rules("West", "-23:59")), add_place(rules("East", "+23:59")))
    _ = gia.travel(1, [
      ("2027-03-09", new_york),
      ("2027-03-10", west),
      ("2027-03-11", each(west, east)),
      ("2027-03-12", 1),
    ])
    query = "from=2027-03-08&to=2027-03-12&minutes=1&step=360"
    slots = pat.client.get("/guests/{gia.id}/slots?{query}")
    expect slots.int_at("slots.size") == 20
    for i in 0..20 {
      expect pat.book(gia, "guest", slots.text_at("slots.{i}.guest_time"), 1).text_at("starts_at")
        == slots.text_at("slots.{i}.starts_at")
    }
  })
}

// Everything happens at a multiple of six hours or a minute to either side, so edges keep meeting.
fn edge(quarter_day: Int, nudge: Int) -> Instant {
  Instant(Int(instant("2027-03-09T00:00:00Z")) + quarter_day * 6 * 60 + nudge)
}

fn any_offset(edit rng: Rng) -> Text {
  "{Offset((rng.between(-4, 4) * 6 * 60 + rng.between(-1, 1)).clamp(-1439, 1439))}"
}

fn any_rules(edit rng: Rng, name: Str) -> Text {
  var changes = List<(Text, Text)>()
  for quarter_day in 0..20 {
    if rng.chance(0.3) {
      changes.push(("{edge(quarter_day, rng.between(-1, 1))}", any_offset(edit rng)))
    }
  }

  rules(name, any_offset(edit rng), changes.map(((at, to)) => (at[..], to[..])))
}

// The database works out a guest's clock for itself, and refuses the booking if it disagrees.
test "the database agrees with the server on a guest's clock, whatever the offsets and the legs" {
  set_time_limit(5m)
  var rng = random.new(each(1..=8))
  with_server(() => {
    Station { pat, gia, new_york } = open_station()
    _ = gia.set_hours("00:00", "24:00")
    var legs = List<(Str, Int)>()
    for day in ["2027-03-10", "2027-03-11", "2027-03-12", "2027-03-13"] {
      if rng.chance(0.8) { legs.push((day, add_place(any_rules(edit rng, day)))) }
    }

    expect gia.travel(new_york, legs).status() == 200
    for quarter_day in 0..=20 {
      for nudge in -1..=1 {
        at = edge(quarter_day, nudge)
        local = pat.client.get("/guests/{gia.id}/time?at={at}").text_at("local")
        expect pat.book(gia, "guest", local, 1).text_at("starts_at") == "{at}"
      }
    }
  })
}

// Compares the guest's time as the server and the database each work it out.
fn expect_same_clock(guest: Person, at: Instant) {
  shown = guest.client.get("/guests/{guest.id}/time?at={at}").text_at("local")
  with db.Pool = db.new_pool(), db.Db = test_db.of_scene() {
    reading = db.one<Text>("select local_at(place_of_guest({guest.id}, {at}), {at})::text")
    expect reading == "{shown[..10]} {shown[11..16]}:00"
  }
}

test "the database agrees on when a journey arrives, whatever the rules come to be" {
  set_time_limit(5m)
  var rng = random.new(each(1..=12))
  with_server(() => {
    Station { gia, .. } = open_station()
    places = List.filled_by(4, i => add_place(rules("Stop {i}", "+00:00")))
    legs = List.filled_by(4, i => {
      offset = if rng.chance(0.5) { some(Offset(0)) } else { none }
      departs = WallTime { local: edge(3 + 3 * i, 0).at_offset(0) }
      arrives = WallTime { local: edge(4 + 3 * i, rng.between(-1, 1)).at_offset(0), offset }
      journey("{departs}", "{arrives}", places[i])
    })

    expect gia.send_legs(1, legs).status() == 200
    for i, id in places {
      expect admin().put("/places/{id}", any_rules(edit rng, "Stop {i}")).status() == 200
    }

    for quarter_day in 0..=20 {
      for nudge in -1..=1 { expect_same_clock(gia, edge(quarter_day, nudge)) }
    }
  })
}

test "the database agrees on journeys at the calendar's ends, and on those pushed beyond them" {
  with_server(() => {
    Station { pat, gia, new_york } = open_station()
    (west, east) = (add_place(rules("West", "-04:00")), add_place(rules("East", "+01:00")))
    legs = [
      journey("0000-12-31T20:00", "0000-12-31T23:00", west),
      journey("9998-12-31T12:00", "9999-01-01T00:30", east),
    ]
    expect gia.send_legs(new_york, legs).status() == 200
    expect pat.book(gia, "guest", "2027-03-08T09:00").text_at("starts_at") == "2027-03-08T13:00:00Z"

    expect admin().put("/places/{west}", rules("West", "+02:00")).json_at("changed_bookings")
      == "[1]"
    expect admin().put("/places/{east}", rules("East", "-01:00")).json_at("changed_bookings")
      == "[]"
    for at in ["2027-03-08T09:00:00Z", "9998-12-31T23:58:00Z", "9998-12-31T23:59:00Z"] {
      expect_same_clock(gia, instant(at))
    }
  })
}

test "sending a place's rules again mends the bookings after an edit by hand" {
  with_server(() => {
    (pat, gia) = (add_person("pat", "producer"), add_guest_at("gia", "+00:00"))
    booked = pat.book(gia, "guest", "2030-03-20T10:00")
    expect broken_by("update place set first_offset = '-01:00' where id = 2") is none
    expect admin().get("/bookings/1").body == booked.body and notices_for(admin()).is_empty()

    (id, same) = each((2, rules("gia's home", "-01:00")), (1, rules("Studio", "+00:00")))
    expect admin().put("/places/{id}", same).json_at("changed_bookings") == "[1]"
    expect notices_for(admin()) == ["pat: 2030-03-20T10:00 to 2030-03-20T11:00"]
  })
}
