// Helpers for the scenes, which run the real server beside an empty database. Their clock starts on
// Monday 2027-03-01, just after 09:00 UTC.
import json
import keys { FakeKeys }
import server/db { Schema }
import server/scenarios { Reply, TestClient, as_user, move_clock }
import server/test_db
import ./availability { Weekday }
import ./database
import ./main
import ./times { instant }

const admin_token: Str = "the admin's token for tests"

// The test database accepts any client, so its password is empty.
pub fn test_keys() -> FakeKeys {
  FakeKeys.with_keys([("DATABASE_URL", "".bytes), ("ADMIN_TOKEN", admin_token.bytes)])
}

pub fn with_server(scene: fn()) { test_db.run(main.main, database.Migrations.steps, scene) }

pub fn with_token(name: Str, token: Str) -> TestClient {
  as_user(name).with_header("authorization", "Bearer {token}")
}

pub fn admin() -> TestClient { with_token("admin", admin_token) }

pub data Person { id: Int, client: TestClient }

pub fn add_person(name: Str, role: Str) -> Person {
  body = json.object().text("name", name).text("role", role).finish()
  id = admin().post("/accounts", body).int_at("id")
  Person { id, client: with_token(name, admin().post("/accounts/{id}/token", "").text_at("token")) }
}

// Returns the body that describes a place.
pub fn rules(name: Str, first_offset: Str, changes: [(Str, Str)] = []) -> Text {
  items =
    changes.map(((at, offset)) => json.object().text("at", at).text("offset", offset).finish())
  "\{\"name\":{json.quote(name)},\"first_offset\":\"{first_offset}\",\"changes\":[{items.join(",")}]}"
}

pub fn london_rules() -> Text {
  rules("London", "+00:00", [
    ("2027-03-28T01:00:00Z", "+01:00"),
    ("2027-10-31T01:00:00Z", "+00:00"),
  ])
}

pub fn new_york_rules() -> Text {
  rules("New York", "-05:00", [
    ("2027-03-14T07:00:00Z", "-04:00"),
    ("2027-11-07T06:00:00Z", "-05:00"),
  ])
}

pub fn add_place(body: Str) -> Int { admin().post("/places", body).int_at("id") }

// Returns a reply's status and error code, as in "409 name_taken".
pub fn refusal(reply: Reply) -> Text { "{reply.status()} {reply.text_at("code")}" }

// This and the next return a leg's JSON.
pub fn dated(from: Str, place_id: Int) -> Text {
  json.object().text("from", from).int("place_id", place_id).finish()
}

// `airports` has the minutes before it and after it.
pub fn journey(departs: Str, arrives: Str, place_id: Int, airports: (Int, Int)? = none) -> Text {
  leg = json.object().text("departs", departs).text("arrives", arrives).int("place_id", place_id)
  (before, after) = airports else return leg.finish()
  leg.int("minutes_before", before).int("minutes_after", after).finish()
}

// Each leg is JSON.
pub fn Person.send_legs(self, home: Int, legs: [Text]) -> Reply {
  body = "\{\"home_place_id\":{home},\"legs\":[{legs.join(",")}]}"
  @client.put("/guests/{@id}/itinerary", body)
}

// Each leg is a date and a place.
pub fn Person.travel(self, home: Int, legs: [(Str, Int)] = []) -> Reply {
  @send_legs(home, legs.map(((from, place)) => dated(from, place)))
}

// Sets the same hours for each day of the week.
pub fn Person.set_hours(self, from: Str, until: Str) -> Reply {
  items = Weekday.all.map(day => {
    json.object().text("day", day.name).text("from", from).text("until", until).finish()
  })

  @client.put("/guests/{@id}/hours", "\{\"hours\":[{items.join(",")}]}")
}

pub fn Person.book(
  self,
  guest: Person,
  anchor: Str,
  time: Str,
  minutes: Int = 30,
  title: Str? = none,
) -> Reply {
  usual = "A talk with {guest.client.name}"
  body = json.object().text("title", title else usual).int("guest_id", guest.id)
  @client.post(
    "/bookings",
    body.text("anchor", anchor).text("time", time).int("minutes", minutes).finish(),
  )
}

pub fn move(client: TestClient, booking_id: Int, anchor: Str, time: Str) -> Reply {
  body = json.object().text("anchor", anchor).text("time", time).finish()
  client.put("/bookings/{booking_id}/time", body)
}

pub fn cancel(client: TestClient, booking_id: Int) -> Reply {
  client.post("/bookings/{booking_id}/cancel", "")
}

pub fn confirm_aired(client: TestClient, booking_id: Int) -> Reply {
  client.post("/bookings/{booking_id}/aired", "")
}

// Records that a party was told. A `time` of none is sent as null, and a `status` of none is left
// out.
pub fn tell(
  client: TestClient,
  booking_id: Int,
  party: Str,
  time: Str?,
  status: Str? = none,
) -> Reply {
  shown = if time is some(text) { json.quote(text) } else { "null" }
  rest = if status is some(text) { ",\"status\":\"{text}\"" } else { "" }
  client.post("/bookings/{booking_id}/told", "\{\"party\":\"{party}\",\"time\":{shown}{rest}}")
}

// Reads a list one booking at a time, and returns their ids.
pub fn listed(query: Str) -> List<Int> {
  var ids = List<Int>(), after = ""
  loop {
    page = json.parse(admin().get("/bookings?limit=1&{query}&after={after}").body)
    for item in page.at("items").items() { ids.push(item.at("id").int()) }
    after = page.at("next").opt_text() else return ids
  }
}

pub fn disturbed() -> List<Int> { listed("disturbed=true") }

// The studio is in London. Pat is a producer, and Gia is a guest who lives in New York and is free
// from 08:00 to 12:00.
pub data Station { pat: Person, gia: Person, new_york: Int }

pub fn open_station() -> Station {
  expect admin().put("/places/1", london_rules()).status() == 200
  (gia, new_york) = (add_person("gia", "guest"), add_place(new_york_rules()))
  _ = gia.travel(new_york)
  _ = gia.set_hours("08:00", "12:00")
  Station { pat: add_person("pat", "producer"), gia, new_york }
}

// Lists the notices that a client sees, each as in "gia: 2027-03-08T09:00 to null".
pub fn notices_for(client: TestClient) -> List<Text> {
  reply = client.get("/notices")
  List.filled_by(reply.int_at("items.size"), i => {
    (told, new_time) = (reply.json_at("items.{i}.told"), reply.json_at("items.{i}.new_time"))
    "{reply.text_at("items.{i}.name")}: {told} to {new_time}".replace("\"", "")
  })
}

// Sets the date and the time, for the server and its database.
pub fn skip_to(at: Str) { move_clock(instant(at).moment() - Clock.now()) }

pub fn set_studio(first_offset: Str, changes: [(Str, Str)] = []) -> Reply {
  admin().put("/places/1", rules("Studio", first_offset, changes))
}

// The studio's clock goes from +01:00 to +00:00 at 2030-10-27T01:00Z, so it shows that hour twice.
pub fn put_clock_back() -> Reply { set_studio("+01:00", [("2030-10-27T01:00:00Z", "+00:00")]) }

fn add_free_guest(name: Str, home: Int) -> Person {
  guest = add_person(name, "guest")
  _ = guest.travel(home)
  _ = guest.set_hours("00:00", "24:00")
  guest
}

// Adds a guest who's free at all hours, and whose home always has this offset.
pub fn add_guest_at(name: Str, offset: Str) -> Person {
  add_free_guest(name, add_place(rules("{name}'s home", offset)))
}

// Adds a guest who's free at all hours, and who lives where the studio is.
pub fn add_local_guest(name: Str) -> Person { add_free_guest(name, 1) }
