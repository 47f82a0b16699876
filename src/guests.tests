// A guest's hours, and itineraries of dated legs. Those with journeys are in journey_scenes.tests.
import keys { KeyChecks }
import server/scenarios
import ./station {
  Person, add_person, add_place, admin, london_rules, new_york_rules, refusal, test_keys,
  with_server,
}

with scenarios
with Keys, KeyChecks = test_keys()

test "a guest's times follow their itinerary" {
  with_server(() => {
    (london, new_york) = (add_place(london_rules()), add_place(new_york_rules()))
    gia = add_person("gia", "guest")
    noon = "/guests/{gia.id}/time?at=2027-03-15T12:00:00Z"
    expect refusal(gia.client.get(noon)) == "409 no_itinerary"

    _ = gia.travel(london, [("2027-03-20", london), ("2027-03-10", new_york)])
    expect gia.client.get("/guests/{gia.id}/itinerary").json_at("legs")
      == `[{"from":"2027-03-10","place_id":3},{"from":"2027-03-20","place_id":2}]`
    expect gia.client.get(noon).text_at("local") == "2027-03-15T08:00-04:00"
    expect refusal(gia.client.get("/guests/{gia.id}/time?local=2027-03-19T22:00"))
      == "422 skipped_time"

    _ = gia.travel(london)
    expect gia.client.get(noon).text_at("local") == "2027-03-15T12:00+00:00"
  })
}

test "a bad itinerary is refused" {
  with_server(() => {
    gia = add_person("gia", "guest")
    expect refusal(gia.travel(99)) == "422 unknown_place"
    expect refusal(gia.travel(1, [("2027-03-10", 99)])) == "422 unknown_place"
    expect gia.travel(1, [("2027-03-10", 1), ("2027-03-10", 1)]).status() == 400
    expect gia.travel(1, [("9999-12-31", 1)]).status() == 400
    expect gia.client.get("/guests/{gia.id}/itinerary").status() == 404
  })
}

test "producers read an itinerary, and only its guest or an administrator changes it" {
  with_server(() => {
    (gia, gus) = (add_person("gia", "guest"), add_person("gus", "guest"))
    pat = add_person("pat", "producer")
    _ = gia.travel(1)

    path = "/guests/{gia.id}/itinerary"
    expect pat.client.get(path).status() == 200 and gus.client.get(path).status() == 404
    expect Person { id: gia.id, client: gus.client }.travel(1).status() == 404
    expect Person { id: gia.id, client: pat.client }.travel(1).status() == 403
    expect Person { id: gia.id, client: admin() }.travel(1).status() == 200
    expect pat.travel(1).status() == 404

    expect pat.client.get("/guests").json_at("items")
      == `[{"id":2,"name":"gia"},{"id":3,"name":"gus"}]`
    expect gia.client.get("/guests").status() == 403
  })
}

test "a guest replaces their own hours" {
  with_server(() => {
    (gia, gus) = (add_person("gia", "guest"), add_person("gus", "guest"))
    path = "/guests/{gia.id}/hours"
    expect gia.client.get(path).body == `{"hours":[]}`

    _ = gia.set_hours("09:00", "17:00")
    _ = gus.set_hours("10:00", "11:00")
    late = `{"hours":[{"day":"sunday","from":"22:00","until":"24:00"}]}`
    _ = gia.client.put(path, late)
    expect gia.client.get(path).body == late
    expect gus.client.get("/guests/{gus.id}/hours").int_at("hours.size") == 7

    expect gus.client.get(path).status() == 404 and gus.client.put(path, late).status() == 404
    expect gia.set_hours("22:00", each("22:00", "02:00", "24:01")).status() == 400
  })
}
