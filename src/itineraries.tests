// Itineraries of dated legs, and who may use one. Those with journeys are in journey_scenes.tests.
import keys { KeyChecks }
import server/scenarios
import ./station {
  Person, add_person, add_place, admin, london_rules, new_york_rules, refusal, test_keys,
  with_server,
}

with scenarios
with Keys, KeyChecks = test_keys()

test "a guest's times follow their itinerary" {
  with_server(() => {
    (london, new_york) = (add_place(london_rules()), add_place(new_york_rules()))
    gia = add_person("gia", "guest")
    noon = "/guests/{gia.id}/time?at=2027-03-15T12:00:00Z"
    expect refusal(gia.client.get(noon)) == "409 no_itinerary"

    _ = gia.travel(london, [("2027-03-20", london), ("2027-03-10", new_york)])
    expect gia.client.get("/guests/{gia.id}/itinerary").json_at("legs")
      == `[{"from":"2027-03-10","place_id":3},{"from":"2027-03-20","place_id":2}]`
    expect gia.client.get(noon).text_at("local") == "2027-03-15T08:00-04:00"
    expect refusal(gia.client.get("/guests/{gia.id}/time?local=2027-03-19T22:00"))
      == "422 skipped_time"

    _ = gia.travel(london)
    expect gia.client.get(noon).text_at("local") == "2027-03-15T12:00+00:00"
  })
}

test "a bad itinerary is refused" {
  with_server(() => {
    gia = add_person("gia", "guest")
    expect refusal(gia.travel(99)) == "422 unknown_place"
    expect refusal(gia.travel(1, [("2027-03-10", 99)])) == "422 unknown_place"
    expect gia.travel(1, [("2027-03-10", 1), ("2027-03-10", 1)]).status() == 400
    expect gia.travel(1, [("9999-12-31", 1)]).status() == 400
    expect gia.client.get("/guests/{gia.id}/itinerary").status() == 404
  })
}

test "producers read an itinerary, and only its guest or an administrator changes it" {
  with_server(() => {
    (gia, gus) = (add_person("gia", "guest"), add_person("gus", "guest"))
    pat = add_person("pat", "producer")
    _ = gia.travel(1)

    path = "/guests/{gia.id}/itinerary"
    expect pat.client.get(path).status() == 200 and gus.client.get(path).status() == 404
    expect Person { id: gia.id, client: gus.client }.travel(1).status() == 404
    expect Person { id: gia.id, client: pat.client }.travel(1).status() == 403
    expect Person { id: gia.id, client: admin() }.travel(1).status() == 200
    expect pat.travel(1).status() == 404
  })
}
