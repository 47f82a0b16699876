import keys { KeyChecks }
import server/scenarios
import ./station {
  add_person, add_place, admin, london_rules, new_york_rules, refusal, rules, test_keys,
  with_server,
}

with scenarios
with Keys, KeyChecks = test_keys()

test "a place's changes are kept in order, and can be replaced" {
  with_server(() => {
    changes = [("9998-12-31T23:59:00Z", "-00:30"), ("0001-01-01T01:00:00+01:00", "+05:45")]
    id = add_place(rules("Oddity", "+01:00", changes))
    shown = admin().get("/places/{id}")
    expect shown.json_at("changes.0") == `{"at":"0001-01-01T00:00:00Z","offset":"+05:45"}`
    expect shown.json_at("changes.1") == `{"at":"9998-12-31T23:59:00Z","offset":"-00:30"}`

    expect admin().put("/places/{id}", rules("Plain", "+02:00")).status() == 200
    expect admin().get("/places/{id}").body
      == `{"id":2,"name":"Plain","first_offset":"+02:00","changes":[]}`
    expect admin().get("/places").json_at("items")
      == `[{"id":1,"name":"Studio"},{"id":2,"name":"Plain"}]`
  })
}

test "bad clock rules are refused" {
  with_server(() => {
    _ = add_place(london_rules())
    twins = [("2027-03-28T01:00:00Z", "+01:00"), ("2027-03-28T02:00:00+01:00", "+02:00")]
    expect admin().put("/places/1", rules("Studio", "+00:00", twins)).status() == 400
    expect admin().put("/places/1", rules("Studio", "+24:00")).status() == 400
    expect refusal(admin().put("/places/1", london_rules())) == "409 name_taken"
    expect refusal(admin().post("/places", london_rules())) == "409 name_taken"
    expect admin().put("/places/99", new_york_rules()).status() == 404
  })
}

test "a place's name has 1 to 100 characters" {
  with_server(() => {
    for (size, status) in [(0, 400), (101, 400), (100, 201)] {
      expect admin().post("/places", rules("é".repeat(size), "+00:00")).status() == status
    }
  })
}

test "only an administrator changes clock rules" {
  with_server(() => {
    other = add_person("ann", each("guest", "producer")).client
    expect other.get("/places/1").status() == 200
    expect other.put("/places/1", london_rules()).status() == 403
    expect other.post("/places", london_rules()).status() == 403
  })
}
