import keys { KeyChecks }
import server/scenarios
import ./station { add_person, test_keys, with_server }

with scenarios
with Keys, KeyChecks = test_keys()

test "a producer lists the guests, and a guest can't" {
  with_server(() => {
    (gia, _) = (add_person("gia", "guest"), add_person("gus", "guest"))
    pat = add_person("pat", "producer")
    _ = gia.travel(1)
    expect pat.client.get("/guests").json_at("items")
      == `[{"id":2,"name":"gia"},{"id":3,"name":"gus"}]`
    expect gia.client.get("/guests").status() == 403
  })
}

test "a guest replaces their own hours" {
  with_server(() => {
    (gia, gus) = (add_person("gia", "guest"), add_person("gus", "guest"))
    path = "/guests/{gia.id}/hours"
    expect gia.client.get(path).body == `{"hours":[]}`

    _ = gia.set_hours("09:00", "17:00")
    _ = gus.set_hours("10:00", "11:00")
    late = `{"hours":[{"day":"sunday","from":"22:00","until":"24:00"}]}`
    _ = gia.client.put(path, late)
    expect gia.client.get(path).body == late
    expect gus.client.get("/guests/{gus.id}/hours").int_at("hours.size") == 7

    expect gus.client.get(path).status() == 404 and gus.client.put(path, late).status() == 404
    expect gia.set_hours("22:00", each("22:00", "02:00", "24:01")).status() == 400
  })
}
