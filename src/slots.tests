import keys { KeyChecks }
import server/scenarios
import ./station { Person, Station, admin, open_station, rules, test_keys, with_server }

with scenarios
with Keys, KeyChecks = test_keys()

fn Person.studio_times(self, guest: Person, query: Str) -> List<Text> {
  reply = @client.get("/guests/{guest.id}/slots?{query}")
  List.filled_by(reply.int_at("slots.size"), i => reply.text_at("slots.{i}.studio_time"))
}

test "slots follow the guest's travels, and leave out what's booked" {
  with_server(() => {
    Station { pat, gia, new_york } = open_station()
    _ = gia.travel(new_york, [("2027-03-15", 1)])
    _ = pat.book(gia, "studio", "2027-03-13T16:59", 1)
    expect pat.studio_times(gia, "from=2027-03-13&to=2027-03-15&minutes=180&step=60") == [
      "2027-03-13T13:00",
      "2027-03-14T12:00",
      "2027-03-14T13:00",
      "2027-03-15T08:00",
      "2027-03-15T09:00",
    ]
    expect pat.client.get("/guests/{gia.id}/slots?from=2027-03-02&to=2027-03-02&minutes=240")
        .json_at("slots")
      == `[{"starts_at":"2027-03-02T13:00:00Z","studio_time":"2027-03-02T13:00","guest_time":"2027-03-02T08:00"}]`
  })
}

test "a date has all of its slots when the clock goes back over midnight, and each can be booked" {
  with_server(() => {
    Station { pat, gia, .. } = open_station()
    _ = admin().put("/places/1", rules("Studio", "+01:00", [("2027-04-01T23:30:00Z", "+00:00")]))
    _ = gia.set_hours("19:00", "20:30")

    first = pat.studio_times(gia, "from=2027-04-01&to=2027-04-01&minutes=30&step=30")
    second = pat.studio_times(gia, "from=2027-04-02&to=2027-04-02&minutes=30&step=30")
    expect first
      == ["2027-04-01T00:00", "2027-04-01T00:30", "2027-04-01T01:00", "2027-04-01T23:30+00:00"]
    expect second[..2] == ["2027-04-02T00:00+01:00", "2027-04-02T00:00+00:00"]
    for slot in first + second { expect pat.book(gia, "studio", slot).status() == 201 }
    expect pat.studio_times(gia, "from=2027-04-01&to=2027-04-02&minutes=1").is_empty()
  })
}

test "a search is for producers, and covers 1 to 31 days" {
  with_server(() => {
    Station { pat, gia, .. } = open_station()
    path = "/guests/{gia.id}/slots?minutes=240&step=60"
    expect pat.client.get("{path}&from=2027-05-01&to=2027-05-31").int_at("slots.size") == 31
    expect pat.client.get("{path}&from=2027-05-01&to=2027-06-01").status() == 400
    expect pat.client.get("{path}&from=2027-05-01&to=2027-04-30").status() == 400
    expect pat.client.get("{path}&from=0002-01-01&to=0002-01-01").int_at("slots.size") == 0
    expect pat.client.get("{path}&from=9997-12-31&to=9997-12-31").int_at("slots.size") == 1
    expect gia.client.get("{path}&from=2027-05-01&to=2027-05-01").status() == 403
    expect pat.client.get("/guests/99/slots?minutes=1&from=2027-05-01&to=2027-05-01").status()
      == 404
  })
}
