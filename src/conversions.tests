import keys { KeyChecks }
import server/scenarios { Reply }
import ./station { add_place, admin, london_rules, refusal, rules, test_keys, with_server }

with scenarios
with Keys, KeyChecks = test_keys()

fn ask(owner: Str, name: Str, value: Str) -> Reply {
  admin().get("{owner}/time?{name}={value.percent_encode()}")
}

test "an instant converts to local time and back to the same minute" {
  with_server(() => {
    london = "/places/{add_place(london_rules())}"
    for (sent, minute, local) in [
      ("2027-10-31T00:30:59.999Z", "2027-10-31T00:30:00Z", "2027-10-31T01:30+01:00"),
      ("2027-10-31T03:30:00+02:00", "2027-10-31T01:30:00Z", "2027-10-31T01:30+00:00"),
      ("0001-01-01T00:00:00Z", "0001-01-01T00:00:00Z", "0001-01-01T00:00+00:00"),
    ] {
      expect ask(london, "at", sent).text_at("local") == local
      expect ask(london, "local", local).text_at("at") == minute
    }
  })
}

test "a local time is refused unless it's exactly one instant" {
  with_server(() => {
    london = "/places/{add_place(london_rules())}"
    expect refusal(ask(london, "local", "2027-03-28T01:30")) == "422 skipped_time"
    expect refusal(ask(london, "local", "2027-07-01T12:00+00:00")) == "422 wrong_offset"

    twice = ask(london, "local", "2027-10-31T01:30")
    expect refusal(twice) == "422 repeated_time"
    expect twice.json_at("choices") == `["2027-10-31T01:30+01:00","2027-10-31T01:30+00:00"]`
  })
}

test "a conversion needs one question, about a place that exists" {
  with_server(() => {
    expect admin().get("/places/1/time").status() == 400
    expect admin().get("/places/1/time?at=2027-03-01T09:00:00Z&local=2027-03-01T09:00").status()
      == 400
    expect ask("/places/1", "at", "9999-06-01T00:00:00Z").status() == 400
    expect ask("/places/99", "at", "2027-03-01T09:00:00Z").status() == 404
  })
}

test "a time that's skipped on the calendar's first or last day is refused as any other is" {
  with_server(() => {
    day = each("0001-01-01", "9998-12-31")
    place = "/places/{add_place(rules("Edge", "+00:00", [("{day}T12:00:00Z", "+01:00")]))}"
    reply = ask(place, "local", "{day}T12:30")
    expect reply.status() == 422 and reply.text_at("code") == "skipped_time"
    for beyond in ["0000-12-31T23:59", "9999-01-01T01:00"] {
      expect ask(place, "local", beyond).status() == 400
    }
  })
}
