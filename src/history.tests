// An interview that's over stays in the schedule.
import keys { KeyChecks }
import server/scenarios { Reply, TestClient }
import ./station {
  Person, add_guest_at, add_person, admin, cancel, confirm_aired, move, notices_for, refusal, rules,
  skip_to, test_keys, with_server,
}

with scenarios
with Keys, KeyChecks = test_keys()

// Pat books Hal for 10:00 on his own clock, which is 10:00Z. Returns Pat.
fn book_hal() -> Person {
  pat = add_person("pat", "producer")
  expect pat.book(add_guest_at("hal", "+00:00"), "guest", "2030-10-27T10:00").status() == 201
  pat
}

fn set_hals_clock(offset: Str) {
  expect admin().put("/places/2", rules("hal's home", offset)).json_at("changed_bookings") == "[1]"
}

type Alteration = move | cancel

fn alter(client: TestClient, alteration: Alteration) -> Reply {
  match alteration {
    :move => move(client, 1, "studio", "2030-10-28T10:00")
    :cancel => cancel(client, 1)
  }
}

test "an interview can be moved or canceled in its last minute" {
  with_server(() => {
    pat = book_hal()
    skip_to("2030-10-27T10:29:00Z")
    expect alter(pat.client, each(Alteration.all)).status() == 200
  })
}

test "an interview that's over can't be moved or canceled" {
  with_server(() => {
    (pat, pia) = (book_hal(), add_person("pia", "producer"))
    before = admin().get("/bookings/1").body
    skip_to("2030-10-27T10:30:00Z")
    for alteration in Alteration.all {
      for client in [pat.client, admin()] {
        expect refusal(alter(client, alteration)) == "409 already_over"
      }

      expect alter(pia.client, alteration).status() == 403
    }

    for bad_time in ["2030-10-27T09:00", "2030-10-28T10:00+05:00"] {
      expect refusal(move(pat.client, 1, "studio", bad_time)) == "409 already_over"
    }

    expect admin().get("/bookings/1").body == before and notices_for(admin()).is_empty()
  })
}

test "an interview is over once its doubt has run out, been undone or been settled" {
  with_server(() => {
    pat = book_hal()
    skip_to("2030-10-27T10:40:00Z")
    set_hals_clock("-01:00")
    match each("run out", "undone", "settled") {
      "run out" => skip_to("2030-10-27T11:30:00Z")
      "undone" => set_hals_clock("+00:00")
      else => _ = confirm_aired(pat.client, 1)
    }

    expect refusal(confirm_aired(pat.client, 1)) == "409 not_in_doubt"
    for alteration in Alteration.all {
      expect refusal(alter(pat.client, alteration)) == "409 already_over"
    }
  })
}

test "a booking with no start is never over" {
  with_server(() => {
    pat = book_hal()
    skip_to("2030-10-27T09:30:00Z")
    set_hals_clock("+01:00")
    skip_to("2030-10-27T12:00:00Z")
    expect alter(pat.client, each(Alteration.all)).status() == 200
  })
}
