import keys { KeyChecks }
import tasks
import server/scenarios { Reply, day, wait }
import ./station {
  Station, add_place, admin, cancel, move, new_york_rules, open_station, rules, test_keys,
  with_server,
}

with scenarios
with Keys, KeyChecks = test_keys()

// Returns a booking's times as they are now, at the studio and for the guest.
fn times_of(booked: Reply) -> Text {
  shown = admin().get("/bookings/{booked.int_at("id")}")
  expect shown.text_at("anchor_time") == booked.text_at("anchor_time")
  if shown.text_at("status") != "scheduled" { return shown.text_at("status") }
  "{shown.text_at("studio_time")[11..]} {shown.text_at("guest_time")[11..]}"
}

test "a rule change moves the time on the other clock, and never on the anchor" {
  with_server(() => {
    Station { pat, gia, new_york } = open_station()
    _ = pat.book(gia, "studio", "2027-03-08T14:00")
    by_studio = pat.book(gia, "studio", "2027-04-05T15:00")
    by_guest = pat.book(gia, "guest", "2027-04-06T10:00")

    changed = admin().put("/places/{new_york}", rules("New York", "-05:00"))
    expect changed.body == `{"changed_bookings":[2,3]}`
    expect (times_of(by_studio), times_of(by_guest)) == ("15:00 09:00", "16:00 10:00")

    _ = admin().put("/places/1", rules("London", "+00:00"))
    expect (times_of(by_studio), times_of(by_guest)) == ("15:00 10:00", "15:00 10:00")
  })
}

test "a trip retimes a booking, and so do the rules of the place that's visited" {
  with_server(() => {
    Station { pat, gia, new_york } = open_station()
    delhi = add_place(rules("Delhi", "+05:30"))
    booked = pat.book(gia, "guest", "2027-03-08T10:00")
    expect gia.travel(new_york, [("2027-03-08", delhi)]).body == `{"changed_bookings":[1]}`
    expect times_of(booked) == "04:30 10:00"

    _ = admin().put("/places/{delhi}", rules("Delhi", "+06:00"))
    expect times_of(booked) == "04:00 10:00"
  })
}

test "a booking whose time is skipped gives up its airtime, until the rules go back" {
  with_server(() => {
    Station { pat, gia, new_york } = open_station()
    booked = pat.book(gia, "guest", "2027-03-08T09:00")
    early = rules("New York", "-05:00", [("2027-03-08T14:00:00Z", "-04:00")])
    _ = admin().put("/places/{new_york}", early)
    expect times_of(booked) == "skipped_time"
    expect pat.book(gia, "studio", "2027-03-08T14:00").status() == 201

    _ = admin().put("/places/{new_york}", new_york_rules())
    expect times_of(booked) == "14:00 09:00"
  })
}

test "an interview that has aired keeps its times, and one that's pushed into the past doesn't" {
  with_server(() => {
    Station { pat, gia, new_york } = open_station()
    aired = pat.book(gia, "guest", "2027-03-01T08:00")
    next = pat.book(gia, "guest", "2027-03-01T11:00")
    wait(5h)

    _ = gia.travel(1)
    expect (times_of(aired), times_of(next)) == ("13:00 08:00", "time_passed")
    _ = gia.travel(new_york)
    expect (times_of(aired), times_of(next)) == ("13:00 08:00", "16:00 11:00")
  })
}

test "a booking that's made during a rule change and a change of plans follows both" {
  with_server(() => {
    Station { pat, gia, .. } = open_station()
    denver = add_place(rules("Denver", "-07:00"))
    first = each(0..3)
    replies = simulate(only: [], () => tasks.map_index(3, i => match (first + i) % 3 {
      0 => pat.book(gia, "guest", "2027-03-08T09:00")
      1 => admin().put("/places/{denver}", rules("Denver", "-06:00"))
      else => gia.travel(denver)
    }))

    expect replies.map(reply => reply.status()).sorted() == [200, 200, 201]
    expect times_of(replies[(3 - first) % 3]) == "15:00 09:00"
  })
}

test "a rule change and its bookings are saved together, whatever fails" {
  set_time_limit(5m)
  with_server(() => {
    Station { pat, gia, new_york } = open_station()
    booked = pat.book(gia, "guest", "2027-03-08T09:00")
    reply = simulate(() => admin().put("/places/{new_york}", rules("New York", "-06:00")))

    is_saved = admin().get("/places/{new_york}").text_at("first_offset") == "-06:00"
    expect is_saved or reply.end is not :status(200)
    expect times_of(booked) == if is_saved { "15:00 09:00" } else { "14:00 09:00" }
  })
}

test "a rule change never undoes a move or a cancellation that's made at the same time" {
  with_server(() => {
    Station { pat, gia, new_york } = open_station()
    moved = pat.book(gia, "guest", "2027-03-08T09:00").int_at("id")
    canceled = pat.book(gia, "guest", "2027-03-09T09:00")
    first = each(0..3)
    replies = simulate(only: [], () => tasks.map_index(3, i => match (first + i) % 3 {
      0 => move(pat.client, moved, "guest", "2027-03-08T11:00")
      1 => admin().put("/places/{new_york}", rules("New York", "-06:00"))
      else => cancel(pat.client, canceled.int_at("id"))
    }))

    expect replies.all(reply => reply.status() == 200)
    expect times_of(replies[(3 - first) % 3]) == "17:00 11:00" and times_of(canceled) == "canceled"
  })
}
