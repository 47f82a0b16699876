// A change that's entered late can leave it in doubt whether an interview has aired.
import keys { KeyChecks }
import tasks
import server/scenarios { Reply }
import ./station {
  Person, add_guest_at, add_person, add_place, admin, cancel, confirm_aired, disturbed, move,
  notices_for, put_clock_back, refusal, rules, set_studio, skip_to, test_keys, with_server,
}

with scenarios
with Keys, KeyChecks = test_keys()

data Cast { pat: Person, gia: Person, hal: Person }

// Pat books Gia for 09:00 on the studio's clock, which is 08:00Z. That's booking 1.
fn book_gia() -> Cast {
  _ = set_studio("+01:00")
  (gia, hal) = (add_guest_at("gia", "+09:00"), add_guest_at("hal", "+09:00"))
  pat = add_person("pat", "producer")
  expect pat.book(gia, "studio", "2030-10-27T09:00").text_at("starts_at") == "2030-10-27T08:00:00Z"
  Cast { pat, gia, hal }
}

// The studio's clock went back in the night, and that's only entered at 08:10Z.
fn leave_gia_in_doubt() -> Cast {
  cast = book_gia()
  skip_to("2030-10-27T08:10:00Z")
  expect put_clock_back().json_at("changed_bookings") == "[1]"
  cast
}

// Returns a booking's `starts_at` and `may_start_at`, as in "08:00 or 09:00".
fn starts(booking: Reply) -> Text {
  "{time_in(booking, "starts_at")} or {time_in(booking, "may_start_at")}"
}

fn time_in(reply: Reply, field: Str) -> Text {
  if reply.json_at(field) == "null" { return "null" }
  copy reply.text_at(field)[11..16]
}

fn first_booking() -> Reply { admin().get("/bookings/1") }

fn Cast.first_slots(self) -> List<Text> {
  reply = @pat.client.get("/guests/{@hal.id}/slots?from=2030-10-27&to=2030-10-27&minutes=30")
  List.filled_by(3, i => reply.text_at("slots.{i}.studio_time")[11..])
}

test "a clock change that's entered late puts a booking in doubt, and its airtime is held" {
  with_server(() => {
    cast = leave_gia_in_doubt()
    shown = first_booking()
    expect shown.text_at("status") == "scheduled" and starts(shown) == "08:00 or 09:00"
    expect shown.text_at("may_start_at") == "2030-10-27T09:00:00Z"
    expect shown.text_at("studio_time") == "2030-10-27T09:00"
    expect shown.text_at("guest_time") == "2030-10-27T17:00"
    expect disturbed() == [1] and notices_for(admin()).is_empty()
    expect refusal(cast.pat.book(cast.hal, "studio", "2030-10-27T09:00")) == "409 airtime_taken"
    expect cast.first_slots() == ["08:30", "09:30", "09:45"]
  })
}

test "moving a booking ends its doubt" {
  with_server(() => {
    Cast { pat, .. } = leave_gia_in_doubt()
    expect starts(move(pat.client, 1, "studio", "2030-10-27T09:00")) == "09:00 or null"
    expect notices_for(admin()) == ["gia: 2030-10-27T17:00 to 2030-10-27T18:00"]
  })
}

test "undoing the change ends the doubt" {
  with_server(() => {
    Cast { pat, hal, .. } = leave_gia_in_doubt()
    skip_to("2030-10-27T08:15:00Z")
    expect set_studio("+01:00").json_at("changed_bookings") == "[1]"
    expect starts(first_booking()) == "08:00 or null" and disturbed().is_empty()
    expect starts(pat.book(hal, "studio", "2030-10-27T10:00")) == "09:00 or null"
  })
}

test "a doubt ends once an interview from its later start would be over" {
  with_server(() => {
    _ = leave_gia_in_doubt()
    for time in ["08:59", "09:00", "09:29"] {
      skip_to("2030-10-27T{time}:00Z")
      expect starts(first_booking()) == "08:00 or 09:00" and disturbed() == [1]
    }

    skip_to("2030-10-27T09:30:00Z")
    expect starts(first_booking()) == "08:00 or null" and disturbed().is_empty()
    expect refusal(confirm_aired(admin(), 1)) == "409 not_in_doubt"
  })
}

test "a trip that's entered late puts a booking in doubt, until its producer says that it aired" {
  with_server(() => {
    (pat, ivy) = (add_person("pat", "producer"), add_guest_at("ivy", "+00:00"))
    hal = add_guest_at("hal", "+09:00")
    _ = pat.book(ivy, "guest", "2030-03-15T09:00")
    skip_to("2030-03-15T11:00:00Z")
    west = add_place(rules("West", "-04:00"))
    expect ivy.travel(2, [("2030-03-15", west)]).json_at("changed_bookings") == "[1]"
    expect starts(ivy.client.get("/bookings/1")) == "09:00 or 13:00"
    expect refusal(pat.book(hal, "studio", "2030-03-15T13:00")) == "409 airtime_taken"

    for other in [ivy, hal, add_person("pam", "producer")] {
      expect confirm_aired(other.client, 1).status() == 403
    }

    expect confirm_aired(pat.client, 99).status() == 404
    aired = confirm_aired(pat.client, 1)
    expect aired.status() == 200 and starts(aired) == "09:00 or null"
    expect notices_for(admin()).is_empty() and disturbed().is_empty()
    expect pat.book(hal, "studio", "2030-03-15T13:00").status() == 201
    expect refusal(confirm_aired(pat.client, 1)) == "409 not_in_doubt"

    far_west = add_place(rules("Far West", "-07:00"))
    expect ivy.travel(2, [("2030-03-15", far_west)]).json_at("changed_bookings") == "[]"
  })
}

test "a booking that has aired can be in doubt again once it's been moved" {
  with_server(() => {
    Cast { pat, .. } = leave_gia_in_doubt()
    expect confirm_aired(admin(), 1).status() == 200
    expect move(pat.client, 1, "studio", "2030-10-27T09:00").status() == 200
    expect refusal(confirm_aired(pat.client, 1)) == "409 not_in_doubt"
    skip_to("2030-10-27T09:00:00Z")
    expect set_studio("-01:00").json_at("changed_bookings") == "[1]"
    expect starts(first_booking()) == "09:00 or 10:00"
  })
}

test "a notice from before a booking began outlasts its doubt" {
  with_server(() => {
    Cast { pat, .. } = book_gia()
    _ = move(admin(), 1, "studio", "2030-10-27T08:45")
    listed = notices_for(admin())
    expect listed.size == 2
    skip_to("2030-10-27T08:10:00Z")
    expect put_clock_back().json_at("changed_bookings") == "[1]" and notices_for(admin()) == listed
    expect confirm_aired(pat.client, 1).status() == 200 and notices_for(admin()) == listed
  })
}

test "a change that's made as the producer confirms doesn't bring the doubt back" {
  with_server(() => {
    Cast { pat, .. } = leave_gia_in_doubt()
    first = each(0..2)
    replies = simulate(only: [], () => tasks.map_index(2, i => if i == first {
      confirm_aired(pat.client, 1)
    } else {
      set_studio("-01:00")
    }))

    expect replies.all(reply => reply.status() == 200)
    expect starts(first_booking()) == "08:00 or null"
  })
}

test "canceling a booking ends its doubt, and no change brings that back" {
  with_server(() => {
    Cast { pat, hal, .. } = leave_gia_in_doubt()
    expect starts(cancel(pat.client, 1)) == "null or null"
    expect put_clock_back().json_at("changed_bookings") == "[]"
    expect starts(pat.book(hal, "studio", "2030-10-27T09:00")) == "09:00 or null"
  })
}

test "a booking is only reported when a change sets, alters or clears its doubt" {
  with_server(() => {
    Cast { gia, .. } = leave_gia_in_doubt()
    expect put_clock_back().json_at("changed_bookings") == "[]"
    expect gia.set_hours("00:00", "01:00").json_at("changed_bookings") == "[]"
    expect set_studio("-00:30").json_at("changed_bookings") == "[1]"
    expect starts(first_booking()) == "08:00 or 09:30"

    skip_to("2030-10-27T10:00:00Z")
    expect set_studio("+01:00").json_at("changed_bookings") == "[]"
    expect set_studio("-01:00").json_at("changed_bookings") == "[1]"
    expect starts(first_booking()) == "08:00 or 10:00"
  })
}

test "a late change finds nothing if the anchor time is then skipped, repeated or over" {
  with_server(() => {
    _ = book_gia()
    (now, at, offset) =
      each(("08:10", "07:30", "+02:00"), ("08:10", "08:30", "+00:00"), ("08:40", "01:00", "+00:50"))
    skip_to("2030-10-27T{now}:00Z")
    expect set_studio("+01:00", [("2030-10-27T{at}:00Z", offset)]).json_at("changed_bookings")
      == "[]"
    expect starts(first_booking()) == "08:00 or null"
  })
}

test "a booking that's already at the later start stays, and neither clashes" {
  with_server(() => {
    Cast { pat, hal, .. } = book_gia()
    expect starts(pat.book(hal, "guest", "2030-10-27T18:00")) == "09:00 or null"
    skip_to("2030-10-27T08:10:00Z")
    expect put_clock_back().json_at("changed_bookings") == "[1,2]"
    shown = [first_booking(), admin().get("/bookings/2")]
    expect shown.map(booking => starts(booking)) == ["08:00 or 09:00", "09:00 or null"]
    expect shown.all(booking => booking.json_at("has_clash") == "false")
    expect shown.all(booking => booking.json_at("clashes_with") == "[]")
    expect refusal(move(pat.client, 1, "studio", "2030-10-27T09:00")) == "409 airtime_taken"
    expect refusal(move(pat.client, 2, "studio", "2030-10-27T09:29")) == "409 airtime_taken"
  })
}

test "the longest doubt is found in its last minute, and holds all of the longest interview" {
  with_server(() => {
    _ = set_studio("+23:59")
    (pat, gia) = (add_person("pat", "producer"), add_guest_at("gia", "+09:00"))
    expect pat.book(gia, "studio", "2030-10-27T00:00", 720).text_at("starts_at")
      == "2030-10-26T00:01:00Z"
    skip_to("2030-10-27T23:58:00Z")
    expect set_studio("-23:59").json_at("changed_bookings") == "[1]"
    expect first_booking().text_at("may_start_at") == "2030-10-27T23:59:00Z"
    expect refusal(pat.book(gia, "studio", "2030-10-27T11:59", 1)) == "409 airtime_taken"
    expect pat.book(gia, "studio", "2030-10-27T12:00", 1).status() == 201

    _ = cancel(pat.client, 2)
    skip_to("2030-10-28T11:58:00Z")
    for offset in ["+23:59", "-23:59"] {
      expect set_studio(offset).json_at("changed_bookings") == "[1]"
    }

    expect first_booking().text_at("may_start_at") == "2030-10-27T23:59:00Z"
  })
}

test "a booking that's made during a late change never gets the airtime that's in doubt" {
  with_server(() => {
    Cast { pat, hal, .. } = book_gia()
    skip_to("2030-10-27T08:10:00Z")
    first = each(0..2)
    replies = simulate(only: [], () => tasks.map_index(2, i => if i == first {
      put_clock_back()
    } else {
      pat.book(hal, "guest", "2030-10-27T18:00")
    }))

    // If Hal's came first, it was already there, and the change gave it a new time at the studio.
    booked = replies[1 - first]
    if booked.status() == 201 {
      expect booked.text_at("studio_time") == "2030-10-27T10:00"
      expect replies[first].json_at("changed_bookings") == "[1,2]"
    } else {
      expect refusal(booked) == "409 airtime_taken"
    }

    expect starts(first_booking()) == "08:00 or 09:00"
  })
}

// Pat books Gia for 10:00 on her own clock, which is 10:00Z.
fn book_gia_at_home() -> Cast {
  (gia, hal) = (add_guest_at("gia", "+00:00"), add_guest_at("hal", "+00:00"))
  pat = add_person("pat", "producer")
  expect pat.book(gia, "guest", "2030-10-27T10:00").status() == 201
  Cast { pat, gia, hal }
}

// Returns the `changed_bookings`.
fn set_gias_clock(offset: Str, at: Str) -> Text {
  skip_to("2030-10-27T{at}:00Z")
  admin().put("/places/2", rules("gia's home", offset)).json_at("changed_bookings")
}

test "a booking stays in doubt, and holds its airtime, while it may be on air" {
  with_server(() => {
    Cast { pat, gia, hal } = book_gia_at_home()
    expect set_gias_clock("-01:00", at: "10:40") == "[1]"
    skip_to("2030-10-27T11:10:00Z")
    expect gia.set_hours("00:00", "24:00").json_at("changed_bookings") == "[]"
    expect refusal(pat.book(hal, "studio", "2030-10-27T11:29")) == "409 airtime_taken"
    expect pat.book(hal, "studio", "2030-10-27T11:30").status() == 201
    skip_to("2030-10-27T11:29:00Z")
    expect starts(first_booking()) == "10:00 or 11:00" and disturbed() == [1]
  })
}

test "confirming, moving or canceling ends a doubt in its last minute" {
  with_server(() => {
    Cast { pat, .. } = book_gia_at_home()
    _ = set_gias_clock("-01:00", at: "10:40")
    skip_to("2030-10-27T11:29:00Z")
    reply = match each("confirm", "move", "cancel") {
      "confirm" => confirm_aired(pat.client, 1)
      "move" => move(pat.client, 1, "studio", "2030-10-28T10:00")
      else => cancel(pat.client, 1)
    }

    expect reply.status() == 200 and reply.json_at("may_start_at") == "null"
  })
}

test "a change finds a doubt if it gives a later start, from which the interview isn't over" {
  with_server(() => {
    _ = book_gia_at_home()
    (offset, at, changed, later) = each(
      ("-01:00", "11:10", "[1]", "11:00"),
      ("-00:10", "10:10", "[1]", "10:10"),
      ("-01:00", "11:30", "[]", "null"),
      ("+00:10", "10:05", "[]", "null"),
      ("+00:00", "10:05", "[]", "null"),
    )
    expect set_gias_clock(offset, at) == changed
    expect starts(first_booking()) == "10:00 or {later}"
  })
}
