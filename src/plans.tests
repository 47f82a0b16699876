import ./airtime { in_transit, monday_mornings }
import ./availability { Guest }
import ./clocks { clock, london }
import ./times { instant, wall }

fn with_guest_clock(guest_clock: WallClock) -> Setting {
  usual = monday_mornings()
  Setting { ..usual, guest: Guest { clock: guest_clock, hours: usual.guest.hours } }
}

// It's at 14:00 in the studio, and 10:00 for the guest in New York.
fn on_march_15(anchor: Anchor) -> Plan {
  Plan(monday_mornings(), anchor, instant("2027-03-15T14:00:00Z"), 30)
}

fn Plan.to_tell(self) -> Text {
  match (@briefing.must_tell_producer, @briefing.must_tell_guest) {
    (true, true) => "both"
    (true, false) => "producer"
    (false, true) => "guest"
    (false, false) => "nobody"
  }
}

test "the party whose clock isn't the anchor gets the new time" {
  no_summer_time = with_guest_clock(clock("-05:00"))

  by_studio = on_march_15(:studio).retimed(no_summer_time)
  expect by_studio.timing.guest_time == wall("2027-03-15T09:00") and by_studio.to_tell() == "guest"

  by_guest = on_march_15(:guest).retimed(no_summer_time)
  expect by_guest.timing.studio_time == wall("2027-03-15T15:00")
    and by_guest.to_tell() == "producer"
}

test "nobody is told if both clocks change alike" {
  both = Setting { ..with_guest_clock(clock("-03:00")), studio: clock("+01:00") }
  plan = on_march_15(each(Anchor.all)).retimed(both)
  expect plan.timing.starts_at == instant("2027-03-15T13:00:00Z") and plan.to_tell() == "nobody"
}

test "an anchor time that's now skipped, repeated or past is set aside until the rules go back" {
  (status, guest_clock) = each(
    (Status.skipped_time, clock("-05:00", [("2027-03-15T14:30:00Z", "-04:00")])),
    (Status.repeated_time, clock("-04:00", [("2027-03-15T14:30:00Z", "-05:00")])),
    (Status.time_passed, clock("+09:00")),
  )
  changed = Setting { ..with_guest_clock(guest_clock), now: instant("2027-03-15T08:00:00Z") }
  plan = on_march_15(:guest).retimed(changed)
  expect plan.timing == Timing { status } and plan.to_tell() == "both"
  expect plan.retimed(monday_mornings()) == on_march_15(:guest)
}

test "a move from one 01:30 to the other is a new time" {
  before = Plan(with_guest_clock(clock("+09:00")), :guest, instant("2027-10-31T00:30:00Z"), 30)
  after = before.retimed(with_guest_clock(clock("+08:00")))
  expect before.timing.studio_time == wall("2027-10-31T01:30+01:00")
  expect after.timing.studio_time == wall("2027-10-31T01:30+00:00")
    and after.to_tell() == "producer"
}

test "a clarified time stays clarified, and stands if it comes to occur just once" {
  plan = Plan(monday_mornings(), :studio, instant("2027-10-31T01:30:00Z"), 30)
  expect plan.retimed(monday_mornings()) == plan

  all_summer = plan.retimed(Setting { ..monday_mornings(), studio: clock("+01:00") })
  expect all_summer.timing.starts_at == instant("2027-10-31T00:30:00Z")
  expect all_summer.to_tell() == "both"
}

test "an interview that has begun is left alone, if its anchor time has passed too" {
  late = Setting { ..with_guest_clock(london()), now: instant("2027-03-15T14:00:00Z") }
  expect on_march_15(:guest).retimed(late) == on_march_15(:guest)
}

test "a booking that's left in transit is flagged and keeps its times, until that's undone" {
  booked = on_march_15(each(Anchor.all))
  plan = booked.retimed(in_transit("2027-03-15T14:29:00Z", "2027-03-15T20:00:00Z"))
  expect plan.timing == Timing { ..booked.timing, is_in_transit: true }
  expect plan.to_tell() == "nobody"
  expect plan.retimed(monday_mornings()) == booked
}
