import ./availability { window }
import ./clocks { clock, london, new_york }
import ./times { Stretch, instant }

// The guest is in New York, and free from 09:00 to 11:00 on Mondays.
pub fn monday_mornings() -> Setting {
  Setting {
    studio: london(),
    guest: Guest { clock: new_york(), hours: [window(:monday, "09:00", "11:00")] },
    now: instant("2027-03-01T09:00:00Z"),
  }
}

fn span(start: Str, minutes: Length) -> Span { Span { starts_at: instant(start), minutes } }

fn studio_times(setting: Setting, taken: [Span], from: Str, until: Str) -> List<Text> {
  search = Search { from: instant(from), until: instant(until), minutes: 60, step: 30 }
  find_slots(setting, taken, search).map(start => "{setting.studio.in_brief(start)}")
}

test "a booking may touch another, but not overlap it" {
  taken = [span("2027-03-08T14:30:00Z", 30)]
  expect obstacle(monday_mornings(), taken, span("2027-03-08T14:00:00Z", 30)) is none
  expect obstacle(monday_mornings(), taken, span("2027-03-08T15:00:00Z", 30)) is none
  expect obstacle(monday_mornings(), taken, span("2027-03-08T14:00:00Z", each(31, 120))) == :taken
  expect obstacle(monday_mornings(), [], span("2027-03-08T15:31:00Z", 30)) == :outside_hours
  expect obstacle(monday_mornings(), [], span("2027-02-22T14:00:00Z", 30)) == :past
}

test "slots move at the studio when the guest's clock changes, and skip what's taken" {
  taken = [span("2027-03-08T14:00:00Z", 1)]
  expect studio_times(monday_mornings(), taken, "2027-03-02T00:00:00Z", "2027-03-15T14:00:00Z")
    == ["2027-03-08T14:30", "2027-03-08T15:00", "2027-03-15T13:00", "2027-03-15T13:30"]
}

test "slots are on the studio's grid, and still to come" {
  setting = Setting {
    ..monday_mornings(),
    studio: clock("+05:45"),
    now: instant("2027-03-01T14:15:00Z"),
  }

  expect studio_times(setting, [], "2027-03-01T00:00:00Z", "2027-03-02T00:00:00Z")
    == ["2027-03-01T20:30"]
}

pub fn in_transit(from: Str, until: Str) -> Setting {
  var setting = monday_mornings()
  setting.guest.transits.push(Stretch { from: Int(instant(from)), until: Int(instant(until)) })
  setting
}

test "an interview may touch a transit, but have no minute in it" {
  setting = in_transit("2027-03-08T14:30:00Z", "2027-03-08T15:00:00Z")
  expect obstacle(setting, [], span("2027-03-08T14:00:00Z", 30)) is none
  expect obstacle(setting, [], span("2027-03-08T14:00:00Z", each(31, 120))) == :in_transit
  expect obstacle(setting, [], span("2027-03-08T14:59:00Z", 1)) == :in_transit
  expect studio_times(setting, [], "2027-03-08T00:00:00Z", "2027-03-09T00:00:00Z")
    == ["2027-03-08T15:00"]
}

test "a transit is the first obstacle to an interview that's still to come" {
  setting = in_transit("2027-03-01T00:00:00Z", "2027-03-02T00:00:00Z")
  late = span("2027-03-01T23:00:00Z", 30)
  expect obstacle(setting, [late], late) == :in_transit
  expect obstacle(setting, [], span("2027-03-01T09:00:00Z", 30)) == :past
}

test "a transit that takes no time is no obstacle" {
  setting = in_transit("2027-03-08T14:30:00Z", "2027-03-08T14:30:00Z")
  expect obstacle(setting, [], span("2027-03-08T14:00:00Z", 60)) is none
}
