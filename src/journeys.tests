import ./clocks { clock }
import ./times { wall }

// Both times are on 2030-03-15.
pub fn journey(departs: Str, arrives: Str) -> Journey {
  Journey { departs: wall("2030-03-15T{departs}"), arrives: wall("2030-03-15T{arrives}") }
}

// Returns a clock that starts at +00:00, and changes at these times of UTC on that day.
fn changing(changes: [(Str, Str)]) -> WallClock {
  dated = changes.map(((at, offset)) => ("2030-03-15T{at}:00Z", offset))
  clock("+00:00", dated.map(((at, offset)) => (at[..], offset)))
}

fn Flight.in_utc(self) -> Text {
  (departure, arrival) = ("{@departure}", "{@arrival}")
  "{departure[11..16]} to {arrival[11..16]}"
}

test "a time that comes to be skipped counts as the instant of the skip" {
  place = changing([("10:30", "+01:00"), ("13:45", "+02:00")])
  expect journey(each("11:00", "11:00+00:00"), "15:00").flight(place, place).in_utc()
    == "10:30 to 13:45"
}

test "a time that comes to occur twice makes the journey longer, unless its offset chooses" {
  place = changing([("11:30", "-01:00"), ("16:30", "-02:00")])
  for (departs, arrives, flown) in [
    ("11:00", "15:00", "11:00 to 17:00"),
    ("11:00+05:00", "15:00+05:00", "11:00 to 17:00"),
    ("11:00-01:00", "15:00-01:00", "12:00 to 16:00"),
  ] {
    expect journey(departs, arrives).flight(place, place).in_utc() == flown
  }
}

test "a time that comes to be skipped twice makes the journey longer" {
  place = changing([("10:30", "+01:00"), ("10:40", "+00:00"), ("10:50", "+01:00")])
  expect journey("11:00", "11:10").flight(place, place).in_utc() == "10:30 to 10:50"
}

test "a journey that would arrive before it departs counts as departing when it arrives" {
  flight = Journey { ..journey("11:00", "15:00"), minutes_before: 120, minutes_after: 60 }.flight(
    clock("+00:00"),
    clock("+06:00"),
  )
  expect flight.in_utc() == "09:00 to 09:00"
  expect flight.in_transit()
    == Stretch { from: Int(flight.arrival) - 120, until: Int(flight.arrival) + 60 }
}

test "a time that's pushed beyond the calendar counts as its first or last minute" {
  longest = Journey { departs: wall("0001-01-01T00:30"), arrives: wall("9998-12-31T23:30") }
  flight = longest.flight(clock("+01:00"), clock("-01:00"))
  expect "{flight.departure} to {flight.arrival}" == "0001-01-01T00:00:00Z to 9998-12-31T23:59:00Z"
}
