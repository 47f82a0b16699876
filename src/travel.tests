import time { Date }
import ./clocks { clock, london, new_york }
import ./journeys { journey }
import ./times { instant, wall }

fn leg(from: Str, place: WallClock) -> Leg {
  Leg { way: :dated(Date.parse(from) else panic("not a date")), place: Frozen.of(place) }
}

fn guest_clock(home: WallClock, legs: [Leg]) -> WallClock { guest(home, legs, []).clock }

test "a guest follows the rules of wherever they are" {
  guest = guest_clock(london(), [leg("2027-03-10", new_york()), leg("2027-03-20", london())])
  for (at, local) in [
    ("2027-03-10T04:59:00Z", "2027-03-10T04:59+00:00"),
    ("2027-03-10T05:00:00Z", "2027-03-10T00:00-05:00"),
    ("2027-03-15T12:00:00Z", "2027-03-15T08:00-04:00"),
    ("2027-03-20T00:00:00Z", "2027-03-20T00:00+00:00"),
    ("2027-03-29T12:00:00Z", "2027-03-29T13:00+01:00"),
  ] {
    expect guest.in_full(instant(at)) == wall(local)
  }

  expect guest.resolve(wall("2027-03-10T03:00")) == :repeated
  expect guest.resolve(wall("2027-03-19T22:00")) == :skipped
}

test "a leg whose midnight is skipped begins when the clock jumps" {
  havana = clock("-05:00", [("2027-03-14T05:00:00Z", "-04:00")])
  guest = guest_clock(london(), [leg("2027-03-14", havana)])
  expect guest.in_full(instant("2027-03-14T04:59:00Z")) == wall("2027-03-14T04:59+00:00")
  expect guest.in_full(instant("2027-03-14T05:00:00Z")) == wall("2027-03-14T01:00-04:00")
}

test "across the date line, the later leg wins" {
  guest =
    guest_clock(london(), [leg("2027-03-10", clock("-12:00")), leg("2027-03-11", clock("+14:00"))])
  expect guest.changes == [clocks.Change { at: instant("2027-03-10T10:00:00Z"), offset: 14 * 60 }]
}

test "the first and last days that can be given have a start on any clock" {
  far = leg(each("0002-01-01", "9997-12-31"), clock(each("-23:59", "+23:59")))
  expect guest_clock(london(), [far]).changes.last()?.offset == far.place.first
}

fn flown(departs: Str, arrives: Str, offset: Str) -> Leg {
  Leg { way: :journey(journey(departs, arrives)), place: Frozen.of(clock(offset)) }
}

test "a guest keeps the old place's clock until they arrive, even if it changes meanwhile" {
  home = clock("+00:00", [("2030-03-15T12:00:00Z", "+01:00")])
  theirs = guest_clock(home, [flown("11:00", "15:00", "-04:00"), flown("16:00", "18:00", "-07:00")])
  for (at, local) in [
    ("2030-03-15T10:59:00Z", "2030-03-15T10:59"),
    ("2030-03-15T11:00:00Z", "2030-03-15T11:00+00:00"),
    ("2030-03-15T18:59:00Z", "2030-03-15T19:59+01:00"),
    ("2030-03-15T19:00:00Z", "2030-03-15T15:00"),
    ("2030-03-15T20:00:00Z", "2030-03-15T16:00-04:00"),
    ("2030-03-16T01:00:00Z", "2030-03-15T18:00"),
  ] {
    expect theirs.in_brief(instant(at)) == wall(local)
  }
}

test "if legs fall out of order, the last has the clock, and every journey still counts" {
  legs = [flown("11:00", "15:00", "-04:00"), leg("2030-03-16", clock("+11:00"))]
  traveler = guest(clock("+00:00"), legs, [])
  aloft = instant("2030-03-15T18:59:00Z")
  expect traveler.clock.in_brief(aloft) == wall("2030-03-16T05:59+11:00")
  expect traveler.clock.in_brief(instant("2030-03-15T19:00:00Z")) == wall("2030-03-16T06:00")
  expect traveler.is_in_transit_at(Int(aloft)) and not traveler.is_in_transit_at(Int(aloft) + 1)
}
