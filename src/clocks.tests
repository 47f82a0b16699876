import ./times { instant, offset, wall }

pub fn clock(first: Str, changes: [(Str, Str)] = []) -> WallClock {
  list = changes.map(((at, to)) => Change { at: instant(at), offset: offset(to) })
  WallClock.of(offset(first), list) else panic("two changes at once")
}

pub fn london() -> WallClock {
  clock("+00:00", [("2027-03-28T01:00:00Z", "+01:00"), ("2027-10-31T01:00:00Z", "+00:00")])
}

pub fn new_york() -> WallClock {
  clock("-05:00", [("2027-11-07T06:00:00Z", "-05:00"), ("2027-03-14T07:00:00Z", "-04:00")])
}

test "a change takes effect at its own minute" {
  expect new_york().in_full(instant("2027-03-14T06:59:00Z")) == wall("2027-03-14T01:59-05:00")
  expect new_york().in_full(instant("2027-03-14T07:00:00Z")) == wall("2027-03-14T03:00-04:00")
}

test "two changes can't be at the same instant" {
  expect WallClock.of(0, [Change { at: 5, offset: 60 }, Change { at: 5, offset: 0 }]) is none
}

test "a time that's skipped is refused" {
  time = each("2027-03-28T01:00", "2027-03-28T01:59", "2027-03-28T01:30+00:00")
  expect london().instant_for(wall(time)) fails Refusal.skipped
  expect london().instant_for(wall("2027-03-28T00:59")) == instant("2027-03-28T00:59:00Z")
  expect london().instant_for(wall("2027-03-28T02:00")) == instant("2027-03-28T01:00:00Z")
}

test "a time that occurs twice needs its offset" {
  expect london().instant_for(wall("2027-10-31T01:30")) fails Refusal.repeated
  expect london().instant_for(wall("2027-10-31T01:30+01:00")) == instant("2027-10-31T00:30:00Z")
  expect london().instant_for(wall("2027-10-31T01:30+00:00")) == instant("2027-10-31T01:30:00Z")
  expect london().in_brief(instant("2027-10-31T01:59:00Z")) == wall("2027-10-31T01:59+00:00")
  expect london().in_brief(instant("2027-10-31T02:00:00Z")) == wall("2027-10-31T02:00")
}

test "an offset that the clock doesn't have then is refused" {
  time = each("2027-10-31T01:30+02:00", "2027-07-01T12:00+00:00")
  expect london().instant_for(wall(time)) fails Refusal.wrong_offset
}

test "a whole day can be skipped" {
  samoa = clock("-10:00", [("2011-12-30T10:00:00Z", "+14:00")])
  expect samoa.resolve(wall(each("2011-12-30T00:00", "2011-12-30T23:59"))) == :skipped
}

test "a time can occur three times" {
  odd = clock("+02:00", [("2027-05-01T00:00:00Z", "+01:00"), ("2027-05-01T01:00:00Z", "+00:00")])
  expect odd.occurrences(wall("2027-05-01T01:30").local).size == 3
}

test "any instant comes back from its text" (first: Offset, changes: List<Change>, at: Instant) {
  rules = WallClock.of(first, changes) else return
  expect rules.instant_for(wall("{rules.in_full(at)}")) == at
}

// It's in the air from 11:00 in Sydney until 06:30 on the same date in Los Angeles.
fn over_the_pacific() -> WallClock {
  (departure, arrival) = (instant("2030-03-15T00:00:00Z"), instant("2030-03-15T13:30:00Z"))
  clock("+11:00")
    .then(arrival, clock("-07:00"))
    .with_flights([Stretch { from: Int(departure), until: Int(arrival) }])
}

test "a time needs its offset in the air, and on the ground only if it occurs there twice" {
  for (at, local) in [
    ("2030-03-14T23:59:00Z", "2030-03-15T10:59+11:00"),
    ("2030-03-15T00:00:00Z", "2030-03-15T11:00+11:00"),
    ("2030-03-15T13:29:00Z", "2030-03-16T00:29+11:00"),
    ("2030-03-15T13:30:00Z", "2030-03-15T06:30-07:00"),
    ("2030-03-15T18:00:00Z", "2030-03-15T11:00"),
  ] {
    expect over_the_pacific().in_brief(instant(at)) == wall(local)
    expect over_the_pacific().instant_for(wall(local)) == instant(at)
  }

  expect over_the_pacific().instant_for(wall("2030-03-15T10:59")) fails Refusal.repeated
}

test "a time that's only shown in the air is skipped, unless it has the clock's offset" {
  aloft = clock("+00:00").with_flights([Stretch { from: 0, until: 60 }])
  expect aloft.resolve(wall(each("1970-01-01T00:30", "1970-01-01T00:30+01:00"))) == :skipped
  expect aloft.instant_for(wall("1970-01-01T00:30+00:00")) == Instant(30)
}
