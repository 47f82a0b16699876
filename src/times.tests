pub fn instant(text: Str) -> Instant { Instant.read(text) else panic("not an instant") }
pub fn offset(text: Str) -> Offset { Offset.read(text) else panic("not an offset") }
pub fn wall(text: Str) -> WallTime { WallTime.read(text) else panic("not a local time") }

test "what's written reads back" (at: Instant, given: WallTime) {
  expect Instant.read("{at}") == at
  expect WallTime.read("{given}") == given
}

test "every offset reads back" {
  for minutes in -1439..=1439 { expect Offset.read("{Offset(minutes)}") == Offset(minutes) }
}

// The date and the time of day are written apart, so this meets each of both.
test "every date and every minute of the day reads back" {
  set_time_limit(120s)
  for day in -719_528..2_932_897 {
    minute = day * minutes_per_day + day.floor_mod(minutes_per_day)
    given = WallTime { local: Local(minute), offset: Offset(day % minutes_per_day) }
    expect WallTime.read("{given}") == given
    if Instant.of(minute) is some(at) { expect Instant.read("{at}") == at }
  }
}

test "times are counted from 1970" {
  expect instant("1970-01-02T01:01:00Z") == 1501
  expect instant("1970-01-01T00:00:00+01:00") == -60
  expect wall("1969-12-31T23:59-00:30") == WallTime { local: -1, offset: -30 }
  expect "{Instant(-1)}" == "1969-12-31T23:59:00Z"
  expect "{Offset(345)} {Offset(0)} {Offset(-210)}" == "+05:45 +00:00 -03:30"
}

test "a moment belongs to the minute that it falls in, before 1970 too" {
  expect minute_of(Moment.from_seconds(119)) == Instant(1)
  expect minute_of(Moment.from_ms(-1)) == Instant(-1)
}

test "an instant is a whole minute in the years 1 to 9998" {
  expect Instant.read(each("0001-01-01T00:00:00Z", "9998-12-31T23:59:00Z")) is not none
  for text in [
    "0000-12-31T23:59:00Z", "9999-01-01T00:00:00Z", "2027-03-01T09:00:01Z", "2027-03-01T09:00",
  ] {
    expect Instant.read(text) is none
  }
}

test "a malformed local time is refused" {
  for text in [
    "",
    "2027-03-01",
    "2027-02-29T09:00",
    "2027-03-01T24:00",
    "2027-03-01T9:00",
    "2027-03-01T09:60",
    "2027-03-01T09:00:30",
    "2027-03-01T09:00Z",
    "2027-03-01T09:00+24:00",
    "2027-03-01T09:00+1",
    "2027-03-01T09:00 01:00",
    "2027-03-01T09:0é",
  ] {
    expect WallTime.read(text) is none
  }
}
