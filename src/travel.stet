// A guest's own clock, which is that of wherever they are. Flying east makes it skip some times,
// and flying west makes it repeat some, just as a change of the rules does.
import ./clocks { WallClock }
import ./times { Day, Instant }

// The guest is at this place from when `from` begins there, until their next leg begins.
pub data Leg { from: Day, place: Frozen<WallClock> }

// The guest is at the last leg that has begun, and at home before any has. Across the date line, a
// leg can begin before the one that's dated a day earlier, which then never takes effect.
spec fn offset_on_trip(home: WallClock, legs: [Leg], at: Instant) -> times.Offset {
  last = legs.last() else return home.offset_at(at)
  if last.place.start_of(last.from) <= at { return last.place.offset_at(at) }
  offset_on_trip(home, legs[..legs.size - 1], at)
}

// The legs are in order of date.
pub fn guest_clock(home: WallClock, legs: [Leg]) -> WallClock {
  claim every at: Instant { result.offset_at(at) == offset_on_trip(home, legs, at) }

  var clock = home
  for leg in legs {
    clock = clock.then(leg.place.start_of(leg.from), leg.place.value)
  }

  clock
}
