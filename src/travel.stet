// A guest's own clock, which is that of wherever they are. Flying east makes it skip some times,
// and flying west makes it repeat some, just as a change of the rules does.
import ./availability { Guest, Window }
import ./clocks { WallClock }
import ./journeys { Flight, Journey }
import ./times { Day, Instant }

pub type Way = dated(Day) | journey(Journey)

// The guest is at this place from when the date begins there, or the journey arrives, until their
// next leg.
pub data Leg { way: Way, place: Frozen<WallClock> }

fn Leg.arrival(self) -> Instant {
  claim if @way is :dated(from) { result == @place.start_of(from) }
  claim if @way is :journey(journey) { result == journey.arrival(@place.value) }

  match @way {
    :dated(from) => @place.start_of(from)
    :journey(journey) => journey.arrival(@place.value)
  }
}

// Returns the clock of the place that a guest sets out from, after these legs.
pub fn origin_after(home: WallClock, earlier: [Leg]) -> read WallClock {
  claim result == if earlier.last() is some(previous) { previous.place.value } else { home }

  if earlier.is_empty() { home } else { earlier[earlier.size - 1].place.value }
}

// A dated leg takes no time.
fn Leg.departure(self, origin: WallClock) -> Instant {
  claim if @way is :dated(_) { result == @arrival() }
  claim if @way is :journey(journey) { result == journey.flight(origin, @place.value).departure }

  :journey(journey) = @way else return @arrival()
  journey.flight(origin, @place.value).departure
}

pub fn is_in_order(home: WallClock, legs: [Leg]) -> Bool {
  claim result == every i, leg in legs {
    departure = leg.departure(origin_after(home, legs[..i]))
    (leg.way is :dated(_) or departure < leg.arrival())
      and (i == 0 or legs[i - 1].arrival() <= departure)
  }

  // The harm: a guest is never on two journeys at once, however far apart they're listed.
  claim if result {
    every i, leg in legs {
      every j in 0..i {
        legs[j].arrival() <= leg.departure(origin_after(home, legs[..i]))
      }
    }
  }

  for i, leg in legs {
    departure = leg.departure(origin_after(home, legs[..i]))
    if leg.way is :journey(_) and leg.arrival() <= departure { return false }
    if i > 0 and departure < legs[i - 1].arrival() { return false }
  }

  true
}

fn flights(home: WallClock, legs: [Leg]) -> List<Flight> {
  claim every flight: Flight {
    result.has(flight) == any i, leg in legs {
      leg.way is :journey(journey)
        and flight == journey.flight(origin_after(home, legs[..i]), leg.place.value)
    }
  }

  var found = List<Flight>()
  for i, leg in legs {
    :journey(journey) = leg.way else continue
    found.push(journey.flight(origin_after(home, legs[..i]), leg.place.value))
  }

  found
}

// The guest has the clock of the last leg that has arrived or begun, and their home's before any
// has. Across the date line, or after a change of rules, a leg can do that before the one that's
// listed ahead of it, whose clock then never takes effect.
spec fn offset_on_trip(home: WallClock, legs: [Leg], at: Instant) -> times.Offset {
  last = legs.last() else return home.offset_at(at)
  if last.arrival() <= at { return last.place.offset_at(at) }
  offset_on_trip(home, legs[..legs.size - 1], at)
}

fn joined_clock(home: WallClock, legs: [Leg]) -> WallClock {
  claim every at: Instant { result.offset_at(at) == offset_on_trip(home, legs, at) }

  var clock = home
  for leg in legs { clock = clock.then(leg.arrival(), leg.place.value) }

  clock
}

pub fn guest(home: WallClock, legs: [Leg], hours: [Window]) -> Guest {
  claim result.hours == hours
  claim every at: Instant { result.clock.offset_at(at) == offset_on_trip(home, legs, at) }
  claim every at: Instant {
    result.clock.is_in_air(at)
      == any flight in flights(home, legs) { flight.departure <= at < flight.arrival }
  }

  claim every minute: Int {
    result.is_in_transit_at(minute) == any flight in flights(home, legs) {
      Int(flight.departure) - flight.minutes_before <= minute
        and minute < Int(flight.arrival) + flight.minutes_after
    }
  }

  // The harm: nobody counts as able to talk while they're in the air.
  claim every at: Instant {
    if result.clock.is_in_air(at) { result.is_in_transit_at(Int(at)) }
  }

  flown = flights(home, legs)
  clock = joined_clock(home, legs).with_flights(flown.map(flight => flight.in_air()))
  Guest { clock, hours, transits: flown.map(flight => flight.in_transit()) }
}
