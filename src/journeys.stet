// A journey keeps the local times on its ticket, so its instants follow the clocks' rules.
import ./clocks { WallClock }
import ./times { Instant, Stretch, WallTime, first_instant, last_instant }

pub type AirportMinutes = Int where 0 <= it <= 720

pub data Journey {
  departs: WallTime,
  arrives: WallTime,
  minutes_before: AirportMinutes = 0,
  minutes_after: AirportMinutes = 0,
}

// What a journey comes to under today's rules.
pub data Flight {
  departure: Instant,
  arrival: Instant,
  minutes_before: AirportMinutes,
  minutes_after: AirportMinutes,
}

pub fn Flight.in_air(self) -> Stretch { Stretch { from: Int(@departure), until: Int(@arrival) } }

pub fn Flight.in_transit(self) -> Stretch {
  Stretch { from: Int(@departure) - @minutes_before, until: Int(@arrival) + @minutes_after }
}

// A journey's time named one instant when it was sent. A change of rules may since have repeated
// it, skipped it, or pushed it beyond an end of the calendar.
spec fn may_count_as(clock: WallClock, time: WallTime, at: Instant) -> Bool {
  match clock.resolve(time) {
    :once(only) => at == only
    :repeated => clock.occurs_at(time.local, at)
    :skipped if clock.is_jumped(time.local) => clock.jumps_at(time.local, at)
    :skipped => at == if time.local < 0 { first_instant } else { last_instant }
  }
}

fn candidates(clock: WallClock, time: WallTime) -> List<Instant> {
  claim not result.is_empty()
  claim every at: Instant { result.has(at) == may_count_as(clock, time, at) }

  match clock.resolve(time) {
    :once(only) => [only]
    :repeated => clock.occurrences(time.local)
    :skipped => {
      jumps = clock.jumps_over(time.local)
      if not jumps.is_empty() { return jumps }
      [if time.local < 0 { first_instant } else { last_instant }]
    }
  }
}

fn earliest(clock: WallClock, time: WallTime) -> Instant {
  claim may_count_as(clock, time, result)
  claim every at: Instant {
    if may_count_as(clock, time, at) { result <= at }
  }

  candidates(clock, time).min() else panic("there's always a candidate")
}

pub fn Journey.arrival(self, destination: WallClock) -> Instant {
  claim may_count_as(destination, @arrives, result)
  claim every at: Instant {
    if may_count_as(destination, @arrives, at) { at <= result }
  }

  candidates(destination, @arrives).max() else panic("there's always a candidate")
}

// Where a time could count as several instants, this takes the one that makes the journey longer.
pub fn Journey.flight(self, origin: WallClock, destination: WallClock) -> Flight {
  claim result.arrival == @arrival(destination)
  claim result.departure == min(earliest(origin, @departs), result.arrival)
  claim result.minutes_before == @minutes_before and result.minutes_after == @minutes_after

  // No change of rules has to be refused for what it does to a journey.
  claim never panics

  // The harm: whichever occurrences the airline goes by, the real flight is within this one.
  claim every at: Instant {
    if @departs.offset is none and origin.occurs_at(@departs.local, at) { result.departure <= at }
  }

  claim every at: Instant {
    if @arrives.offset is none and destination.occurs_at(@arrives.local, at) {
      at <= result.arrival
    }
  }

  arrival = @arrival(destination)
  Flight {
    departure: min(earliest(origin, @departs), arrival),
    arrival,
    minutes_before: @minutes_before,
    minutes_after: @minutes_after,
  }
}
