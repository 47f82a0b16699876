// A clock on a wall, which is set forward or back now and then, and conversions to and from it.
import json { Json }
import sql { Row }
import ./times { Day, Instant, Local, Offset, Stretch, WallTime, minutes_per_day }

// From `at` on, the clock keeps this offset.
pub data Change { at: Instant, offset: Offset }
pub Change is Json
pub Change is Row { offset as "new_offset" }

// The changes divide time into periods. Period 0 comes before them all, and has the `first` offset.
// A guest's clock keeps running during their `flights`, but the times that it shows then don't
// count as occurring.
pub type WallClock {
  pub readonly first: Offset,
  pub readonly changes: List<Change>,
  pub readonly flights: List<Stretch> = [],
}
  claim every i in 0..@changes.size {
    every j in i + 1..@changes.size { @changes[i].at < @changes[j].at }
  }

// The changes may come in any order. Returns none if two are at the same instant.
pub fn WallClock.of(first: Offset, changes: [Change]) -> WallClock? {
  claim if result is some(clock) {
    clock.first == first and is_permutation(clock.changes, changes) and clock.flights.is_empty()
  }

  claim (result is none) == any i in 0..changes.size {
    any j in 0..i { changes[i].at == changes[j].at }
  }

  sorted = changes.sorted_by(change => Int(change.at))
  for i in 1..sorted.size {
    if sorted[i - 1].at >= sorted[i].at { return none }
  }

  WallClock { first, changes: sorted }
}

// Returns how many changes have happened by this minute of UTC.
fn WallClock.period_at(self, minute: Int) -> Int {
  claim 0 <= result <= @changes.size
  claim every i, change in @changes { (i < result) == (Int(change.at) <= minute) }

  @changes.partition_point(change => Int(change.at) <= minute)
}

fn WallClock.offset_in(self, period: Int) -> Offset {
  if period == 0 { @first } else { @changes[period - 1].offset }
}

pub fn WallClock.offset_at(self, at: Instant) -> Offset {
  // It's the offset of the latest change that has happened.
  claim if @changes.all(change => at < change.at) { result == @first }
  claim every i, change in @changes {
    if change.at <= at and (i + 1 == @changes.size or at < @changes[i + 1].at) {
      result == change.offset
    }
  }

  @offset_in(@period_at(Int(at)))
}

pub fn WallClock.local_at(self, at: Instant) -> Local {
  claim Int(result) == Int(at) + Int(@offset_at(at))

  at.at_offset(@offset_at(at))
}

pub fn WallClock.is_in_air(self, at: Instant) -> Bool {
  claim result == any flight in @flights { flight.from <= Int(at) < flight.until }

  @flights.any(flight => flight.has(Int(at)))
}

// Returns every instant at which the clock shows `local`, even in the air, from the earliest.
pub fn WallClock.instants_showing(self, local: Local) -> List<Instant> {
  claim every at: Instant { result.has(at) == (@local_at(at) == local) }
  claim every i in 1..result.size { result[i - 1] < result[i] }

  // An offset is less than a day, so no other period is near enough.
  earliest = @period_at(Int(local) - minutes_per_day)
  latest = @period_at(Int(local) + minutes_per_day)

  var found = List<Instant>()
  for period in earliest..latest + 1 {
    invariant every at in found { @local_at(at) == local and @period_at(Int(at)) < period }
    invariant every at: Instant {
      if @local_at(at) == local and @period_at(Int(at)) < period { found.has(at) }
    }

    at = Instant.of(Int(local) - Int(@offset_in(period))) else continue
    if @period_at(Int(at)) == period { found.push(at) }
  }

  found
}

// The clock shows `local` at this instant, on the ground.
pub spec fn WallClock.occurs_at(self, local: Local, at: Instant) -> Bool {
  @local_at(at) == local and not @is_in_air(at)
}

// Returns them from the earliest.
pub fn WallClock.occurrences(self, local: Local) -> List<Instant> {
  claim every at: Instant { result.has(at) == @occurs_at(local, at) }
  claim every i in 1..result.size { result[i - 1] < result[i] }

  @instants_showing(local).filter(at => not @is_in_air(at))
}

// Returns the first instant at which the clock shows this day. If its midnight is skipped, or the
// whole day is, that's when the clock jumps past it.
pub fn WallClock.start_of(self, day: Day) -> Instant {
  claim @local_at(result) >= times.midnight(day)
  claim every at: Instant {
    if at < result { @local_at(at) < times.midnight(day) }
  }

  midnight = times.midnight(day)
  var next = Instant(Int(midnight) - minutes_per_day)
  while @local_at(next) < midnight {
    // Each step goes to midnight at the present offset, or to a change that comes sooner.
    invariant every at: Instant {
      if at < next { @local_at(at) < midnight }
    }

    period = @period_at(Int(next))
    next = Instant(Int(midnight) - Int(@offset_in(period)))
    if @changes.get(period) is some(change) { next = min(next, change.at) }
  }

  next
}

// Returns a clock that agrees with this one before `arrival`, and with `other` from then on.
pub fn WallClock.then(take self, arrival: Instant, other: WallClock) -> WallClock {
  claim every at: Instant {
    result.offset_at(at)
      == if at < arrival { (old self).offset_at(at) } else { other.offset_at(at) }
  }

  claim result.flights == (old self).flights

  // This is called for each leg of a trip, so it mustn't copy the changes of the legs before.
  kept = @period_at(Int(arrival) - 1)
  var changes = take @changes
  changes.truncate(kept)
  changes.push(Change { at: arrival, offset: other.offset_at(arrival) })
  changes.extend(other.changes[other.period_at(Int(arrival))..])
  WallClock { first: @first, changes, flights: take @flights }
}

pub fn WallClock.with_flights(take self, take flights: List<Stretch>) -> WallClock {
  claim every at: Instant { result.offset_at(at) == (old self).offset_at(at) }
  claim result.flights == old flights

  WallClock { first: @first, changes: take @changes, flights }
}

// The time that the clock shows at this instant occurs at some other.
pub spec fn WallClock.is_repeated(self, at: Instant) -> Bool {
  any other: Instant { other != at and @occurs_at(@local_at(at), other) }
}

// From the minute before `at`, the clock goes from a time that's earlier than `local` to a later
// one.
pub spec fn WallClock.jumps_at(self, local: Local, at: Instant) -> Bool {
  Instant.of(Int(at) - 1) is some(before) and @local_at(before) < local < @local_at(at)
}

pub spec fn WallClock.is_jumped(self, local: Local) -> Bool {
  any at: Instant { @jumps_at(local, at) }
}

pub fn WallClock.jumps_over(self, local: Local) -> List<Instant> {
  claim every at: Instant { result.has(at) == @jumps_at(local, at) }
  claim result.is_empty() == not @is_jumped(local)

  // This is called for each time of a trip, so it doesn't search for each change's period.
  var found = List<Instant>()
  for period, change in @changes {
    before = Instant.of(Int(change.at) - 1) else continue
    if before.at_offset(@offset_in(period)) < local < change.at.at_offset(change.offset) {
      found.push(change.at)
    }
  }

  found
}

pub type Meaning = once(Instant) | skipped | repeated

// The clock shows this time with this very offset, whether on the ground or in the air.
pub spec fn WallClock.shows_in_full(self, time: WallTime, at: Instant) -> Bool {
  @local_at(at) == time.local and time.offset == @offset_at(at)
}

// Says which instant a local time stands for. An offset that the clock doesn't show with it is
// ignored, so a time that was clarified under earlier rules still stands if it now occurs just
// once.
pub fn WallClock.resolve(self, time: WallTime) -> Meaning {
  claim (result is :skipped) == every at: Instant {
    not @occurs_at(time.local, at) and not @shows_in_full(time, at)
  }

  claim if result is :once(meant) { @occurs_at(time.local, meant) or @shows_in_full(time, meant) }

  // It never guesses.
  claim every other: Instant {
    if result is :once(meant) and other != meant and @occurs_at(time.local, other) {
      time.offset == @offset_at(meant)
    }
  }

  // It doesn't ask for more than it needs.
  claim every at: Instant {
    if @shows_in_full(time, at) { result == :once(at) }
  }

  claim if result is :repeated {
    any one: Instant {
      any other: Instant {
        one != other and @occurs_at(time.local, one) and @occurs_at(time.local, other)
      }
    }
  }

  if time.offset is some(offset)
      and Instant.of(Int(time.local) - Int(offset)) is some(at)
      and @offset_at(at) == offset {
    return :once(at)
  }

  candidates = @occurrences(time.local)
  if candidates.is_empty() { return :skipped }
  if candidates.size == 1 { :once(candidates[0]) } else { :repeated }
}

// Returns the local time at `at`, with its offset.
pub fn WallClock.in_full(self, at: Instant) -> WallTime {
  claim result.local == @local_at(at) and result.offset == @offset_at(at)
  claim @resolve(result) == :once(at)

  WallTime { local: @local_at(at), offset: @offset_at(at) }
}

pub spec fn WallClock.needs_offset(self, at: Instant) -> Bool { @is_in_air(at) or @is_repeated(at) }

// Returns the local time at `at` as you'd tell it to someone: with its offset only if that's
// needed.
pub fn WallClock.in_brief(self, at: Instant) -> WallTime {
  claim result.local == @local_at(at)
  claim @resolve(result) == :once(at)

  // An offset that nobody had to choose would make the choice for them, if the time came to occur
  // twice later.
  claim result.offset == if @needs_offset(at) { some(@offset_at(at)) } else { none }

  local = @local_at(at)
  if @is_in_air(at) or @occurrences(local).size > 1 { @in_full(at) } else { WallTime { local } }
}

pub type Refusal = skipped | repeated | wrong_offset

// The clock shows `given` at this instant. If that has an offset it's the clock's, and if it has
// none, this is its one occurrence.
pub spec fn WallClock.names(self, given: WallTime, at: Instant) -> Bool {
  @local_at(at) == given.local
    and if given.offset is some(offset) { offset == @offset_at(at) } else { not @needs_offset(at) }
}

// Like `resolve`, for a time that someone has just given, whose offset has to be the clock's.
pub fn WallClock.instant_for(self, given: WallTime) -> Instant {
  claim every at: Instant { @names(given, at) == (succeeds and result == at) }
  claim if succeeds { @resolve(given) == :once(result) }
  claim if succeeds and given.offset is some(offset) { offset == @offset_at(result) }
  claim if given.offset is none and @resolve(given) is :once(_) { succeeds }
  claim (fails Refusal.skipped) == (@resolve(given) is :skipped)
  claim (fails Refusal.repeated) == (@resolve(given) is :repeated and given.offset is none)

  // Converting to local time with its offset, and back, returns the same minute.
  claim every at: Instant {
    if given == @in_full(at) { succeeds and result == at }
  }

  at = match @resolve(given) {
    :once(only) => only
    :skipped => fail Refusal.skipped
    :repeated => fail if given.offset is none { Refusal.repeated } else { Refusal.wrong_offset }
  }

  if given.offset is some(offset) and offset != @offset_at(at) { fail Refusal.wrong_offset }
  at
}
