// Which airtime can be booked for a guest, and a search for it.
import sql { Row }
import ./availability { Guest, Length }
import ./clocks { WallClock }
import ./times { Instant, minutes_per_day }

// All that an interview's time depends on. The minute `now` has already begun.
pub data Setting { studio: WallClock, guest: Guest, now: Instant }

pub data Span { starts_at: Instant, minutes: Length }
pub Span is Row

fn Span.start(self) -> Int { Int(@starts_at) }
fn Span.end(self) -> Int { Int(@starts_at) + @minutes }

spec fn is_taken(taken: [Span], minute: Int) -> Bool {
  any span in taken { 0 <= minute - Int(span.starts_at) < span.minutes }
}

// The minute is in the guest's hours, isn't in transit and is in no booking.
spec fn is_open(guest: Guest, taken: [Span], minute: Int) -> Bool {
  guest.is_free_at(minute) and not guest.is_in_transit_at(minute) and not is_taken(taken, minute)
}

// Each of the interview's minutes is open, and still to come.
pub spec fn is_workable(setting: Setting, taken: [Span], start: Instant, minutes: Int) -> Bool {
  setting.now < start
    and every minute in Int(start)..Int(start) + minutes { is_open(setting.guest, taken, minute) }
}

pub type Obstacle = past | in_transit | outside_hours | taken

pub fn obstacle(setting: Setting, taken: [Span], wanted: Span) -> Obstacle? {
  claim (result is none) == is_workable(setting, taken, wanted.starts_at, wanted.minutes)
  claim (result == :past) == (wanted.starts_at <= setting.now)
  claim (result == :in_transit)
    == (setting.now < wanted.starts_at
      and setting.guest.is_in_transit_during(wanted.starts_at, wanted.minutes))
  claim (result == :outside_hours)
    == (setting.now < wanted.starts_at
      and not setting.guest.is_in_transit_during(wanted.starts_at, wanted.minutes)
      and not setting.guest.is_free_for(wanted.starts_at, wanted.minutes))

  if wanted.starts_at <= setting.now { return :past }
  if setting.guest.is_in_transit_during(wanted.starts_at, wanted.minutes) { return :in_transit }
  if not setting.guest.is_free_for(wanted.starts_at, wanted.minutes) { return :outside_hours }
  if taken.first_where(span => span.start() < wanted.end() and wanted.start() < span.end())
      is some(other) {
    prove is_taken(taken, max(other.start(), wanted.start()))
    return :taken
  }

  none
}

fn minutes_in(taken: [Span]) -> Set<Int> {
  claim every minute: Int { result.has(minute) == is_taken(taken, minute) }

  var found = Set<Int>()
  for done, span in taken {
    for next in span.start()..span.end() {
      invariant every minute: Int {
        found.has(minute) == (is_taken(taken[..done], minute) or span.start() <= minute < next)
      }

      found.add(next)
    }
  }

  found
}

pub type Step = Int where 1 <= it <= minutes_per_day

// Asks for interviews that start at `from` or later and before `until`, and at a multiple of `step`
// minutes past midnight on the studio's clock.
pub data Search { from: Instant, until: Instant, minutes: Length, step: Step }

fn Search.asks_for(self, studio: WallClock, start: Instant) -> Bool {
  @from <= start < @until and studio.local_at(start).minute_of_day() % @step == 0
}

// Returns the starts in order. It looks at each minute once, however long the interview is.
pub fn find_slots(setting: Setting, taken: [Span], search: Search) -> List<Instant> {
  claim every start: Instant {
    result.has(start)
      == (search.asks_for(setting.studio, start)
        and is_workable(setting, taken, start, search.minutes))
  }

  claim every i in 0..result.size {
    every j in 0..i { result[j] < result[i] }
  }

  busy = minutes_in(taken)
  var slots = List<Instant>()
  var free_since = Int(search.from)
  for last in Int(search.from)..Int(search.until) + search.minutes - 1 {
    invariant Int(search.from) <= free_since <= last
    invariant every minute in free_since..last { is_open(setting.guest, taken, minute) }
    invariant free_since == Int(search.from) or not is_open(setting.guest, taken, free_since - 1)
    invariant every start: Instant {
      slots.has(start)
        == (Int(start) + search.minutes <= last
          and search.asks_for(setting.studio, start)
          and is_workable(setting, taken, start, search.minutes))
    }

    first = last + 1 - search.minutes
    if busy.has(last)
        or not setting.guest.is_free_at(last)
        or setting.guest.is_in_transit_at(last) {
      free_since = last + 1
    } else if free_since <= first {
      start = Instant(first)
      if setting.now < start and search.asks_for(setting.studio, start) { slots.push(start) }
    }
  }

  slots
}
