// When a booking goes on air, as the clocks change under it, and who has yet to be told.
import json { Json }
import sql { Row }
import ./airtime { Setting }
import ./availability { Length, longest_interview }
import ./clocks { WallClock }
import ./times { Instant, WallTime, widest_shift }

pub type Anchor = studio | guest
pub Anchor is Json, Row

// What was agreed. Only moving the booking changes this.
pub data Terms { anchor: Anchor, anchor_time: WallTime, minutes: Length }
pub Terms is Json, Row

// An interview from `start` would be over by `now`.
fn Terms.has_ended(self, start: Instant, now: Instant) -> Bool { Int(start) + @minutes <= Int(now) }

// The others say why the booking has no place in the schedule.
pub type Status = scheduled | skipped_time | repeated_time | time_passed | canceled
pub Status is Json, Row

// What the terms come to under today's rules. Only a booking that's scheduled has these times.
pub data Timing {
  status: Status,
  starts_at: Instant? = none,
  studio_time: WallTime? = none,
  guest_time: WallTime? = none,
  is_outside_hours: Bool = false,
  is_in_transit: Bool = false,
}

pub Timing is Json { writes_null = true }
pub Timing is Row

// The producer goes by the studio's clock, and the guest by their own.
pub type Party = producer | guest
pub Party is Json, Row

// The last time that each party was given, on their own clock. None is "it has no time for now",
// unless they were told that it's canceled.
pub data Briefing {
  producer_told: WallTime?,
  guest_told: WallTime?,
  producer_told_canceled: Bool = false,
  guest_told_canceled: Bool = false,
  must_tell_producer: Bool = false,
  must_tell_guest: Bool = false,
}

pub Briefing is Row

// Neither party has been told anything since `before`.
spec fn Briefing.knows_same_as(self, before: Briefing) -> Bool {
  self == Briefing {
    ..before,
    must_tell_producer: @must_tell_producer,
    must_tell_guest: @must_tell_guest,
  }
}

// All of a booking that can change: what was agreed, when that comes to, who has been told, and any
// other airtime that's kept for it.
pub data Plan {
  terms: Terms,
  timing: Timing,
  briefing: Briefing,

  // A change that's entered once a booking has begun can put its anchor time at this later instant.
  // Until an interview from then would be over, it's in doubt whether this one has aired.
  late_start: Instant? = none,

  // Its producer has said that it aired at its start, so no change puts it in doubt.
  is_confirmed_aired: Bool = false,

  // The start that it last had, while it has none.
  lost_start: Instant? = none,

  // Its hold, while it's waiting to be clarified: each occurrence of its anchor time, in order.
  held_starts: List<Instant> = [],
}

// Returns none if it lost its start under an older build, which didn't keep that.
fn Plan.last_start(self) -> Instant? { @timing.starts_at else @lost_start }

// A booking's row, for a change to its plan alone.
pub data Planned { id: Int, plan: Plan }
pub Planned is Row

pub fn anchor_clock(setting: Setting, anchor: Anchor) -> read WallClock {
  claim result == if anchor is :studio { setting.studio } else { setting.guest.clock }

  match anchor {
    :studio => setting.studio
    :guest => setting.guest.clock
  }
}

// Someone who goes by `time` on this clock is there at `start`, and needn't guess. Any offset in it
// is the clock's.
spec fn is_exact(clock: WallClock, time: WallTime?, start: Instant) -> Bool {
  time is some(given) and clock.names(given, start)
}

spec fn is_another_instant(time: WallTime?, start: Instant) -> Bool {
  time is some(given)
    and given.offset is some(offset)
    and Int(given.local) - Int(offset) != Int(start)
}

// The timing is what the terms come to in this setting.
spec fn Timing.follows(self, terms: Terms, setting: Setting) -> Bool {
  match anchor_clock(setting, terms.anchor).resolve(terms.anchor_time) {
    :skipped => self == Timing { status: :skipped_time }
    :repeated => self == Timing { status: :repeated_time }
    :once(start) if start <= setting.now => self == Timing { status: :time_passed }
    :once(start) => @status is :scheduled
      and @starts_at == start
      and is_exact(setting.studio, @studio_time, start)
      and is_exact(setting.guest.clock, @guest_time, start)
      and @is_outside_hours == not setting.guest.is_free_for(start, terms.minutes)
      and @is_in_transit == setting.guest.is_in_transit_during(start, terms.minutes)
  }
}

fn timing_of(terms: Terms, setting: Setting) -> Timing {
  claim result.follows(terms, setting)

  start = match anchor_clock(setting, terms.anchor).resolve(terms.anchor_time) {
    :once(only) => only
    :skipped => return Timing { status: :skipped_time }
    :repeated => return Timing { status: :repeated_time }
  }

  if start <= setting.now { return Timing { status: :time_passed } }
  Timing {
    status: :scheduled,
    starts_at: start,
    studio_time: setting.studio.in_brief(start),
    guest_time: setting.guest.clock.in_brief(start),
    is_outside_hours: not setting.guest.is_free_for(start, terms.minutes),
    is_in_transit: setting.guest.is_in_transit_during(start, terms.minutes),
  }
}

// It isn't enough to compare readings, since an interview can move from one 01:30 to the other. And
// unlike an anchor time's, an offset that was told has to be right even if the time occurs once.
fn is_misled(clock: WallClock, told: WallTime?, starts_at: Instant?) -> Bool {
  start = starts_at else return told is not none
  time = told else return true
  time != clock.in_full(start) and time != clock.in_brief(start)
}

// Each party is to be told exactly when the last thing that they heard is now wrong.
spec fn Plan.has_right_notices(self, setting: Setting) -> Bool {
  if @timing.starts_at is some(start) {
    @briefing.must_tell_producer == not is_exact(setting.studio, @briefing.producer_told, start)
      and @briefing.must_tell_guest
        == not is_exact(setting.guest.clock, @briefing.guest_told, start)
  } else {
    @briefing.must_tell_producer == (@briefing.producer_told is not none)
      and @briefing.must_tell_guest == (@briefing.guest_told is not none)
  }
}

// Its times and its notices are both right for this setting.
pub spec fn Plan.is_up_to_date(self, setting: Setting) -> Bool {
  @timing.follows(@terms, setting) and @has_right_notices(setting)
}

fn Briefing.checked_against(self, timing: Timing, setting: Setting) -> Briefing {
  Briefing {
    ..self,
    must_tell_producer: is_misled(setting.studio, @producer_told, timing.starts_at),
    must_tell_guest: is_misled(setting.guest.clock, @guest_told, timing.starts_at),
  }
}

// No hold, doubt or confirmation is left over from an earlier time. So it only takes airtime from
// its start, and a late change could put it in doubt.
pub spec fn Plan.is_freshly_booked(self) -> Bool {
  @held_starts.is_empty() and @late_start is none and not @is_confirmed_aired
}

// Plans an interview that both parties have just agreed to.
pub fn Plan.new(setting: Setting, anchor: Anchor, start: Instant, minutes: Length) -> Plan {
  require setting.now < start

  claim result.timing.starts_at == start and result.terms.minutes == minutes
  claim result.terms.anchor == anchor
  claim result.terms.anchor_time.local == anchor_clock(setting, anchor).local_at(start)
  claim (result.terms.anchor_time.offset is not none)
    == anchor_clock(setting, anchor).needs_offset(start)
  claim result.is_up_to_date(setting)
  claim not result.briefing.must_tell_producer and not result.briefing.must_tell_guest
  claim not result.briefing.producer_told_canceled and not result.briefing.guest_told_canceled
  claim result.is_freshly_booked()

  terms = Terms { anchor, anchor_time: anchor_clock(setting, anchor).in_brief(start), minutes }
  timing = timing_of(terms, setting)
  briefing = Briefing { producer_told: timing.studio_time, guest_told: timing.guest_time }
  Plan { terms, timing, briefing }
}

// Returns none unless the booking is in doubt.
fn Plan.may_start_at(self, now: Instant) -> Instant? {
  claim every start: Instant {
    (result == start) == (@late_start == start and Int(now) < Int(start) + @terms.minutes)
  }

  if @late_start is some(start) and not @terms.has_ended(start, now) { start } else { none }
}

// It has aired, and that isn't in doubt.
pub fn Plan.is_over(self, now: Instant) -> Bool {
  claim result
    == (@timing.starts_at is some(start)
      and Int(start) + @terms.minutes <= Int(now)
      and if @late_start is some(late) { Int(late) + @terms.minutes <= Int(now) })

  @timing.starts_at is some(start) and @terms.has_ended(start, now) and @may_start_at(now) is none
}

// No change can affect a booking that began this many minutes ago.
pub const longest_doubt = widest_shift + longest_interview

pub proof fn no_doubt_is_longer(
  time: WallTime,
  minutes: Length,
  before: WallClock,
  after: WallClock,
) {
  claim if before.resolve(time) is :once(start) and after.resolve(time) is :once(late_start) {
    Int(late_start) + minutes < Int(start) + longest_doubt
  }
}

// Its length of airtime from `start` is kept from other bookings.
spec fn Plan.holds_airtime_from(self, start: Instant) -> Bool {
  @timing.starts_at == start or @late_start == start or @held_starts.has(start)
}

// Returns the plan under new clock rules, travels or hours.
pub fn Plan.retimed(self, setting: Setting) -> Plan {
  spec has_begun = @timing.starts_at is some(first) and first <= setting.now

  // These two functions' claims say what's promised for each kind of booking.
  claim result == match @timing.starts_at {
    _ if @timing.status is :canceled => self
    some(first) if first <= setting.now => @with_doubt_worked_out(first, setting)
    else => @rescheduled(setting)
  }

  claim result.terms == @terms
  claim result.briefing.knows_same_as(@briefing)

  // The harm: a guest who comes at the agreed time never finds its airtime given away, however late
  // the change was entered.
  claim every start: Instant {
    if @timing.status is not :canceled
        and not (has_begun and @is_confirmed_aired)
        and anchor_clock(setting, @terms.anchor).names(@terms.anchor_time, start)
        and setting.now < start {
      result.holds_airtime_from(start)
    }
  }

  if @timing.status is :canceled { return self }
  if @timing.starts_at is some(start) and start <= setting.now {
    return @with_doubt_worked_out(start, setting)
  }

  @rescheduled(setting)
}

// Retimes a booking that has begun. It keeps its times and notices, and only its doubt can change.
fn Plan.with_doubt_worked_out(self, began_at: Instant, setting: Setting) -> Plan {
  spec anchor = anchor_clock(setting, @terms.anchor)

  claim result == Plan { ..self, late_start: result.late_start }
  claim if @is_confirmed_aired { result == self }

  // Any other is in doubt exactly when its anchor time means one instant that's later than its
  // start, from which an interview wouldn't be over.
  claim every start: Instant {
    if not @is_confirmed_aired {
      (result.may_start_at(setting.now) == start)
        == (anchor.resolve(@terms.anchor_time) == :once(start)
          and began_at < start
          and Int(setting.now) < Int(start) + @terms.minutes)
    }
  }

  // A doubt that has run out isn't a change to report.
  claim if result.may_start_at(setting.now) == @may_start_at(setting.now) { result == self }

  // The harm: a guest who came at the agreed time, and may be on air now, still has that airtime.
  claim every start: Instant {
    if not @is_confirmed_aired
        and anchor.names(@terms.anchor_time, start)
        and @timing.starts_at == began_at
        and began_at <= start
        and Int(setting.now) < Int(start) + @terms.minutes {
      result.holds_airtime_from(start)
    }
  }

  if @is_confirmed_aired { return self }
  late_start = match anchor_clock(setting, @terms.anchor).resolve(@terms.anchor_time) {
    :once(meant) if began_at < meant and not @terms.has_ended(meant, setting.now) => some(meant)
    else => none
  }

  if late_start == @may_start_at(setting.now) { return self }
  Plan { ..self, late_start }
}

// Retimes a booking that's still to come, or has no start. All but its terms, and what its parties
// were told, is worked out afresh.
fn Plan.rescheduled(self, setting: Setting) -> Plan {
  spec anchor = anchor_clock(setting, @terms.anchor)

  claim result.terms == @terms and result.is_up_to_date(setting)
  claim result.late_start is none
  claim if result.timing.starts_at is none { result.lost_start == @last_start() }

  // Only occurrences that it has to choose from are held, and they're in order.
  claim every start in result.held_starts {
    result.timing.status is :repeated_time and anchor.occurs_at(@terms.anchor_time.local, start)
  }

  claim every i in 1..result.held_starts.size { result.held_starts[i - 1] < result.held_starts[i] }

  // The harm: a guest who has yet to choose an occurrence never finds its airtime given away.
  claim every start: Instant {
    if result.timing.status is :repeated_time
        and anchor.occurs_at(@terms.anchor_time.local, start) {
      result.holds_airtime_from(start)
    }
  }

  // The harm: it never starts when the anchor clock shows another time than was agreed.
  claim if result.timing.starts_at is some(start) {
    anchor.local_at(start) == @terms.anchor_time.local
  }

  // Nor at one of two occurrences of its time, or where that's only shown in the air, unless that
  // instant was chosen.
  claim if result.timing.starts_at is some(start) and anchor.needs_offset(start) {
    @terms.anchor_time.offset == anchor.offset_at(start)
  }

  // The harm: a booking that isn't flagged has no minute in any of its guest's transits.
  claim if result.timing.starts_at is some(start) and not result.timing.is_in_transit {
    every transit in setting.guest.transits {
      every minute in transit.from..transit.until {
        minute < Int(start) or Int(start) + @terms.minutes <= minute
      }
    }
  }

  // The harm: a guest who isn't listed never looks up at the start to see another time on the wall.
  claim if not result.briefing.must_tell_guest and @briefing.guest_told is some(told) {
    result.timing.starts_at is some(start) and setting.guest.clock.local_at(start) == told.local
  }

  // Nor is either party early or late, if they saved a time with its offset as an instant.
  claim if result.timing.starts_at is some(start) {
    (result.briefing.must_tell_producer or not is_another_instant(@briefing.producer_told, start))
      and (result.briefing.must_tell_guest or not is_another_instant(@briefing.guest_told, start))
  }

  timing = timing_of(@terms, setting)
  Plan {
    terms: @terms,
    timing,
    briefing: @briefing.checked_against(timing, setting),
    lost_start: if timing.starts_at is none { @last_start() } else { none },
    held_starts: if timing.status is :repeated_time {
      anchor_clock(setting, @terms.anchor).occurrences(@terms.anchor_time.local)
    } else {
      []
    },
  }
}

// Returns `fresh` as the next plan of this booking, whose parties still know only what they did.
pub fn Plan.replaced_by(self, fresh: Plan, setting: Setting) -> Plan {
  claim result == Plan { ..fresh, briefing: result.briefing }
  claim result.briefing.knows_same_as(@briefing)
  claim result.has_right_notices(setting)

  Plan { ..fresh, briefing: @briefing.checked_against(fresh.timing, setting) }
}

// Gives up the airtime. Each party has to be told that it's off, unless that's what they last
// heard.
pub fn Plan.canceled(self) -> Plan {
  claim result.terms == @terms and result.timing == Timing { status: :canceled }
  claim result.late_start is none and result.held_starts.is_empty()
  claim result.lost_start == @last_start()
  claim result.briefing.knows_same_as(@briefing)
  claim result.briefing.must_tell_producer == not @briefing.producer_told_canceled
  claim result.briefing.must_tell_guest == not @briefing.guest_told_canceled

  briefing = Briefing {
    ..@briefing,
    must_tell_producer: not @briefing.producer_told_canceled,
    must_tell_guest: not @briefing.guest_told_canceled,
  }

  Plan { terms: @terms, timing: Timing { status: :canceled }, briefing, lost_start: @last_start() }
}

// Records that the interview did air at its start. Returns none if that isn't in doubt.
pub fn Plan.after_airing(self, now: Instant) -> Plan? {
  claim (result is not none)
    == (@late_start is some(start) and Int(now) < Int(start) + @terms.minutes)
  claim if result is some(after) {
    after == Plan { ..self, late_start: none, is_confirmed_aired: true }
  }

  if @may_start_at(now) is none { return none }
  Plan { ..self, late_start: none, is_confirmed_aired: true }
}

// Records what a party has been told. Returns none if that isn't the booking's time on their clock,
// as when it has changed again since their notice was read.
pub fn Plan.after_telling(self, party: Party, time: WallTime?) -> Plan? {
  claim (result is none)
    == (time != if party is :producer { @timing.studio_time } else { @timing.guest_time })
  claim if result is some(after) { after == Plan { ..self, briefing: after.briefing } }
  claim if result is some(after) and party is :producer {
    after.briefing == Briefing {
      ..@briefing,
      producer_told: time,
      producer_told_canceled: @timing.status is :canceled,
      must_tell_producer: false,
    }
  }

  claim if result is some(after) and party is :guest {
    after.briefing == Briefing {
      ..@briefing,
      guest_told: time,
      guest_told_canceled: @timing.status is :canceled,
      must_tell_guest: false,
    }
  }

  // So nobody comes off the list while what they know is wrong.
  claim every setting: Setting {
    if @is_up_to_date(setting) and result is some(after) { after.is_up_to_date(setting) }
  }

  briefing = match party {
    :producer if time == @timing.studio_time => Briefing {
      ..@briefing,
      producer_told: time,
      producer_told_canceled: @timing.status is :canceled,
      must_tell_producer: false,
    }
    :guest if time == @timing.guest_time => Briefing {
      ..@briefing,
      guest_told: time,
      guest_told_canceled: @timing.status is :canceled,
      must_tell_guest: false,
    }
    else => return none
  }

  Plan { ..copy self, briefing }
}

// The harm: nobody is left waiting for a canceled interview. Whatever they last heard of it,
// they're listed unless it had been canceled by then.
pub proof fn cancellation_is_passed_on(plan: Plan, party: Party, time: WallTime?) {
  claim if plan.after_telling(party, time) is some(told) {
    after = told.canceled().briefing
    is_listed = if party is :producer { after.must_tell_producer } else { after.must_tell_guest }
    is_listed == (plan.timing.status is not :canceled)
  }
}
