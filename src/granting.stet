// Grants the airtime that a new booking or a move asks for, or says why it can't.
import error
import server/db { Tx }
import ./airtime { Obstacle, Setting, Span }
import ./plans { Anchor, Plan, Terms }
import ./refusals
import ./stored
import ./times { Instant }

// Transactions are serializable, so the airtime is still free when this one commits.
pub fn plan_at(edit tx: Tx, setting: Setting, asked: Terms, except_id: Int? = none) -> Plan {
  spec anchor = plans.anchor_clock(setting, asked.anchor)

  // It's the interview that was asked for, at the one instant that its time names. It keeps an
  // offset only if that time occurs twice.
  claim if succeeds {
    result.terms.anchor == asked.anchor
      and result.terms.anchor_time.local == asked.anchor_time.local
      and result.terms.minutes == asked.minutes
      and result.timing.starts_at is some(start)
      and anchor.names(asked.anchor_time, start)
      and result.terms.anchor_time == anchor.in_brief(start)
      and result.is_up_to_date(setting)
      and result.is_freshly_booked()
  }

  // It's granted exactly when it's workable, among the bookings that were found around that start.
  claim every start: Instant {
    if anchor.names(asked.anchor_time, start) and stored.airtime_near never failed {
      any stored.airtime_near(_, first, last, left_out) returned taken {
        first == start
          and last == start
          and left_out == except_id
          and succeeds == airtime.is_workable(setting, taken, start, asked.minutes)
      }
    }
  }

  clock = plans.anchor_clock(setting, asked.anchor)
  start = clock.instant_for(asked.anchor_time) catch refusal {
    fail refusals.of_time(refusal, clock, asked.anchor_time)
  }

  taken = stored.airtime_near(edit tx, start, start, except_id)
  plan_if_workable(setting, taken, asked.anchor, Span { starts_at: start, minutes: asked.minutes })
}

table explanation(obstacle: Obstacle) -> error.Error {
  :past          => error.new(422, "that time has passed", code: "time_passed")
  :in_transit    => error.conflict("the guest is in transit then", code: "in_transit")
  :outside_hours => error.conflict("that's outside the guest's hours", code: "outside_hours")
  :taken         => error.conflict("that airtime is taken", code: "airtime_taken")
}

fn plan_if_workable(setting: Setting, taken: [Span], anchor: Anchor, wanted: Span) -> Plan {
  claim succeeds == airtime.is_workable(setting, taken, wanted.starts_at, wanted.minutes)
  claim if succeeds {
    result.timing.starts_at == wanted.starts_at and result.terms.minutes == wanted.minutes
  }

  claim if succeeds {
    result.terms.anchor == anchor
      and result.terms.anchor_time == plans.anchor_clock(setting, anchor).in_brief(wanted.starts_at)
      and result.is_up_to_date(setting)
      and result.is_freshly_booked()
  }

  if airtime.obstacle(setting, taken, wanted) is some(obstacle) { fail explanation(obstacle) }
  Plan(setting, anchor, wanted.starts_at, wanted.minutes)
}
