// Producers book airtime, and guests see their own bookings.
import error
import format
import json { Json }
import sql { Row }
import server/db { Db, Page, Tx }
import server/http { Created, SignedIn }
import server/owned
import server/row
import server/row_ids { Id }
import server/verbs { Verbs }
import ./access { Bookings, Producer, Summary }
import ./airtime { Obstacle, Setting, Span }
import ./availability { Length, longest_interview }
import ./plans { Anchor, Plan, Planned, Terms, Timing }
import ./refusals
import ./schedule { NewRow }
import ./stored { Atlas }
import ./times { Instant, WallTime }
import ./turns { wait_for_turn }

// A page of the longest interviews, each with a clash in every minute, can be over 100 MB.
const page_limits = http.Options { cpu: 2s, memory: 1 << 30 }

pub fn add_routes(edit router: http.Router<Text>) {
  router.with(page_limits, group => group.query("GET /bookings", list_bookings))
  router.query("GET /bookings/:id", show_booking)
  router.change("POST /bookings", create_booking)
  router.change("PUT /bookings/:id/time", move_booking)
  router.change("POST /bookings/:id/cancel", cancel_booking)

  // No other write's reply can have a clash. This one is made afresh for a retry, as that may end.
  router.change_then("POST /bookings/:id/aired", confirm_aired, show_aired)
}

data Booking {
  id: Id<Bookings>,
  title: Text,
  guest_id: Int,
  producer_id: Int,
  terms: format.Flat<Terms>,
  timing: format.Flat<Timing>,
  may_start_at: Instant?,
  has_clash: Bool,
  clashes_with: List<Summary> = [],
  must_tell_producer: Bool,
  must_tell_guest: Bool,
}

Booking is Json { writes_null = true }
Booking is Row { skip clashes_with }
Booking is row_ids.Searchable

// Whether the rows `booking` and `other` clash. The longest interview bounds the index's search.
fn overlap() -> sql.Fragment<access.Airtime> {
  """
    other.id <> booking.id
      and other.starts_at > booking.starts_at - {1m * longest_interview}::interval
      and other.starts_at < booking.starts_at + booking.minutes * interval '1 minute'
      and booking.starts_at < other.starts_at + other.minutes * interval '1 minute'
    """
}

// A list can be filtered by more than it shows.
data Visible is Row { booking: Booking, lost_start: Instant? }

// A change to one guest's times can put their booking on top of another's, so clashes aren't
// stored. A doubt runs out with no write to its row.
fn visible(caller: SignedIn<Text>) -> sql.Rows<Visible> {
  """
    select booking.*,
      exists (select 1 from {access.airtime()} other where {overlap()}) as has_clash,
      case when booking.late_start + booking.minutes * interval '1 minute' > {stored.now()}
        then booking.late_start end as may_start_at
    from {access.visible_bookings(caller)}
    """
}

// This lists only bookings that the caller may see, so a guest can have a clash and an empty list.
fn Booking.load_clashes(edit self, caller: SignedIn<Text>, edit tx: Tx) {
  if not @has_clash { return }
  @clashes_with = tx.all<Summary>("""
    select other.*
    from {access.airtime()} booking join {access.visible_summaries(caller)} other on {overlap()}
    where booking.id = {@id}
    order by other.starts_at, other.id
    """)
}

fn show_booking(caller: SignedIn<Text>, edit tx: Tx, id: Int) -> Booking {
  var booking = error.found(tx.find<Booking>(visible(caller), id))
  booking.load_clashes(caller, edit tx)
  booking
}

data Filter is http.Query {
  guest_id: Int? = none,
  from: Instant? = none,
  until: Instant? = none,
  disturbed: Bool? = none,
}

// In a list of disturbed bookings, one with no start goes by the start that it lost. If that isn't
// known, it could have been at any time.
fn Filter.in_period(self, rows: sql.Rows<Visible>) -> sql.Rows<Visible> {
  if @from is none and @until is none { return rows }
  from = @from else times.first_instant
  until = @until?.moment() else (times.last_instant.moment() + 1m)
  starts: sql.Where<Visible> = "starts_at >= {from} and starts_at < {until}"
  if @disturbed != true { return rows.where(starts) }
  rows.where_any([
    starts,
    "starts_at is null and (lost_start is null or (lost_start >= {from} and lost_start < {until}))",
  ])
}

fn list_bookings(
  caller: SignedIn<Text>,
  edit tx: Tx,
  filter: Filter,
  paging: owned.Wanted<100>,
) -> Page<Booking> {
  var rows = filter.in_period(visible(caller))
  if filter.guest_id is some(guest_id) { rows = rows.where("guest_id = {guest_id}") }
  if filter.disturbed is some(wanted) {
    // A clash, a journey or an awkward hour stops mattering once the interview is over.
    rows = rows.where("""
      {wanted} = (status not in ('scheduled', 'canceled') or must_tell_producer or must_tell_guest
        or may_start_at is not null
        or (starts_at + minutes * interval '1 minute' > now()
          and (is_outside_hours or is_in_transit or has_clash)))
      """)
  }

  var page = tx.page<Booking>(rows, "starts_at, id", paging.page())
  for edit booking in page.items { booking.load_clashes(caller, edit tx) }
  page
}

type Title = Text where 1 <= it.char_count() <= 200

data NewBooking is Json {
  title: Title,
  guest_id: Int,
  anchor: Anchor,
  time: WallTime,
  minutes: Length,
}

fn create_booking(producer: Producer, edit tx: Tx, new: NewBooking) -> Created<Booking> {
  claim never uses Db.write except [wait_for_turn, schedule.add]
  claim if succeeds { schedule.add returned _ }

  // What's saved was granted for this guest, on the terms in the request.
  claim before schedule.add(_, _, added) {
    added.guest_id == new.guest_id
      and last Atlas.setting(guest_id: new.guest_id) returned some(theirs)
      and last plan_at(_, setting, asked, left_out) returned granted
      and setting == theirs
      and asked == Terms { anchor: new.anchor, anchor_time: new.time, minutes: new.minutes }
      and left_out is none
      and added.plan == granted
  }

  wait_for_turn(edit tx)
  if tx.one<Int>("select id from {access.all_guests(producer)} where id = {new.guest_id}") is none {
    fail error.new(422, "there's no guest {new.guest_id}", code: "unknown_guest")
  }

  var atlas = Atlas()
  setting = atlas.setting(edit tx, new.guest_id) else fail refusals.no_itinerary()
  plan = plan_at(edit tx, setting, Terms {
    anchor: new.anchor,
    anchor_time: new.time,
    minutes: new.minutes,
  })

  producer_id = access.account_id(producer.caller)
  rows = access.own_bookings(producer)
  schedule.add(edit tx, rows, NewRow {
    title: new.title,
    guest_id: new.guest_id,
    producer_id,
    plan,
  })

  // Nothing else starts then, or the airtime would have been taken.
  id = row.required(tx.one<Int>("select id from {rows} where starts_at = {plan.timing.starts_at}"))
  Created(show_booking(producer.caller, edit tx, id))
}

data Move is Json { anchor: Anchor, time: WallTime }

// This is also how a time that has come to occur twice is clarified.
fn move_booking(producer: Producer, edit tx: Tx, id: Int, move: Move) -> Booking {
  claim never uses Db.write except [wait_for_turn, save_plan]
  claim if succeeds { save_plan returned _ }

  // What's saved was granted for the booking's guest, at the time in the request and for as long as
  // before. Its parties still know only what they did.
  claim before save_plan(_, _, booking, plan) {
    last own_booking(id: id) returned found
      and booking == found
      and last Atlas.setting(guest_id: found.guest_id) returned some(theirs)
      and last plan_at(_, setting, asked, left_out) returned granted
      and setting == theirs
      and asked.anchor == move.anchor
      and asked.anchor_time == move.time
      and asked.minutes == found.planned.plan.terms.minutes
      and left_out == id
      and plan == found.planned.plan.replaced_by(granted, setting)
      and plan.is_up_to_date(setting)
      and plan.is_freshly_booked()
  }

  wait_for_turn(edit tx)
  booking = own_booking(producer, edit tx, id)
  refuse_if_over(booking.planned.plan, stored.now())
  var atlas = Atlas()
  setting = atlas.setting(edit tx, booking.guest_id) else panic("a booking refers to an itinerary")

  current = booking.planned.plan
  terms = Terms { anchor: move.anchor, anchor_time: move.time, minutes: current.terms.minutes }
  fresh = plan_at(edit tx, setting, terms, except_id: id)
  save_plan(producer, edit tx, booking, current.replaced_by(fresh, setting))
}

// The row stays, since the guest has yet to be told.
fn cancel_booking(producer: Producer, edit tx: Tx, id: Int) -> Booking {
  claim never uses Db.write except [wait_for_turn, save_plan]
  claim if succeeds { save_plan returned _ }
  claim before save_plan(_, _, booking, plan) {
    last own_booking(id: id) returned found
      and booking == found
      and plan == found.planned.plan.canceled()
  }

  wait_for_turn(edit tx)
  booking = own_booking(producer, edit tx, id)
  refuse_if_over(booking.planned.plan, stored.now())
  save_plan(producer, edit tx, booking, booking.planned.plan.canceled())
}

fn refuse_if_over(plan: Plan, now: Instant) {
  if plan.is_over(now) {
    fail error.conflict("that interview is over", code: "already_over")
  }
}

data Aired is Json { id: Int }

// This gives nobody a time, so it doesn't clear the producer's notice as `save_plan` would.
fn confirm_aired(producer: Producer, edit tx: Tx, id: Int) -> http.Noted<db.NoNote, Aired> {
  claim never uses Db.write except [wait_for_turn, schedule.save]
  claim if succeeds { schedule.save returned _ }
  claim before schedule.save(_, _, before, plan) {
    last own_booking(id: id) returned found
      and before == found.planned
      and last stored.now returned now
      and plan == before.plan.after_airing(now)
  }

  wait_for_turn(edit tx)
  before = own_booking(producer, edit tx, id).planned
  plan = before.plan.after_airing(stored.now())
    else fail error.conflict("that booking isn't in doubt", code: "not_in_doubt")
  schedule.save(edit tx, access.own_bookings(producer), before, plan)
  http.Noted { note: (), reply: Aired { id } }
}

fn show_aired(producer: Producer, edit tx: Tx, aired: Aired) -> Booking? {
  show_booking(producer.caller, edit tx, aired.id)
}

// A producer who changes their own booking needn't be told of it.
fn save_plan(producer: Producer, edit tx: Tx, booking: OwnBooking, take new: Plan) -> Booking {
  claim never uses Db.write except [schedule.save]
  claim if succeeds { schedule.save returned _ }
  claim before schedule.save(_, _, before, saved) {
    before == booking.planned
      and if booking.producer_id == access.account_id(producer.caller) {
        saved == new.after_telling(:producer, new.timing.studio_time)
      } else {
        saved == new
      }
  }

  var plan = new
  if booking.producer_id == access.account_id(producer.caller) {
    plan = plan.after_telling(:producer, plan.timing.studio_time) else panic("that's its time")
  }

  schedule.save(edit tx, access.own_bookings(producer), booking.planned, plan)
  show_booking(producer.caller, edit tx, booking.planned.id)
}

// Transactions are serializable, so the airtime is still free when this one commits.
fn plan_at(edit tx: Tx, setting: Setting, asked: Terms, except_id: Int? = none) -> Plan {
  spec anchor = plans.anchor_clock(setting, asked.anchor)

  // It's the interview that was asked for, at the one instant that its time names. It keeps an
  // offset only if that time occurs twice.
  claim if succeeds {
    result.terms.anchor == asked.anchor
      and result.terms.anchor_time.local == asked.anchor_time.local
      and result.terms.minutes == asked.minutes
      and result.timing.starts_at is some(start)
      and anchor.names(asked.anchor_time, start)
      and result.terms.anchor_time == anchor.in_brief(start)
      and result.is_up_to_date(setting)
      and result.is_freshly_booked()
  }

  // It's granted exactly when it's workable, among the bookings that were found around that start.
  claim every start: Instant {
    if anchor.names(asked.anchor_time, start) and stored.airtime_near never failed {
      any stored.airtime_near(_, first, last, left_out) returned taken {
        first == start
          and last == start
          and left_out == except_id
          and succeeds == airtime.is_workable(setting, taken, start, asked.minutes)
      }
    }
  }

  clock = plans.anchor_clock(setting, asked.anchor)
  start = clock.instant_for(asked.anchor_time) catch refusal {
    fail refusals.of_time(refusal, clock, asked.anchor_time)
  }

  taken = stored.airtime_near(edit tx, start, start, except_id)
  plan_if_workable(setting, taken, asked.anchor, Span { starts_at: start, minutes: asked.minutes })
}

table explanation(obstacle: Obstacle) -> error.Error {
  :past          => error.new(422, "that time has passed", code: "time_passed")
  :in_transit    => error.conflict("the guest is in transit then", code: "in_transit")
  :outside_hours => error.conflict("that's outside the guest's hours", code: "outside_hours")
  :taken         => error.conflict("that airtime is taken", code: "airtime_taken")
}

fn plan_if_workable(setting: Setting, taken: [Span], anchor: Anchor, wanted: Span) -> Plan {
  claim succeeds == airtime.is_workable(setting, taken, wanted.starts_at, wanted.minutes)
  claim if succeeds {
    result.timing.starts_at == wanted.starts_at and result.terms.minutes == wanted.minutes
  }

  claim if succeeds {
    result.terms.anchor == anchor
      and result.terms.anchor_time == plans.anchor_clock(setting, anchor).in_brief(wanted.starts_at)
      and result.is_up_to_date(setting)
      and result.is_freshly_booked()
  }

  if airtime.obstacle(setting, taken, wanted) is some(obstacle) { fail explanation(obstacle) }
  Plan(setting, anchor, wanted.starts_at, wanted.minutes)
}

data OwnBooking is Row { guest_id: Int, producer_id: Int, planned: Planned }

// A producer can see another's booking, so trying to change it gets 403 and not 404.
fn own_booking(producer: Producer, edit tx: Tx, id: Int) -> OwnBooking {
  _ = error.found(tx.find<Planned>(access.visible_bookings(producer.caller), id))
  tx.find<OwnBooking>(access.own_bookings(producer), id)
    else fail error.forbidden("that's another producer's booking")
}
