// Producers make, move and cancel bookings, and confirm that one aired. listings.stet reads them.
import error
import json { Json }
import sql { Row }
import server/db { Db, Tx }
import server/http { Created }
import server/row
import server/verbs { Verbs }
import ./access { Producer }
import ./availability { Length }
import ./granting { plan_at }
import ./listings { Booking, show_booking }
import ./plans { Anchor, Plan, Planned, Terms }
import ./refusals
import ./schedule { NewRow }
import ./stored { Atlas }
import ./times { Instant, WallTime }
import ./turns { wait_for_turn }

pub fn add_routes(edit router: http.Router<Text>) {
  router.change("POST /bookings", create_booking)
  router.change("PUT /bookings/:id/time", move_booking)
  router.change("POST /bookings/:id/cancel", cancel_booking)
  router.change_then("POST /bookings/:id/aired", confirm_aired, show_aired)
}

type Title = Text where 1 <= it.char_count() <= 200

data NewBooking is Json {
  title: Title,
  guest_id: Int,
  anchor: Anchor,
  time: WallTime,
  minutes: Length,
}

fn create_booking(producer: Producer, edit tx: Tx, new: NewBooking) -> Created<Booking> {
  claim never uses Db.write except [wait_for_turn, schedule.add]
  claim if succeeds { schedule.add returned _ }

  // What's saved was granted for this guest, on the terms in the request.
  claim before schedule.add(_, _, added) {
    added.guest_id == new.guest_id
      and last Atlas.setting(guest_id: new.guest_id) returned some(theirs)
      and last plan_at(_, setting, asked, left_out) returned granted
      and setting == theirs
      and asked == Terms { anchor: new.anchor, anchor_time: new.time, minutes: new.minutes }
      and left_out is none
      and added.plan == granted
  }

  wait_for_turn(edit tx)
  if tx.one<Int>("select id from {access.all_guests(producer)} where id = {new.guest_id}") is none {
    fail error.new(422, "there's no guest {new.guest_id}", code: "unknown_guest")
  }

  var atlas = Atlas()
  setting = atlas.setting(edit tx, new.guest_id) else fail refusals.no_itinerary()
  plan = plan_at(edit tx, setting, Terms {
    anchor: new.anchor,
    anchor_time: new.time,
    minutes: new.minutes,
  })

  producer_id = access.account_id(producer.caller)
  rows = access.own_bookings(producer)
  schedule.add(edit tx, rows, NewRow {
    title: new.title,
    guest_id: new.guest_id,
    producer_id,
    plan,
  })

  // Nothing else starts then, or the airtime would have been taken.
  id = row.required(tx.one<Int>("select id from {rows} where starts_at = {plan.timing.starts_at}"))
  Created(show_booking(producer.caller, edit tx, id))
}

data Move is Json { anchor: Anchor, time: WallTime }

// This is also how a time that has come to occur twice is clarified.
fn move_booking(producer: Producer, edit tx: Tx, id: Int, move: Move) -> Booking {
  claim never uses Db.write except [wait_for_turn, save_and_clear_own_notice]
  claim if succeeds { save_and_clear_own_notice returned _ }

  // What's saved was granted for the booking's guest, at the time in the request and for as long as
  // before. Its parties still know only what they did.
  claim before save_and_clear_own_notice(_, _, booking, plan) {
    last own_booking(id: id) returned found
      and booking == found
      and last Atlas.setting(guest_id: found.guest_id) returned some(theirs)
      and last plan_at(_, setting, asked, left_out) returned granted
      and setting == theirs
      and asked.anchor == move.anchor
      and asked.anchor_time == move.time
      and asked.minutes == found.planned.plan.terms.minutes
      and left_out == id
      and plan == found.planned.plan.replaced_by(granted, setting)
      and plan.is_up_to_date(setting)
      and plan.is_freshly_booked()
  }

  wait_for_turn(edit tx)
  booking = own_booking(producer, edit tx, id)
  refuse_if_over(booking.planned.plan, stored.now())
  var atlas = Atlas()
  setting = atlas.setting(edit tx, booking.guest_id) else panic("a booking refers to an itinerary")

  current = booking.planned.plan
  terms = Terms { anchor: move.anchor, anchor_time: move.time, minutes: current.terms.minutes }
  fresh = plan_at(edit tx, setting, terms, except_id: id)
  save_and_clear_own_notice(producer, edit tx, booking, current.replaced_by(fresh, setting))
  show_booking(producer.caller, edit tx, id)
}

// The row stays, since the guest has yet to be told.
fn cancel_booking(producer: Producer, edit tx: Tx, id: Int) -> Booking {
  claim never uses Db.write except [wait_for_turn, save_and_clear_own_notice]
  claim if succeeds { save_and_clear_own_notice returned _ }
  claim before save_and_clear_own_notice(_, _, booking, plan) {
    last own_booking(id: id) returned found
      and booking == found
      and plan == found.planned.plan.canceled()
  }

  wait_for_turn(edit tx)
  booking = own_booking(producer, edit tx, id)
  refuse_if_over(booking.planned.plan, stored.now())
  save_and_clear_own_notice(producer, edit tx, booking, booking.planned.plan.canceled())
  show_booking(producer.caller, edit tx, id)
}

fn refuse_if_over(plan: Plan, now: Instant) {
  if plan.is_over(now) {
    fail error.conflict("that interview is over", code: "already_over")
  }
}

// A producer who changes their own booking needn't be told of it.
fn save_and_clear_own_notice(producer: Producer, edit tx: Tx, booking: OwnBooking, take new: Plan) {
  claim never uses Db.write except [schedule.save]
  claim if succeeds { schedule.save returned _ }
  claim before schedule.save(_, _, before, saved) {
    before == booking.planned
      and if booking.producer_id == access.account_id(producer.caller) {
        saved == new.after_telling(:producer, new.timing.studio_time)
      } else {
        saved == new
      }
  }

  var plan = new
  if booking.producer_id == access.account_id(producer.caller) {
    plan = plan.after_telling(:producer, plan.timing.studio_time) else panic("that's its time")
  }

  schedule.save(edit tx, access.own_bookings(producer), booking.planned, plan)
}

// A retry of any other write gets its first reply, which never lists a clash. A booking that aired
// can have one, and that may have ended by the time of the retry. So `confirm_aired` keeps only
// this id, and `show_aired` makes each reply from the booking as it is then.
data Aired is Json { id: Int }

// This gives nobody a time, so it clears no notice.
fn confirm_aired(producer: Producer, edit tx: Tx, id: Int) -> http.Noted<db.NoNote, Aired> {
  claim never uses Db.write except [wait_for_turn, schedule.save]
  claim if succeeds { schedule.save returned _ }
  claim before schedule.save(_, _, before, plan) {
    last own_booking(id: id) returned found
      and before == found.planned
      and last stored.now returned now
      and plan == before.plan.after_airing(now)
  }

  wait_for_turn(edit tx)
  before = own_booking(producer, edit tx, id).planned
  plan = before.plan.after_airing(stored.now())
    else fail error.conflict("that booking isn't in doubt", code: "not_in_doubt")
  schedule.save(edit tx, access.own_bookings(producer), before, plan)
  http.Noted { note: (), reply: Aired { id } }
}

fn show_aired(producer: Producer, edit tx: Tx, aired: Aired) -> Booking? {
  show_booking(producer.caller, edit tx, aired.id)
}

data OwnBooking is Row { guest_id: Int, producer_id: Int, planned: Planned }

// A producer can see another's booking, so trying to change it gets 403 and not 404.
fn own_booking(producer: Producer, edit tx: Tx, id: Int) -> OwnBooking {
  _ = error.found(tx.find<Planned>(access.visible_bookings(producer.caller), id))
  tx.find<OwnBooking>(access.own_bookings(producer), id)
    else fail error.forbidden("that's another producer's booking")
}
