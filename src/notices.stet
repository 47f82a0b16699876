// Who needs to be told a new time. A notice lasts until it's marked as told, or the time goes back.
import error
import json { Json }
import sql { Row }
import server/db { Db, Page, Tx }
import server/http { SignedIn }
import server/owned
import server/verbs { Verbs }
import ./access
import ./plans { Party, Planned, Status }
import ./schedule
import ./times { WallTime }
import ./turns { wait_for_turn }

pub fn add_routes(edit router: http.Router<Text>) {
  router.query("GET /notices", list_notices)
  router.change("POST /bookings/:id/told", mark_told)
}

// `told` and `new_time` are on this party's own clock.
data Notice {
  booking_id: Int,
  title: Text,
  anchor_time: WallTime,
  status: Status,
  party: Party,
  account_id: Int,
  name: Text,
  told: WallTime?,
  new_time: WallTime?,
}

Notice is Json { writes_null = true }
Notice is Row

fn list_notices(caller: SignedIn<Text>, edit tx: Tx, paging: owned.Wanted<100>) -> Page<Notice> {
  rows: sql.Rows<Notice> = """
    select booking.id as booking_id, booking.title, booking.anchor_time, booking.status,
      side.party, side.account_id, person.name, side.told, side.new_time
    from {access.visible_bookings(caller)}
    cross join lateral (values
      ('producer', booking.producer_id, booking.must_tell_producer, booking.producer_told,
        booking.studio_time),
      ('guest', booking.guest_id, booking.must_tell_guest, booking.guest_told, booking.guest_time)
    ) as side (party, account_id, must_tell, told, new_time)
    join {access.visible_accounts(caller)} person on person.id = side.account_id
    where side.must_tell and (must_tell_producer or must_tell_guest)
    """
  tx.page<Notice>(rows, "anchor_time, booking_id, party", paging.page())
}

// `time` is the notice's `new_time`, so it has to be sent but may be null. Its `status` says
// whether that null was passed on as "it's canceled" or as "it has no time for now".
data Told is Json { party: Party, time: WallTime??, status: Status? = none }

fn mark_told(caller: SignedIn<Text>, edit tx: Tx, id: Int, told: Told) {
  claim never uses Db.write except [wait_for_turn, schedule.save]
  claim if succeeds { schedule.save returned _ }

  // It records the party and the time in the request, and changes nothing else.
  claim before schedule.save(_, _, before, plan) {
    told.time is some(time) and plan == before.plan.after_telling(told.party, time)
  }

  // Nobody counts as told of a status other than the one that was passed on.
  claim before schedule.save(_, _, _, plan) {
    told.status is none or told.status == plan.timing.status
  }

  wait_for_turn(edit tx)
  time = error.check_field("time", told.time, "is needed")
  _ = error.found(tx.find<Planned>(access.visible_bookings(caller), id))
  rows = access.bookings_to_mark(caller, told.party)
  before = tx.find<Planned>(rows, id) else fail error.forbidden("that notice isn't yours to mark")
  if told.status is some(status) and status != before.plan.timing.status {
    fail error.conflict("that isn't the booking's status now", code: "time_changed")
  }

  plan = before.plan.after_telling(told.party, time)
    else fail error.conflict("that isn't the booking's time now", code: "time_changed")
  schedule.save(edit tx, rows, before, plan)
}
