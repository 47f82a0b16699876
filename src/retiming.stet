// Brings the bookings that may be still to come up to date, in the transaction that changed what
// they depend on. Transactions are serializable, so this can't miss a booking that's being made.
import json { Json }
import sql
import server/db { Db, Tx }
import server/http
import ./access { Admin, EditsGuest }
import ./airtime { Setting }
import ./plans { Planned, longest_doubt }
import ./schedule
import ./stored { Atlas }

// For the routes that retime, which may have years of bookings to go through.
pub const limits = http.Options { cpu: 10s }

pub data Retimed { changed_bookings: List<Int> }
pub Retimed is Json

// Call these after the change has been written.
pub fn for_guest(caller: EditsGuest, edit tx: Tx) -> Retimed {
  claim never uses Db.write except [retime]
  claim if succeeds { retime_guest(guest_id: caller.guest_id) returned _ }

  retime(edit tx, [caller.guest_id])
}

pub fn for_place(_: Admin, edit tx: Tx, place_id: Int) -> Retimed {
  claim never uses Db.write except [retime]
  claim if succeeds { retime returned _ }

  var rows = may_be_to_come()
  if place_id != stored.studio_id {
    rows = rows.where("guest_id = any({stored.visitors(edit tx, place_id)})")
  }

  retime(edit tx, tx.all<Int>("select distinct guest_id from {rows} order by guest_id"))
}

type Rows = sql.Writable<access.Bookings, sql.Everyone>

// This only saves reading the rest, which `Plan.retimed` would leave as they are.
fn may_be_to_come() -> Rows {
  since = stored.now().moment() - 1m * longest_doubt
  access.bookings_to_retime()
    .where("status <> 'canceled' and (starts_at is null or starts_at > {since})")
}

fn bookings_of(edit tx: Tx, rows: Rows, guest_id: Int) -> List<Planned> {
  tx.all<Planned>("select * from {rows} where guest_id = {guest_id}")
}

fn retime(edit tx: Tx, guest_ids: [Int]) -> Retimed {
  claim never uses Db.write except [retime_guest]
  claim if succeeds {
    every id in guest_ids { retime_guest(guest_id: id) returned _ }
  }

  rows = may_be_to_come()
  var atlas = Atlas(), changed = List<Int>()
  for guest_id in guest_ids {
    changed.append(retime_guest(edit tx, rows, edit atlas, guest_id))
  }

  Retimed { changed_bookings: changed.sorted() }
}

// This and the next return the ids of the bookings that changed.
fn retime_guest(edit tx: Tx, rows: Rows, edit atlas: Atlas, guest_id: Int) -> List<Int> {
  claim never uses Db.write except [retime_bookings]

  // A guest's bookings are retimed to that same guest's setting.
  claim before retime_bookings(_, _, bookings, setting) {
    last Atlas.setting(guest_id: guest_id) returned some(theirs)
      and setting == theirs
      and last bookings_of(guest_id: guest_id) returned found
      and bookings == found
  }

  claim if succeeds {
    Atlas.setting(guest_id: guest_id) returned none or retime_bookings returned _
  }

  // A guest with no itinerary can't have been booked.
  setting = atlas.setting(edit tx, guest_id) else return []
  bookings = bookings_of(edit tx, rows, guest_id)
  retime_bookings(edit tx, rows, bookings, setting)
}

fn retime_bookings(edit tx: Tx, rows: Rows, bookings: [Planned], setting: Setting) -> List<Int> {
  claim never uses Db.write except [schedule.save]

  // What's saved keeps its anchor time, and has the start that follows from that.
  claim before schedule.save(_, _, before, plan) {
    bookings.has(before)
      and plan == before.plan.retimed(setting)
      and plan.terms == before.plan.terms
  }

  // None is left out of date.
  claim if succeeds {
    every each in bookings {
      each.plan.retimed(setting) == each.plan or schedule.save(before: each) returned _
    }
  }

  var changed = List<Int>()
  for before in bookings {
    plan = before.plan.retimed(setting)
    if plan != before.plan {
      schedule.save(edit tx, rows, before, plan)
      changed.push(before.id)
    }
  }

  changed
}
