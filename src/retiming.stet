// Brings the bookings that are still to come up to date, in the transaction that changed what they
// depend on. Transactions are serializable, so this can't miss a booking that's being made.
import json { Json }
import sql
import server/db { Tx }
import server/http
import ./access { Admin, EditsGuest }
import ./plans { Planned }
import ./stored { Atlas }

// For the routes that retime, which may have years of bookings to go through.
pub const limits = http.Options { cpu: 10s }

pub data Retimed { changed_bookings: List<Int> }
pub Retimed is Json

// Call these after the change has been written.
pub fn for_guest(caller: EditsGuest, edit tx: Tx) -> Retimed { retime(edit tx, [caller.guest_id]) }

pub fn for_place(_: Admin, edit tx: Tx, place_id: Int) -> Retimed {
  var rows = still_to_come()
  if place_id != stored.studio_id {
    rows = rows.where("guest_id = any({stored.visitors(edit tx, place_id)})")
  }

  retime(edit tx, tx.all<Int>("select distinct guest_id from {rows} order by guest_id"))
}

// This only saves reading the rest, which `Plan.retimed` would leave as they are.
fn still_to_come() -> sql.Writable<access.Bookings, sql.Everyone> {
  access.bookings_to_retime()
    .where("status <> 'canceled' and (starts_at is null or starts_at > {stored.now()})")
}

fn retime(edit tx: Tx, guest_ids: [Int]) -> Retimed {
  rows = still_to_come()
  var atlas = Atlas(), changed = List<Int>()
  for guest_id in guest_ids {
    // A guest with no itinerary can't have been booked.
    setting = atlas.setting(edit tx, guest_id) else continue
    for before in tx.all<Planned>("select * from {rows} where guest_id = {guest_id}") {
      after = Planned { id: before.id, plan: before.plan.retimed(setting) }
      if after != before {
        tx.save(rows, before, after)
        changed.push(before.id)
      }
    }
  }

  Retimed { changed_bookings: changed.sorted() }
}
