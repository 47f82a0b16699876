// Writes a booking's row. Each caller has claims about what it saves, and main.stet lists them.
import sql { Row }
import server/db { Tx }
import ./access { Bookings }
import ./plans { Plan, Planned }

pub data NewRow { title: Text, guest_id: Int, producer_id: Int, plan: Plan }
pub NewRow is Row

pub fn add(edit tx: Tx, rows: sql.Writable<Bookings, sql.Everyone>, new: NewRow) {
  claim before Tx.insert<Bookings, sql.Everyone, NewRow>(_, _, record) { record == new }
  claim if succeeds { Tx.insert<Bookings, sql.Everyone, NewRow> returned _ }

  tx.insert(rows, new)
}

pub fn save(edit tx: Tx, rows: sql.Writable<Bookings, sql.Everyone>, before: Planned, plan: Plan) {
  claim before Tx.save<Bookings, sql.Everyone, Planned>(_, _, was, now) {
    was == before and now.id == before.id and now.plan == plan
  }

  claim if succeeds { Tx.save<Bookings, sql.Everyone, Planned> returned _ }

  tx.save(rows, before, Planned { id: before.id, plan })
}
