// Writes a booking's plan. Each caller has claims about what it saves, and main.stet lists them.
import sql
import server/db { Tx }
import ./access { Bookings }
import ./plans { Plan, Planned }

pub fn save(edit tx: Tx, rows: sql.Writable<Bookings, sql.Everyone>, before: Planned, plan: Plan) {
  claim before Tx.save<Bookings, sql.Everyone, Planned>(_, _, was, now) {
    was == before and now.id == before.id and now.plan == plan
  }

  claim if succeeds { Tx.save<Bookings, sql.Everyone, Planned> returned _ }

  tx.save(rows, before, Planned { id: before.id, plan })
}
