// Builds clocks from the rows that describe them.
import server/db { Tx }
import ./access
import ./clocks { Change, WallClock }
import ./times { Offset }

// Returns none if there's no such place.
pub fn place_clock(edit tx: Tx, place_id: Int) -> WallClock? {
  first = try tx.one<Offset>("select first_offset from {access.places()} where id = {place_id}")
  changes = tx.all<Change>("select * from {access.clock_changes()} where place_id = {place_id}")
  WallClock.of(first, changes) else panic("the primary key keeps a place's changes apart")
}
