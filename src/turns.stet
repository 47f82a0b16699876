// Writes to clocks, hours and bookings take turns. They'd be correct without that, since they're
// serializable, but a long retiming would lose to every short write that came along, and never end.
import server/db { Tx }
import ./access

// Waits for the transaction whose turn it is, and keeps others waiting until this one ends.
//
// A lock wouldn't be enough. A transaction's snapshot is older than its wait, so it can still lose
// to one that it waited for. Changing the row makes it start again now, and not after its work.
pub fn wait_for_turn(edit tx: Tx) {
  changed = tx.execute_and_count("update {access.turn()} set times_taken = times_taken + 1")
  if changed != 1 { panic("a migration added the table's one row") }
}
