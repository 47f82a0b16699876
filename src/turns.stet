// Writes to clocks, hours and bookings take turns. They'd be correct without that, since they're
// serializable, but a long retiming would lose to every short write that came along, and never end.
import server/db { Tx }
import ./access

// Waits for the transaction whose turn it is, and keeps others waiting until this one ends.
//
// It changes the row, where a lock might seem enough. A transaction's snapshot is older than its
// wait, so if another had a turn in between, this one has to start again now, and not after its
// work.
pub fn wait_for_turn(edit tx: Tx) {
  _ = tx.execute_and_count("update {access.turn()} set times_taken = times_taken + 1")
}
