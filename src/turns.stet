// Has the writes take turns, across all copies of the server, in the order that they ask.
//
// Most rules are about the whole catalog, so checking one takes seconds in a large lab. If other
// writes went on meanwhile, it would have to start again, and might never finish.
//
// A turn lasts until its transaction ends. Transactions are at read committed, so whatever one
// reads after its wait includes all of the earlier turns' writes.
import server/db { Tx }

// After this, no other transaction has a turn.
pub fn wait_to_change(edit tx: Tx) {
  _ = tx.one<Int>("select 1 from pg_advisory_xact_lock(hashtext(current_schema()), 0)")
}

// After this, only other proposals have a turn, so the catalog stays as it is.
pub fn wait_to_propose(edit tx: Tx) {
  _ = tx.one<Int>("select 1 from pg_advisory_xact_lock_shared(hashtext(current_schema()), 0)")
}
