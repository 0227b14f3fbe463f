// Postgres plans a statement by its statistics, which are wrong after a merge, an undo or an
// import. It also keeps a plan for reuse, by any route that sends the same statement.
import server/db { Tx }

// For the rest of the transaction, no table is scanned because it seems tiny. Scans are only made
// to look costly, so this also stops Postgres from compiling a statement that needs one.
//
// It doesn't change a plan that's already kept, so call it in every route that sends the statement.
pub fn use_indexes(edit tx: Tx) {
  _ = tx.one<Text>(
    "select set_config('enable_seqscan', 'off', true) || set_config('jit', 'off', true)"
  )
}

// For a statement that does many lookups. While a table is tiny, any of its indexes seems as good
// as the right one, so a plan that's kept from then could take minutes.
pub fn afresh<T, E>(edit tx: Tx, send: fn(edit Tx) -> T fails E) -> T {
  _ = tx.one<Text>("select set_config('plan_cache_mode', 'force_custom_plan', true)")
  found = send(edit tx)
  _ = tx.one<Text>("select set_config('plan_cache_mode', 'auto', true)")
  found
}
