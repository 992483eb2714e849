// Steers Postgres away from slow plans. Nothing here changes what a query returns.
import sql
import server/db { Tx }
import ./scopes { Scope }

// ## Settings
//
// These two functions make all of the settings that any query runs under. They last until the end
// of the transaction.

pub fn set_up_search(edit tx: Tx, scope: Scope) {
  _ = match scope {
    :mine => tx.one<Text>("select {distrust_estimates}")
    :team => tx.one<Text>("select {distrust_estimates} || {join_by_hashing}")
  }
}

// These are the same in either scope.
pub fn set_up_tag_list(edit tx: Tx) {
  _ = tx.one<Text>("select {distrust_estimates} || {join_by_hashing} || {group_by_hashing}")
}

// Postgres guesses how many rows there are from its last sample, which hasn't seen the latest
// upload. If it guesses one, it compares every point with every tag, so rule out that kind of join.
// And don't let it reuse a plan that was made for another surveyor's points.
const distrust_estimates: Sql = """
  set_config('enable_nestloop', 'off', true)
    || set_config('plan_cache_mode', 'force_custom_plan', true)
  """

// - If Postgres guesses that there are few points, a merge join may match them with tags by their
//   owner alone, and then compare every pair. A hash join uses the id too.
// - It reads the reader's shares again for every point, unless it has room to hash them.
// - These queries look costly enough to compile, which takes longer than it saves.
const join_by_hashing: Sql = """
  set_config('enable_mergejoin', 'off', true)
    || set_config('hash_mem_multiplier', '8', true)
    || set_config('jit', 'off', true)
  """

// A sort would write all of the tags to disk.
const group_by_hashing: Sql = """
  set_config('enable_sort', 'off', true) || set_config('enable_incremental_sort', 'off', true)
  """
