// Steers Postgres away from slow plans. Nothing here changes what a query returns.
import filters { Filter }
import sql { Row }
import server/db { Tx }
import server/db_query { Query }
import ./indexes
import ./queries
import ./scopes { Scope }
import ./search_rows { Rows, Searched }
import ./sort_keys { SortKey }
import ./tag_filters

// ## Settings
//
// These two functions make all of the settings that any query runs under. They last until the end
// of the transaction.

pub fn set_up_search(edit tx: Tx, scope: Scope) {
  _ = match scope {
    :mine => tx.one<Text>("select {distrust_estimates}")
    :team => tx.one<Text>("select {distrust_estimates} || {join_by_hashing}")
  }
}

// These are the same in either scope.
pub fn set_up_tag_list(edit tx: Tx) {
  _ = tx.one<Text>("select {distrust_estimates} || {join_by_hashing} || {group_by_hashing}")
}

// Postgres guesses how many rows there are from its last sample, which hasn't seen the latest
// upload. If it guesses one, it compares every point with every tag, so rule out that kind of join.
// And don't let it reuse a plan that was made for another surveyor's points.
const distrust_estimates: Sql = """
  set_config('enable_nestloop', 'off', true)
    || set_config('plan_cache_mode', 'force_custom_plan', true)
  """

// - If Postgres guesses that there are few points, a merge join may match them with tags by their
//   owner alone, and then compare every pair. A hash join uses the id too.
// - It reads the reader's shares again for every point, unless it has room to hash them.
// - These queries look costly enough to compile, which takes longer than it saves.
const join_by_hashing: Sql = """
  set_config('enable_mergejoin', 'off', true)
    || set_config('hash_mem_multiplier', '8', true)
    || set_config('jit', 'off', true)
  """

// A sort would write all of the tags to disk.
const group_by_hashing: Sql = """
  set_config('enable_sort', 'off', true) || set_config('enable_incremental_sort', 'off', true)
  """

// ## Testing tags
//
// Postgres can test a filter on tags in two ways. It can look up each point's tags, which is
// quicker for a few points, or read all of their owners' tags once, which is quicker for many. Each
// plan here chooses one, and returns a filter that passes the same points.

// Looking up the tags of this many points takes a second or two.
const max_lookups = 200_000

// A trial looks up this many points' tags. If that fills a page, the search looks them up again, so
// together they stay within `max_lookups`.
const max_tried = max_lookups / 2

// A viewer fetches a screenful of tiles at once, and each mustn't read all of the surveyor's tags.
// A team's tile is left to `plan_tags`, which counts its points.
pub fn plan_area(scope: Scope, area: Filter, filter: Filter) -> Filter {
  is_own_tile = scope is :mine and area != filters.everything()
  if is_own_tile { point_by_point(filter) } else { filter }
}

// This may also add conditions to the tags in `rows`, which leave out none that a search needs.
pub fn plan_search(
  edit tx: Tx,
  edit rows: Rows,
  area: Filter,
  filter: Filter,
  order: [SortKey],
  limit: Int,
) -> Filter {
  if tag_filters.has_word_under_or(filter) {
    plan_words(edit tx, edit rows, area, filter, order, limit)
  } else {
    plan_tags(edit tx, edit rows, area, filter)
  }
}

// Postgres tests all of a team's points in the area before it sorts them, so go by how many those
// are. It chooses well enough for one's own.
fn plan_tags(edit tx: Tx, edit rows: Rows, area: Filter, filter: Filter) -> Filter {
  if rows.scope is :mine or not tag_filters.are_in(filter) { return filter }
  if not has_more_than(max_lookups, queries.build(rows, area, filters.everything()), edit tx) {
    return point_by_point(filter)
  }

  rows.tags = rows.tags.where("surveyor_id = any({rows.owners})")
  filter
}

// This is for a search box's filter. Postgres guesses that a third of all tags contain any word,
// which would be too many to hash. So it looks up each point's tags, which is only quicker if it
// doesn't have to try many points.
fn plan_words(
  edit tx: Tx,
  edit rows: Rows,
  area: Filter,
  filter: Filter,
  order: [SortKey],
  limit: Int,
) -> Filter {
  planned = point_by_point(tag_filters.merged(filter))
  candidates = queries.build(rows, area, tag_filters.left_out(filter))
  if not has_more_than(max_lookups, candidates, edit tx) { return planned }

  // In an index's order it stops once the page is full, so try whether that's soon.
  if rows.scope is :mine and indexes.for_order(order) is some(index) {
    first = Rows {
      ..rows,
      points: "select * from {candidates.rows<Searched>()} order by {index.order} limit {max_tried}",
    }

    if has_more_than(limit, queries.build(first, area, planned), edit tx) { return planned }
  }

  // Every id is positive, but Postgres guesses that few are, and so it reads the tags just once.
  rows.tags = rows.tags.where("surveyor_id = any({rows.owners}) and least(point_id, 1) = 1")
  planned
}

// Passes the same points, since no id is negative. But under an `or`, Postgres can't make a test of
// tags into a join, and may look up each point's.
fn point_by_point(take filter: Filter) -> Filter {
  :any_of([filter, filters.compare("id", :less, :int(0))])
}

data Numbered is Row { id: Int }

fn has_more_than(count: Int, query: Query, edit tx: Tx) -> Bool {
  tx.one<Int>("select id from {query.rows<Numbered>()} offset {count} limit 1") is not none
}
