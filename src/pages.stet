// Reading one page of a search, in either scope.
import filters { Filter, Sort }
import sql { Row }
import server/db { Page, PageRequest, Tx }
import server/db_query { Query }
import ./access { Surveyor }
import ./areas
import ./cursors
import ./indexes
import ./planner
import ./points { Found, Point }
import ./queries
import ./scopes { Scope }
import ./search
import ./search_rows { Rows, Searched }
import ./sort_keys { SortKey }
import ./tag_filters
import ./tiles { Zoom }

// Whatever the filter says, this only finds points that the reader may read and that are in `area`.
pub fn read_page(
  reader: Surveyor,
  edit tx: Tx,
  scope: Scope,
  area: Filter,
  filter: Filter,
  sort: [Sort],
  wanted: PageRequest,
  zoom: Zoom?,
) -> Page<Point> {
  claim before queries.table_for(_, given, _) { areas.passes_same_pixels(given, area) }

  planner.set_up_search(edit tx, scope)
  var rows = search_rows.in_scope(reader, edit tx, scope)
  queries.check(rows, filter, sort)

  order = sort_keys.order_for(scope, sort)
  left = match wanted.after {
    some(after) => Filter.all_of([filter, cursors.skip_seen(edit rows, order, after)])
    none => filter
  }

  var planned = if tag_filters.has_word_under_or(filter) {
    plan_words(edit tx, edit rows, area, left, order, wanted.limit)
  } else {
    plan_tags(edit tx, edit rows, area, left)
  }

  if scope is :team { planned = tag_filters.with_own_tags(planned) }

  query = queries.build(rows, area, planned, order)
  page = query.page_in<Found>(edit tx, PageRequest { limit: wanted.limit })
  items = points.fill_in(reader, edit tx, scope, page.items, zoom)
  next = page.next.map(_ => cursors.next(order, items[items.size - 1]))
  Page { items, next }
}

// ## Testing tags

// Returns a filter that passes the same points, and is quicker to run.
fn plan_tags(edit tx: Tx, edit rows: Rows, area: Filter, filter: Filter) -> Filter {
  if rows.scope is :mine or not tag_filters.are_in(filter) { return filter }

  // Postgres tests all of a team's points in the area before it sorts them. For a few, it's quicker
  // to look up each one's tags, and for many, to read all of their owners' tags once.
  if not is_crowded(queries.build(rows, area, filters.everything()), edit tx) {
    return search.point_by_point(filter)
  }

  rows.tags = rows.tags.where("surveyor_id = any({rows.owners})")
  filter
}

// Does the same for a search box's filter. Postgres guesses that a third of all tags contain any
// word, which would be too many to hash. So it looks up each point's tags, which is only quicker if
// it doesn't have to try many points.
fn plan_words(
  edit tx: Tx,
  edit rows: Rows,
  area: Filter,
  filter: Filter,
  order: [SortKey],
  limit: Int,
) -> Filter {
  planned = search.point_by_point(tag_filters.merged(filter))
  candidates = queries.build(rows, area, tag_filters.left_out(filter))
  if not is_crowded(candidates, edit tx) { return planned }

  // In an index's order it stops once the page is full, so see whether that's soon.
  if rows.scope is :mine and indexes.for_order(order) is some(index) {
    first = Rows {
      ..rows,
      points: "select * from {candidates.rows<Searched>()} order by {index.order} limit 100000",
    }

    if has_more_than(limit, queries.build(first, area, planned), edit tx) { return planned }
  }

  // Every id is positive, but Postgres guesses that few are, and so it reads the tags just once.
  rows.tags = rows.tags.where("surveyor_id = any({rows.owners}) and least(point_id, 1) = 1")
  planned
}

// Looking up the tags of this many points takes a second or two.
fn is_crowded(query: Query, edit tx: Tx) -> Bool { has_more_than(200_000, query, edit tx) }

data Numbered is Row { id: Int }

fn has_more_than(count: Int, query: Query, edit tx: Tx) -> Bool {
  tx.one<Int>("select id from {query.rows<Numbered>()} offset {count} limit 1") is not none
}
