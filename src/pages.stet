// Reading one page of a search, in either scope.
import filters { Filter, Sort }
import server/db { Page, PageRequest, Tx }
import ./access { Surveyor }
import ./areas
import ./cursors
import ./planner
import ./points { Found, Point }
import ./queries
import ./scopes { Scope }
import ./search_rows
import ./sort_keys
import ./tiles { Zoom }

// Whatever the filter says, this only finds points that the reader may read and that are in `area`.
pub fn read_page(
  reader: Surveyor,
  edit tx: Tx,
  scope: Scope,
  area: Filter,
  filter: Filter,
  sort: [Sort],
  wanted: PageRequest,
  zoom: Zoom?,
) -> Page<Point> {
  claim before queries.table_for(_, given, _) { areas.passes_same_pixels(given, area) }

  planner.set_up_search(edit tx, scope)
  var rows = search_rows.in_scope(reader, edit tx, scope)

  // This comes before the check, so the comparison that it may add counts as one of the client's.
  var left = planner.plan_area(scope, area, filter)
  queries.check(rows, left, sort)

  order = sort_keys.order_for(scope, sort)
  if wanted.after is some(after) {
    left = :all_of([left, cursors.skip_seen(edit rows, order, after)])
  }

  planned = planner.plan_search(edit tx, edit rows, area, left, order, wanted.limit)
  query = queries.build(rows, area, planned, order)
  page = query.page_in<Found>(edit tx, PageRequest { limit: wanted.limit })

  items = points.fill_in(reader, edit tx, scope, page.items, zoom)
  Page { items, next: page.next.map(_ => cursors.next(order, items[items.size - 1])) }
}
