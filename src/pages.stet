// Reading one page of a search, in either scope.
import filters { Filter, Sort }
import sql { Row }
import server/db { Page, PageRequest, Tx }
import server/db_query { Query }
import ./access { Surveyor }
import ./areas
import ./cursors
import ./planner
import ./points { Found, Point }
import ./queries
import ./scopes { Scope }
import ./search
import ./search_rows { Rows, Searched }
import ./tag_filters
import ./tiles { Zoom }

// Whatever the filter says, this only finds points that the reader may read and that are in `area`.
pub fn read_page(
  reader: Surveyor,
  edit tx: Tx,
  scope: Scope,
  area: Filter,
  filter: Filter,
  sort: [Sort],
  wanted: PageRequest,
  zoom: Zoom?,
) -> Page<Point> {
  claim before queries.table_for(_, given, _) { areas.passes_same_pixels(given, area) }

  planner.set_up_search(edit tx, scope)
  var rows = search_rows.in_scope(reader, edit tx, scope)
  queries.check(rows, filter, sort)

  order = (sort + tie_breakers(scope, sort)).map(by_own_field)
  left = match wanted.after {
    some(cursor) =>
      Filter.all_of([filter, skip_seen(edit rows, cursors.keys_in(cursor, order), order)])
    none => filter
  }

  var planned = if tag_filters.has_word_under_or(filter) {
    plan_words(edit tx, edit rows, area, left, order[0], wanted.limit)
  } else {
    plan_tags(edit tx, edit rows, area, left)
  }

  if scope is :team { planned = tag_filters.with_own_tags(planned) }

  query = queries.build(rows, area, planned, order)
  page = query.page_in<Found>(edit tx, PageRequest { limit: wanted.limit })
  items = points.fill_in(reader, edit tx, scope, page.items, zoom)
  next = page.next.map(_ => cursors.next(order, field => value_of(items[items.size - 1], field)))
  Page { items, next }
}

// ## Testing tags

// Returns a filter that passes the same points, and is quicker to run.
fn plan_tags(edit tx: Tx, edit rows: Rows, area: Filter, filter: Filter) -> Filter {
  if rows.scope is :mine or not tag_filters.are_in(filter) { return filter }

  // Postgres tests all of a team's points in the area before it sorts them. For a few, it's quicker
  // to look up each one's tags, and for many, to read all of their owners' tags once.
  if not is_crowded(queries.build(rows, area, filters.everything()), edit tx) {
    return search.point_by_point(filter)
  }

  rows.tags = rows.tags.where("surveyor_id = any({rows.owners})")
  filter
}

// Does the same for a search box's filter. Postgres guesses that a third of all tags contain any
// word, which would be too many to hash. So it looks up each point's tags, which is only quicker if
// it doesn't have to try many points.
fn plan_words(
  edit tx: Tx,
  edit rows: Rows,
  area: Filter,
  filter: Filter,
  first_key: Sort,
  limit: Int,
) -> Filter {
  planned = search.point_by_point(tag_filters.merged(filter))
  candidates = queries.build(rows, area, tag_filters.left_out(filter))
  if not is_crowded(candidates, edit tx) { return planned }

  // In an index's order it stops once the page is full, so see whether that's soon.
  if rows.scope is :mine and index_order(first_key) is some(order) {
    first = Rows {
      ..rows,
      points: "select * from {candidates.rows<Searched>()} order by {order} limit 100000",
    }

    if has_more_than(limit, queries.build(first, area, planned), edit tx) { return planned }
  }

  // Every id is positive, but Postgres guesses that few are, and so it reads the tags just once.
  rows.tags = rows.tags.where("surveyor_id = any({rows.owners}) and least(point_id, 1) = 1")
  planned
}

// Looking up the tags of this many points takes a second or two.
fn is_crowded(query: Query, edit tx: Tx) -> Bool { has_more_than(200_000, query, edit tx) }

data Numbered is Row { id: Int }

fn has_more_than(count: Int, query: Query, edit tx: Tx) -> Bool {
  tx.one<Int>("select id from {query.rows<Numbered>()} offset {count} limit 1") is not none
}

// ## The order

fn tie_breakers(scope: Scope, sort: [Sort]) -> List<Sort> {
  match scope {
    :mine => [Sort { path: ["id"], descending: sort.last()?.descending else false }]
    :team => [Sort { path: ["surveyor"] }, Sort { path: ["id"] }]
  }
}

// Names the field of a point's own row that the key goes by. For its tags, that has their least
// value, or their greatest if it's descending.
fn by_own_field(key: Sort) -> Sort {
  field = match key.path {
    ["surveyor"] => "surveyor_bytes"
    ["tags", "name"] => if key.descending { "last_tag" } else { "first_tag" }
    ["tags", "point_id"] => "id_if_tagged"
    else => return key
  }

  Sort { ..key, path: [field] }
}

// Returns what a field that a search can be sorted by holds for this point.
fn value_of(point: Point, field: Str) -> cursors.Value {
  match field {
    "surveyor_bytes" => :text(point.surveyor else panic("a team's point has its surveyor"))
    "id" => :int(point.id)
    "latitude_e7" => :int(point.latitude_e7)
    "longitude_e7" => :int(point.longitude_e7)
    "project" => :text(point.project)
    "date" => :date(point.date)
    "name" => :text(point.name)
    "first_tag" => :text(point.tags.first() else return :null)
    "last_tag" => :text(point.tags.last() else return :null)
    "id_if_tagged" => if point.tags.is_empty() { :null } else { :int(point.id) }
    else => panic("a sort by any other field is refused")
  }
}

type IndexOrder {}

// Returns the order of the index that has a surveyor's points by this key, if there's one.
fn index_order(key: Sort) -> sql.Fragment<IndexOrder>? {
  match key.path {
    ["id"] => if key.descending { "id desc" } else { "id" }
    ["date"] => if key.descending { "date desc, id desc" } else { "date, id" }
    ["project"] => if key.descending {
      "project collate ucs_basic desc, id desc"
    } else {
      "project collate ucs_basic, id"
    }
    else => none
  }
}

// Leaves out the points up to the `last` one that was sent, by narrowing the rows or by the filter
// that it returns. Where an index has the order, Postgres needn't read those that are left out.
fn skip_seen(edit rows: Rows, last: [cursors.Key], order: [Sort]) -> Filter {
  if index_range(last) is some(range) {
    rows.points = rows.points.where(range)
    return filters.everything()
  }

  later = cursors.points_after(last, order)
  if index_order(order[0]) is none { return later }
  :all_of([cursors.points_from(last[0], order[0]), later])
}

// Returns the condition for what follows `last`, if the whole order is an index's.
fn index_range(last: [cursors.Key]) -> sql.Where<Searched>? {
  match last.map(key => (key.sort, key.value)) {
    [("id", :int(id))] => "id > {id}"
    [("-id", :int(id))] => "id < {id}"
    [("date", :date(date)), ("id", :int(id))] => "(date, id) > ({date}, {id})"
    [("-date", :date(date)), ("-id", :int(id))] => "(date, id) < ({date}, {id})"
    [("project", :text(project)), ("id", :int(id))] =>
      "(project collate ucs_basic, id) > ({project}, {id})"
    [("-project", :text(project)), ("-id", :int(id))] =>
      "(project collate ucs_basic, id) < ({project}, {id})"
    else => none
  }
}
