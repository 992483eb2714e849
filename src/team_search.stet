// Searching a surveyor's own points together with those that are shared with them.
//
// server/db_query joins two tables by one column, but a tag belongs to a point by both its owner
// and its id. So this rewrites each use of `tags` in a search to take the owner into account.
import filters { Filter, Name, Sort }
import sql { Row }
import server/db { Page, PageRequest, Tx }
import server/db_query { Query }
import ./access { Surveyor, TeamPoint, TeamTag }
import ./cursors
import ./points { Point }
import ./search
import ./team { Found }
import ./tiles { Zoom }

// Whatever the filter says, this only finds points that the reader may read and that are in `area`.
pub fn read_page(
  reader: Surveyor,
  edit tx: Tx,
  area: Filter,
  filter: Filter,
  sort: [Sort],
  wanted: PageRequest,
  zoom: Zoom?,
) -> Page<Point> {
  claim before table_for(_, given, _, _) { search.passes_same_pixels(given, area) }

  tune_planner(edit tx)
  (owners, projects) = given_to(reader, edit tx)
  var rows = Rows {
    points: searched_points(reader, owners, projects),
    tags: access.team_tags(reader),
  }

  // This refuses what a search of one's own points would, including the fields that the rewriting
  // uses. Once that has passed, the terms that the rewriting adds don't count against the limits.
  _ = db_query.build("points", filter, sort, name => table_for(rows, area, true, name))

  // Postgres tests all of the area's points before it sorts them. For a few, it's quicker to look
  // up each one's tags, and for many, to read all of their owners' tags once.
  var planned = filter
  if may_name_tags(filter) {
    all = db_query.build(
      "points",
      filters.everything(),
      [],
      name => table_for(rows, area, true, name),
    )
    if is_crowded(all, edit tx) {
      rows.tags = rows.tags.where("surveyor_id = any({owners})")
    } else {
      planned = search.point_by_point(filter)
    }
  }

  order = sort.map(by_own_tags) + default_order()
  unseen = match wanted.after {
    some(cursor) => cursors.points_after(cursor, order)
    none => filters.everything()
  }

  query = db_query.build(
    "points",
    :all_of([with_own_tags(planned), unseen]),
    order,
    name => table_for(rows, area, false, name),
    limits: db_query.Limits { max_terms: 1_000, max_depth: 100 },
  )

  page = query.page_in<Found>(edit tx, PageRequest { limit: wanted.limit })
  items = team.fill_in(reader, edit tx, page.items, zoom)
  next = page.next.map(_ => cursors.next(order, field => value_of(items[items.size - 1], field)))
  Page { items, next }
}

fn may_name_tags(filter: Filter) -> Bool { filter.paths()?.has(["tags"]) else true }

data Numbered is Row { id: Int }

// Looking up the tags of this many points takes a second or two.
fn is_crowded(query: Query, edit tx: Tx) -> Bool {
  tx.one<Int>("select id from {query.rows<Numbered>()} offset 200000 limit 1") is not none
}

// Returns what a field that a search can be sorted by holds for this point.
fn value_of(point: Point, field: Str) -> cursors.Value {
  match field {
    "surveyor" => :text(point.surveyor else panic("a team's point has its surveyor"))
    "id" => :int(point.id)
    "latitude_e7" => :int(point.latitude_e7)
    "longitude_e7" => :int(point.longitude_e7)
    "project" => :text(point.project)
    "date" => :date(point.date)
    "name" => :text(point.name)
    "first_tag" => :text(point.tags.first() else return :null)
    "last_tag" => :text(point.tags.last() else return :null)
    "id_if_tagged" => if point.tags.is_empty() { :null } else { :int(point.id) }
    else => panic("a sort by any other field is refused")
  }
}

// - If Postgres guesses that there are few points, a merge join may match them with tags by their
//   owner alone, and then compare every pair. A hash join uses the id too.
// - It reads the reader's shares again for every point, unless it has room to hash them.
// - These queries look costly enough to compile, which takes longer than it saves.
pub fn tune_planner(edit tx: Tx) {
  _ = tx.one<Text>("""
    select set_config('enable_mergejoin', 'off', true)
      || set_config('hash_mem_multiplier', '8', true)
      || set_config('jit', 'off', true)
    """)
}

// Adds to each test of a point's tags that the tag has the same owner as the point.
fn with_own_tags(filter: Filter) -> Filter {
  // Otherwise a search could find a point by the tags of a private one that has the same id.
  claim checks_each_owner(result)

  match filter {
    :all_of(parts) => :all_of(parts.map(with_own_tags))
    :any_of(parts) => :any_of(parts.map(with_own_tags))
    :none_of(parts) => :none_of(parts.map(with_own_tags))
    :exists(tags, test) => {
      tag_owner = Name { text: "surveyor_id" }
      point_owner = Name { text: "surveyor_id", levels_up: tags.levels_up + 1 }
      :exists(tags, :all_of([
        :compare(:field(tag_owner), :equal, :field(point_owner)),
        with_own_tags(test),
      ]))
    }
    :compare(_, _, _) | :one_of(_, _) | :is_null(_) => filter
  }
}

// This breaks ties too. The library would reverse it after a key that's descending.
fn default_order() -> List<Sort> { [Sort { path: ["surveyor"] }, Sort { path: ["id"] }] }

// A sort by tags goes by a point's least value, or its greatest if it's descending.
fn by_own_tags(key: Sort) -> Sort {
  field = match key.path {
    ["tags", "name"] => if key.descending { "last_tag" } else { "first_tag" }
    ["tags", "point_id"] => "id_if_tagged"
    else => return key
  }

  Sort { ..key, path: [field] }
}

pub data Searched is Row {
  point: TeamPoint,
  surveyor: Text,
  first_tag: Text?,
  last_tag: Text?,
  id_if_tagged: Int?,
}

// A longer list of projects isn't worth sending with every query.
const max_listed = 1_000

// Returns the ids of those whose points the reader may have, and the projects that they've shared.
pub fn given_to(reader: Surveyor, edit tx: Tx) -> (List<Text>, List<Text>) {
  given = access.own_shares(reader).read_only().where("reader_id = {reader.id}")
  givers = tx.all<Text>("select distinct giver_id from {given}")
  (
    givers + [reader.id],
    tx.all<Text>("select distinct project from {given} limit {max_listed + 1}"),
  )
}

// Postgres may not have sampled a teammate's points yet, so this has no join that it could plan
// badly. It drops the one with the tags unless the search is sorted by them.
pub fn searched_points(reader: Surveyor, owners: [Text], projects: [Text]) -> sql.Rows<Searched> {
  // The `where` leaves nothing out. It lets Postgres use its indexes to skip other points.
  """
    select point.*, tags.*,
      (select jsonb_object_agg(id, name) from {access.names()} owner where id = any({owners}))
        ->> point.surveyor_id as surveyor
    from {access.team_points(reader)} point
      left join lateral (
        select min(tag.name collate "C") as first_tag, max(tag.name collate "C") as last_tag,
          min(tag.point_id) as id_if_tagged
        from {access.team_tags(reader)} tag
        where tag.surveyor_id = point.surveyor_id and tag.point_id = point.id) tags on true
    where point.surveyor_id = any({owners})
      and (point.surveyor_id = {reader.id} or point.project = any({projects})
        or {projects.size > max_listed})
    """
}

data Rows { points: sql.Rows<Searched>, tags: sql.Rows<TeamTag> }

fn table_for(rows: Rows, area: Filter, is_for_client: Bool, name: Str) -> db_query.Table {
  from rows
  claim if succeeds and name == "points" { search.passes_same_pixels(result.rule, area) }

  match name {
    "points" => db_query.table(
      rows.points,
      fields: [
        db_query.column("surveyor", :text),
        db_query.column("id", :int),
        db_query.column("latitude_e7", :int),
        db_query.column("longitude_e7", :int),
        db_query.column("project", :text),
        db_query.column("date", :date),
        db_query.column("name", :text),
        db_query.column("world_x", :int, is_hidden: true),
        db_query.column("world_y", :int, is_hidden: true),
        db_query.column("surveyor_id", :text, is_hidden: is_for_client),
        db_query.column("first_tag", :text, is_hidden: is_for_client),
        db_query.column("last_tag", :text, is_hidden: is_for_client),
        db_query.column("id_if_tagged", :int, is_hidden: is_for_client),
      ],
      rule: area,
      key: ["surveyor", "id"],
      relations: [db_query.relation("tags", "id", "tags", "point_id")],
    )
    "tags" => db_query.table(
      rows.tags,
      fields: [
        db_query.column("point_id", :int),
        db_query.column("name", :text),
        db_query.column("surveyor_id", :text, is_hidden: is_for_client),
      ],
      rule: filters.everything(),
      key: ["point_id", "name"],
    )
    else => panic("no relation leads to another table")
  }
}

// ## Proofs

// Whether each test of related rows, however deep, needs them to have the owner of the row that
// the relation starts from.
spec fn checks_each_owner(filter: Filter) -> Bool {
  match filter {
    :all_of(parts) | :any_of(parts) | :none_of(parts) => {
      every at in 0..parts.size { checks_each_owner(parts[at]) }
    }
    :exists(relation, :all_of([:compare(:field(inner), :equal, :field(outer)), test])) => {
      inner.text == "surveyor_id"
        and inner.levels_up == 0
        and outer.text == "surveyor_id"
        and outer.levels_up == relation.levels_up + 1
        and checks_each_owner(test)
    }
    :exists(_, _) => false
    :compare(_, _, _) | :one_of(_, _) | :is_null(_) => true
  }
}
