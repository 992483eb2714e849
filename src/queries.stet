// Turns a search into a query on its rows, and says which fields it may name.
import filters { Filter, Sort }
import sql { Row }
import server/db_query { FieldOf, Query, Table }
import ./access { TeamTag }
import ./areas
import ./collations { by_filter_bytes }
import ./search_rows { Rows, Searched }
import ./sort_keys { Column, SortKey }
import ./tag_filters

// ## What a client sent

// Fails with 400 if a client may not send this search. Check it before it's rewritten, since that
// adds fields that a client may not name, and terms that don't count against their limits.
pub fn check(rows: Rows, filter: Filter, sort: [Sort]) {
  _ = db_query.build("points", filter, sort, name => client_table_for(rows, name))
}

const client_columns: List<Column> = [:id, :latitude_e7, :longitude_e7, :project, :date, :name]

// No query on these tables is ever run.
fn client_table_for(rows: Rows, name: Str) -> Table {
  from rows

  match name {
    "points" => {
      var fields = client_columns.map(field_for)
      if rows.scope is :team { fields.push(db_query.column("surveyor", :text)) }
      db_query.table(sortable(rows.points), fields, filters.everything(), relations: [to_tags()])
    }
    "tags" => tag_table(rows, [])
    else => panic("no relation leads to another table")
  }
}

// ## What the server runs

// Whatever the filter says, the query only finds points that are in `area`.
pub fn build(rows: Rows, area: Filter, filter: Filter, order: [SortKey] = []) -> Query {
  from rows

  limits = db_query.Limits { max_terms: 1_000, max_depth: 100 }
  sort = order.map(key => Sort { path: [key.column.name], descending: key.is_descending })
  test = if rows.scope is :team { tag_filters.with_own_tags(filter) } else { filter }
  db_query.build("points", test, sort, name => table_for(rows, area, name), limits)
}

pub fn table_for(rows: Rows, area: Filter, name: Str) -> Table {
  from rows
  claim if succeeds and name == "points" { areas.passes_same_pixels(result.rule, area) }

  match name {
    "points" => db_query.table(
      sortable(rows.points),
      fields: Column.all.map(field_for) + [
        db_query.column("surveyor", :text),
        db_query.column("surveyor_id", :text),
        db_query.column("world_x", :int),
        db_query.column("world_y", :int),
      ],
      rule: area,
      key: if rows.scope is :mine { ["id"] } else { ["surveyor_bytes", "id"] },
      relations: [to_tags()],
    )
    "tags" => tag_table(rows, [db_query.column("surveyor_id", :text)])
    else => panic("no relation leads to another table")
  }
}

// ## What both have

data Sortable is Row {
  point: Searched,
  surveyor_bytes: Text?,
  project_bytes: Text,
  name_bytes: Text,
}

// A filter compares text by its bytes, but a sort would go by the database's order.
fn sortable(points: sql.Rows<Searched>) -> sql.Rows<Sortable> {
  """
    select *, surveyor {by_filter_bytes} as surveyor_bytes,
      project {by_filter_bytes} as project_bytes, name {by_filter_bytes} as name_bytes
    from {points}
    """
}

// Each field has its column's name.
fn field_for(column: Column) -> FieldOf<Sortable> {
  match column {
    :id => db_query.column("id", :int)
    :latitude_e7 => db_query.column("latitude_e7", :int)
    :longitude_e7 => db_query.column("longitude_e7", :int)
    :project => text_field("project", "project_bytes")
    :date => db_query.column("date", :date)
    :name => text_field("name", "name_bytes")
    :surveyor_bytes => db_query.column("surveyor_bytes", :text)
    :first_tag => db_query.column("first_tag", :text)
    :last_tag => db_query.column("last_tag", :text)
    :id_if_tagged => db_query.column("id_if_tagged", :int)
  }
}

// The field keeps its own collation, which Postgres needs in order to compare it with a tag.
fn text_field(name: sql.ColumnOf<Sortable>, bytes: sql.ColumnOf<Sortable>) -> FieldOf<Sortable> {
  db_query.column(name, :text).compared_by(db_query.column(bytes, :text), unchanged)
}

fn unchanged(value: filters.Value) -> filters.Value { value }

fn to_tags() -> db_query.Relation { db_query.relation("tags", "id", "tags", "point_id") }

fn tag_table(rows: Rows, take more_fields: List<FieldOf<TeamTag>>) -> Table {
  from rows, more_fields

  db_query.table(
    rows.tags,
    fields: [db_query.column("point_id", :int), db_query.column("name", :text)] + more_fields,
    rule: filters.everything(),
    key: ["point_id", "name"],
  )
}
