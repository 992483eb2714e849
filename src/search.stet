// Searching a surveyor's own points, with a filter such as
//
//     project = "Thames" and date >= 2027-01-01 and tags.name = "bridge"
import filters
import server/db { Page, Tx }
import server/db_query
import server/http
import server/owned
import server/verbs { Verbs }
import ./access { Points, Surveyor }
import ./points { Point, View }

pub fn add_routes(edit router: http.Router<Text>) {
  // A short filter can still read all of a surveyor's points, many times over.
  router.with(http.Options { time_limit: 10s }, group => group.query("GET /points", list_points))
}

// Reads a list's `after` and `limit` from the query string.
pub type Paging = owned.Wanted<1_000>

pub data Search is http.Query { filter: Text = "", sort: Text = "" }

fn list_points(
  surveyor: Surveyor,
  edit tx: Tx,
  search: Search,
  view: View,
  paging: Paging,
) -> Page<Point> {
  filter = if search.filter.is_blank() {
    filters.everything()
  } else {
    filters.parse(search.filter)
  }

  sort = filters.parse_sort(search.sort)
  query = db_query.build("points", filter, sort, name => table_for(surveyor, name))

  var page = query.page_in<Point>(edit tx, paging.page())
  points.fill_in(surveyor, edit tx, edit page.items, view.zoom)
  page
}

// Says what a filter may name. The rows are only the surveyor's own, so they need no other rule.
fn table_for(surveyor: Surveyor, name: Str) -> db_query.Table {
  from constants

  match name {
    "points" => db_query.table(
      access.own_points(surveyor).read_only(),
      fields: [
        db_query.column("id", :int),
        db_query.column("latitude_e7", :int),
        db_query.column("longitude_e7", :int),
        db_query.column("project", :text),
        db_query.column("date", :date),
        db_query.column("name", :text),
      ],
      rule: filters.everything(),
      relations: [db_query.relation("tags", "id", "tags", "point_id")],
    )
    "tags" => db_query.table(
      access.own_tags(surveyor).read_only(),
      fields: [db_query.column("point_id", :int), db_query.column("name", :text)],
      rule: filters.everything(),
      key: ["point_id", "name"],
    )
    else => panic("no relation leads to another table")
  }
}
