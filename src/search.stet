// Searching a surveyor's points, on the whole map or in one tile, with a filter such as
//
//     project = "Thames" and date >= 2027-01-01 and tags.name = "bridge"
import error
import filters { Filter }
import server/db { Page }
import server/http { Request }
import server/verbs { Verbs }
import ./access { Surveyor }
import ./areas
import ./pages
import ./paging { Paging }
import ./parameters
import ./points { Point, View }
import ./scopes { Scope }
import ./tiles { Zoom }
import ./turns

pub fn add_routes(edit router: http.Router<Text>) {
  router.with(http.Options { time_limit: turns.time_limit }, group => {
    group.read("GET /points", list_points)
    group.read("GET /tiles/:zoom/:x/:y/points", list_tile)
  })
}

data Search is http.Query { filter: Text = "", sort: Text = "", scope: Scope = :mine }

fn list_points(
  surveyor: Surveyor,
  request: Request,
  search: Search,
  view: View,
  wanted: Paging,
) -> Page<Point> {
  parameters.allow_only(request, ["filter", "sort", "limit", "after", "scope", "zoom"])
  read_page(surveyor, filters.everything(), search.to_filter(), search, wanted, view.zoom)
}

fn list_tile(
  surveyor: Surveyor,
  request: Request,
  zoom: Zoom,
  x: Int,
  y: Int,
  search: Search,
  wanted: Paging,
) -> Page<Point> {
  // The search is limited to the tile that the path names.
  claim before pages.read_page(_, _, _, area, _, _, _, _) {
    areas.passes_just_tile(area, zoom, x, y)
  }

  // Its points are placed at that tile's zoom.
  claim before points.fill_in(_, _, _, _, level) { level == some(zoom) }

  parameters.allow_only(request, ["filter", "sort", "limit", "after", "scope"])
  tile = error.found(tiles.tile_at(zoom, x, y))
  filter = if search.scope is :mine {
    point_by_point(search.to_filter())
  } else {
    search.to_filter()
  }

  read_page(surveyor, areas.is_in(tile), filter, search, wanted, zoom)
}

fn read_page(
  reader: Surveyor,
  area: Filter,
  filter: Filter,
  search: Search,
  wanted: Paging,
  zoom: Zoom?,
) -> Page<Point> {
  sort = filters.parse_sort(search.sort)
  turns.in_turn(
    tx => pages.read_page(reader, edit tx, search.scope, area, filter, sort, wanted.page(), zoom)
  )
}

fn Search.to_filter(self) -> Filter {
  if @filter.is_blank() { filters.everything() } else { filters.parse(@filter) }
}

// Passes the same points, since no id is negative. But under an `or`, Postgres may look up each
// point's tags, where a join would read all of the surveyor's again for every tile on the screen.
pub fn point_by_point(take filter: Filter) -> Filter {
  :any_of([filter, filters.compare("id", :less, :int(0))])
}
