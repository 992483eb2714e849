// The routes that search points, on the whole map or in one tile, with a filter such as
//
//     project = "Thames" and date >= 2027-01-01 and tags.name = "bridge"
import error
import filters { Filter }
import server/db { Page }
import server/http { Request }
import server/verbs { Verbs }
import ./access { Surveyor }
import ./areas
import ./pages
import ./paging { Paging }
import ./parameters
import ./points { Point, View }
import ./scopes { Scope }
import ./tiles { Zoom }
import ./turns

pub fn add_routes(edit router: http.Router<Text>) {
  router.with(http.Options { time_limit: turns.time_limit }, group => {
    group.read("GET /points", list_points)
    group.read("GET /tiles/:zoom/:x/:y/points", list_tile)
  })
}

data Search is http.Query { filter: Text = "", sort: Text = "", scope: Scope = :mine }

fn list_points(
  surveyor: Surveyor,
  request: Request,
  search: Search,
  view: View,
  wanted: Paging,
) -> Page<Point> {
  parameters.allow_only(request, ["filter", "sort", "limit", "after", "scope", "zoom"])
  search.run(surveyor, filters.everything(), wanted, view.zoom)
}

fn list_tile(
  surveyor: Surveyor,
  request: Request,
  zoom: Zoom,
  x: Int,
  y: Int,
  search: Search,
  wanted: Paging,
) -> Page<Point> {
  // The search is limited to the tile that the path names.
  claim before pages.read_page(_, _, _, area, _, _, _, _) {
    areas.passes_just_tile(area, zoom, x, y)
  }

  // Its points are placed at that tile's zoom.
  claim before points.fill_in(_, _, _, _, level) { level == some(zoom) }

  parameters.allow_only(request, ["filter", "sort", "limit", "after", "scope"])
  tile = error.found(tiles.tile_at(zoom, x, y))
  search.run(surveyor, areas.is_in(tile), wanted, zoom)
}

// A filter or a sort that can't be read is refused without waiting for a turn.
fn Search.run(self, reader: Surveyor, area: Filter, wanted: Paging, zoom: Zoom?) -> Page<Point> {
  filter = if @filter.is_blank() { filters.everything() } else { filters.parse(@filter) }
  sort = filters.parse_sort(@sort)
  turns.in_turn(
    tx => pages.read_page(reader, edit tx, @scope, area, filter, sort, wanted.page(), zoom)
  )
}
