// The area of the map that a search is limited to, as a filter on each point's stored pixel.
import filters { Filter }
import ./projection { Latitude, Longitude, WorldPixel }
import ./tiles { Pair, Tile, Zoom }

// The test that the database makes of each point's stored pixel.
pub fn is_in(tile: Tile) -> Filter {
  claim every pixel: WorldPixel { verdict(result, pixel) == some(tile.bounds().has(pixel)) }

  bounds = tile.bounds()
  :all_of([
    filters.compare("world_x", :at_least, :int(bounds.west)),
    filters.compare("world_x", :at_most, :int(bounds.east)),
    filters.compare("world_y", :at_least, :int(bounds.north)),
    filters.compare("world_y", :at_most, :int(bounds.south)),
  ])
}

// ## Proofs

// Whether a filter passes the row of a point that's stored with this pixel. It's none if that
// depends on anything else.
spec fn verdict(area: Filter, pixel: WorldPixel) -> Bool? {
  filters.meaning(area, name => stored_value(pixel, name), (_, _) => none)
}

pub spec fn passes_just_tile(area: Filter, zoom: Zoom, x: Int, y: Int) -> Bool {
  tiles.tile_at(zoom, x, y) is some(named)
    and every pixel: WorldPixel { verdict(area, pixel) == some(named.bounds().has(pixel)) }
}

pub spec fn passes_same_pixels(first: Filter, second: Filter) -> Bool {
  every pixel: WorldPixel { verdict(first, pixel) == verdict(second, pixel) }
}

spec fn stored_value(pixel: WorldPixel, name: filters.Name) -> filters.Value? {
  if name.levels_up > 0 { return none }
  match name.text {
    "world_x" => :int(pixel.x)
    "world_y" => :int(pixel.y)
    else => none
  }
}

// A point passes the filter of the tile that it's drawn in, and no other tile's.
pub proof fn only_its_tile_finds_it(latitude: Latitude, longitude: Longitude, tile: Tile) {
  claim verdict(is_in(tile), projection.project(latitude, longitude))
    == some(tiles.place(latitude, longitude, tile.zoom).tile == Pair { x: tile.x, y: tile.y })

  tiles.is_only_in_its_tile(latitude, longitude, tile)
}
