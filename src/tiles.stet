// Cuts the map into tiles of 256 by 256 pixels, at each zoom, and says where a position is in them.
//
// Every zoom's pixel comes from the one at zoom 24, by a division that rounds down. So the zooms
// agree with each other, and each tile is a block of zoom 24's pixels that begins where the last
// one ended.
must not panic

import json { Json }
import ./projection { Latitude, Longitude, WorldCoordinate, WorldPixel }

const max_zoom = 24
const tile_size = 256

pub type Zoom = Int where 0 <= it <= max_zoom

// x counts from the west, and y from the north.
pub data Pair is Json { x: Int, y: Int }

// `pixel` is on the whole map at this zoom, and `offset` is the same pixel within `tile`.
pub data Placement is Json { zoom: Zoom, pixel: Pair, tile: Pair, offset: Pair }

pub fn place(latitude: Latitude, longitude: Longitude, zoom: Zoom) -> Placement {
  claim result.zoom == zoom
  claim result.pixel.x == result.tile.x * 256 + result.offset.x and 0 <= result.offset.x <= 255
  claim result.pixel.y == result.tile.y * 256 + result.offset.y and 0 <= result.offset.y <= 255
  claim 0 <= result.tile.x < 1 << zoom and 0 <= result.tile.y < 1 << zoom

  // 360° are shared evenly among the columns, and 180° east is in the last.
  claim result.pixel.x
    == min((longitude + 1_800_000_000) * (256 << zoom) / 3_600_000_000, (256 << zoom) - 1)

  // A latitude beyond the projection's limit is on the edge row.
  claim if latitude > 850_511_287 { result.pixel.y == 0 }
  claim if latitude < -850_511_287 { result.pixel.y == (256 << zoom) - 1 }

  world = projection.project(latitude, longitude)
  (x, y) = (zoom_out(world.x, zoom), zoom_out(world.y, zoom))
  Placement {
    zoom,
    pixel: Pair { x, y },
    tile: Pair { x: x / tile_size, y: y / tile_size },
    offset: Pair { x: x % tile_size, y: y % tile_size },
  }
}

fn zoom_out(coordinate: WorldCoordinate, zoom: Zoom) -> Int { coordinate >> (max_zoom - zoom) }

// ## From a tile to its pixels

pub data Tile { zoom: Zoom, x: Int, y: Int } where 0 <= x < 1 << zoom and 0 <= y < 1 << zoom

// Returns none if the map has no such tile.
pub fn tile_at(zoom: Zoom, x: Int, y: Int) -> Tile? {
  claim (result is not none) == (0 <= x < 1 << zoom and 0 <= y < 1 << zoom)
  claim if result is some(tile) { tile.zoom == zoom and tile.x == x and tile.y == y }

  if 0 <= x < 1 << zoom and 0 <= y < 1 << zoom { Tile { zoom, x, y } } else { none }
}

// A block of zoom 24's pixels, which includes the columns and rows that it names.
pub data Bounds { west: Int, east: Int, north: Int, south: Int }

pub spec fn Bounds.has(self, pixel: WorldPixel) -> Bool {
  @west <= pixel.x <= @east and @north <= pixel.y <= @south
}

pub fn Tile.bounds(self) -> Bounds {
  size = tile_size << (max_zoom - @zoom)
  (west, north) = (@x * size, @y * size)
  Bounds { west, east: west + size - 1, north, south: north + size - 1 }
}

// ## Proofs

// There are no seams: the tile that a position is placed in is on the map, and can be asked for.
pub proof fn is_in_some_tile(latitude: Latitude, longitude: Longitude, zoom: Zoom) {
  claim tile_at(
    zoom,
    place(latitude, longitude, zoom).tile.x,
    place(latitude, longitude, zoom).tile.y,
  ) is not none
}

// And there are no overlaps: that tile's bounds have the position, and no other's do.
pub proof fn is_only_in_its_tile(latitude: Latitude, longitude: Longitude, tile: Tile) {
  claim tile.bounds().has(projection.project(latitude, longitude))
    == (place(latitude, longitude, tile.zoom).tile == Pair { x: tile.x, y: tile.y })
}

pub proof fn east_never_moves_west(
  from: (Latitude, Longitude),
  to: (Latitude, Longitude),
  zoom: Zoom,
) {
  require from.1 <= to.1
  claim place(from.0, from.1, zoom).pixel.x <= place(to.0, to.1, zoom).pixel.x
}

pub proof fn north_never_moves_south(
  from: (Latitude, Longitude),
  to: (Latitude, Longitude),
  zoom: Zoom,
) {
  require from.0 <= to.0
  claim place(to.0, to.1, zoom).pixel.y <= place(from.0, from.1, zoom).pixel.y

  projection.rows_keep_order(from.0, to.0)
}

// A marker doesn't jump when the viewer zooms in. It's on one of the four pixels that its old one
// was split into.
pub proof fn zooms_agree(latitude: Latitude, longitude: Longitude, zoom: Zoom) {
  require zoom < 24
  claim place(latitude, longitude, zoom + 1).pixel.x / 2 == place(latitude, longitude, zoom).pixel.x
  claim place(latitude, longitude, zoom + 1).pixel.y / 2 == place(latitude, longitude, zoom).pixel.y
}
