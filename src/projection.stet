// Turns a latitude and a longitude into a pixel of the Web Mercator map.
//
// A position is rounded just once, to a pixel at zoom 24, which is the deepest. A pixel has its
// west and north edges, and not its east and south ones.
//
// Each point is stored with that pixel, by which tiles find it. So a change here needs a migration
// that works those out again, and that replaces the constraints on them.
must not panic

import ./mercator

// These are in ten-millionths of a degree. North and east are positive.
pub type Latitude = Int where -900_000_000 <= it <= 900_000_000
pub type Longitude = Int where -1_800_000_000 <= it <= 1_800_000_000

const half_turn = 1_800_000_000

// At zoom 24 the map is this many pixels wide, and as many high.
pub const world_size = 1 << 32

// A column or a row at zoom 24, counted from the west or the north edge.
pub type WorldCoordinate = Int where 0 <= it < world_size
pub data WorldPixel { x: WorldCoordinate, y: WorldCoordinate }

pub fn project(latitude: Latitude, longitude: Longitude) -> WorldPixel {
  WorldPixel { x: column_of(longitude), y: row_of(latitude) }
}

fn column_of(longitude: Longitude) -> WorldCoordinate {
  // 360° are shared evenly among 2^32 columns.
  claim result == min((longitude + 1_800_000_000) * (1 << 32) / 3_600_000_000, (1 << 32) - 1)

  // No column is east of the map's east edge, so the last one has that too.
  if longitude == half_turn { return world_size - 1 }
  Int(u64(longitude + half_turn) * u64(world_size) / u64(2 * half_turn))
}

fn row_of(latitude: Latitude) -> WorldCoordinate {
  claim if latitude > 850_511_287 { result == 0 }
  claim if latitude < -850_511_287 { result == (1 << 32) - 1 }

  // The equator runs between two rows, and belongs to the one south of it.
  rows = rows_from_equator(latitude.abs())
  if latitude > 0 { world_size / 2 - 1 - rows } else { world_size / 2 + rows }
}

// Returns how many whole rows lie between the equator and a latitude of this size.
fn rows_from_equator(angle: Int) -> Int {
  require angle >= 0
  claim 0 <= result < world_size / 2

  if angle > mercator.max_angle { return world_size / 2 - 1 }
  proof mercator.stays_on_map(angle)
  Int(mercator.distance(angle) >> (mercator.distance_bits - 32))
}

// ## Proofs

pub proof fn rows_keep_order(south: Latitude, north: Latitude) {
  require south <= north
  claim row_of(north) <= row_of(south)

  (near, far) = (min(south.abs(), north.abs()), max(south.abs(), north.abs()))
  if far <= mercator.max_angle { mercator.distance_never_shrinks(near, far) }
}
