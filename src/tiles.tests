import math

// OpenStreetMap's wiki works through this example, the statue of Hachikō in Tokyo. Python's mpmath
// worked out its pixel.
test "a known place is in its tile" {
  expect place(356_590_699, 1_397_006_793, 18) == Placement {
    zoom: 18,
    pixel: Pair { x: 59_596_526, y: 26_431_081 },
    tile: Pair { x: 232_798, y: 103_246 },
    offset: Pair { x: 238, y: 105 },
  }
}

test "at zoom 0 the whole world is one tile" {
  expect place(900_000_000, -1_800_000_000, 0).offset == Pair { x: 0, y: 0 }
  expect place(0, 0, 0).offset == Pair { x: 128, y: 128 }
  expect place(-900_000_000, 1_800_000_000, 0).offset == Pair { x: 255, y: 255 }
}

test "four tiles meet at 0°, 0° with no gap" {
  zoom = each(1..=23)
  half = 1 << (zoom - 1)
  (north_west, south_east) = (place(1, -1, zoom), place(0, 0, zoom))
  expect north_west.tile == Pair { x: half - 1, y: half - 1 }
  expect north_west.offset == Pair { x: 255, y: 255 }
  expect south_east.tile == Pair { x: half, y: half }
  expect south_east.offset == Pair { x: 0, y: 0 }
}

// This is how a viewer would work it out in floats, which are good to a thousandth of a pixel.
fn float_pixel(latitude: Latitude, longitude: Longitude, zoom: Zoom) -> (F64, F64) {
  size = 256.0 * 2.0.powi(zoom)
  radians = (F64(latitude) / 1e7).clamp(-86.0, 86.0).to_radians()
  x = (F64(longitude) / 1e7 + 180.0) / 360.0
  y = 0.5 - (radians.tan() + 1.0 / radians.cos()).ln() / math.tau
  (x * size, y.clamp(0.0, 1.0) * size)
}

fn is_in_pixel(at: F64, pixel: Int) -> Bool { F64(pixel) - 0.001 <= at <= F64(pixel) + 1.001 }

test "a pixel agrees with the usual formula" (
  latitude: Latitude,
  longitude: Longitude,
  zoom: Zoom,
) {
  (x, y) = float_pixel(latitude, longitude, zoom)
  pixel = place(latitude, longitude, zoom).pixel
  expect is_in_pixel(x, pixel.x) and is_in_pixel(y, pixel.y)
}

test "pixels agree with the usual formula from pole to pole" {
  for latitude in -900_000_000..=900_000_000 by 99_991 {
    (x, y) = float_pixel(latitude, 2 * latitude, 24)
    pixel = place(latitude, 2 * latitude, 24).pixel
    expect is_in_pixel(x, pixel.x) and is_in_pixel(y, pixel.y)
  }
}

test "the map has 2^zoom tiles each way" {
  zoom = each(0, 1, 24)
  last = (1 << zoom) - 1
  expect tile_at(zoom, 0, last) is not none and tile_at(zoom, last, 0) is not none
  for (x, y) in [(-1, 0), (0, -1), (last + 1, 0), (0, last + 1)] {
    expect tile_at(zoom, x, y) is none
  }
}

expect Tile { zoom: 0, x: 0, y: 0 }.bounds()
  == Bounds { west: 0, east: 4_294_967_295, north: 0, south: 4_294_967_295 }

expect Tile { zoom: 24, x: 1, y: 2 }.bounds()
  == Bounds { west: 256, east: 511, north: 512, south: 767 }
