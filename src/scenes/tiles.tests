// Where a point is drawn, and which tile finds it.
import tasks
import server/scenarios { TestClient }
import ./helpers/lists { names_at }
import ./helpers/requests { Sent, join, save }
import ./helpers/samples { with_a_survey }
import ./helpers/stored { refused_by, run_sql, stored_points }
import /src/main { with_server }
import /src/projection

with main

test "a point says where it's drawn at the zoom that's asked for" {
  with_server(() => {
    ann = join("ann")
    id = save(ann, Sent { latitude_e7: 356_590_699, longitude_e7: 1_397_006_793 })
    expected = `{"zoom":18,"pixel":{"x":59596526,"y":26431081},`
      + `"tile":{"x":232798,"y":103246},"offset":{"x":238,"y":105}}`
    expect ann.get("/points/{id}?zoom=18").json_at("placement") == expected
    expect ann.get("/points?zoom=18").json_at("items.0.placement") == expected
    expect not ann.get("/points/{id}").contains("placement")

    for zoom in ["-1", "25", "1.5"] {
      expect ann.get("/points/{id}?zoom={zoom}").status() == 400
      expect ann.get("/points?zoom={zoom}").status() == 400
    }
  })
}

test "a point at a pole is saved as it is, and drawn on the edge row" {
  with_server(() => {
    ann = join("ann")
    north = ann.get("/points/{save(ann, Sent { latitude_e7: 900_000_000 })}?zoom=24")
    south = ann.get("/points/{save(ann, Sent { latitude_e7: -900_000_000 })}?zoom=24")
    expect north.int_at("latitude_e7") == 900_000_000 and north.int_at("placement.pixel.y") == 0
    expect south.int_at("placement.pixel.y") == 4_294_967_295
  })
}

fn in_tile(surveyor: TestClient, zoom: Int, x: Int, y: Int) -> Text {
  names_at(surveyor, "/tiles/{zoom}/{x}/{y}/points?limit=2")
}

test "the map's corners and its middle are each in one tile" {
  with_server(() => {
    ann = join("ann")
    for (name, latitude_e7, longitude_e7) in [
      ("NW", 900_000_000, -1_800_000_000),
      ("NE", 900_000_000, 1_800_000_000),
      ("SW", -900_000_000, -1_800_000_000),
      ("SE", -900_000_000, 1_800_000_000),
      ("nw", 1, -1),
      ("ne", 1, 0),
      ("sw", 0, -1),
      ("se", 0, 0),
    ] {
      _ = save(ann, Sent { name, latitude_e7, longitude_e7 })
    }

    expect in_tile(ann, 0, 0, 0) == "NW NE SW SE nw ne sw se"
    expect in_tile(ann, 1, 0, 0) == "NW nw" and in_tile(ann, 1, 1, 0) == "NE ne"
    expect in_tile(ann, 1, 0, 1) == "SW sw" and in_tile(ann, 1, 1, 1) == "SE se"

    (half, last) = (1 << 23, (1 << 24) - 1)
    expect in_tile(ann, 24, 0, 0) == "NW" and in_tile(ann, 24, last, last) == "SE"
    expect in_tile(ann, 24, half - 1, half - 1) == "nw" and in_tile(ann, 24, half, half) == "se"
    expect in_tile(join("bo"), 0, 0, 0) == ""
  })
}

test "at every zoom, a point is in the tile that it names and in none of the neighbors" {
  set_time_limit(2m)
  with_server(() => {
    ann = join("ann")
    id = save(ann, Sent { name: "opera", latitude_e7: -338_567_844, longitude_e7: 1_512_152_967 })
    for zoom in 0..=24 {
      point = ann.get("/points/{id}?zoom={zoom}")
      (x, y) = (point.int_at("placement.tile.x"), point.int_at("placement.tile.y"))
      expect ann.get("/tiles/{zoom}/{x}/{y}/points").json_at("items") == "[{point.body}]"

      for (near_x, near_y) in [(x - 1, y), (x + 1, y), (x, y - 1), (x, y + 1)] {
        reply = ann.get("/tiles/{zoom}/{near_x}/{near_y}/points")
        is_on_map = 0 <= near_x < 1 << zoom and 0 <= near_y < 1 << zoom
        if is_on_map { expect reply.json_at("items") == "[]" } else { expect reply.status() == 404 }
      }
    }
  })
}

test "a point on a tile's first or last pixel isn't in the next tile too" {
  (latitude_e7, longitude_e7, x, y, offset) = each(
    (515_007_687, -1_245_832, 8_382_802, 5_579_349, `{"x":0,"y":0}`),
    (515_007_554, -1_245_833, 8_382_801, 5_579_349, `{"x":255,"y":255}`),
  )
  with_server(() => {
    ann = join("ann")
    id = save(ann, Sent { name: "corner", latitude_e7, longitude_e7 })
    expect ann.get("/points/{id}?zoom=24").json_at("placement.offset") == offset
    expect in_tile(ann, 24, x, y) == "corner"

    for (near_x, near_y) in [(x - 1, y), (x + 1, y), (x, y - 1), (x, y + 1)] {
      expect in_tile(ann, 24, near_x, near_y) == ""
    }
  })
}

test "a search in a tile can narrow it, but can't reach outside it" {
  with_server(() => {
    ann = with_a_survey("ann")
    _ = save(ann, Sent { name: "far", latitude_e7: -1, tags: ["bridge"] })
    for (filter, names) in [(`tags.name = "bridge"`, "a c"), (`name = "far" or true`, "a b c d")] {
      expect names_at(ann, "/tiles/1/0/0/points?filter={filter.percent_encode()}") == names
    }
  })
}

test "a viewer can ask for a screenful of tiles at once" {
  with_server(() => {
    ann = with_a_survey("ann")
    found = tasks.map_index(64, n => in_tile(ann, 3, n % 8, n / 8))
    expect found.filter(names => not names.is_empty()) == ["a b c d"]
  })
}

test "a tile that isn't on the map isn't found" {
  with_server(() => {
    ann = join("ann")
    for tile in ["25/0/0", "-1/0/0", "0/1/0", "24/0/16777216", "1/x/0", "1/0/9223372036854775807"] {
      expect (tile, ann.get("/tiles/{tile}/points").status()) == (tile, 404)
    }
  })
}

// ## The stored pixel

test "the database refuses a pixel that isn't the one for the coordinates" {
  (column, row) = ("point_column_fits_longitude", "point_row_fits_latitude")
  with_server(() => {
    ann = join("ann")
    for latitude_e7 in [515_007_292, 0, 850_511_287, 850_511_288, -850_511_288, -900_000_000] {
      id = save(ann, Sent { latitude_e7 })
      for step in [-1, 1] {
        expect refused_by("update point set world_x = world_x + {step} where id = {id}") == column
        expect refused_by("update point set world_y = world_y + {step} where id = {id}") == row
      }
    }

    // A point can be moved, but only along with its pixel.
    expect refused_by("update point set longitude_e7 = 1") == column
    expect refused_by("update point set latitude_e7 = 1") == row
    run_sql("""
      update point set latitude_e7 = 0, longitude_e7 = 0, world_x = 2147483648, world_y = 2147483648
      """)
    expect ann.get("/tiles/24/8388608/8388608/points").int_at("items.size") == 6
  })
}

test "the database accepts the projection's pixels from pole to pole" {
  // Floats are at their worst near the map's edge. The last three are rounded short (see NOTES.md).
  var angles: List<Int> = [0, 1, 900_000_000, 686_350_268, 739_736_167, 763_168_124]
  for angle in 2..900_000_000 by 199_999 { angles.push(angle) }
  for angle in 850_510_000..850_511_300 { angles.push(angle) }

  latitudes = angles + angles.map(angle => -angle)
  pixels = latitudes.map(latitude => projection.project(latitude, 2 * latitude))
  (columns, rows) = (pixels.map(pixel => Int(pixel.x)), pixels.map(pixel => Int(pixel.y)))
  with_server(() => {
    _ = join("ann")
    run_sql("""
      insert into point
        (surveyor_id, id, latitude_e7, longitude_e7, world_x, world_y, project, date, name)
      select st_member.id, row_number() over (), latitude, 2 * latitude, x, y, 'sweep', date '2027-01-07', ''
      from st_member,
        unnest({latitudes}::bigint[], {columns}::bigint[], {rows}::bigint[]) sweep (latitude, x, y)
      """)
    expect stored_points() == latitudes.size
  })
}
