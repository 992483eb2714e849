// Saving, showing and deleting a surveyor's points.
import error
import format { Flat }
import json { Json }
import sql { Row }
import time { Date }
import server/db { Tx }
import server/http { Created }
import server/row
import server/row_ids { Id }
import server/verbs { Verbs }
import ./access { Points, Surveyor }
import ./projection { Latitude, Longitude, WorldPixel }
import ./quota
import ./tiles { Placement, Zoom }

pub fn add_routes(edit router: http.Router<Text>) {
  router.change("POST /points", save_point)
  router.query("GET /points/:id", show_point)
  router.change("DELETE /points/:id", delete_point)
}

type ProjectName = Text where 1 <= it.char_count() <= 200
type PointName = Text where it.char_count() <= 200
type TagName = Text where 1 <= it.char_count() <= 100
type TagNames = List<TagName> where it.size <= 50

data NewPoint is Json {
  latitude_e7: Latitude,
  longitude_e7: Longitude,
  project: ProjectName,
  date: Date,
  name: PointName = "",
  tags: TagNames = [],
}

pub data Point is Json {
  id: Int,  // Each surveyor has their own, which count up from 1.
  latitude_e7: Latitude,
  longitude_e7: Longitude,
  project: Text,
  date: Date,
  name: Text,
  tags: List<Text> = [],
  placement: Placement? = none,  // A request has to name a zoom to get this.
}

// The skipped fields aren't in a point's row, and `fill_in` adds them.
pub Point is Row { skip tags, placement }

data Tag is Row { point_id: Int, name: Text }

// The reply to a save is just the point. By its row_id, a retry is refused once it's been deleted.
data Saved { point: Flat<Point>, row_id: Id<Points>? = none }
Saved is Row
Saved is Json { skip row_id }
Saved is row_ids.Searchable { skip point }

fn save_point(surveyor: Surveyor, edit tx: Tx, new: NewPoint) -> Created<Saved> {
  id = quota.take_next_id(surveyor, edit tx)
  world = projection.project(new.latitude_e7, new.longitude_e7)
  var saved = insert_point(surveyor, edit tx, id, new, world)

  edit point = saved.point.value
  point.tags = new.tags.map(tag => Text(tag)).sorted()
  point.tags.dedup()
  insert_tags(surveyor, edit tx, point)
  Created(saved)
}

fn insert_point(
  surveyor: Surveyor,
  edit tx: Tx,
  id: Int,
  new: NewPoint,
  world: WorldPixel,
) -> Saved {
  // A tile finds a point by this pixel, so it has to be the one that the point is drawn on.
  proved require world == projection.project(new.latitude_e7, new.longitude_e7)

  row.required(tx.execute_one<Saved>("""
    insert into {access.own_points(surveyor)}
      (id, latitude_e7, longitude_e7, world_x, world_y, project, date, name)
    values ({id}, {new.latitude_e7}, {new.longitude_e7}, {world.x}, {world.y},
      {new.project}, {new.date}, {new.name})
    returning *
    """))
}

fn insert_tags(surveyor: Surveyor, edit tx: Tx, point: Point) {
  tags = point.tags.map(name => Tag { point_id: point.id, name })
  _ = tx.insert_all(access.own_tags(surveyor), tags)
}

pub data View is http.Query { zoom: Zoom? = none }

// Here and below, an id names one of the caller's own points, and never someone else's.
fn show_point(surveyor: Surveyor, edit tx: Tx, id: Int, view: View) -> Point {
  var found = [error.found(tx.find<Point>(access.own_points(surveyor), id))]
  fill_in(surveyor, edit tx, edit found, view.zoom)
  found[0]
}

fn delete_point(surveyor: Surveyor, edit tx: Tx, id: Int) {
  tx.must_change("delete from {access.own_points(surveyor)} where id = {id}")
}

// Adds the tags and placements of points that were read from their rows, with one statement.
pub fn fill_in(surveyor: Surveyor, edit tx: Tx, edit points: [Point], zoom: Zoom?) {
  // Each point keeps its coordinates, and gets the placement for them at the zoom that's asked for.
  claim if succeeds {
    points.size == (old points).size
      and every at in 0..points.size { is_placed(points[at], (old points)[at], zoom) }
  }

  ids = points.map(point => point.id)
  tags = tx.all<Tag>("select * from {access.own_tags(surveyor)} where point_id = any({ids})")

  var names = Map<Int, List<Text>>()
  for tag in take tags { names.get_or_insert(tag.point_id, []).push(tag.name) }

  for edit point in points {
    point.tags = (names.swap_remove(point.id) else []).sorted()
    point.placement = zoom.map(level => tiles.place(point.latitude_e7, point.longitude_e7, level))
  }
}

spec fn is_placed(point: Point, stored: Point, zoom: Zoom?) -> Bool {
  (latitude, longitude) = (stored.latitude_e7, stored.longitude_e7)
  point.latitude_e7 == latitude and point.longitude_e7 == longitude and match zoom {
    some(level) => point.placement == some(tiles.place(latitude, longitude, level))
    none => point.placement is none
  }
}
