// Saving, showing and deleting a surveyor's points.
import error
import json { Json }
import sql { Row }
import time { Date }
import server/db { Tx }
import server/http { Created, Request, Response }
import server/verbs { Verbs }
import ./access { Surveyor }
import ./accounts
import ./parameters
import ./projection { Latitude, Longitude, WorldPixel }
import ./quota
import ./retries
import ./scopes { Scope }
import ./tiles { Placement, Zoom }

pub fn add_routes(edit router: http.Router<Text>) {
  // The library's keys last a day and keep the whole reply, so a save has its own.
  router.change("POST /points", save_point, key: :ignored)
  router.read("GET /points/:id", show_point)
  router.change("DELETE /points/:id", delete_point)
}

pub type ProjectName = Text where 1 <= it.char_count() <= 200
type PointName = Text where it.char_count() <= 200
type TagName = Text where 1 <= it.char_count() <= 100
type TagNames = List<TagName> where it.size <= 50

data NewPoint is Json {
  latitude_e7: Latitude,
  longitude_e7: Longitude,
  project: ProjectName,
  date: Date,
  name: PointName = "",
  tags: TagNames = [],
}

pub data Point is Json {
  surveyor: Text? = none,  // Only a request that can reach other surveyors' points gets this.
  id: Int,                 // Each surveyor has their own, which count up from 1.
  latitude_e7: Latitude,
  longitude_e7: Longitude,
  project: Text,
  date: Date,
  name: Text,
  tags: List<Text> = [],
  placement: Placement? = none,  // A request has to name a zoom to get this.
}

// The skipped fields aren't in a point's row, and are filled in afterward.
pub Point is Row { skip surveyor, tags, placement }

// A point's row, with its owner's id, and their name if the reply is to have it. Each surveyor has
// their own ids, so it takes an owner and an id to pick out one of a team's points.
pub data Found is Row { surveyor_id: Text, surveyor: Text?, point: Point }

data Tag is Row { point_id: Int, name: Text }

// Returns the values that are saved, whatever way the request wrote them.
fn NewPoint.tidied(self) -> NewPoint {
  var tags = @tags.sorted()
  tags.dedup()
  NewPoint { ..self, tags }
}

// A key keeps a hash of this for as long as its point, so it mustn't change between releases.
fn NewPoint.identity(self) -> Text {
  json.encode((@latitude_e7, @longitude_e7, @project, @date, @name, @tags))
}

fn NewPoint.numbered(self, id: Int) -> Point {
  Point {
    id,
    latitude_e7: @latitude_e7,
    longitude_e7: @longitude_e7,
    project: @project,
    date: @date,
    name: @name,
    tags: @tags.map(tag => Text(tag)),
  }
}

fn save_point(surveyor: Surveyor, edit tx: Tx, request: Request, sent: NewPoint) -> Response {
  // A save that has a key only takes an id once the key has been found free.
  claim before quota.take_next_id(_, _) {
    any retries.keyed_save(_, _) returned found {
      found is none or any retries.earlier_id(_, _, asked) returned none { found == some(asked) }
    }
  }

  // If it adds a point and succeeds, it has remembered the key.
  claim fails
    or insert_point never called
    or retries.keyed_save returned none
    or retries.remember returned _

  // That's the key which was found free, and the id of the point that it added.
  claim before retries.remember(_, _, kept, id) {
    retries.earlier_id(_, _, kept) returned none
      and any insert_point(_, _, added, _) returned _ { added.id == id }
  }

  new = sent.tidied()
  keyed = retries.keyed_save(request, new.identity())

  // A retry has the same values as the first try, so its reply is the same without being stored.
  if keyed is some(save) and retries.earlier_id(surveyor, edit tx, save) is some(first_id) {
    return Created(new.numbered(first_id)).respond().header("x-already-done", "1")
  }

  point = new.numbered(quota.take_next_id(surveyor, edit tx))
  insert_point(surveyor, edit tx, point, projection.project(point.latitude_e7, point.longitude_e7))
  insert_tags(surveyor, edit tx, point)
  if keyed is some(save) { retries.remember(surveyor, edit tx, save, point.id) }
  Created(point).respond()
}

fn insert_point(surveyor: Surveyor, edit tx: Tx, point: Point, world: WorldPixel) {
  // A tile finds a point by this pixel, so it has to be the one that the point is drawn on.
  proved require world == projection.project(point.latitude_e7, point.longitude_e7)

  tx.execute("""
    insert into {access.own_points(surveyor)}
      (id, latitude_e7, longitude_e7, world_x, world_y, project, date, name)
    values ({point.id}, {point.latitude_e7}, {point.longitude_e7}, {world.x}, {world.y},
      {point.project}, {point.date}, {point.name})
    """)
}

fn insert_tags(surveyor: Surveyor, edit tx: Tx, point: Point) {
  tags = point.tags.map(name => Tag { point_id: point.id, name })
  _ = tx.insert_all(access.own_tags(surveyor), tags)
}

pub data View is http.Query { zoom: Zoom? = none }

data Whose { surveyor: Text? = none }
Whose is http.Query { null_is_none = false }

// Without a `surveyor`, an id names one of the caller's own points.
fn show_point(surveyor: Surveyor, request: Request, id: Int, whose: Whose, view: View) -> Point {
  parameters.allow_only(request, ["zoom", "surveyor"])
  match whose.surveyor {
    some(name) => find_in_team(surveyor, name, id, view.zoom)
    none => find_own(surveyor, id, view.zoom)
  }
}

fn find_own(surveyor: Surveyor, id: Int, zoom: Zoom?) -> Point {
  db.snapshot(tx => {
    point = error.found(tx.find<Point>(access.own_points(surveyor), id))
    found = Found { surveyor_id: surveyor.id, surveyor: none, point }
    fill_in(surveyor, edit tx, :mine, [found], zoom)[0]
  })
}

// A private point, a missing one and an unknown name all fail with the same 404.
fn find_in_team(reader: Surveyor, owner_name: Str, id: Int, zoom: Zoom?) -> Point {
  owner = error.found(accounts.named(owner_name))
  db.snapshot(tx => {
    point = error.found(tx.one<Point>("""
      select * from {access.team_points(reader)} where surveyor_id = {owner.id} and id = {id}
      """))
    found = Found { surveyor_id: owner.id, surveyor: owner.name, point }
    fill_in(reader, edit tx, :team, [found], zoom)[0]
  })
}

fn delete_point(surveyor: Surveyor, edit tx: Tx, request: Request, id: Int) {
  // A request that's meant for someone else's point mustn't delete the caller's own of that id.
  parameters.refuse(request, name => name == "surveyor")
  tx.must_change("delete from {access.own_points(surveyor)} where id = {id}")
}

// ## From rows to replies

// Returns the points that were found in this scope, with their surveyors, tags and placements.
pub fn fill_in(
  reader: Surveyor,
  edit tx: Tx,
  scope: Scope,
  rows: [Found],
  zoom: Zoom?,
) -> List<Point> {
  // Each point keeps its coordinates, and gets the placement for them at the zoom that's asked for.
  claim if succeeds {
    result.size == rows.size
      and every at in 0..rows.size { is_placed(result[at], rows[at].point, zoom) }
  }

  tags = match scope {
    :mine => own_tags_of(reader, edit tx, rows)
    :team => team_tags_of(reader, edit tx, rows)
  }

  var filled = List<Point>()
  for at, row in rows {
    (latitude, longitude) = (row.point.latitude_e7, row.point.longitude_e7)
    filled.push(Point {
      ..row.point,
      surveyor: row.surveyor,
      tags: tags[at].names.sorted(),
      placement: zoom.map(level => tiles.place(latitude, longitude, level)),
    })
  }

  filled
}

data TagList is Row { names: List<Text> }

// Returns a list for each row. One surveyor's tags can all be read by a single scan of an index.
fn own_tags_of(surveyor: Surveyor, edit tx: Tx, rows: [Found]) -> List<TagList> {
  ids = rows.map(row => row.point.id)
  tags = tx.all<Tag>("select * from {access.own_tags(surveyor)} where point_id = any({ids})")

  var names = Map<Int, List<Text>>()
  for tag in take tags { names.get_or_insert(tag.point_id, []).push(tag.name) }
  ids.map(id => TagList { names: names.swap_remove(id) else [] })
}

// Returns a list for each row, which is looked up by its point's owner and id.
fn team_tags_of(reader: Surveyor, edit tx: Tx, rows: [Found]) -> List<TagList> {
  (owners, ids) = (rows.map(row => row.surveyor_id), rows.map(row => row.point.id))
  tx.all<TagList>("""
    select array(
      select name from {access.team_tags(reader)}
      where surveyor_id = wanted.owner and point_id = wanted.id) as names
    from unnest({owners}::text[], {ids}::bigint[]) with ordinality wanted (owner, id, position)
    order by position
    """)
}

spec fn is_placed(point: Point, stored: Point, zoom: Zoom?) -> Bool {
  (latitude, longitude) = (stored.latitude_e7, stored.longitude_e7)
  point.latitude_e7 == latitude and point.longitude_e7 == longitude and match zoom {
    some(level) => point.placement == some(tiles.place(latitude, longitude, level))
    none => point.placement is none
  }
}
