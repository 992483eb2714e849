// Reading the points of a surveyor's team, which are their own and those that are shared with them.
// Each surveyor has their own ids, so it takes an owner and an id to pick out one of these.
import error
import sql { Row }
import server/db { Tx }
import ./access { Surveyor }
import ./accounts
import ./points { Point }
import ./tiles { Zoom }

// A point's row, with the id and the name of its owner.
pub data Found is Row { surveyor_id: Text, surveyor: Text, point: Point }

// A private point, a missing one and an unknown name all fail with the same 404.
pub fn find(reader: Surveyor, owner_name: Str, id: Int, zoom: Zoom?) -> Point {
  owner = error.found(accounts.named(owner_name))
  db.snapshot(tx => {
    point = error.found(tx.one<Point>("""
      select * from {access.team_points(reader)} where surveyor_id = {owner.id} and id = {id}
      """))
    fill_in(
      reader,
      edit tx,
      [Found { surveyor_id: owner.id, surveyor: owner.name, point }],
      zoom,
    )[0]
  })
}

data TagList is Row { names: List<Text> }

// Returns the points with their owners' names, their tags and their placements.
pub fn fill_in(reader: Surveyor, edit tx: Tx, rows: [Found], zoom: Zoom?) -> List<Point> {
  // Each point keeps its coordinates, and gets the placement for them at the zoom that's asked for.
  claim if succeeds {
    result.size == rows.size
      and every at in 0..rows.size { points.is_placed(result[at], rows[at].point, zoom) }
  }

  (owners, ids) = (rows.map(row => row.surveyor_id), rows.map(row => row.point.id))
  tags = tx.all<TagList>("""
    select array(
      select name from {access.team_tags(reader)}
      where surveyor_id = wanted.owner and point_id = wanted.id) as names
    from unnest({owners}::text[], {ids}::bigint[]) with ordinality wanted (owner, id, position)
    order by position
    """)

  var filled = List<Point>()
  for at, row in rows {
    (latitude, longitude) = (row.point.latitude_e7, row.point.longitude_e7)
    filled.push(Point {
      ..row.point,
      surveyor: row.surveyor,
      tags: tags[at].names.sorted(),
      placement: zoom.map(level => tiles.place(latitude, longitude, level)),
    })
  }

  filled
}
