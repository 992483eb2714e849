// Saving, showing and deleting a surveyor's points.
import error
import json { Json }
import sql { Row }
import time { Date }
import server/db { Tx }
import server/http { Created }
import server/row
import server/row_ids { Id }
import server/verbs { Verbs }
import ./access { Points, Surveyor }
import ./projection { Latitude, Longitude }

pub fn add_routes(edit router: http.Router<Text>) {
  router.change("POST /points", save_point)
  router.query("GET /points/:id", show_point)
  router.change("DELETE /points/:id", delete_point)
}

type ProjectName = Text where 1 <= it.char_count() <= 200
type PointName = Text where it.char_count() <= 200

data NewPoint is Json {
  latitude_e7: Latitude,
  longitude_e7: Longitude,
  project: ProjectName,
  date: Date,
  name: PointName = "",
}

data Point is Json, Row {
  id: Id<Points>,
  latitude_e7: Latitude,
  longitude_e7: Longitude,
  project: Text,
  date: Date,
  name: Text,
}

fn save_point(surveyor: Surveyor, edit tx: Tx, new: NewPoint) -> Created<Point> {
  Created(row.required(tx.execute_one<Point>("""
    insert into {access.own_points(surveyor)} (latitude_e7, longitude_e7, project, date, name)
    values ({new.latitude_e7}, {new.longitude_e7}, {new.project}, {new.date}, {new.name})
    returning *
    """)))
}

// Here and below, someone else's point gets 404, as if it didn't exist.
fn show_point(surveyor: Surveyor, edit tx: Tx, id: Id<Points>) -> Point {
  error.found(tx.find<Point>(access.own_points(surveyor), id))
}

fn delete_point(surveyor: Surveyor, edit tx: Tx, id: Id<Points>) {
  tx.must_change("delete from {access.own_points(surveyor)} where id = {id}")
}
