// Which rows a caller may reach. A statement takes each table from one of these functions, and the
// library adds the owner's condition, so a handler can't forget it.

import sql
import server/http { SignedIn }
import server/row_ids
import server/tables

pub type Surveyor = SignedIn<Text>

pub type Points {}

Points is tables.OfMember {
  name = "point"
  member_column = "surveyor_id"
}

// A row_id is unique across surveyors, so it's never shown: its gaps count other people's points.
pub Points is row_ids.Table {
  Key = Int
  fn column() -> row_ids.Column { Points.whole().ids_in("row_id") }
}

pub type Tags {}

Tags is tables.OfMember {
  name = "tag"
  member_column = "surveyor_id"
  refers_to = [tables.by<Points>("point_id")]
}

pub type Usage {}

Usage is tables.OfMember {
  name = "usage"
  member_column = "surveyor_id"
  fixed = ["point_count"]  // The database keeps this.
}

pub fn own_points(surveyor: Surveyor) -> sql.Writable<Points> { Points.writable(surveyor.owner()) }

pub fn own_tags(surveyor: Surveyor) -> sql.Writable<Tags> { Tags.writable(surveyor.owner()) }

pub fn own_usage(surveyor: Surveyor) -> sql.Writable<Usage> { Usage.writable(surveyor.owner()) }
