// Which rows a caller may reach. A statement takes each table from one of these functions, and the
// library adds the owner's condition, so a handler can't forget it.

import sql
import server/http { SignedIn, Staff }
import server/tables

pub type Surveyor = SignedIn<Text>

pub type Points {}

Points is tables.OfMember {
  name = "point"
  member_column = "surveyor_id"
}

pub type Tags {}

Tags is tables.OfMember {
  name = "tag"
  member_column = "surveyor_id"
  refers_to = [tables.by<Points>("point_id")]
}

pub type Usage {}

Usage is tables.OfMember {
  name = "usage"
  member_column = "surveyor_id"
  fixed = ["point_count"]  // The database keeps this.
}

pub type SaveKeys {}

SaveKeys is tables.OfMember {
  name = "save_key"
  member_column = "surveyor_id"
  outlives = ["point_id"]
}

pub fn own_points(surveyor: Surveyor) -> sql.Writable<Points> { Points.writable(surveyor.owner()) }

pub fn own_tags(surveyor: Surveyor) -> sql.Writable<Tags> { Tags.writable(surveyor.owner()) }

pub fn own_usage(surveyor: Surveyor) -> sql.Writable<Usage> { Usage.writable(surveyor.owner()) }

pub fn own_keys(surveyor: Surveyor) -> sql.Writable<SaveKeys> {
  SaveKeys.writable(surveyor.owner())
}

// This is for the job that clears away free keys. No caller is ever staff.
pub fn all_keys(job: Staff<()>) -> sql.Writable<SaveKeys, sql.Everyone> {
  SaveKeys.whole().for_staff(job)
}
