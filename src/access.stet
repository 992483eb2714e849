// Which rows a caller may reach. A statement takes each table from one of these functions, and the
// library adds the owner's condition, so a handler can't forget it. Shares and a team's rows have
// no one owner, so their conditions are written out here.

import sql { Row }
import time { Date }
import server/http { SignedIn, Staff }
import server/members_sql
import server/tables

pub type Surveyor = SignedIn<Text>

pub type Points {}

Points is tables.OfMember {
  name = "point"
  member_column = "surveyor_id"
}

pub type Tags {}

Tags is tables.OfMember {
  name = "tag"
  member_column = "surveyor_id"
  refers_to = [tables.by<Points>("point_id")]
}

pub type Usage {}

Usage is tables.OfMember {
  name = "usage"
  member_column = "surveyor_id"
  fixed = ["point_count"]  // The database keeps this.
}

pub type SaveKeys {}

SaveKeys is tables.OfMember {
  name = "save_key"
  member_column = "surveyor_id"
  outlives = ["point_id"]
}

pub type Shares {}

Shares is tables.Shared {
  name = "share"
  fixed = ["giver_id", "reader_id", "project"]
}

pub fn own_points(surveyor: Surveyor) -> sql.Writable<Points> { Points.writable(surveyor.owner()) }

pub fn own_tags(surveyor: Surveyor) -> sql.Writable<Tags> { Tags.writable(surveyor.owner()) }

pub fn own_usage(surveyor: Surveyor) -> sql.Writable<Usage> { Usage.writable(surveyor.owner()) }

pub fn own_keys(surveyor: Surveyor) -> sql.Writable<SaveKeys> {
  SaveKeys.writable(surveyor.owner())
}

// The shares that the surveyor has given or been given. They can only add one as its giver.
pub fn own_shares(surveyor: Surveyor) -> sql.Writable<Shares, sql.Everyone> {
  Shares.rows()
    .restrict_to("{surveyor.id} in (giver_id, reader_id)", after_write: "giver_id = {surveyor.id}")
}

pub data TeamPoint is Row {
  surveyor_id: Text,
  id: Int,
  latitude_e7: Int,
  longitude_e7: Int,
  world_x: Int,
  world_y: Int,
  project: Text,
  date: Date,
  name: Text,
}

// The reader's own points, and those in a project that their owner is sharing with the reader. This
// leaves out `row_id`, which counts everyone's points.
pub fn team_points(reader: Surveyor) -> sql.Rows<TeamPoint> {
  Points.whole().any_owner_read<TeamPoint>("""
    surveyor_id = {reader.id}
      or (surveyor_id, project) in (select giver_id, project from {shares_with(reader)})
    """)
}

pub data TeamTag is Row { surveyor_id: Text, point_id: Int, name: Text }

// The tags of the reader, and of anyone who shares with them. Careful: that includes the tags of
// private points, since looking up each tag's point would be too slow for a search. So only read
// these by the owner and the id of one of the `team_points`.
pub fn team_tags(reader: Surveyor) -> sql.Rows<TeamTag> {
  Tags.whole().any_owner_read<TeamTag>("""
    surveyor_id = {reader.id} or surveyor_id in (select giver_id from {shares_with(reader)})
    """)
}

fn shares_with(reader: Surveyor) -> sql.Rows<Shares> {
  Shares.rows().read_only().where("reader_id = {reader.id}")
}

// Every surveyor's id and name. Anyone who may join or share can find out that a name is taken.
pub fn names() -> sql.Rows<members_sql.MemberName> { members_sql.member_names() }

// This is for the job that clears away free keys. No caller is ever staff.
pub fn all_keys(job: Staff<()>) -> sql.Writable<SaveKeys, sql.Everyone> {
  SaveKeys.whole().for_staff(job)
}
