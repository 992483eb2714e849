// Whose points a request reads.
import sql
import server/db { Tx }
import ./access { Surveyor, TeamPoint }
import ./collations { by_filter_bytes }

// `team` has the points that are shared with the caller, as well as their own.
pub type Scope = mine | team

// The ids of those who share with a reader, and the projects that any of them has shared.
pub data Given { givers: List<Text> = [], projects: List<Text> = [] }

// A longer list of projects isn't worth sending with every query.
const max_listed = 1_000

pub fn given_to(reader: Surveyor, edit tx: Tx) -> Given {
  shares = access.own_shares(reader).read_only().where("reader_id = {reader.id}")
  Given {
    givers: tx.all<Text>("select distinct giver_id from {shares}"),
    projects: tx.all<Text>("select distinct project from {shares} limit {max_listed + 1}"),
  }
}

// The points of these owners that the reader may read. `projects` has to be from `given_to`.
pub fn points_of(reader: Surveyor, owners: [Text], projects: [Text]) -> sql.Rows<TeamPoint> {
  // The test of the project leaves nothing out. It lets Postgres use an index to skip other points.
  access.team_points(reader).where("""
    surveyor_id = any({owners})
      and (surveyor_id = {reader.id} or project {by_filter_bytes} = any({projects})
        or {projects.size > max_listed})
    """)
}
