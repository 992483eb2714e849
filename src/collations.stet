// Two collations that both order text by its bytes, whatever the database's locale. They give the
// same answers, and differ only in speed.
import sql

// This is the one to use by default. Postgres has a shortcut for it, which takes about a tenth off
// the time to list tags.
pub const by_bytes: Sql = `collate "C"`

// This is for a point's own text in a search. server/db_query compares text by this collation, and
// an index only serves the one that it was made with. So the index of projects has this one, and
// sorts and other conditions have to name it too.
pub const by_filter_bytes: Sql = "collate ucs_basic"
