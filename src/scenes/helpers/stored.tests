// Looking at the database's rows and changing them, without going through the server.
import error
import sql
import server/db
import server/test_db

// Sends a statement straight to the database, as another program or a later route might.
pub fn run_sql(statement: sql.Statement) {
  with db.Pool = db.new_pool(), db.Db = test_db.of_scene() { _ = db.execute(statement) }
}

// Returns the name of the constraint that refuses the statement, or none if it's accepted.
pub fn refused_by(statement: sql.Statement) -> Text? {
  run_sql(statement) catch error.Error { cause: :constraint(name), .. } { return name }
  none
}

pub fn rows_as_text(query: Sql) -> List<Text> {
  test_db.rows(query).map(row => row.map(value => value else "null").join(" "))
}

pub fn stored_points() -> Int { test_db.rows("select id from point").size }

pub fn counted_points() -> Text? { test_db.rows("select sum(point_count) from usage")[0][0] }

// Lists the surveyors whose count isn't the number of points that they have.
pub fn miscounted() -> List<Text> {
  rows_as_text("""
    select name from st_member left join usage on surveyor_id = id
    where coalesce(point_count, 0) <> (select count(*) from point where surveyor_id = st_member.id)
    """)
}

// Gives the shares "p1" to "p{count}", without a request for each.
pub fn share_many(giver: Str, reader: Str, count: Int) {
  run_sql("""
    insert into share (giver_id, reader_id, project)
    select giver.id, reader.id, 'p' || n from st_member giver, st_member reader, generate_series(1, {count}) n
    where giver.name = {giver} and reader.name = {reader}
    """)
}
