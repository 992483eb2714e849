// Limits how many points a surveyor keeps, so that no one account can fill the database.
//
// The count is kept in a row, since counting a million points at each save would be slow. Changing
// that row locks it until the commit, so saves that overlap can't both take the last place.
import error
import server/db { Tx }
import ./access { Surveyor }

const max_points = 1_000_000

// Call this in the transaction that adds a point. Returns that point's id, which is the surveyor's
// next. Fails with 409 if there's no room for it.
pub fn count_added(surveyor: Surveyor, edit tx: Tx) -> Int {
  tx.execute_one<Int>("""
    insert into {access.own_usage(surveyor)} (points, last_id) values (1, 1)
    on conflict (surveyor_id) do update set points = usage.points + 1, last_id = usage.last_id + 1
    where usage.points < {max_points}
    returning last_id
    """)
    else fail error.conflict("You have as many points as you may keep.", code: "too_many_points")
}

// Call this in the transaction that deletes a point.
pub fn count_deleted(surveyor: Surveyor, edit tx: Tx) {
  tx.must_change("update {access.own_usage(surveyor)} set points = points - 1")
}
