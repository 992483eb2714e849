// Limits how many points a surveyor keeps.
//
// The count is kept in a row, since counting a million points at each save would be slow. Triggers
// in database.stet change it whenever a point is added or deleted.
import error
import server/db { Tx }
import ./access { Surveyor }

// The constraint usage_within_quota has this number too.
const max_points = 1_000_000

// Returns the id for the surveyor's next point, or fails with 409 if there's no room for it. This
// locks their row until the commit, so saves that overlap can't both take the last place.
pub fn take_next_id(surveyor: Surveyor, edit tx: Tx) -> Int {
  tx.execute_one<Int>("""
    insert into {access.own_usage(surveyor)} (last_id) values (1)
    on conflict (surveyor_id) do update set last_id = usage.last_id + 1
    where usage.point_count < {max_points}
    returning last_id
    """)
    else fail error.conflict("You have as many points as you may keep.", code: "too_many_points")
}
