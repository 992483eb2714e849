// Listing the tags that are in use, with how many points have each.
//
// They're counted for each page, since keeping the counts would slow every save and delete.
import json { Json }
import sql { Row }
import server/db { Page, PageRequest, Tx }
import server/http { Request }
import server/row
import ./access { Surveyor }
import ./cursors
import ./parameters
import ./search { Paging, Scope }
import ./team_search

pub data Listing is http.Query { scope: Scope = :mine }

pub data TagCount is Json { name: Text, count: Int }
pub TagCount is Row

// A point has each of its tags once, so a count of these is a count of points.
data Use is Row { name: Text }

pub fn list_tags(
  surveyor: Surveyor,
  request: Request,
  listing: Listing,
  paging: Paging,
) -> Page<TagCount> {
  parameters.allow_only(request, ["limit", "after", "scope"])

  // As in a search, a `next` is only for the scope that it came from.
  prefix = "{listing.scope.name}."
  var wanted = paging.page()
  if wanted.after is some(cursor) {
    wanted.after = cursor.strip_prefix(prefix) else fail cursors.refusal()
  }

  page = search.in_turn(tx => read_page(surveyor, edit tx, listing.scope, wanted))
  Page { items: page.items, next: page.next.map(cursor => prefix + cursor) }
}

fn read_page(reader: Surveyor, edit tx: Tx, scope: Scope, wanted: PageRequest) -> Page<TagCount> {
  team_search.tune_planner(edit tx)
  own: sql.Rows<Use> = "select name from {access.own_tags(reader)}"
  used: sql.Rows<Use> = match scope {
    :mine => own
    :team => "select name from {own} union all select name from {shared_with(reader, edit tx)}"
  }

  counts: sql.Rows<TagCount> = """
    select name collate "C" as name, count(*) as count from {used} group by 1
    """
  tx.page<TagCount>(counts, "name", wanted)
}

// The tags on the points that are shared with the reader. A giver's private points add nothing.
fn shared_with(reader: Surveyor, edit tx: Tx) -> sql.Rows<Use> {
  (owners, projects) = team_search.given_to(reader, edit tx)
  givers = owners.filter(owner => owner != reader.id)
  points = team_search.searched_points(reader, givers, projects)
  tags = access.team_tags(reader).where("surveyor_id = any({givers})")

  // Looking up one point's tags takes as long as reading about five tags in a row. So it's quicker
  // to read all of the givers' tags, unless there are over five for each point that's shared.
  shared = row.required(tx.one<Int>("select count(*) from {points}"))
  beyond = tx.one<Int>(
    "select point_id from {tags} order by surveyor_id, point_id offset {shared * 5} limit 1"
  )
  if beyond is none {
    return """
      select tag.name from {points} point
        join {tags} tag on tag.surveyor_id = point.surveyor_id and tag.point_id = point.id
      """
  }

  """
    select unnest(array(
      select tag.name from {access.team_tags(reader)} tag
      where tag.surveyor_id = point.surveyor_id and tag.point_id = point.id)) as name
    from {points} point
    """
}
