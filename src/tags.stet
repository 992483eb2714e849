// Listing the tags that are in use, with how many points have each.
//
// They're counted for each page, since keeping the counts would slow every save and delete.
import json { Json }
import sql { Row }
import server/db { Page }
import server/http { Request }
import ./access { Surveyor }
import ./parameters
import ./search { Paging }

pub data TagCount is Json { name: Text, count: Int }
pub TagCount is Row

pub fn list_tags(surveyor: Surveyor, request: Request, paging: Paging) -> Page<TagCount> {
  parameters.allow_only(request, ["limit", "after"])
  search.in_turn(tx => {
    // A point has each of its tags once, so this counts points.
    counts: sql.Rows<TagCount> = """
      select name collate "C" as name, count(*) as count from {access.own_tags(surveyor)} group by 1
      """
    tx.page<TagCount>(counts, "name", paging.page())
  })
}
