// Listing the tags that are in use, with how many points have each.
//
// They're counted for each page, since keeping the counts would slow every save and delete.
import json { Json }
import sql { Row }
import server/db { Page, PageRequest, Tx }
import server/http { Request }
import server/verbs { Verbs }
import ./access { Surveyor }
import ./collations { by_bytes }
import ./paging { Paging }
import ./parameters
import ./planner
import ./scopes { Given, Scope }
import ./turns

pub fn add_routes(edit router: http.Router<Text>) {
  router.with(http.Options { time_limit: turns.time_limit }, group => {
    group.read("GET /tags", list_tags)
  })
}

data Listing is http.Query { scope: Scope = :mine }

data TagCount is Json { name: Text, count: Int }
TagCount is Row

// What a `next` holds. As in a search, it's only for the scope that it came from.
data TagCursor is Json { scope: Text, last_tag: Text }

fn list_tags(
  surveyor: Surveyor,
  request: Request,
  listing: Listing,
  wanted: Paging,
) -> Page<TagCount> {
  parameters.allow_only(request, ["limit", "after", "scope"])
  (scope, asked) = (listing.scope, wanted.page())
  after = match asked.after {
    some(next) => paging.decode_next<TagCursor>(next, cursor => cursor.scope == scope.name).last_tag
    none => ""  // No tag is empty.
  }

  page = turns.in_turn(tx => {
    planner.set_up_tag_list(edit tx)
    counts = first_tags(surveyor, shared_blocks(surveyor, edit tx, scope), after, asked.limit)
    tx.page<TagCount>(counts, "name", PageRequest { limit: asked.limit })
  })

  next = page.next.map(_ => {
    last_tag = page.items[page.items.size - 1].name
    paging.encode_next(TagCursor { scope: scope.name, last_tag })
  })

  Page { items: page.items, next }
}

// The shared points among 64 ids of one giver's, with bit `id % 64` set for each. Their tags are
// read a block at a time, since a lookup for each point is too slow for a million, and a join would
// read the tags of all of the givers' private points.
data Block is Row { giver_id: Text, first_id: Int, last_id: Int, bits: Int }

fn shared_blocks(reader: Surveyor, edit tx: Tx, scope: Scope) -> sql.Rows<Block> {
  given = if scope is :team { scopes.given_to(reader, edit tx) } else { Given {} }
  """
    select surveyor_id as giver_id, min(id) as first_id, max(id) as last_id,
      bit_or(1::bigint << (id % 64)::int) as bits
    from {scopes.points_of(reader, given.givers, given.projects)} point
    group by surveyor_id, id / 64
    """
}

const is_in_block: Sql = """
  given.surveyor_id = block.giver_id and given.point_id between block.first_id and block.last_id
    and (block.bits >> (given.point_id % 64)::int) & 1 = 1
  """

// There's no bound if few tags are left.
const is_within_bound: Sql = "(name > (select name from bound)) is not true"

// Counts the first tags that follow `after`, on the reader's own points and on those in `blocks`.
// That's more than `limit` of them, or else all that are left. A point has each of its tags once.
//
// A million long tags don't fit in the database's memory, so a first pass finds a `bound` to stop
// at. It keeps just the least tag for each of 8,192 hashes. Those all differ, so however the hashes
// fall, over `limit` tags are at or before the bound. Shared tags are slower to read, so that pass
// takes only one block in 16, which just makes the bound looser.
fn first_tags(
  reader: Surveyor,
  blocks: sql.Rows<Block>,
  after: Str,
  limit: Int,
) -> sql.Rows<TagCount> {
  """
    with block as materialized (select * from {blocks} shared),
      own as not materialized (select name {by_bytes} as name from {access.own_tags(reader)}),
      given as not materialized (
        select surveyor_id, point_id, name {by_bytes} as name from {access.team_tags(reader)}),
      sampled as (
        select name from own
        union all
        select name from block, lateral (select name from given where {is_in_block} offset 0) shared
        where hashtext(giver_id || first_id) & 15 = 0),
      bound as (
        select min(name) as name from sampled where name > {after}
        group by hashtext(name) & 8191 order by 1 offset {limit} limit 1),
      wanted as (
        select name from own where name > {after} and {is_within_bound}
        union all
        select name from block, lateral (
          select name from given where name > {after} and {is_within_bound} and {is_in_block}
          offset 0) shared),
      counted as materialized (select name, count(*) as count from wanted group by name)
    select name, count from counted
    """
}
