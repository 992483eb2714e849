// Searching a surveyor's own points together with those that are shared with them.
//
// server/db_query joins two tables by one column, but a tag belongs to a point by both its owner
// and its id. So this rewrites each use of `tags` in a search to take the owner into account.
import filters { Filter, Name }
import sql
import server/db { Tx }
import ./access { Surveyor }
import ./pages { Rows, Searched }
import ./scopes

pub fn rows(reader: Surveyor, edit tx: Tx) -> Rows {
  given = scopes.given_to(reader, edit tx)
  owners = given.givers + [reader.id]
  points = searched_points(reader, owners, given.projects)
  Rows { scope: :team, owners, points, tags: access.team_tags(reader) }
}

// Adds to each test of a point's tags that the tag has the same owner as the point.
pub fn with_own_tags(filter: Filter) -> Filter {
  // Otherwise a search could find a point by the tags of a private one that has the same id.
  claim checks_each_owner(result)

  match filter {
    :all_of(parts) => :all_of(parts.map(with_own_tags))
    :any_of(parts) => :any_of(parts.map(with_own_tags))
    :none_of(parts) => :none_of(parts.map(with_own_tags))
    :exists(tags, test) => {
      tag_owner = Name { text: "surveyor_id" }
      point_owner = Name { text: "surveyor_id", levels_up: tags.levels_up + 1 }
      :exists(tags, :all_of([
        :compare(:field(tag_owner), :equal, :field(point_owner)),
        with_own_tags(test),
      ]))
    }
    :compare(_, _, _) | :one_of(_, _) | :is_null(_) => filter
  }
}

// Postgres may not have sampled a teammate's points yet, so this has no join that it could plan
// badly. It drops the one with the tags unless the search is sorted by them.
fn searched_points(reader: Surveyor, owners: [Text], projects: [Text]) -> sql.Rows<Searched> {
  """
    select point.*, tags.*,
      (select jsonb_object_agg(id, name) from {access.names()} owner where id = any({owners}))
        ->> point.surveyor_id as surveyor
    from {scopes.points_of(reader, owners, projects)} point
      left join lateral (
        select min(tag.name collate "C") as first_tag, max(tag.name collate "C") as last_tag,
          min(tag.point_id) as id_if_tagged
        from {access.team_tags(reader)} tag
        where tag.surveyor_id = point.surveyor_id and tag.point_id = point.id) tags on true
    """
}

// ## Proofs

// Whether each test of related rows, however deep, needs them to have the owner of the row that
// the relation starts from.
spec fn checks_each_owner(filter: Filter) -> Bool {
  match filter {
    :all_of(parts) | :any_of(parts) | :none_of(parts) => {
      every at in 0..parts.size { checks_each_owner(parts[at]) }
    }
    :exists(relation, :all_of([:compare(:field(inner), :equal, :field(outer)), test])) => {
      inner.text == "surveyor_id"
        and inner.levels_up == 0
        and outer.text == "surveyor_id"
        and outer.levels_up == relation.levels_up + 1
        and checks_each_owner(test)
    }
    :exists(_, _) => false
    :compare(_, _, _) | :one_of(_, _) | :is_null(_) => true
  }
}
