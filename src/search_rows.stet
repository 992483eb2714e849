// The rows that a search reads, in each scope.
import sql { Row }
import server/db { Tx }
import ./access { Surveyor, TeamPoint, TeamTag }
import ./collations { by_bytes }
import ./scopes { Given, Scope }

// A point, with all that it can be sorted by. Its first and last tags have to be collated by bytes.
pub data Searched is Row {
  point: TeamPoint,
  surveyor: Text?,  // Its owner's name, which a reply has only in `team`.
  first_tag: Text?,
  last_tag: Text?,
  id_if_tagged: Int?,
}

// `owners` has the ids of those whose points may be among these.
pub data Rows {
  scope: Scope,
  owners: List<Text>,
  points: sql.Rows<Searched>,
  tags: sql.Rows<TeamTag>,
}

pub fn in_scope(reader: Surveyor, edit tx: Tx, scope: Scope) -> Rows {
  match scope {
    :mine => own_rows(reader)
    :team => team_rows(reader, scopes.given_to(reader, edit tx))
  }
}

// Postgres drops the join unless the search is sorted by tags.
fn own_rows(surveyor: Surveyor) -> Rows {
  Rows {
    scope: :mine,
    owners: [surveyor.id],
    points: """
      select point.*, tags.*, null::text as surveyor
      from {access.own_points(surveyor)} point
        left join (
          select min(name {by_bytes}) as first_tag, max(name {by_bytes}) as last_tag,
            point_id as id_if_tagged
          from {access.own_tags(surveyor)} group by point_id) tags on id_if_tagged = point.id
      """,
    tags: "select * from {access.own_tags(surveyor)}",
  }
}

// Postgres may not have sampled a teammate's points yet, so this has no join that it could plan
// badly. It drops the one with the tags unless the search is sorted by them.
fn team_rows(reader: Surveyor, given: Given) -> Rows {
  owners = given.givers + [reader.id]
  points: sql.Rows<Searched> = """
    select point.*, tags.*,
      (select jsonb_object_agg(id, name) from {access.names()} owner where id = any({owners}))
        ->> point.surveyor_id as surveyor
    from {scopes.points_of(reader, owners, given.projects)} point
      left join lateral (
        select min(tag.name {by_bytes}) as first_tag, max(tag.name {by_bytes}) as last_tag,
          min(tag.point_id) as id_if_tagged
        from {access.team_tags(reader)} tag
        where tag.surveyor_id = point.surveyor_id and tag.point_id = point.id) tags on true
    """
  Rows { scope: :team, owners, points, tags: access.team_tags(reader) }
}
