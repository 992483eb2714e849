// The tables.
import server/db
import server/idempotency_sql
import server/members_sql
import server/session_sql

pub type Migrations {}

// At startup the server runs any of these that it hasn't run before. To change a table, add a step
// at the end, and never edit one that has run.
pub Migrations is db.Schema {
  steps = [
    db.app_id("6667b68c9801c235"),
    members_sql.create_table,
    session_sql.create_table,
    idempotency_sql.create_table,
    db.step(
      "create_point",
      """
        create table point (
          id bigserial primary key,
          surveyor_id text not null references st_member on delete cascade,
          latitude_e7 integer not null check (latitude_e7 between -900000000 and 900000000),
          longitude_e7 integer not null check (longitude_e7 between -1800000000 and 1800000000),
          project text not null,
          date date not null,
          name text not null,
          unique (surveyor_id, id))
        """,
    ),
    db.step(
      "create_tag",
      """
        create table tag (
          surveyor_id text not null,
          point_id bigint not null,
          name text not null,
          primary key (surveyor_id, point_id, name),
          foreign key (surveyor_id, point_id) references point (surveyor_id, id) on delete cascade)
        """,
    ),
    db.step(
      "create_usage",
      """
        create table usage (
          surveyor_id text primary key references st_member on delete cascade,
          points integer not null check (points >= 0))
        """,
    ),
    db.step(
      "index_searches",
      """
        create index point_by_project on point (surveyor_id, project, id);
        create index point_by_date on point (surveyor_id, date, id);
        create index tag_by_name on tag (surveyor_id, name, point_id)
        """,
    ),
    // This is the point's pixel at zoom 24, by which a tile finds it.
    db.step(
      "add_world_pixel",
      """
        alter table point add world_x bigint not null, add world_y bigint not null;
        create index point_by_pixel on point (surveyor_id, world_x, world_y)
        """,
    ),
    // A stored pixel has to be the one for the stored coordinates. 2^32 columns to 3,600,000,000
    // units is 4,194,304 to 3,515,625, so the column is exact. The row is held to the usual formula
    // in floats, which is allowed a thousandth of a pixel for its rounding.
    db.step(
      "check_world_pixel",
      """
        alter table point
          add constraint point_column_fits_longitude check (
            world_x = least((longitude_e7::bigint + 1800000000) * 4194304 / 3515625, 4294967295)
          ) not valid,
          add constraint point_row_fits_latitude check (
            case
              when latitude_e7 > 850511287 then world_y = 0
              when latitude_e7 < -850511287 then world_y = 4294967295
              when latitude_e7 = 0 then world_y = 2147483648
              else (0.5 - asinh(tand(latitude_e7 / 1e7::float8)) / 2 / pi()) * 4294967296 - world_y
                between -0.001 and 1.001
            end
          ) not valid
        """,
    ),
    db.step(
      "validate_world_pixel",
      """
        alter table point
          validate constraint point_column_fits_longitude,
          validate constraint point_row_fits_latitude
        """,
    ),
    // Each surveyor numbers their own points, since gaps in one sequence would count other
    // people's. Those who have saved before go on from the sequence, so a deleted point's id isn't
    // used again.
    db.step(
      "number_points_by_surveyor",
      """
        alter table usage add last_id bigint not null default 0;
        alter table point drop constraint point_pkey, alter id drop default, add row_id bigint;
        update point set row_id = id;
        alter table point alter row_id set default nextval('point_id_seq'), add primary key (row_id);
        alter sequence point_id_seq owned by point.row_id;
        update usage set last_id = (select last_value from point_id_seq)
        """,
    ).block_rollback(),
    // The database keeps the quota's count, so no statement can add or delete a point without it. A
    // rule that counted the points again would read up to a million at each save. The column has a
    // new name so that an older build, which did its own counting, can't count a point twice.
    db.step(
      "count_points_by_trigger",
      """
        alter table usage rename points to point_count;
        alter table usage alter point_count set default 0,
          add constraint usage_within_quota check (point_count <= 1000000);

        create function count_points() returns trigger language plpgsql as $$
        begin
          if tg_op = 'TRUNCATE' then
            update usage set point_count = 0;
          end if;
          if tg_op in ('DELETE', 'UPDATE') then
            update usage set point_count = point_count - lost.points
            from (select surveyor_id, count(*) as points from removed group by surveyor_id) lost
            where usage.surveyor_id = lost.surveyor_id;
          end if;
          if tg_op in ('INSERT', 'UPDATE') then
            insert into usage (surveyor_id, point_count, last_id)
            select surveyor_id, count(*), max(id) from added group by surveyor_id
            on conflict (surveyor_id) do update
            set point_count = usage.point_count + excluded.point_count,
              last_id = greatest(usage.last_id, excluded.last_id);
          end if;
          return null;
        end $$;

        create trigger count_inserts after insert on point
          referencing new table as added execute function count_points();
        create trigger count_updates after update on point
          referencing old table as removed new table as added execute function count_points();
        create trigger count_deletes after delete on point
          referencing old table as removed execute function count_points();
        create trigger count_truncates after truncate on point execute function count_points();

        update usage
        set point_count = (select count(*) from point where point.surveyor_id = usage.surveyor_id)
        """,
    ).block_rollback(),
    // Only the primary key may begin with the surveyor. Postgres would otherwise take either index
    // to find one point's tags, if it guessed that the surveyor has few, and read all of theirs.
    db.step(
      "index_tags_by_name_first",
      "create index concurrently if not exists tag_by_name_first on tag (name, surveyor_id, point_id)",
    ).ignorable(),
    db.step("drop_tag_by_name", "drop index concurrently if exists tag_by_name").ignorable(),
    // A save's key lasts until `free_at`, which is 30 days after its point is deleted by any
    // statement. That's in hours so that summer time can't shorten it. As with the tags, an index
    // that began with the surveyor could be taken for the wrong lookup. An older build wouldn't
    // look at these keys, and would save a retry again.
    //
    // Nothing reads `saved_at`, or updates it when a free key is used again. Dropping it isn't
    // worth a migration.
    db.step(
      "create_save_key",
      """
        create table save_key (
          surveyor_id text not null references st_member on delete cascade,
          key_hash bytea not null check (length(key_hash) = 32),
          point_hash bytea not null check (length(point_hash) = 32),
          point_id bigint not null,
          saved_at timestamptz not null default now(),
          free_at timestamptz,
          primary key (key_hash, surveyor_id),
          unique (point_id, surveyor_id));

        create function set_keys_free_at() returns trigger language plpgsql as $$
        begin
          if tg_op = 'TRUNCATE' then
            update save_key set free_at = now() + interval '720 hours' where free_at is null;
          else
            update save_key set free_at = now() + interval '720 hours' from removed
            where save_key.point_id = removed.id and save_key.surveyor_id = removed.surveyor_id;
          end if;
          return null;
        end $$;

        create trigger free_keys_of_deletes after delete on point
          referencing old table as removed execute function set_keys_free_at();
        create trigger free_keys_of_truncates after truncate on point
          execute function set_keys_free_at()
        """,
    ).block_rollback(),
    db.step(
      "index_keys_by_free_at",
      "create index save_key_by_free_at on save_key (free_at) where free_at is not null",
    ),
    // Older builds kept each save's reply in the library's table, which is now seldom swept.
    db.step("forget_replies_to_saves", "delete from acted_once where status = 201"),
    // A share names its project, which needn't have points.
    db.step(
      "create_share",
      """
        create table share (
          giver_id text not null references st_member on delete cascade,
          reader_id text not null references st_member on delete cascade,
          project text not null,
          primary key (giver_id, project, reader_id),
          check (giver_id <> reader_id));
        create index share_by_reader on share (reader_id)
        """,
    ),
    // Searches order projects by their bytes, so they can't use an index in the database's order.
    db.step(
      "index_projects_by_bytes",
      """
        create index concurrently if not exists point_by_project_bytes
        on point (surveyor_id, project collate ucs_basic, id)
        """,
    ).ignorable(),
    db.step("drop_point_by_project", "drop index concurrently if exists point_by_project")
      .ignorable(),
  ]
}
