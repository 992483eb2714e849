// Starts the real server beside an empty database, on a simulated network and clock, and tests its
// upgrades. The rest of its tests are in scenes/, with a file for each subject.
import codec
import sql
import server/db { Schema }
import server/test_db
import ./scenes/helpers/lists { ids_at }
import ./scenes/helpers/requests { join, save }
import ./scenes/helpers/stored { rows_as_text, run_sql }

with main

// The test database orders text by its bytes. This has it go by English, as many real ones do.
const order_as_english: Sql = """
  do $$ declare change text; begin
    for change in
      select format('alter table %I alter %I type text collate "en-x-icu"', table_name, column_name)
      from information_schema.columns where table_schema = current_schema() and data_type = 'text'
    loop execute change; end loop;
  end $$
  """

pub type TextOrder = bytes | english

pub fn with_server_in(order: TextOrder, scene: fn()) {
  inserts: List<Sql> = if order is :english { [order_as_english] } else { [] }
  test_db.run(main, database.Migrations.steps, inserts: inserts, scene)
}

// The scenes expect text in the order of its bytes, so they fail if a reply leaves that to
// Postgres.
pub fn with_server(scene: fn()) { with_server_in(:english, scene) }

// ## Upgrading

// The first release had these migrations, and took everyone's ids from one sequence. Ann saved
// point 1 and Bo point 2. Ann then saved and deleted point 3, and Cy has never saved one. Bo's
// count is wrong, as nothing then prevented.
const first_release = 9
const first_rows: Sql = """
  insert into st_member (id, name, login_name, stamp)
  select name, name, name, '' from unnest(array['ann', 'bo', 'cy']) name;
  insert into point (id, surveyor_id, latitude_e7, longitude_e7, world_x, world_y, project, date, name)
  values (1, 'ann', 0, 0, 2147483648, 2147483648, 'Thames', '2027-01-07', ''),
    (2, 'bo', 515007292, -1246254, 2145996809, 1428314101, 'Thames', '2027-01-07', '');
  select setval('point_id_seq', 3);
  insert into tag values ('bo', 2, 'wall');
  insert into usage values ('ann', 1), ('bo', 7)
  """

test "an upgrade keeps each point's id, hands out no old one again, and mends the counts" {
  test_db.run(main, database.Migrations.steps[..first_release], inserts: [first_rows], () => {
    expect rows_as_text("select surveyor_id, id, row_id from point order by 1")
      == ["ann 1 1", "bo 2 2"]
    expect rows_as_text("select * from tag") == ["bo 2 wall"]
    expect rows_as_text("select * from usage order by 1") == ["ann 1 3", "bo 1 3"]
    expect save(join("di")) == 1
  })
}

const before_save_keys = 15
const old_keys: Sql = """
  insert into acted_once (who, key, sum, status, response)
  values ('ann', 'save', '', 201, 'a reply'), ('ann', 'delete', '', 204, '')
  """

test "an upgrade removes the stored replies to saves, and keeps the keys of deletes" {
  test_db.run(main, database.Migrations.steps[..before_save_keys], inserts: [old_keys], () => {
    expect rows_as_text("select key from acted_once") == ["delete"]
  })
}

const before_byte_order = 19
const old_points: Sql = """
  insert into st_member (id, name, login_name, stamp) values ('old', 'old', 'old', '');
  insert into point (surveyor_id, id, latitude_e7, longitude_e7, world_x, world_y, project, date, name)
  select 'old', id, 0, 0, 2 ^ 31, 2 ^ 31, project, '2027-01-07', ''
  from unnest(array['avon', 'Thames', 'Wye']) with ordinality saved (project, id)
  """

test "after an upgrade, the points that an English database had are paged by their bytes" {
  steps = database.Migrations.steps[..before_byte_order]
  test_db.run(main, steps, inserts: [order_as_english, old_points], () => {
    ann = join("ann")
    run_sql("update point set surveyor_id = (select id from st_member where name = 'ann')")
    for scope in ["mine", "team"] {
      expect ids_at(ann, "/points?scope={scope}&sort=project&limit=1") == "2 | 3 | 1"
    }

    // The last release began with avon, and gave this. Nothing comes after it by bytes.
    old_next = codec.base64_url(
      `[{"sort":"project","value":{"text":"avon"}},{"sort":"surveyor","value":{"text":"ann"}},`
        + `{"sort":"id","value":{"int":1}}]`
    )
    expect ann.get("/points?scope=team&sort=project&after={old_next}").status() == 400
  })
}
