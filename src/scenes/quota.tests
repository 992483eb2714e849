// The quota, and its count of each surveyor's points.
import sql
import tasks
import server/scenarios { becomes_true }
import server/test_db
import ./helpers/requests { Sent, join, post, save }
import ./helpers/stored { counted_points, miscounted, refused_by, run_sql, stored_points }
import /src/main { with_server }

with main

test "saves at the same moment can't pass the quota, and a delete makes room" {
  with_server(() => {
    ann = join("ann")
    first = save(ann)
    run_sql("update usage set point_count = 999998")

    replies = tasks.map_index(5, _ => post(ann, Sent {}))
    expect replies.map(reply => reply.status()).sorted() == [201, 201, 409, 409, 409]
    expect post(ann, Sent {}).contains("too_many_points") and stored_points() == 3
    expect post(join("bo"), Sent {}).status() == 201

    deletes = tasks.map_index(3, _ => ann.delete("/points/{first}").status())
    expect deletes.sorted() == [204, 404, 404]
    expect post(ann, Sent {}).status() == 201
    expect post(ann, Sent {}).status() == 409
  })
}

fn copy_every_point() -> sql.Statement {
  """
    insert into point (surveyor_id, id, latitude_e7, longitude_e7, world_x, world_y, project, date, name)
    select surveyor_id, id + 10, latitude_e7, longitude_e7, world_x, world_y, project, date, name
    from point
    """
}

test "the count follows the points, whatever statement changes them" {
  with_server(() => {
    (ann, bo, _) = (join("ann"), join("bo"), join("cy"))
    for surveyor in [ann, ann, bo] { _ = save(surveyor) }

    run_sql(copy_every_point())
    expect miscounted().is_empty() and counted_points() == "6"
    expect save(ann) == 13

    run_sql(
      "update point set surveyor_id = (select id from st_member where name = 'cy') where id = 2"
    )
    expect miscounted().is_empty() and counted_points() == "7"
    run_sql("delete from point where id = 1")
    expect miscounted().is_empty() and counted_points() == "5"
    run_sql("delete from st_member where name = 'bo'")
    expect miscounted().is_empty() and counted_points() == "4"
    run_sql("truncate point cascade")
    expect miscounted().is_empty() and counted_points() == "0"
  })
}

test "the database refuses a point that's over the quota" {
  with_server(() => {
    _ = save(join("ann"))
    run_sql("update usage set point_count = 1000000")
    expect refused_by(copy_every_point()) == "usage_within_quota"
  })
}

test "the count is right after saves and deletes at the same moment" {
  with_server(() => {
    surveyors = [join("ann"), join("bo")]
    for n in 0..4 { _ = save(surveyors[n % 2]) }

    statuses = simulate(only: [], () => tasks.map_index(8, n => {
      surveyor = surveyors[n % 2]
      if n < 4 { post(surveyor, Sent {}).status() } else { surveyor.delete("/points/1").status() }
    }))

    expect statuses.sorted() == [201, 201, 201, 201, 204, 204, 404, 404]
    expect miscounted().is_empty() and counted_points() == "6"
  })
}

test "a point, its tags and its count are saved together, whatever fails" {
  set_time_limit(5m)
  with_server(() => {
    ann = join("ann").with_header("idempotency-key", "k")
    sent = Sent { tags: ["bridge", "wall"] }
    _ = simulate(() => post(ann, sent))
    expect becomes_true(5m, () => post(ann, sent).end is :status(201))
    expect stored_points() == 1 and counted_points() == "1"
    expect test_db.rows("select name from tag").size == 2
  })
}
