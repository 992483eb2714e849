// What a deleted point leaves in the database.
import codec
import server/scenarios { TestClient, move_clock, wait }
import server/test_db
import ./helpers/requests { Sent, join, save, under }
import ./helpers/samples { day, point_of_size, thames }
import ./helpers/stored { rows_as_text }
import /src/main { with_server }

with main

// Returns every row of every table as text, which is larger than what Postgres stores.
fn all_rows() -> Text {
  rows_as_text("""
    select query_to_xml(format('select string_agg(t::text, chr(10)) from %I t', tablename), false, true, '')::text
    from pg_tables where schemaname = current_schema()
    """)
    .join("\n")
}

fn save_and_delete(surveyor: TestClient, point: Sent, key: Str) {
  id = save(under("s{key}", surveyor), point)
  expect under("d{key}", surveyor).delete("/points/{id}").status() == 204
}

// It looks for the hex too, which is how a column of bytes is shown.
fn has_text_of_point(rows: Str) -> Bool {
  ["Thames", "Pier", "arch ", "📍"].any(
    text => rows.contains(text) or rows.contains(codec.hex(text))
  )
}

test "100 of the largest points leave under 100 KB once they're deleted, and none of their text" {
  set_time_limit(2m)
  with_server(() => {
    ann = join("ann")
    before = all_rows()
    for n in 0..100 {
      save_and_delete(ann, point_of_size(200, 100, 50), n.zero_pad(1_999))
    }

    after = all_rows()
    expect after.size - before.size < 100_000 and not has_text_of_point(after)
  })
}

// Leaves out the sessions and the deletes' keys, which the library clears away in its own time.
fn row_counts() -> List<Text> {
  rows_as_text("""
    select tablename, query_to_xml(format('select count(*) from %I', tablename), false, true, '')::text
    from pg_tables where schemaname = current_schema() and tablename not in ('st_session', 'acted_once')
    order by 1
    """)
}

type TextSize = Int where 7 <= it <= 200
type TagSize = Int where 7 <= it <= 100
type TagCount = Int where 0 <= it <= 50
type KeySize = Int where 1 <= it <= 20_000

test "any deleted point leaves under 1 KB, and nothing once its key is free" (
  text_size: TextSize,
  tag_size: TagSize,
  tag_count: TagCount,
  key_size: KeySize,
) {
  set_time_limit(5m)
  with_server(() => {
    ann = join("ann")
    _ = save(under("kept", ann), Sent { project: "Severn" })
    (before, counts) = (all_rows(), row_counts())
    save_and_delete(ann, point_of_size(text_size, tag_size, tag_count), "k".repeat(key_size))

    after = all_rows()
    expect after.size - before.size < 1_000 and not has_text_of_point(after)

    // Nobody has to send a request for it to be cleared.
    move_clock(day * 30 - 5m)
    wait(2m)
    expect row_counts() != counts
    wait(5m)
    expect row_counts() == counts
  })
}

test "a delete's key is cleared away by later deletes, once its day is over" {
  with_server(() => {
    ann = join("ann")
    save_and_delete(ann, thames, "old")
    move_clock(day + 1m)

    var later = 0
    while test_db.rows("select key from acted_once").size > later {
      later += 1
      expect later < 500
      save_and_delete(ann, thames, "{later}")
    }
  })
}
