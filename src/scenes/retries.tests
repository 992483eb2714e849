// Sending a save or a delete again, under its key.
import tasks
import server/scenarios { move_clock, start }
import ./helpers/requests { Sent, join, log_in, outcome, post, save, under }
import ./helpers/samples { day, medway, thames }
import ./helpers/stored { counted_points, rows_as_text, run_sql, stored_points }
import /src/main { with_server }

with main

test "a retry doesn't save a point twice, even if a reply is lost" {
  with_server(() => {
    ann = join("ann").with_header("idempotency-key", "k")
    _ = simulate(only: [:lost_reply], () => post(ann, Sent {}))
    expect post(ann, Sent {}).status() == 201
    expect stored_points() == 1
  })
}

test "retries at the same moment save one point, and all get its reply" {
  with_server(() => {
    ann = join("ann").with_header("idempotency-key", "k")
    replies = tasks.map_index(4, _ => post(ann, Sent { tags: ["wall"] }))
    expect replies.all(reply => reply.status() == 201 and reply.body == replies[0].body)
    expect stored_points() == 1 and counted_points() == "1"
  })
}

test "a key lasts as long as its point, and for 30 days after it's deleted" {
  plain = `{"latitude_e7": 515007292, "longitude_e7": -1246254, "project": "Thames",`
    + ` "date": "2027-01-08", "tags": ["bridge", "arch"]}`
  reworded = `{"tags":["arch","bridge","arch"],"name":"","date":"2027-01-08","project":"Thames",`
    + `"longitude_e7":-1246254,"latitude_e7":515007292}`
  with_server(() => {
    var ann = join("ann")
    first = under("fri-17", ann).post("/points", plain)
    expect outcome(first) == "201 id 1"

    move_clock(day * 3)
    monday = under("fri-17", ann).post("/points", plain)
    move_clock(day * 400)
    start([])
    ann = log_in("ann")
    next_year = under("fri-17", ann).post("/points", plain)
    for retry in [monday, next_year, under("fri-17", ann).post("/points", reworded)] {
      expect retry.status() == 201 and retry.body == first.body
    }

    expect ann.get("/points").int_at("items.size") == 1
    expect outcome(post(under("fri-17", ann), medway)) == "409 key_reused"
    expect outcome(post(ann, medway)) == "201 id 2"
    expect outcome(post(under("fri-17", join("bo")), thames)) == "201 id 1"

    expect ann.delete("/points/1").status() == 204
    move_clock(day * 29 + 23h)
    ann = log_in("ann")
    expect outcome(post(under("fri-17", ann), thames)) == "409 already_done"
    expect outcome(post(under("fri-17", ann), medway)) == "409 key_reused"
    move_clock(2h)
    expect outcome(post(under("fri-17", ann), thames)) == "201 id 3"
    expect outcome(post(under("fri-17", ann), thames)) == "201 id 3"
  })
}

test "a retry is answered at the quota, and a refused save uses up no key" {
  with_server(() => {
    ann = join("ann")
    expect post(under("a", ann), Sent { tags: ["a\0b"] }).status() == 400
    expect outcome(post(under("a", ann), thames)) == "201 id 1"

    run_sql("update usage set point_count = 1000000")
    expect outcome(post(under("a", ann), thames)) == "201 id 1"
    expect outcome(post(under("a", ann), medway)) == "409 key_reused"
    expect outcome(post(under("b", ann), thames)) == "409 too_many_points"

    expect ann.delete("/points/1").status() == 204
    expect outcome(post(under("b", ann), medway)) == "201 id 2"
  })
}

test "a retry's headers say that it was done before, and an empty key is refused" {
  with_server(() => {
    ann = join("ann")
    expect not post(under("k", ann), thames).contains("x-already-done")
    expect post(under("k", ann), thames).header("x-already-done") == "1"
    expect post(under("k", ann), medway).header("x-key-conflict") == "key_reused"
    _ = ann.delete("/points/1")
    expect post(under("k", ann), thames).header("x-already-done") == "1"

    for key in [" ", `""`] {
      expect outcome(post(under(key, ann), thames)) == "400 odd_key"
      expect outcome(under(key, ann).delete("/points/1")) == "400 odd_key"
    }
  })
}

test "a delete's key is remembered for a day" {
  with_server(() => {
    ann = join("ann")
    for _ in 0..2 { _ = save(ann) }

    expect under("k", ann).delete("/points/1").status() == 204
    move_clock(23h + 59m)
    expect under("k", ann).delete("/points/1").status() == 204
    expect outcome(under("k", ann).delete("/points/2")) == "409 key_reused"
    move_clock(2m)
    expect under("k", ann).delete("/points/1").status() == 404
  })
}

test "a save's key and a delete's are separate" {
  with_server(() => {
    (ann, bo) = (under("k", join("ann")), under("k", join("bo")))
    expect outcome(post(ann, thames)) == "201 id 1"
    expect bo.delete("/points/1").status() == 404
    expect ann.delete("/points/1").status() == 204
    expect outcome(post(ann, thames)) == "409 already_done"

    cy = join("cy")
    expect under("k", cy).delete("/points/{save(cy)}").status() == 204
    expect outcome(post(under("k", cy), thames)) == "201 id 2"
    expect under("k", cy).delete("/points/1").status() == 204
  })
}

test "saves under one key at the same moment save one point, even if they differ or it was used before" {
  with_server(() => {
    ann = join("ann")
    _ = ann.delete("/points/{save(under("k", ann))}")
    move_clock(day * 29)
    again = under("k", log_in("ann"))
    move_clock(day)

    outcomes = simulate(
      only: [],
      () => tasks.map_index(4, n => outcome(post(again, [thames, medway][n % 2]))),
    )
    expect outcomes.sorted() == ["201 id 2", "201 id 2", "409 key_reused", "409 key_reused"]
    expect stored_points() == 1 and save(log_in("ann")) == 3
  })
}

test "a key knows that its point is gone, whatever statement deleted it" {
  with_server(() => {
    (ann, bo) = (under("k", join("ann")), under("k", join("bo")))
    for surveyor in [ann, bo] { _ = save(surveyor, thames) }

    run_sql("delete from point where surveyor_id = (select id from st_member where name = 'ann')")
    expect outcome(post(ann, thames)) == "409 already_done"
    expect outcome(post(bo, thames)) == "201 id 1"
    run_sql("truncate point cascade")
    expect outcome(post(bo, thames)) == "409 already_done"
  })
}

// These were worked out in Python. If a release changed them, older keys would stop working.
test "a key and its point are stored as the same hashes in every release" {
  with_server(() => {
    _ = save(under("fri-17", join("ann")), Sent { ..thames, name: `"é"` })
    expect rows_as_text("select encode(key_hash, 'hex'), encode(point_hash, 'hex') from save_key")
      == [
        "f7d784fca4ceaac815f1168ae01c3d879f67a9d51d87dd80456567e4ba1e3282 "
          + "cbb7337ee51b46bdd767a64fc1817e54ddf610e81d4019ba701313a128f938ac",
      ]
  })
}

test "a key stands for one point of one surveyor's, even once that's deleted" {
  with_server(() => {
    (ann, bo) = (join("ann"), join("bo"))
    (ann_again, bo_again) =
      (ann.with_header("idempotency-key", "k"), bo.with_header("idempotency-key", "k"))
    (hers, his) = (post(ann_again, Sent { name: "a" }), post(bo_again, Sent { name: "b" }))
    expect hers.text_at("name") == "a" and his.text_at("name") == "b"
    expect post(ann_again, Sent { name: "other" }).contains("key_reused")

    expect ann.delete("/points/{hers.int_at("id")}").status() == 204
    expect post(ann_again, Sent { name: "a" }).contains("already_done")
    expect post(bo_again, Sent { name: "b" }).body == his.body
    expect stored_points() == 1
  })
}
