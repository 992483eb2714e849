// Saving, showing and deleting a point.
import json
import tasks
import server/scenarios { anonymous, kill, start }
import server/test_db
import ./helpers/requests { Sent, join, log_in, post, save }
import ./helpers/stored { stored_points }
import /src/main { with_server }

with main

test "a point comes back as it was sent, even after a restart, until it's deleted" {
  with_server(() => {
    ann = join("ann")
    sent = Sent { name: `Pier "7" — 東`, tags: ["Pier", "a,b", "tidal"] }
    id = save(ann, sent)
    kill()
    start([])
    expect json.decode<Sent>(ann.get("/points/{id}").body) == sent
    expect ann.delete("/points/{id}").status() == 204
    expect ann.get("/points/{id}").status() == 404 and ann.delete("/points/{id}").status() == 404
  })
}

test "the ends of each range are saved" {
  with_server(() => {
    ann = join("ann")
    longest = "é".repeat(200)
    for sent in [
      Sent { latitude_e7: 900_000_000, longitude_e7: 1_800_000_000, date: "9999-12-31" },
      Sent { latitude_e7: -900_000_000, longitude_e7: -1_800_000_000, date: "0001-01-01" },
      Sent { project: longest, name: longest, tags: List.filled_by(50, n => "é".repeat(51 + n)) },
    ] {
      expect json.decode<Sent>(ann.get("/points/{save(ann, sent)}").body) == sent
    }
  })
}

test "a point that's out of range or incomplete is refused" {
  with_server(() => {
    ann = join("ann")
    for sent in [
      Sent { latitude_e7: 900_000_001 },
      Sent { latitude_e7: -900_000_001 },
      Sent { longitude_e7: 1_800_000_001 },
      Sent { longitude_e7: -1_800_000_001 },
      Sent { project: "" },
      Sent { project: "a".repeat(201) },
      Sent { name: "a".repeat(201) },
      Sent { name: "a\0b" },
      Sent { tags: [""] },
      Sent { tags: ["a".repeat(101)] },
      Sent { tags: ["a\0b"] },
      Sent { tags: List.filled_by(51, n => "{n}") },
      Sent { date: "2027-02-29" },
      Sent { date: "0000-01-01" },
    ] {
      expect post(ann, sent).status() == 400
    }

    in_degrees = json.encode(Sent {}).replace("515007292", "51.5007292")
    expect ann.post("/points", in_degrees).status() == 400
    expect ann.post("/points", `{"project":"Thames","date":"2027-02-01"}`).status() == 400
    expect stored_points() == 0
  })
}

test "a point's tags are sorted, have no repeats, and are deleted with it" {
  with_server(() => {
    ann = join("ann")
    saved = post(ann, Sent { tags: ["wall", "été", "bridge", "Weir", "wall"] })
    path = "/points/{saved.int_at("id")}"
    expect saved.json_at("tags") == `["Weir","bridge","wall","été"]`
    expect ann.get(path).body == saved.body
    _ = ann.delete(path)
    expect test_db.rows("select name from tag").is_empty()
  })
}

test "only its surveyor can see or delete a point" {
  with_server(() => {
    (ann, bo) = (join("ann"), join("bo"))
    path = "/points/{save(ann)}"
    expect bo.get(path).status() == 404 and bo.delete(path).status() == 404
    expect anonymous().get(path).status() == 401 and post(anonymous(), Sent {}).status() == 401
    expect log_in("ann").get(path).status() == 200
  })
}

test "each surveyor's ids count up from 1, and aren't used again" {
  with_server(() => {
    (ann, bo) = (join("ann"), join("bo"))
    ids = tasks.map_index(6, n => (n % 2, save(if n % 2 == 0 { ann } else { bo })))
    expect ids.sorted() == [(0, 1), (0, 2), (0, 3), (1, 1), (1, 2), (1, 3)]
    expect ann.delete("/points/3").status() == 204 and bo.get("/points/3").status() == 200
    expect save(ann) == 4
  })
}
