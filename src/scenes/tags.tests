// Listing the tags that are in use.
import codec
import tasks
import server/scenarios { TestClient, anonymous, kill, start }
import ./helpers/lists { tags_of }
import ./helpers/requests { Sent, end_share, join, outcome, post, refusal_of, save, share, under }
import ./helpers/samples { place_a, with_a_site }
import ./helpers/stored { run_sql }
import /src/main { with_server }

with main

// Returns Ann, Bo and Cy. Nothing is shared yet.
fn with_tags() -> (TestClient, TestClient, TestClient) {
  (ann, bo, cy) = (join("ann"), join("bo"), join("cy"))
  _ = save(ann, Sent { ..place_a, tags: ["wall", "bridge"] })
  _ = save(ann, Sent { ..place_a, tags: ["bridge", "bridge", "Bridge"] })
  _ = save(ann, place_a)
  _ = save(bo, Sent { ..place_a, tags: ["kerb", "bridge"] })
  _ = save(bo, Sent { ..place_a, tags: ["é"] })
  (ann, bo, cy)
}

test "a surveyor's tags are listed once each, with how many of their points have them" {
  with_server(() => {
    (ann, bo, cy) = with_tags()
    listed = ann.get("/tags")
    expect listed.status() == 200
    expect listed.body
      == `{"items":[{"name":"Bridge","count":1},{"name":"bridge","count":2},{"name":"wall","count":1}]}`
    expect tags_of(bo) == "bridge ×1, kerb ×1, é ×1"
    expect ann.get("/tags?scope=mine").body == listed.body
    for query in ["", "scope=team"] { expect cy.get("/tags?{query}").body == `{"items":[]}` }
  })
}

test "tags that differ in any way are separate, and go by their bytes whatever the database's order" {
  names: List<Text> = [
    " manhole",
    "\"\\",
    "Manhole",
    "Zoo",
    "e\u{301}",
    "man hole",
    "manhole",
    "manhole ",
    "é",
    "\u{FFFD}",
    "📍".repeat(100),
    "📎",
  ]
  with_server(() => {
    (ann, bo) = (join("ann"), join("bo"))
    _ = save(ann, Sent { tags: names.reversed() })
    _ = share(ann, "Thames", "bo")
    expected = names.map(name => "{name} ×1").join(" | ")
    expect tags_of(ann, "limit=1") == expected and tags_of(bo, "scope=team&limit=1") == expected
  })
}

test "a next goes on with the tags that are left, even if its page's last one is gone" {
  with_server(() => {
    (ann, _, _) = with_tags()
    expect tags_of(ann, "limit=2") == "Bridge ×1, bridge ×2 | wall ×1"
    expect tags_of(ann, "limit=3") == "Bridge ×1, bridge ×2, wall ×1"
    next = ann.get("/tags?limit=1").text_at("next")
    expect ann.delete("/points/2").status() == 204
    expect tags_of(ann, "limit=1", next) == "bridge ×1 | wall ×1"
    expect ann.delete("/points/1").status() == 204
    expect tags_of(ann, "limit=1", next) == ""
  })
}

test "a list of tags has every save and delete that's been answered, while others are under way" {
  with_server(() => {
    ann = join("ann")
    _ = simulate(only: [], () => tasks.map_index(4, n => {
      id = save(ann, Sent { tags: ["own {n}", "wall"] })
      expect tags_of(ann).contains("own {n} ×1")
      if n % 2 == 0 {
        expect ann.delete("/points/{id}").status() == 204
        expect not tags_of(ann).contains("own {n}")
      }

      id
    }))

    expect tags_of(ann) == "own 1 ×1, own 3 ×1, wall ×2"
  })
}

test "a list of tags needs a sign-in, and parameters that make sense" {
  with_server(() => {
    ann = join("ann")
    expect anonymous().get("/tags").status() == 401
    for scope in ["all", "Team", ""] {
      expect refusal_of(ann.get("/tags?scope={scope}")) == "400 scope"
    }

    expect refusal_of(ann.get("/tags?zoom=3")) == "400 zoom"
    expect refusal_of(ann.get("/tags?limit=0")) == "400 limit"
    with_nul = codec.base64_url(`{"scope":"mine","last_tag":"a\u0000"}`)
    expect ann.get("/tags?after={with_nul}").status() == 400
    for query in ["limit=1001", "after=nonsense"] {
      (tags, points) = (ann.get("/tags?{query}"), ann.get("/points?{query}"))
      expect (tags.status(), tags.body) == (points.status(), points.body)
    }
  })
}

test "a team's tags follow its shares, saves and deletes, and outlast a restart" {
  with_server(() => {
    (ann, bo, _) = with_tags()
    his_own = "bridge ×1, kerb ×1, é ×1"
    expect tags_of(bo, "scope=team") == his_own
    _ = share(ann, "Thames", "bo")
    expect tags_of(bo, "scope=team") == "Bridge ×1, bridge ×3, kerb ×1, wall ×1, é ×1"
    expect tags_of(bo) == his_own
    expect tags_of(ann, "scope=team") == "Bridge ×1, bridge ×2, wall ×1"
    expect tags_of(bo, "scope=team&limit=2") == "Bridge ×1, bridge ×3 | kerb ×1, wall ×1 | é ×1"

    first = bo.get("/tags?scope=team&limit=1")
    next = first.text_at("next")
    expect first.json_at("items") == `[{"name":"Bridge","count":1}]`
    expect ann.delete("/points/2").status() == 204
    expect tags_of(ann) == "bridge ×1, wall ×1"
    expect tags_of(bo, "scope=team&limit=1", next) == "bridge ×2 | kerb ×1 | wall ×1 | é ×1"

    for _ in 0..2 {
      expect outcome(post(under("k", ann), Sent { ..place_a, tags: ["wall"] })) == "201 id 4"
    }

    kill()
    start([])
    expect tags_of(ann) == "bridge ×1, wall ×2"
    expect tags_of(bo, "scope=team") == "bridge ×2, kerb ×1, wall ×2, é ×1"

    expect end_share(ann, "ann", "Thames", "bo").status() == 204
    expect tags_of(bo, "scope=team") == his_own and tags_of(bo, "scope=team", next) == his_own
  })
}

// Each of the private points has the id or the project of one that Bo may read.
test "a team's tags leave out a giver's private points, in both their names and their counts" {
  more = List.filled_by(each(0, 50), n => "private {n}")
  with_server(() => {
    (ann, bo, cy) = with_a_site()
    _ = save(ann, Sent { project: "Medway", tags: ["bridge", "kerb"] })
    _ = save(ann, Sent { project: "Medway", tags: more })
    _ = save(cy, Sent { project: "Thames", tags: ["gold"] })
    _ = save(cy, Sent { project: "Medway", tags: ["weir"] })
    _ = (share(ann, "Thames", "bo"), share(ann, "Medway", "cy"), share(cy, "Medway", "bo"))
    expect tags_of(bo, "scope=team") == "bridge ×1, kerb ×1, weir ×1"
  })
}

// Ann's points aren't shared if their ids leave `private` over when divided by 3. Each has tags of
// its own, and there are enough for many to have the same hash. With 6,000 points, some of their
// blocks are sampled and most aren't.
test "thousands of tags are each listed once, however the shared and private points alternate" {
  (private, points, tags_each) = each((0, 200, 15), (1, 200, 15), (2, 200, 15), (0, 6_000, 1))
  with_server(() => {
    (ann, bo) = (join("ann"), join("bo"))
    run_sql("""
      insert into point (surveyor_id, id, latitude_e7, longitude_e7, world_x, world_y, project, date, name)
      select id, n, 0, 0, 2 ^ 31, 2 ^ 31, case when n % 3 = {private} then 'Medway' else 'Thames' end,
        '2027-01-07', ''
      from st_member, generate_series(1, {points}) n where name = 'ann'
      """)
    run_sql(
      "insert into tag select surveyor_id, id, n || '/' || id from point, generate_series(1, {tags_each}) n"
    )
    _ = share(ann, "Thames", "bo")

    for (reader, scope) in [(ann, "mine"), (bo, "team")] {
      var names = List<Text>()
      for id in 1..=points {
        if scope == "team" and id % 3 == private { continue }
        for n in 1..=tags_each { names.push("{n}/{id}") }
      }

      names.sort()
      for limit in [333, 1_000] {
        pages = names.chunks(limit).map(page => page.map(name => "{name} ×1").join(", "))
        expect tags_of(reader, "scope={scope}&limit={limit}") == pages.join(" | ")
      }
    }
  })
}

test "a next from a list of tags is refused in the other scope, and by the other lists" {
  with_server(() => {
    (ann, _, _) = with_tags()
    lists = ["/tags?scope=mine", "/tags?scope=team", "/points?sort=name"]
    for source in lists {
      next = ann.get("{source}&limit=1").text_at("next")
      for other in lists.filter(list => list != source) {
        reply = ann.get("{other}&after={next}")
        expect reply.status() == 400 and reply.body == ann.get("/points?after=nonsense").body
      }
    }
  })
}
