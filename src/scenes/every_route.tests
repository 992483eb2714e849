// What holds of every route: that it keeps surveyors apart, and that no request breaks it.
import server/access_test { Customer }
import server/request_search
import server/scenarios { TestClient }
import server/two_worlds
import ./helpers/lists { names_at, search_for, tags_of, team_at }
import ./helpers/requests { Sent, end_share, join, log_in, post, save, share, under }
import ./helpers/samples { place_a, site_tile, with_a_site }
import /src/main { with_server }

with main

// Each surveyor shares with this teammate, and not with the others.
fn with_teammate(scene: fn()) {
  with_server(() => {
    _ = join("teammate")
    scene()
  })
}

fn set_up_surveyor(name: Str) -> Customer {
  (surveyor, spare) = (join(name), log_in(name))
  for n in 0..2 {
    _ = save(surveyor, Sent { project: "{name}'s project", name: "{name} {n}", tags: [name] })
  }

  for project in ["{name}'s project", "{name}'s plans"] { _ = share(surveyor, project, "teammate") }
  _ = end_share(surveyor, name, "{name}'s plans", "teammate")
  _ = names_at(surveyor, "/points?limit=1&sort=date&filter={"tags.any()".percent_encode()}")
  _ = names_at(surveyor, "/tiles/0/0/0/points?limit=1")
  _ = team_at(surveyor, "/points", "limit=1&sort=tags.name")
  Customer { people: [surveyor, spare] }
}

// This finds each route by itself, and fails if one surveyor can see or change another's data.
test "each route keeps surveyors apart" {
  set_time_limit(5m)
  access_test.run(with_teammate, set_up_surveyor)
}

// This plays the scene with and without Ann's steps, and fails if anything that Bo is sent differs.
// It asks for a tile by every three numbers in the scene, so the points are at 0°, 0°.
test "a surveyor's replies are the same whatever another has saved or deleted" {
  set_time_limit(5m)
  point = Sent { latitude_e7: 0, longitude_e7: 0 }
  two_worlds.run(with_server, worlds => {
    (ann, bo) = (join("ann"), join("bo"))
    (hers, _) =
      (save(under("j", ann), Sent { ..point, tags: ["tin"] }), save(under("j", bo), point))
    _ = worlds.secretly(owner: ann, outsiders: [bo], () => {
      expect ann.delete("/points/{hers}").status() == 204
      _ = save(ann, point)
      post(ann.with_header("idempotency-key", "k"), Sent { ..point, name: "mine", tags: ["gold"] })
    })

    _ = post(bo.with_header("idempotency-key", "k"), Sent { ..point, tags: ["wall"] })
    _ = post(under("j", bo), point)
    for filter in [`name = "mine"`, `tags.name in ("gold", "tin")`, "not tags.any()"] {
      _ = search_for(bo, filter)
    }

    _ = names_at(bo, "/points?limit=1&sort=-tags.name")
    _ = names_at(bo, "/tiles/0/0/0/points?limit=1")
    _ = (tags_of(bo), tags_of(bo, "scope=team"))
  })
}

// Returns every reply that Bo gets to the requests that a share could affect.
fn replies_to_reader(bo: TestClient) -> List<Text> {
  var paths: List<Text> = ["/shares?", "/tags?", "/tags?scope=team"]
  for id in 1..=5 { paths.push("/points/{id}?surveyor=ann") }
  for list in ["/points", site_tile] {
    for sort in ["", "tags.name", "-tags.name", "tags.point_id"] {
      paths.push("{list}?scope=team&sort={sort}")
    }

    for filter in [`tags.name in ("secret", "gold")`, "not tags.any()", `project != "Thames"`] {
      paths.push("{list}?scope=team&filter={filter.percent_encode()}")
    }
  }

  var replies = paths.map(path => bo.get(path).body)
  for path in paths { replies.push(bo.get("{path}&limit=1").body) }
  for project in ["Thames", "Medway"] { replies.push(end_share(bo, "ann", project, "cy").body) }
  replies + [share(under("k", bo), "Medway", "ann").body, end_share(bo, "bo", "Medway", "ann").body]
}

// Ann's private points have the same ids as Bo's and Cy's, whose tags they mustn't be taken for.
test "a reader's replies are the same whatever else the giver has saved or shared" {
  with_server(() => {
    (ann, bo, cy) = with_a_site()
    for _ in 0..5 { _ = save(cy, Sent { ..place_a, project: "Medway" }) }
    _ = (share(ann, "Thames", "bo"), share(cy, "Medway", "bo"))
    before = replies_to_reader(bo)

    _ = save(under("k", ann), Sent { ..place_a, project: "Medway", tags: ["bridge", "gold"] })
    _ = (share(ann, "Thames", "cy"), share(ann, "Medway", "cy"), share(cy, "Medway", "ann"))
    expect replies_to_reader(bo) == before
    for id in 2..=4 { expect ann.delete("/points/{id}").status() == 204 }
    expect replies_to_reader(bo) == before
  })
}

// This sends generated requests, and fails if one panics or gets a 500.
test "no sequence of requests breaks the server" (seed: request_search.Seed) {
  set_time_limit(5m)
  request_search.run(with_teammate, seed, set_up_surveyor)
}
