// Reading the points that teammates have shared.
import server/scenarios { kill, start }
import ./helpers/lists { names_at, shares_of, team_at, team_search }
import ./helpers/requests { Sent, end_share, join, refusal_of, save, share }
import ./helpers/samples {
  place_a, place_f, point_of_size, site_tile, with_a_site, with_a_survey, with_odd_spellings,
}
import ./helpers/stored { miscounted, share_many, stored_points }
import /src/main { with_server }

with main

// Takes a point's JSON as its owner is sent it.
fn with_surveyor(name: Str, point: Str) -> Text { `{"surveyor":` + "\"{name}\",{point[1..]}" }

test "a shared point is found by its surveyor and its id, until the share ends" {
  with_server(() => {
    (ann, bo, _) = with_a_site()
    expect bo.get("/points/1?surveyor=ann").status() == 404
    _ = share(ann, "Thames", "bo")

    found = bo.get("/points/1?surveyor=ANN&zoom=18")
    expect found.body == with_surveyor("ann", ann.get("/points/1?zoom=18").body)
    expect found.json_at("placement.offset") == `{"x":64,"y":95}`
    expect found.json_at("tags") == `["bridge"]`
    expect bo.get("/points/1?surveyor=bo").body == with_surveyor("bo", bo.get("/points/1").body)

    _ = end_share(ann, "ann", "Thames", "bo")
    expect bo.get("/points/1?surveyor=ann").status() == 404
  })
}

test "a surveyor named null is like any other, and doesn't stand for the caller" {
  with_server(() => {
    (_, bo) = with_odd_spellings()
    expect bo.get("/points/1?surveyor=null").status() == 404

    giver = join("null")
    _ = (save(giver, Sent { name: "hers" }), share(giver, "Thames", "bo"))
    found = bo.get("/points/1?surveyor=null")
    expect (found.status(), found.json_at("surveyor"), found.text_at("name"))
      == (200, `"null"`, "hers")
  })
}

test "a team's search places its points at the zoom that's asked for" {
  with_server(() => {
    (_, bo) = with_odd_spellings()
    page = bo.get("/points?scope=team&zoom=0&filter=id%3D4")
    expect page.int_at("items.size") == 1
    expect (page.text_at("items.0.surveyor"), page.int_at("items.0.id")) == ("ann", 4)
    expect page.json_at("items.0.placement")
      == `{"zoom":0,"pixel":{"x":127,"y":128},"tile":{"x":0,"y":0},"offset":{"x":127,"y":128}}`
  })
}

test "a private point, a missing one and an unknown name get the same 404" {
  with_server(() => {
    (ann, bo, cy) = with_a_site()
    _ = (share(ann, "Thames", "bo"), share(bo, "Thames", "cy"))
    missing = bo.get("/points/99?surveyor=ann")
    for reply in [
      bo.get("/points/2?surveyor=ann"),
      bo.get("/points/3?surveyor=ann"),
      bo.get("/points/1?surveyor=nobody"),
      bo.get("/points/1?surveyor="),
      bo.get("/points/1?surveyor=%00"),
      ann.get("/points/1?surveyor=bo"),
      cy.get("/points/1?surveyor=ann"),
    ] {
      expect reply.status() == 404 and reply.body == missing.body
    }
  })
}

test "a share doesn't let its reader delete, and a delete that names a surveyor deletes nothing" {
  with_server(() => {
    (ann, bo, _) = with_a_site()
    _ = (share(ann, "Thames", "bo"), save(ann, place_f))
    for query in ["surveyor=ann", "surveyor=bo", "surveyor=", "surveyor", "a=1&%73urveyor=ann"] {
      expect refusal_of(bo.delete("/points/1?{query}")) == "400 surveyor"
    }

    expect bo.delete("/points/4").status() == 404
    expect stored_points() == 6 and miscounted().is_empty()
  })
}

// ## Searching a team's points

test "a team's tile has the shared points too, as their owners see them" {
  with_server(() => {
    (ann, bo, _) = with_a_site()
    own = bo.get(site_tile).body
    expect team_at(bo, site_tile) == "bo 1"
    _ = share(ann, "Thames", "bo")

    tile = bo.get("{site_tile}?scope=team")
    expect tile.int_at("items.size") == 2
    expect tile.json_at("items.0") == with_surveyor("ann", ann.get("/points/1?zoom=18").body)
    expect tile.json_at("items.1") == with_surveyor("bo", bo.get("/points/1?zoom=18").body)
    expect tile.json_at("items.1.placement.offset") == `{"x":87,"y":74}`
    expect tile.json_at("items.1.tags") == `["kerb"]`

    expect bo.get(site_tile).body == own and bo.get("{site_tile}?scope=mine").body == own
    expect not own.contains("surveyor")
    expect team_at(ann, site_tile) == "ann 1, ann 2, ann 3"
  })
}

test "a team's search tells apart points that have the same id" {
  with_server(() => {
    (ann, bo, _) = with_a_site()
    _ = (share(ann, "Thames", "bo"), save(ann, place_f))
    for (sort, expected) in [
      ("", "ann 1, ann 4, bo 1, bo 2"),
      ("id", "ann 1, bo 1, bo 2, ann 4"),
      ("-date", "ann 1, ann 4, bo 1, bo 2"),
      ("-surveyor", "bo 1, bo 2, ann 1, ann 4"),
      ("tags.name", "ann 1, bo 1, ann 4, bo 2"),
      ("-tags.name", "ann 4, bo 2, bo 1, ann 1"),
      ("tags.point_id,-id", "ann 1, bo 1, ann 4, bo 2"),
    ] {
      expect (sort, team_at(bo, "/points", "limit=1&sort={sort}")) == (sort, expected)
    }

    for (filter, expected) in [
      (`tags.name = "bridge"`, "ann 1"),
      (`tags.name = "secret"`, ""),
      (`surveyor = "ann"`, "ann 1, ann 4"),
      (`surveyor = "Ann"`, ""),
      (`surveyor starts_with "AN"`, "ann 1, ann 4"),
      ("not tags.any()", "ann 4, bo 2"),
      (`tags.name = "kerb" or tags.name = "secret"`, "bo 1"),
      (`tags.any(^tags.any(name = "bridge"))`, "ann 1"),
      (`tags.any(not ^tags.any(^^tags.name = "kerb"))`, "ann 1"),
    ] {
      expect (filter, team_search(bo, filter)) == (filter, expected)
    }
  })
}

test "after a descending sort, one's own ties go down by id, and a team's go up" {
  with_server(() => {
    ann = join("ann")
    for id in 1..=4 { _ = save(ann, Sent { ..place_a, name: "{id}" }) }
    _ = ann.delete("/points/2")
    for path in ["/points", site_tile] {
      for limit in [1, 1_000] {
        expect names_at(ann, "{path}?limit={limit}&sort=-date") == "4 3 1"
        expect names_at(ann, "{path}?limit={limit}&sort=-date,project") == "1 3 4"
        expect team_at(ann, path, "limit={limit}&sort=-date") == "ann 1, ann 3, ann 4"
      }
    }
  })
}

test "a share can't be passed on, and a next goes on without it once it has ended" {
  with_server(() => {
    (ann, bo, cy) = with_a_site()
    _ = (share(ann, "Thames", "bo"), save(ann, place_f), share(bo, "Thames", "cy"))
    expect team_at(cy, "/points") == "bo 1, bo 2" and shares_of(ann) == ["ann Thames bo"]

    kill()
    start([])
    first = bo.get("/points?scope=team&limit=1")
    expect first.text_at("items.0.surveyor") == "ann" and first.int_at("items.0.id") == 1
    expect end_share(ann, "ann", "Thames", "bo").status() == 204
    expect team_at(bo, "/points", "limit=1", first.text_at("next")) == "bo 1, bo 2"
    expect end_share(cy, "bo", "Thames", "cy").status() == 204
    expect team_at(cy, "/points") == ""
  })
}

test "a next goes on after its share has ended, however long its point's sort keys are" {
  with_server(() => {
    (ann, bo) = (join("ann"), join("bo"))
    longest = point_of_size(200, 100, 2)
    for surveyor in [ann, ann, bo] { _ = save(surveyor, longest) }

    for sort in ["project,name", "-name,tags.name,-tags.name", List.filled(400, "name").join(",")] {
      _ = share(ann, longest.project, "bo")
      next = bo.get("/points?scope=team&limit=1&sort={sort}").text_at("next")
      expect team_at(bo, "/points", "limit=1&sort={sort}", next) == "ann 2, bo 1"
      _ = end_share(ann, "ann", longest.project, "bo")
      expect team_at(bo, "/points", "limit=1&sort={sort}", next) == "bo 1"
    }
  })
}

test "a team's next is refused in another order or scope, or if it's made up" {
  with_server(() => {
    ann = with_a_survey("ann")
    (own, team) = (ann.get("/points?limit=1"), ann.get("/points?scope=team&limit=1&sort=date"))
    next = team.text_at("next")
    for query in [
      "scope=team&after={next}",
      "scope=team&sort=-date&after={next}",
      "scope=team&sort=name&after={next}",
      "scope=team&sort=date&after={next[..next.size - 4]}",
      "scope=mine&sort=date&after={next}",
      "scope=team&after={own.text_at("next")}",
      "scope=team&after=nonsense",
    ] {
      reply = ann.get("/points?{query}")
      expect (query, reply.status()) == (query, 400)
      expect reply.body == ann.get("/points?after=nonsense").body
    }
  })
}

test "a reader who is given over 1,000 projects still finds just the shared points" {
  with_server(() => {
    (ann, bo, _) = with_a_site()
    share_many("cy", "bo", 1_000)
    expect team_at(bo, "/points") == "bo 1, bo 2"
    _ = (share(ann, "Thames", "bo"), save(ann, Sent { project: "p1" }))
    expect team_at(bo, "/points") == "ann 1, bo 1, bo 2"
  })
}

test "a scope is mine or team, and only a team's search can name the surveyor" {
  with_server(() => {
    ann = join("ann")
    for path in ["/points", site_tile] {
      for scope in ["all", "Team", ""] {
        expect refusal_of(ann.get("{path}?scope={scope}")) == "400 scope"
      }

      for query in ["sort=surveyor", "filter=surveyor%3D%22ann%22"] {
        expect ann.get("{path}?{query}").status() == 400
      }
    }
  })
}

test "a team's search has the same fields and limits as one's own" {
  set_time_limit(2m)
  terms = List.filled(451, "id > 0") + List.filled(49, "tags.name > name")
  with_server(() => {
    ann = with_a_survey("ann")
    var queries = List<Text>()
    for field in [
      "surveyor_id", "tags.surveyor_id", "first_tag", "id_if_tagged", "row_id", "world_x",
    ] {
      queries.extend(["sort={field}", "filter={field}%3Dnull"])
    }

    for count in 496..=500 {
      queries.push("filter={terms[500 - count..].join(" and ").percent_encode()}")
    }

    for count in 497..=501 { queries.push("sort={List.filled(count, "id").join(",")}") }
    for count in [50, 51] {
      queries.push("filter={List.filled(count, "tags.any()").join("+or+")}")
    }

    for depth in 10..=13 {
      nested =
        List.filled_by(depth, level => "{"^".repeat(level)}tags.any(").join("") + ")".repeat(depth)
      queries.push("filter={nested.percent_encode()}")
    }

    for query in queries {
      (own, team) = (ann.get("/points?{query}"), ann.get("/points?scope=team&{query}"))
      expect (query, team.body.replace(`"surveyor":"ann",`, "")) == (query, own.body)
    }
  })
}
