// The order of a search, and its `next`.
import codec
import ./helpers/lists { ids_at, point_lists, tags_of, team_at }
import ./helpers/requests { Sent, join, save, share }
import ./helpers/samples { place_a, with_a_survey, with_odd_spellings }
import /src/main { TextOrder, with_server, with_server_in }

with main

test "pages go by the bytes of projects, names and surveyors, whatever the database's order" {
  with_server_in(each(TextOrder.all), () => {
    (ann, zoe, bo) = (join("ann"), join("Zoe"), join("bo"))
    for project in ["avon", "Thames", "Wye"] {
      _ = (save(ann, Sent { ..place_a, project, name: project }), share(ann, project, "bo"))
    }

    for list in point_lists {
      for scope in ["team", "mine"] {
        expect ids_at(ann, "{list}?scope={scope}&sort=project&limit=1") == "2 | 3 | 1"
        expect ids_at(ann, "{list}?scope={scope}&sort=name&limit=2") == "2 3 | 1"
        expect ids_at(ann, "{list}?scope={scope}&sort=-project&limit=1") == "1 | 3 | 2"
      }
    }

    for _ in 0..2 { _ = save(zoe, Sent { ..place_a, project: "Usk" }) }
    _ = share(zoe, "Usk", "bo")
    expect team_at(bo, "/points", "limit=1") == "Zoe 1, Zoe 2, ann 1, ann 2, ann 3"
    expect team_at(bo, "/points", "limit=1&sort=-surveyor") == "ann 1, ann 2, ann 3, Zoe 1, Zoe 2"
  })
}

test "a next is refused if any of its sort's keys is reversed" {
  with_server_in(each(TextOrder.all), () => {
    di = join("di")
    for n in 1..=5 { _ = save(di, Sent { date: "2027-01-0{n}" }) }
    for list in point_lists {
      by_date = di.get("{list}?sort=date&limit=2").text_at("next")
      expect ids_at(di, "{list}?sort=date&limit=2") == "1 2 | 3 4 | 5"
      expect ids_at(di, "{list}?sort=date&limit=2", by_date) == "3 4 | 5"
      for (sort, other) in [
        ("date", "-date"),
        ("project,date", "project,-date"),
        ("project,date", "-project,date"),
        ("", "-id"),
      ] {
        next = di.get("{list}?sort={sort}&limit=2").text_at("next")
        expect (other, di.get("{list}?sort={other}&limit=2&after={next}").status()) == (other, 400)
      }
    }
  })
}

test "a next is taken with a repeated sort key, another filter, limit or zoom, or in a tile" {
  with_server(() => {
    (ann, bo) = with_odd_spellings()
    for (reader, scope) in [(ann, "mine"), (bo, "team")] {
      first = reader.get("/points?scope={scope}&sort=date&limit=1")
      expect (first.int_at("items.size"), first.int_at("items.0.id")) == (1, 1)
      for (path, ids) in [
        ("/points?sort=date,date", "2 3 4"),
        ("/points?sort=date&filter=tags.any()&limit=2&zoom=3", "2 4"),
        ("/tiles/1/0/0/points?sort=date", "2 3"),
      ] {
        expect ids_at(reader, "{path}&scope={scope}", first.text_at("next")) == ids
      }
    }
  })
}

test "each kind of next that an earlier release gave still goes on" {
  by_date =
    "eyJrZXlzIjpbeyJzb3J0IjoiLWRhdGUiLCJ2YWx1ZSI6eyJkYXRlIjoiMjAyNy0wMS0xMSJ9fSx7InNvcnQiOiIt"
      + "aWQiLCJ2YWx1ZSI6eyJpbnQiOjR9fV19"
  by_tag =
    "eyJrZXlzIjpbeyJzb3J0IjoiZmlyc3RfdGFnIiwidmFsdWUiOnsidGV4dCI6IldBTEwifX0seyJzb3J0Ijoic3Vy"
      + "dmV5b3JfYnl0ZXMiLCJ2YWx1ZSI6eyJ0ZXh0IjoiYW5uIn19LHsic29ydCI6ImlkIiwidmFsdWUiOnsiaW50Ijo0fX1dfQ"
  of_tags = "eyJzY29wZSI6Im1pbmUiLCJsYXN0X3RhZyI6IldBTEwifQ"
  of_shares = "g3x4h6u87GPB2PNDYW5uwdjzRlRoYW1lc8HY80JibxsGW3kwAA"
  with_server(() => {
    (ann, bo) = with_odd_spellings()
    expect ids_at(ann, "/points?sort=-date", by_date) == "3 2 1"
    expect ids_at(bo, "/points?scope=team&sort=tags.name", by_tag) == "1 2 3"
    expect tags_of(ann, "", of_tags) == "Écluse ×1, écluse ×1"

    _ = share(ann, "Wye", "bo")
    expect ann.get("/shares?after={of_shares}").text_at("items.0.project") == "Wye"
  })
}

test "a next goes on after its point is deleted, however long its sort keys are" {
  with_server_in(each(TextOrder.all), () => {
    cy = join("cy")
    for _ in 0..4 {
      _ = save(cy, Sent { ..place_a, project: "測".repeat(200), name: "量".repeat(200) })
    }

    for (sort, first_id, rest) in [
      ("project,name", 1, "2 | 3 | 4"),
      ("-project,-name", 4, "3 | 2"),
    ] {
      first = cy.get("/points?sort={sort}&limit=1")
      expect first.int_at("items.0.id") == first_id
      expect cy.delete("/points/{first_id}").status() == 204
      expect ids_at(cy, "/points?sort={sort}&limit=1", first.text_at("next")) == rest
    }
  })
}

test "a next that holds what no point could is refused" {
  with_server(() => {
    ann = with_a_survey("ann")
    for (sort, real, forged) in [
      ("date", "2026-12-25", "0000-01-01"),
      ("date", `{"date":"2026-12-25"}`, `{"int":1}`),
      ("project", "Neill", `\u0000`),
      ("project,name", "Neill", `\u0000`),
      ("id", `{"int":1}`, `{"text":"1"}`),
    ] {
      for scope in ["mine", "team"] {
        path = "/points?scope={scope}&sort={sort}&limit=1"
        next = codec.from_base64(ann.get(path).text_at("next"))?.utf8() else panic("not a next")
        reply = ann.get("{path}&after={codec.base64_url(next.replace(real, forged))}")
        expect (path, forged, reply.status()) == (path, forged, 400)
      }
    }
  })
}
