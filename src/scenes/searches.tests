// Searching one's points by a filter.
import ./helpers/lists { ids_at, names_at, point_lists, search_for }
import ./helpers/requests { Sent, join, save }
import ./helpers/samples { with_a_survey, with_odd_spellings }
import /src/main { TextOrder, with_server, with_server_in }

with main

test "a search finds the surveyor's own points by project, date or tag" {
  with_server(() => {
    (ann, _) = (with_a_survey("ann"), with_a_survey("bo"))
    for (filter, names) in [
      ("", "a b c d"),
      (`project = "Thames"`, "a b"),
      (`project = "thames"`, ""),
      (`project starts_with "tha"`, "a b"),
      (`project contains "%"`, "d"),
      (`project = "O'Neill 100%"`, "d"),
      (`project = "' or true --"`, ""),
      ("date = 2027-02-01", "b c"),
      ("date >= 2027-01-01 and date < 2027-02-01", "a"),
      (`tags.name = "bridge"`, "a c"),
      (`tags.name in ("bridge", "stone")`, "a b c"),
      (`tags.name = "bridge" and tags.name = "stone"`, "a"),
      (`not tags.name = "stone"`, "c d"),
      ("not tags.any()", "d"),
      (`project = "Severn" or tags.name = "wall"`, "b c"),
      (`project = "Severn" or true`, "a b c d"),
      ("latitude_e7 < 99999999999", "a b c d"),
    ] {
      expect (filter, search_for(ann, filter)) == (filter, names)
    }
  })
}

test "a search for several words finds a point by any one of them, and finds it once" {
  (bridge, wall) = (`tags.name contains "BRI"`, `tags.name starts_with "wa"`)
  with_server(() => {
    ann = with_a_survey("ann")
    for (filter, names) in [
      ("{bridge} or {wall} or tags.name like '%one'", "a b c"),
      ("({wall} or name = 'd') or (project = 'none' or {bridge})", "a b c d"),
      ("{wall} or not {bridge}", "b d"),
      ("not ({wall} or {bridge})", "d"),
      ("{wall} or {bridge} and tags.name = 'stone'", "a b"),
      ("({wall} or {bridge}) and (name = 'c' or tags.name contains 'stone')", "a b c"),
    ] {
      for list in point_lists {
        for scope in ["mine", "team"] {
          path = "{list}?scope={scope}&limit=2&filter={filter.percent_encode()}"
          expect (filter, names_at(ann, path)) == (filter, names)
        }
      }
    }
  })
}

test "a search for a word ignores the case of A to Z alone, and only `like` has wildcards" {
  with_server_in(each(TextOrder.all), () => {
    (ann, bo) = with_odd_spellings()
    for (reader, scope) in [(ann, "mine"), (bo, "team")] {
      for (filter, ids) in [
        (`name contains "É"`, "1"),
        (`name contains "éT"`, "2"),
        (`tags.name starts_with "éC" or tags.name contains "wall"`, "2 4"),
        (`name contains "_"`, "3"),
        (`name like "a_1"`, "3 4"),
      ] {
        path = "/points?scope={scope}&filter={filter.percent_encode()}"
        expect (path, ids_at(reader, path)) == (path, ids)
      }
    }
  })
}

test "any two fields of text can be compared, whatever the database's order" {
  with_server_in(each(TextOrder.all), () => {
    ann = join("ann")
    _ = save(ann, Sent { project: "ann", name: "ann", tags: ["ann"] })
    for scope in ["mine", "team"] {
      fields = ["project", "name", "tags.name", if scope == "team" { "surveyor" } else { "name" }]
      for first in fields {
        for second in fields.filter(field => field != "tags.name") {
          for sign in ["%3D", "%3C%3D", "+contains+"] {
            expect names_at(ann, "/points?scope={scope}&filter={first}{sign}{second}") == "ann"
          }
        }
      }
    }
  })
}

test "a point that's found by one tag has all of them" {
  with_server(() => {
    page = with_a_survey("ann").get("/points?filter={`tags.name = "stone"`.percent_encode()}")
    expect page.json_at("items.0.tags") == `["bridge","stone"]`
    expect page.json_at("items.1.tags") == `["stone","wall"]`
  })
}

test "pages have each point once, even where the sort order ties" {
  with_server(() => {
    ann = with_a_survey("ann")
    expect ann.get("/points?limit=3").int_at("items.size") == 3
    for limit in 1..=4 {
      expect names_at(ann, "/points?limit={limit}&sort=date") == "d a b c"
      expect names_at(ann, "/points?limit={limit}&sort=-date,project") == "c b a d"
    }
  })
}

test "a search that makes no sense is refused" {
  with_server(() => {
    ann = join("ann")
    for filter in [
      "project =",
      `surveyor_id != ""`,
      `date = "soon"`,
      "date = 0000-01-01",
      "tags = 1",
    ] {
      expect (filter, ann.get("/points?filter={filter.percent_encode()}").status()) == (filter, 400)
    }

    for query in ["sort=surveyor_id", "limit=0", "after=nonsense"] {
      expect (query, ann.get("/points?{query}").status()) == (query, 400)
    }
  })
}

test "the server's own fields are refused as unknown ones are, before a bad next is" {
  with_server(() => {
    (ann, bo) = with_odd_spellings()
    for (reader, scope) in [(ann, "mine"), (bo, "team")] {
      for (query, field) in [
        ("sort=nothing", "nothing"),
        ("sort=surveyor_bytes", "surveyor_bytes"),
        ("sort=project_bytes", "project_bytes"),
        ("sort=last_tag", "last_tag"),
        ("filter={`name_bytes = "x"`.percent_encode()}", "name_bytes"),
        ("sort=nothing&after=nonsense", "nothing"),
      ] {
        reply = reader.get("/points?scope={scope}&{query}")
        expect (reply.status(), reply.text_at("error")) == (400, "there's no field named {field}")
      }
    }
  })
}

test "a filter may have 500 comparisons, or 499 in a tile of one's own points" {
  with_server(() => {
    ann = join("ann")
    for (list, most) in [
      ("/points?scope=mine", 500),
      ("/points?scope=team", 500),
      ("/tiles/0/0/0/points?scope=mine", 499),
      ("/tiles/0/0/0/points?scope=team", 500),
    ] {
      for (count, status) in [(most, 200), (most + 1, 400)] {
        reply = ann.get("{list}&filter={List.filled(count, "id%3E0").join("+and+")}")
        expect (list, count, reply.status()) == (list, count, status)
      }
    }
  })
}
