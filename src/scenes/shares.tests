// Giving, listing and ending shares.
import json
import tasks
import server/scenarios { anonymous }
import ./helpers/lists { shares_of }
import ./helpers/requests { end_share, join, outcome, refusal_of, share, under }
import ./helpers/stored { rows_as_text, share_many }
import /src/main { with_server }

with main

test "a share is made once, and is listed for just its two surveyors" {
  with_server(() => {
    (ann, bo, cy) = (join("ann"), join("bo"), join("cy"))
    for reply in tasks.map_index(3, _ => share(ann, "Thames", "BO")) {
      expect reply.status() == 201 and reply.body == `{"from":"ann","with":"bo","project":"Thames"}`
    }

    expect shares_of(ann) == ["ann Thames bo"] and shares_of(bo) == ["ann Thames bo"]
    expect shares_of(cy).is_empty()
    expect share(anonymous(), "Thames", "bo").status() == 401
    expect anonymous().get("/shares").status() == 401
  })
}

test "shares are ordered by the bytes of their giver, project and reader" {
  with_server(() => {
    (ann, bo, zoe) = (join("ann"), join("bo"), join("Zoe"))
    for (project, reader) in [("b", "bo"), ("b", "zoe"), ("a", "bo"), ("C", "bo")] {
      _ = share(ann, project, reader)
    }

    _ = (share(bo, "a", "ann"), share(zoe, "z", "ann"), share(zoe, "z", "bo"))
    for limit in 1..=3 {
      expect shares_of(ann, limit)
        == ["Zoe z ann", "ann C bo", "ann a bo", "ann b Zoe", "ann b bo", "bo a ann"]
    }
  })
}

test "a share finds a name exactly when signing in does, and spells it as it joined" {
  with_server(() => {
    ann = join("ann")
    for name in ["Éa Li", "di@Example.com"] {
      _ = join(name)
      for typed in [
        name.upper_ascii(),
        " {name}\t",
        "\n{name}\r",
        name.replace("É", "e\u{301}"),
        name.replace(" ", "  "),
        "\u{a0}{name}",
        "{name}\0",
        name.repeat(500),
        "",
      ] {
        login = json.object().put("name", typed).put("password", "{name}'s long password").finish()
        reply = share(ann, "Thames", typed)
        if anonymous().post("/login", login).status() == 200 {
          expect (typed, reply.status()) == (typed, 201) and reply.text_at("with") == name
        } else {
          expect (typed, outcome(reply)) == (typed, "404 no_such_surveyor")
        }
      }
    }
  })
}

test "a share needs another surveyor, and a project that a point could have" {
  with_server(() => {
    (ann, _) = (join("ann"), join("bo"))
    expect outcome(share(ann, "Thames", "nobody")) == "404 no_such_surveyor"
    expect refusal_of(share(ann, "Thames", "Ann")) == "400 with"
    for project in ["", "a".repeat(201), "a\0b"] {
      for reader in ["bo", "nobody"] {
        expect refusal_of(share(ann, project, reader)) == "400 project"
      }
    }

    expect shares_of(ann).is_empty()
    expect share(ann, "📍".repeat(200), "bo").status() == 201
  })
}

test "either of a share's surveyors may end it, and that ends no other" {
  with_server(() => {
    (ann, bo, _) = (join("ann"), join("bo"), join("cy"))
    _ = (share(ann, "thames", "bo"), share(ann, "Thames", "cy"), share(bo, "Thames", "ann"))
    others = shares_of(ann)

    // The key is the same each time, and doesn't make the second look like a retry.
    for surveyor in [ann, ann, bo] {
      expect share(under("k", ann), "Thames", "bo").status() == 201
      expect shares_of(ann).has("ann Thames bo")
      ends =
        tasks.map_index(2, _ => end_share(under("k", surveyor), "ANN", "Thames", "Bo").status())
      expect ends.sorted() == [204, 404] and shares_of(ann) == others
    }
  })
}

test "ending someone else's share gets the same 404 as ending one that isn't there" {
  with_server(() => {
    (ann, _, cy) = (join("ann"), join("bo"), join("cy"))
    _ = share(ann, "Thames", "bo")
    refusal = end_share(cy, "ann", "Thames", "bo")
    for reply in [
      refusal,
      end_share(cy, "ann", "Medway", "bo"),
      end_share(ann, "bo", "Thames", "ann"),
      end_share(ann, "ann", "Thames", "ann"),
      end_share(ann, "ann", "Thames", "nobody"),
      end_share(ann, "nobody", "Thames", "bo"),
      end_share(ann, "", "Thames", "%00"),
      end_share(ann, "ann", "", "bo"),
      end_share(ann, "ann", "Thames\0", "bo"),
    ] {
      expect reply.status() == 404 and reply.body == refusal.body
    }

    expect end_share(anonymous(), "ann", "Thames", "bo").status() == 401
    expect refusal_of(ann.delete("/shares?from=ann&project=Thames")) == "400 with"
    expect refusal_of(ann.delete("/shares?from=ann&with=bo&project=Thames&all=1")) == "400 all"
    expect shares_of(ann) == ["ann Thames bo"]
  })
}

test "a surveyor may give 1,000 shares, and be given more" {
  with_server(() => {
    (ann, bo, _) = (join("ann"), join("bo"), join("cy"))
    share_many("ann", "bo", 999)
    expect share(ann, "p1000", "bo").status() == 201
    expect outcome(share(ann, "p1001", "bo")) == "409 too_many_shares"
    expect outcome(share(ann, "p1", "cy")) == "409 too_many_shares"
    expect share(ann, "p1", "bo").status() == 201
    expect share(bo, "Thames", "ann").status() == 201

    expect bo.get("/shares").int_at("items.size") == 1_000
    listed = shares_of(bo, 1_000)
    expect listed[..4] == ["ann p1 bo", "ann p10 bo", "ann p100 bo", "ann p1000 bo"]
    expect listed[1_000..] == ["bo Thames ann"]

    expect end_share(bo, "ann", "p7", "bo").status() == 204
    expect share(ann, "p1001", "bo").status() == 201
  })
}

test "shares at the same moment can't pass the limit" {
  with_server(() => {
    (ann, _) = (join("ann"), join("bo"))
    share_many("ann", "bo", 998)
    statuses = simulate(only: [], () => tasks.map_index(4, n => share(ann, "q{n}", "bo").status()))
    expect statuses.sorted() == [201, 201, 409, 409]
    expect rows_as_text("select count(*) from share") == ["1000"]
  })
}
