// A plain model of saves' keys, through deletes, pauses and restarts.
import json
import server/scenarios { TestClient, kill, move_clock, start }
import ./saved_points { Person, SmallId }
import /src/main { with_server }
import /src/scenes/helpers/requests { Sent, join, log_in, outcome, post, save, under }
import /src/scenes/helpers/samples { day, thames }
import /src/scenes/helpers/stored { stored_points }

with main

// Each of these differs from the first in one value, or in where one value ends.
table Variant | sent: Sent {
  first       | thames
  latitude    | Sent { ..thames, latitude_e7: 515_007_293 }
  longitude   | Sent { ..thames, longitude_e7: -1_246_255 }
  project     | Sent { ..thames, project: "thames" }
  date        | Sent { ..thames, date: "2027-01-09" }
  name        | Sent { ..thames, name: " " }
  shifted     | Sent { ..thames, project: "Tham", name: "es" }
  one_tag     | Sent { ..thames, tags: ["arch,bridge"] }
  untagged    | Sent { ..thames, tags: [] }
}

// These are ways to write the same point.
type Wording =
  | usual
  | spaced
  | other_tag_order
  | repeated_tags
  | escaped
  | reversed_without_defaults

fn Sent.worded(self, wording: Wording) -> Text {
  match wording {
    :usual => json.encode(self)
    :spaced => json.encode(self).replace(":", " :\n ")
    :other_tag_order => json.encode(Sent { ..self, tags: @tags.reversed() })
    :repeated_tags => json.encode(Sent { ..self, tags: @tags + @tags })
    :escaped => json.encode(self).replace("h", `\u0068`)
    :reversed_without_defaults => {
      var fields = json.object()
      if not @tags.is_empty() { fields = fields.put("tags", @tags) }
      if not @name.is_empty() { fields = fields.put("name", @name) }
      fields
        .put("date", @date)
        .put("project", @project)
        .put("longitude_e7", @longitude_e7)
        .put("latitude_e7", @latitude_e7)
        .finish()
    }
  }
}

table Pause    | length: Duration {
  hours        | 2h
  weekend      | day * 3
  nearly_month | day * 29 + 23h
  year         | day * 400
}

type KeyName = a | b
data KeyedSave { owner: Person, key: KeyName?, variant: Variant }

// After each of these, every save so far is sent again.
type KeyStep = save(KeyedSave) | delete(Person, SmallId) | pause(Pause) | restart
type KeySteps = List<(KeyStep, Wording)> where it.size <= 10

data KeyedPoint { id: Int, save: KeyedSave, deleted_for: Duration? = none }
data KeyModel { points: List<KeyedPoint> = [] }  // It never forgets one.

// Returns the `outcome` that the save should have.
fn KeyModel.save(edit self, save: KeyedSave) -> Text {
  own = @points.filter(point => point.save.owner == save.owner)
  for point in own {
    if save.key is none or point.save.key != save.key { continue }
    if point.deleted_for is some(time) and time >= day * 30 { continue }
    if point.save.variant != save.variant { return "409 key_reused" }
    return if point.deleted_for is none { "201 id {point.id}" } else { "409 already_done" }
  }

  @points.push(KeyedPoint { id: own.size + 1, save })
  "201 id {own.size + 1}"
}

// Returns the status that the delete should get.
fn KeyModel.delete(edit self, owner: Person, id: Int) -> Int {
  for edit point in @points {
    if point.save.owner == owner and point.id == id and point.deleted_for is none {
      point.deleted_for = 0s
      return 204
    }
  }

  404
}

fn expect_save(edit model: KeyModel, surveyor: TestClient, save: KeyedSave, wording: Wording) {
  client = match save.key {
    some(key) => under(key.name, surveyor)
    none => surveyor
  }

  reply = client.post("/points", save.variant.sent.worded(wording))
  expect outcome(reply) == model.save(save)
  if reply.status() == 201 {
    expect reply.body == surveyor.get("/points/{reply.int_at("id")}").body
  }
}

test "keys agree with a plain list of saves" (first: Variant, steps: KeySteps) {
  set_time_limit(5m)
  with_server(() => {
    var surveyors = [join("ann"), join("bo")], model = KeyModel {}
    var keyed: List<KeyedSave> = [KeyedSave { owner: :ann, key: :a, variant: first }]
    expect_save(edit model, surveyors[0], keyed[0], :usual)
    for (step, wording) in steps {
      match step {
        :save(save) => {
          expect_save(edit model, surveyors[Int(save.owner)], save, :usual)
          if save.key is not none { keyed.push_unique(save) }
        }
        :delete(owner, id) => {
          expect surveyors[Int(owner)].delete("/points/{id}").status() == model.delete(owner, id)
        }
        :pause(pause) => {
          move_clock(pause.length)
          surveyors = [log_in("ann"), log_in("bo")]
          for edit point in model.points {
            point.deleted_for = point.deleted_for.map(time => time + pause.length)
          }
        }
        :restart => {
          kill()
          start([])
        }
      }

      for save in keyed {
        expect_save(edit model, surveyors[Int(save.owner)], save, wording)
      }
    }

    expect stored_points() == model.points.count(point => point.deleted_for is none)
  })
}

test "a point that differs in any value isn't taken for a retry, and no wording of it is refused" {
  with_server(() => {
    ann = join("ann")
    for saved in Variant.all {
      first = post(under(saved.name, ann), saved.sent)
      for other in Variant.all.filter(other => other != saved) {
        expect outcome(post(under(saved.name, ann), other.sent)) == "409 key_reused"
      }

      for wording in Wording.all {
        expect under(saved.name, ann).post("/points", saved.sent.worded(wording)).body == first.body
      }
    }
  })
}
