// A plain model of one's own points, through saves, deletes and restarts.
import json
import server/scenarios { TestClient, kill, start }
import ./saved_points { Listed, Mark, ModelPoint, Person, SmallId, Spot, Word, tally }
import /src/main { with_server }
import /src/scenes/helpers/lists { SeenPage, tags_of }
import /src/scenes/helpers/requests { join, post }
import /src/scenes/helpers/stored { miscounted }
import /src/tiles { Zoom }

with main

type Action = add(Person, Mark) | delete(Person, SmallId) | restart
type Actions = List<Action> where it.size <= 12

fn expect_finds(surveyor: TestClient, path: Str, expected: [ModelPoint]) {
  found = json.decode<SeenPage<Listed>>(surveyor.get(path).body).items
  expect (path, found) == (path, expected.map(point => point.listed()))
}

fn expect_agreement(surveyor: TestClient, own: [ModelPoint], zoom: Zoom) {
  expect_finds(surveyor, "/points", own)
  expect tags_of(surveyor, "limit=1") == tally(own)
  for spot in Spot.all {
    inside = own.filter(point => point.spot.tile(zoom) == spot.tile(zoom))
    expect_finds(surveyor, "/tiles/{spot.tile(zoom)}/points", inside)
  }

  for word in Word.all {
    quoted = json.quote(word.spelling).percent_encode()
    in_project = own.filter(point => point.is_in(word))
    expect_finds(surveyor, "/points?filter=project%3D{quoted}", in_project)
    tagged = own.filter(point => point.has_tag(word))
    expect_finds(surveyor, "/points?filter=tags.name%3D{quoted}", tagged)
  }

  later = own.filter(point => point.sent.date >= "2027-02-02")
  expect_finds(surveyor, "/points?filter=date%3E%3D2027-02-02", later)
}

test "the server agrees with a plain list of points" (actions: Actions, zoom: Zoom) {
  set_time_limit(5m)
  with_server(() => {
    surveyors = [join("ann"), join("bo")]
    var model = List<ModelPoint>(), saves = [0, 0]
    for action in actions {
      match action {
        :add(owner, mark) => {
          saves[Int(owner)] += 1
          point = mark.saved(owner.mate, saves[Int(owner)])
          expect json.decode<Listed>(post(surveyors[Int(owner)], mark.sent()).body)
            == point.listed()
          model.push(point)
        }
        :delete(owner, id) => {
          at = model.find_where(point => point.owner == owner.mate and point.id == id)
          status = surveyors[Int(owner)].delete("/points/{id}").status()
          expect status == if at is none { 404 } else { 204 }
          if at is some(found) { _ = model.remove(found) }
        }
        :restart => {
          kill()
          start([])
        }
      }
    }

    expect miscounted().is_empty()
    for owner in Person.all {
      expect_agreement(
        surveyors[Int(owner)],
        model.filter(point => point.owner == owner.mate),
        zoom,
      )
    }
  })
}
