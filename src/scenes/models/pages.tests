// A plain model of sorts and pages, in both scopes.
import server/scenarios { TestClient }
import ./saved_points { Day, Mate, ModelPoint, SmallId, SortField, SortKey, Spot, sort_query }
import /src/main { TextOrder, with_server, with_server_in }
import /src/scenes/helpers/lists { SeenId, page_at, point_lists }
import /src/scenes/helpers/requests { Sent, join, save, share }

with main

// The first four are in English order, which isn't that of their bytes. The others take as many
// bytes as a point's text can, in UTF-8 and in JSON.
pub table Label | spelling: Text {
  accented      | "été"
  lower         | "pier"
  upper         | "Wall"
  spaced        | "Wall 2"
  widest        | "📍".repeat(200)
  escaped       | "\u{1}".repeat(200)
}

// A tag can only be half as long.
fn Label.as_tag(self) -> Text {
  if self is :widest | :escaped { @spelling.first_bytes(@spelling.size / 2) } else { @spelling }
}

pub type Labels = List<Label> where it.size <= 3
pub data Marker { spot: Spot, project: Label, name: Label, day: Day, tags: Labels }
pub type Markers = List<Marker> where 3 <= it.size <= 5

// Ann reads them. Zoe shares every project with her, and Bo only that of his first point.
pub data Survey { ann: Markers, bo: Markers, zoe: Markers }

fn Marker.sent(self) -> Sent {
  Sent {
    latitude_e7: @spot.latitude_e7,
    longitude_e7: @spot.longitude_e7,
    project: @project.spelling,
    name: @name.spelling,
    date: ["0001-01-01", "2027-02-01", "9999-12-31"][@day - 1],
    tags: @tags.map(tag => tag.as_tag()),
  }
}

// Returns each Mate's client, and the points that Ann may read.
pub fn Survey.save_all(self) -> (List<TestClient>, List<ModelPoint>) {
  clients = Mate.all.map(mate => join(mate.spelling))
  var points = List<ModelPoint>()
  for owner in Mate.all {
    (client, markers) = (clients[Int(owner)], [@ann, @bo, @zoe][Int(owner)])
    for marker in markers {
      id = save(client, marker.sent())
      if owner is :bo and marker.project != markers[0].project { continue }
      if owner is not :ann { _ = share(client, marker.project.spelling, "ann") }
      points.push(ModelPoint { owner, id, spot: marker.spot, sent: marker.sent() })
    }
  }

  (clients, points)
}

pub type WalkKeys = List<SortKey> where it.size <= 5

// One way for Ann to page through her points.
pub data Walk { is_team: Bool, is_tile: Bool, keys: WalkKeys, limit: SmallId }

fn Walk.sort(self) -> List<SortKey> { @keys.filter(key => @is_team or key.field is not :surveyor) }

fn Walk.path(self) -> Text {
  list = point_lists[if @is_tile { 1 } else { 0 }]
  "{list}?scope={if @is_team { "team" } else { "mine" }}&{sort_query(@sort())}&limit={@limit}"
}

// Returns the points that the pages should have, in order.
fn Walk.expected(self, points: [ModelPoint]) -> List<ModelPoint> {
  var found = points.filter(point => @is_team or point.owner is :ann)
  found.sort_by(point => (Text(point.owner.spelling), point.id))
  if not @is_team and (@sort().last()?.is_descending else false) { found.reverse() }

  // Each sort is stable, so the first key has the last word.
  for key in @sort().reversed() {
    found.sort_with((first, second) => {
      if key.is_descending {
        first.value(key) > second.value(key)
      } else {
        first.value(key) < second.value(key)
      }
    })
  }

  found
}

fn Walk.items(self, points: [ModelPoint]) -> List<SeenId> {
  points.map(point => SeenId {
    surveyor: if @is_team { some(Text(point.owner.spelling)) } else { none },
    id: point.id,
  })
}

// Follows `next` to the end, and checks each page. `between` is given each one's last point.
pub fn Walk.expect_pages(
  self,
  ann: TestClient,
  points: [ModelPoint],
  filter: Str = "",
  between: fn(ModelPoint),
) {
  path = "{@path()}&filter={filter.percent_encode()}"
  var left = @expected(points), after = ""
  loop {
    page = page_at<SeenId>(ann, path, after)
    expect (path, page.items) == (path, @items(left.first_items(@limit)))
    expect (left.size <= @limit) == (page.next is none)
    after = page.next else return
    between(left[@limit - 1])
    left.remove_range(0, @limit)
  }
}

test "following next gives each point once and in order, on either kind of database" (
  order: TextOrder,
  survey: Survey,
  walks: [Walk; 6],
) {
  set_time_limit(5m)
  with_server_in(order, () => {
    (clients, points) = survey.save_all()
    for walk in walks {
      walk.expect_pages(clients[0], points, _ => {})
    }
  })
}

// The sort ends with every kind of text, so that a `next` has as much to hold as it can.
test "any next goes on with what's left once its point is deleted" (survey: Survey, drawn: Walk) {
  set_time_limit(5m)
  by_text = [SortField.project, :name, :tags].map(field => SortKey { field, is_descending: false })
  walk = Walk { ..drawn, keys: drawn.keys.first_items(2) + by_text }
  with_server(() => {
    (clients, points) = survey.save_all()
    walk.expect_pages(clients[0], points, last => {
      expect clients[Int(last.owner)].delete("/points/{last.id}").status() == 204
    })
  })
}

// Returns the walks that differ from this one in one way that could change its order.
fn Walk.neighbors(self) -> List<Walk> {
  var walks: List<Walk> = [
    Walk { ..self, is_team: not @is_team },
    Walk { ..self, keys: @keys.reversed() },
  ]
  for at, key in @keys {
    var keys: List<SortKey> = copy @keys
    keys[at].is_descending = not key.is_descending
    walks.extend([Walk { ..self, keys }, Walk { ..self, keys: copy @keys[..at] }])
  }

  walks
}

test "a next is refused by any search whose points are in another order" (
  survey: Survey,
  walks: [Walk; 6],
) {
  set_time_limit(5m)
  with_server(() => {
    (clients, points) = survey.save_all()
    for walk in walks {
      next = page_at<SeenId>(clients[0], walk.path()).next else continue
      for other in walk.neighbors() {
        if clients[0].get("{other.path()}&after={next}").status() == 400 {
          expect other.path() != walk.path()
        } else {
          expect (other.path(), other.items(other.expected(points)))
            == (other.path(), walk.items(walk.expected(points)))
        }
      }
    }
  })
}
