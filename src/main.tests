// These tests run the real server beside an empty database, on a simulated network and clock.
import codec
import json
import sql
import server/db { Schema }
import server/scenarios { TestClient, kill, move_clock, start }
import server/test_db
import ./scenes/helpers/lists { SeenId, ids_at, page_at, point_lists }
import ./scenes/helpers/requests { Sent, join, log_in, outcome, post, save, share, under }
import ./scenes/helpers/samples { day, thames }
import ./scenes/helpers/stored { rows_as_text, run_sql, stored_points }
import ./scenes/models/saved_points {
  Day, Mate, ModelPoint, Person, SmallId, SortField, SortKey, Spot, sort_query,
}

with main

// The test database orders text by its bytes. This has it go by English, as many real ones do.
const order_as_english: Sql = """
  do $$ declare change text; begin
    for change in
      select format('alter table %I alter %I type text collate "en-x-icu"', table_name, column_name)
      from information_schema.columns where table_schema = current_schema() and data_type = 'text'
    loop execute change; end loop;
  end $$
  """

pub type TextOrder = bytes | english

pub fn with_server_in(order: TextOrder, scene: fn()) {
  inserts: List<Sql> = if order is :english { [order_as_english] } else { [] }
  test_db.run(main, database.Migrations.steps, inserts: inserts, scene)
}

// The scenes expect text in the order of its bytes, so they fail if a reply leaves that to
// Postgres.
pub fn with_server(scene: fn()) { with_server_in(:english, scene) }

// ## A plain model of pages

// The first four are in English order, which isn't that of their bytes. The others take as many
// bytes as a point's text can, in UTF-8 and in JSON.
table Label | spelling: Text {
  accented  | "été"
  lower     | "pier"
  upper     | "Wall"
  spaced    | "Wall 2"
  widest    | "📍".repeat(200)
  escaped   | "\u{1}".repeat(200)
}

// A tag can only be half as long.
fn Label.as_tag(self) -> Text {
  if self is :widest | :escaped { @spelling.first_bytes(@spelling.size / 2) } else { @spelling }
}

type Labels = List<Label> where it.size <= 3
data Marker { spot: Spot, project: Label, name: Label, day: Day, tags: Labels }
type Markers = List<Marker> where 3 <= it.size <= 5

// Ann reads them. Zoe shares every project with her, and Bo only that of his first point.
data Survey { ann: Markers, bo: Markers, zoe: Markers }

fn Marker.sent(self) -> Sent {
  Sent {
    latitude_e7: @spot.latitude_e7,
    longitude_e7: @spot.longitude_e7,
    project: @project.spelling,
    name: @name.spelling,
    date: ["0001-01-01", "2027-02-01", "9999-12-31"][@day - 1],
    tags: @tags.map(tag => tag.as_tag()),
  }
}

// Returns each Mate's client, and the points that Ann may read.
fn Survey.save_all(self) -> (List<TestClient>, List<ModelPoint>) {
  clients = Mate.all.map(mate => join(mate.spelling))
  var points = List<ModelPoint>()
  for owner in Mate.all {
    (client, markers) = (clients[Int(owner)], [@ann, @bo, @zoe][Int(owner)])
    for marker in markers {
      id = save(client, marker.sent())
      if owner is :bo and marker.project != markers[0].project { continue }
      if owner is not :ann { _ = share(client, marker.project.spelling, "ann") }
      points.push(ModelPoint { owner, id, spot: marker.spot, sent: marker.sent() })
    }
  }

  (clients, points)
}

type WalkKeys = List<SortKey> where it.size <= 5

// One way for Ann to page through her points.
data Walk { is_team: Bool, is_tile: Bool, keys: WalkKeys, limit: SmallId }

fn Walk.sort(self) -> List<SortKey> { @keys.filter(key => @is_team or key.field is not :surveyor) }

fn Walk.path(self) -> Text {
  list = point_lists[if @is_tile { 1 } else { 0 }]
  "{list}?scope={if @is_team { "team" } else { "mine" }}&{sort_query(@sort())}&limit={@limit}"
}

// Returns the points that the pages should have, in order.
fn Walk.expected(self, points: [ModelPoint]) -> List<ModelPoint> {
  var found = points.filter(point => @is_team or point.owner is :ann)
  found.sort_by(point => (Text(point.owner.spelling), point.id))
  if not @is_team and (@sort().last()?.is_descending else false) { found.reverse() }

  // Each sort is stable, so the first key has the last word.
  for key in @sort().reversed() {
    found.sort_with((first, second) => {
      if key.is_descending {
        first.value(key) > second.value(key)
      } else {
        first.value(key) < second.value(key)
      }
    })
  }

  found
}

fn Walk.items(self, points: [ModelPoint]) -> List<SeenId> {
  points.map(point => SeenId {
    surveyor: if @is_team { some(Text(point.owner.spelling)) } else { none },
    id: point.id,
  })
}

// Follows `next` to the end, and checks each page. `between` is given each one's last point.
fn Walk.expect_pages(
  self,
  ann: TestClient,
  points: [ModelPoint],
  filter: Str = "",
  between: fn(ModelPoint),
) {
  path = "{@path()}&filter={filter.percent_encode()}"
  var left = @expected(points), after = ""
  loop {
    page = page_at<SeenId>(ann, path, after)
    expect (path, page.items) == (path, @items(left.first_items(@limit)))
    expect (left.size <= @limit) == (page.next is none)
    after = page.next else return
    between(left[@limit - 1])
    left.remove_range(0, @limit)
  }
}

test "following next gives each point once and in order, on either kind of database" (
  order: TextOrder,
  survey: Survey,
  walks: [Walk; 6],
) {
  set_time_limit(5m)
  with_server_in(order, () => {
    (clients, points) = survey.save_all()
    for walk in walks {
      walk.expect_pages(clients[0], points, _ => {})
    }
  })
}

// The sort ends with every kind of text, so that a `next` has as much to hold as it can.
test "any next goes on with what's left once its point is deleted" (survey: Survey, drawn: Walk) {
  set_time_limit(5m)
  by_text = [SortField.project, :name, :tags].map(field => SortKey { field, is_descending: false })
  walk = Walk { ..drawn, keys: drawn.keys.first_items(2) + by_text }
  with_server(() => {
    (clients, points) = survey.save_all()
    walk.expect_pages(clients[0], points, last => {
      expect clients[Int(last.owner)].delete("/points/{last.id}").status() == 204
    })
  })
}

// Returns the walks that differ from this one in one way that could change its order.
fn Walk.neighbors(self) -> List<Walk> {
  var walks: List<Walk> = [
    Walk { ..self, is_team: not @is_team },
    Walk { ..self, keys: @keys.reversed() },
  ]
  for at, key in @keys {
    var keys: List<SortKey> = copy @keys
    keys[at].is_descending = not key.is_descending
    walks.extend([Walk { ..self, keys }, Walk { ..self, keys: copy @keys[..at] }])
  }

  walks
}

test "a next is refused by any search whose points are in another order" (
  survey: Survey,
  walks: [Walk; 6],
) {
  set_time_limit(5m)
  with_server(() => {
    (clients, points) = survey.save_all()
    for walk in walks {
      next = page_at<SeenId>(clients[0], walk.path()).next else continue
      for other in walk.neighbors() {
        if clients[0].get("{other.path()}&after={next}").status() == 400 {
          expect other.path() != walk.path()
        } else {
          expect (other.path(), other.items(other.expected(points)))
            == (other.path(), walk.items(walk.expected(points)))
        }
      }
    }
  })
}

// ## A plain model of filters

type TextField = name | project | tags
type Matching = equal | contains | starts_with | ends_with

table Needle | spelling: Str {
  whole      | "pier"
  start      | "WA"
  end        | "2"
  absent     | "kerb"
}

type Term = word(TextField, Matching, Needle) | tagged_with_name | has_tags

// These are joined by `or`, `and` and `or`, from the inside out. Any of them may have a `not`.
data Negatable<T> { inner: T, sign: Sign }
type Sign = plain | bracketed | negated
type Choice = List<Negatable<Term>> where 1 <= it.size <= 4
type Conditions = List<Negatable<Choice>> where 1 <= it.size <= 2
type Question = List<Negatable<Conditions>> where 1 <= it.size <= 3

// Part of a filter, and whether it passes each of the model's points.
data Clause { text: Text, passes: List<Bool> }

fn Term.text(self) -> Text {
  match self {
    :has_tags => "tags.any()"
    :tagged_with_name => "tags.name = name"
    :word(field, matching, needle) => {
      name = if field is :tags { "tags.name" } else { field.name }
      match matching {
        :equal => "{name} = '{needle.spelling}'"
        :ends_with => "{name} like '%{needle.spelling}'"
        else => "{name} {matching.name} '{needle.spelling}'"
      }
    }
  }
}

fn Term.passes(self, point: Sent) -> Bool {
  match self {
    :has_tags => not point.tags.is_empty()
    :tagged_with_name => point.tags.has(point.name)
    :word(field, matching, needle) => {
      texts: List<Text> = match field {
        :name => [point.name]
        :project => [point.project]
        :tags => point.tags
      }

      word = needle.spelling.lower_ascii()
      texts.any(text => match matching {
        :equal => text == needle.spelling
        :contains => text.lower_ascii().contains(word)
        :starts_with => text.lower_ascii().starts_with(word)
        :ends_with => text.lower_ascii().ends_with(word)
      })
    }
  }
}

type Joiner = any | all

fn combine<T>(parts: [Negatable<T>], joiner: Joiner, to_clause: fn(T) -> Clause) -> Clause {
  clauses = parts.map(part => {
    clause = to_clause(part.inner)
    match part.sign {
      :plain => clause
      :bracketed => Clause { ..clause, text: "({clause.text})" }
      :negated => Clause {
        text: "not {clause.text}",
        passes: clause.passes.map(passes => not passes),
      }
    }
  })

  Clause {
    text: "("
      + clauses.map(clause => clause.text).join(if joiner is :any { " or " } else { " and " })
      + ")",
    passes: List.filled_by(clauses[0].passes.size, at => match joiner {
      :any => clauses.any(clause => clause.passes[at])
      :all => clauses.all(clause => clause.passes[at])
    }),
  }
}

fn to_clause(question: Question, points: [ModelPoint]) -> Clause {
  combine(question, :any, conditions => {
    combine(conditions, :all, choice => {
      combine(choice, :any, term => Clause {
        text: term.text(),
        passes: points.map(point => term.passes(point.sent)),
      })
    })
  })
}

test "a search for words finds the same points as a plain list, however they're combined" (
  survey: Survey,
  searches: [(Walk, Question); 12],
) {
  set_time_limit(5m)
  with_server(() => {
    (clients, points) = survey.save_all()
    for (walk, question) in searches {
      clause = to_clause(question, points)
      var found = List<ModelPoint>()
      for at, point in points {
        if clause.passes[at] { found.push(point) }
      }

      walk.expect_pages(clients[0], found, clause.text, _ => {})
    }
  })
}

// ## A plain model of keys

// Each of these differs from the first in one value, or in where one value ends.
table Variant | sent: Sent {
  first       | thames
  latitude    | Sent { ..thames, latitude_e7: 515_007_293 }
  longitude   | Sent { ..thames, longitude_e7: -1_246_255 }
  project     | Sent { ..thames, project: "thames" }
  date        | Sent { ..thames, date: "2027-01-09" }
  name        | Sent { ..thames, name: " " }
  shifted     | Sent { ..thames, project: "Tham", name: "es" }
  one_tag     | Sent { ..thames, tags: ["arch,bridge"] }
  untagged    | Sent { ..thames, tags: [] }
}

// These are ways to write the same point.
type Wording =
  | usual
  | spaced
  | other_tag_order
  | repeated_tags
  | escaped
  | reversed_without_defaults

fn Sent.worded(self, wording: Wording) -> Text {
  match wording {
    :usual => json.encode(self)
    :spaced => json.encode(self).replace(":", " :\n ")
    :other_tag_order => json.encode(Sent { ..self, tags: @tags.reversed() })
    :repeated_tags => json.encode(Sent { ..self, tags: @tags + @tags })
    :escaped => json.encode(self).replace("h", `\u0068`)
    :reversed_without_defaults => {
      var fields = json.object()
      if not @tags.is_empty() { fields = fields.put("tags", @tags) }
      if not @name.is_empty() { fields = fields.put("name", @name) }
      fields
        .put("date", @date)
        .put("project", @project)
        .put("longitude_e7", @longitude_e7)
        .put("latitude_e7", @latitude_e7)
        .finish()
    }
  }
}

table Pause    | length: Duration {
  hours        | 2h
  weekend      | day * 3
  nearly_month | day * 29 + 23h
  year         | day * 400
}

type KeyName = a | b
data KeyedSave { owner: Person, key: KeyName?, variant: Variant }

// After each of these, every save so far is sent again.
type KeyStep = save(KeyedSave) | delete(Person, SmallId) | pause(Pause) | restart
type KeySteps = List<(KeyStep, Wording)> where it.size <= 10

data KeyedPoint { id: Int, save: KeyedSave, deleted_for: Duration? = none }
data KeyModel { points: List<KeyedPoint> = [] }  // It never forgets one.

// Returns the `outcome` that the save should have.
fn KeyModel.save(edit self, save: KeyedSave) -> Text {
  own = @points.filter(point => point.save.owner == save.owner)
  for point in own {
    if save.key is none or point.save.key != save.key { continue }
    if point.deleted_for is some(time) and time >= day * 30 { continue }
    if point.save.variant != save.variant { return "409 key_reused" }
    return if point.deleted_for is none { "201 id {point.id}" } else { "409 already_done" }
  }

  @points.push(KeyedPoint { id: own.size + 1, save })
  "201 id {own.size + 1}"
}

// Returns the status that the delete should get.
fn KeyModel.delete(edit self, owner: Person, id: Int) -> Int {
  for edit point in @points {
    if point.save.owner == owner and point.id == id and point.deleted_for is none {
      point.deleted_for = 0s
      return 204
    }
  }

  404
}

fn expect_save(edit model: KeyModel, surveyor: TestClient, save: KeyedSave, wording: Wording) {
  client = match save.key {
    some(key) => under(key.name, surveyor)
    none => surveyor
  }

  reply = client.post("/points", save.variant.sent.worded(wording))
  expect outcome(reply) == model.save(save)
  if reply.status() == 201 {
    expect reply.body == surveyor.get("/points/{reply.int_at("id")}").body
  }
}

test "keys agree with a plain list of saves" (first: Variant, steps: KeySteps) {
  set_time_limit(5m)
  with_server(() => {
    var surveyors = [join("ann"), join("bo")], model = KeyModel {}
    var keyed: List<KeyedSave> = [KeyedSave { owner: :ann, key: :a, variant: first }]
    expect_save(edit model, surveyors[0], keyed[0], :usual)
    for (step, wording) in steps {
      match step {
        :save(save) => {
          expect_save(edit model, surveyors[Int(save.owner)], save, :usual)
          if save.key is not none { keyed.push_unique(save) }
        }
        :delete(owner, id) => {
          expect surveyors[Int(owner)].delete("/points/{id}").status() == model.delete(owner, id)
        }
        :pause(pause) => {
          move_clock(pause.length)
          surveyors = [log_in("ann"), log_in("bo")]
          for edit point in model.points {
            point.deleted_for = point.deleted_for.map(time => time + pause.length)
          }
        }
        :restart => {
          kill()
          start([])
        }
      }

      for save in keyed {
        expect_save(edit model, surveyors[Int(save.owner)], save, wording)
      }
    }

    expect stored_points() == model.points.count(point => point.deleted_for is none)
  })
}

test "a point that differs in any value isn't taken for a retry, and no wording of it is refused" {
  with_server(() => {
    ann = join("ann")
    for saved in Variant.all {
      first = post(under(saved.name, ann), saved.sent)
      for other in Variant.all.filter(other => other != saved) {
        expect outcome(post(under(saved.name, ann), other.sent)) == "409 key_reused"
      }

      for wording in Wording.all {
        expect under(saved.name, ann).post("/points", saved.sent.worded(wording)).body == first.body
      }
    }
  })
}

// ## Upgrading

// The first release had these migrations, and took everyone's ids from one sequence. Ann saved
// point 1 and Bo point 2. Ann then saved and deleted point 3, and Cy has never saved one. Bo's
// count is wrong, as nothing then prevented.
const first_release = 9
const first_rows: Sql = """
  insert into st_member (id, name, login_name, stamp)
  select name, name, name, '' from unnest(array['ann', 'bo', 'cy']) name;
  insert into point (id, surveyor_id, latitude_e7, longitude_e7, world_x, world_y, project, date, name)
  values (1, 'ann', 0, 0, 2147483648, 2147483648, 'Thames', '2027-01-07', ''),
    (2, 'bo', 515007292, -1246254, 2145996809, 1428314101, 'Thames', '2027-01-07', '');
  select setval('point_id_seq', 3);
  insert into tag values ('bo', 2, 'wall');
  insert into usage values ('ann', 1), ('bo', 7)
  """

test "an upgrade keeps each point's id, hands out no old one again, and mends the counts" {
  test_db.run(main, database.Migrations.steps[..first_release], inserts: [first_rows], () => {
    expect rows_as_text("select surveyor_id, id, row_id from point order by 1")
      == ["ann 1 1", "bo 2 2"]
    expect rows_as_text("select * from tag") == ["bo 2 wall"]
    expect rows_as_text("select * from usage order by 1") == ["ann 1 3", "bo 1 3"]
    expect save(join("di")) == 1
  })
}

const before_save_keys = 15
const old_keys: Sql = """
  insert into acted_once (who, key, sum, status, response)
  values ('ann', 'save', '', 201, 'a reply'), ('ann', 'delete', '', 204, '')
  """

test "an upgrade removes the stored replies to saves, and keeps the keys of deletes" {
  test_db.run(main, database.Migrations.steps[..before_save_keys], inserts: [old_keys], () => {
    expect rows_as_text("select key from acted_once") == ["delete"]
  })
}

const before_byte_order = 19
const old_points: Sql = """
  insert into st_member (id, name, login_name, stamp) values ('old', 'old', 'old', '');
  insert into point (surveyor_id, id, latitude_e7, longitude_e7, world_x, world_y, project, date, name)
  select 'old', id, 0, 0, 2 ^ 31, 2 ^ 31, project, '2027-01-07', ''
  from unnest(array['avon', 'Thames', 'Wye']) with ordinality saved (project, id)
  """

test "after an upgrade, the points that an English database had are paged by their bytes" {
  steps = database.Migrations.steps[..before_byte_order]
  test_db.run(main, steps, inserts: [order_as_english, old_points], () => {
    ann = join("ann")
    run_sql("update point set surveyor_id = (select id from st_member where name = 'ann')")
    for scope in ["mine", "team"] {
      expect ids_at(ann, "/points?scope={scope}&sort=project&limit=1") == "2 | 3 | 1"
    }

    // The last release began with avon, and gave this. Nothing comes after it by bytes.
    old_next = codec.base64_url(
      `[{"sort":"project","value":{"text":"avon"}},{"sort":"surveyor","value":{"text":"ann"}},`
        + `{"sort":"id","value":{"int":1}}]`
    )
    expect ann.get("/points?scope=team&sort=project&after={old_next}").status() == 400
  })
}
