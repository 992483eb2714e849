// Which query parameters each route takes.
import json
import server/scenarios { anonymous, as_user, served_routes }
import ./helpers/requests { credentials, join, refusal_of, save }
import ./helpers/samples { medway, thames }
import /src/main { with_server }

with main

test "a parameter that a route doesn't take is refused, and not ignored" {
  with_server(() => {
    ann = join("ann")
    for point in [thames, medway] { _ = save(ann, point) }

    expect refusal_of(ann.get("/points?project=Medway")) == "400 project"
    expect refusal_of(ann.get("/tiles/0/0/0/points?zoom=3")) == "400 zoom"
    expect refusal_of(ann.get("/points/2?zom=3")) == "400 zom"

    filter = `project = "Medway"`.percent_encode()
    page = ann.get("/points?filter={filter}&sort=-date&limit=5&zoom=0")
    expect page.int_at("items.size") == 1 and page.int_at("items.0.id") == 2
    expect page.json_at("items.0.placement.pixel") == `{"x":127,"y":85}`
  })
}

table Known | value: Str {
  filter    | "true"
  sort      | "date"
  limit     | "5"
  after     | ""
  zoom      | "3"
  surveyor  | "ann"
  scope     | "team"
}

// A new GET route fails the tests below until it's listed here.
fn taken_by(route: Str) -> List<Known> {
  match route {
    "/points" => [:filter, :sort, :limit, :after, :scope, :zoom]
    "/tiles/:zoom/:x/:y/points" => [:filter, :sort, :limit, :after, :scope]
    "/points/:id" => [:zoom, :surveyor]
    "/shares" => [:limit, :after]
    "/tags" => [:limit, :after, :scope]
    else => panic("which parameters does {route} take?")
  }
}

type OtherName = Text where not it.is_empty()
type Parameter = known(Known) | capital(Known) | longer(Known, Char) | other(OtherName)

fn Parameter.name(self) -> Text {
  match self {
    :known(known) => known.name
    :capital(known) => known.name.upper_ascii()
    :longer(known, char) => "{known.name}{char}"
    :other(name) => name
  }
}

fn expect_strict(parameters: [Parameter]) {
  var names = List<Text>()
  for parameter in parameters { names.push_unique(parameter.name()) }

  query =
    names.map(name => "{name.percent_encode()}={Known.from_name(name)?.value else "1"}").join("&")
  with_server(() => {
    ann = join("ann")
    _ = save(ann)
    for (method, route) in served_routes() {
      if method != "GET" or route == "/healthz" { continue }
      path = route.replace(":id", "1").replace(":zoom/:x/:y", "0/0/0")
      reply = ann.get("{path}?{query}")
      strays = names.filter(name => not taken_by(route).any(known => known.name == name))
      expect (route, reply.status()) == (route, if strays.is_empty() { 200 } else { 400 })
      if not strays.is_empty() { expect strays.has(reply.text_at("field")) }
    }
  })
}

test "a read is answered only if it takes every parameter" (parameters: List<Parameter>) {
  set_time_limit(5m)
  expect_strict(parameters)
}

test "each read takes its own parameters, and no other route's" {
  expect_strict([Parameter.known(each(Known.all))])
}

test "a parameter is known by its decoded name, with or without a value" {
  with_server(() => {
    ann = join("ann")
    for query in ["", "&&", "%6Cimit=1&", "zoom", "filter=name%3D%22a%26b%3Dc%22"] {
      expect (query, ann.get("/points?{query}").status()) == (query, 200)
    }

    for (query, name) in [
      ("project", "project"),
      ("project=", "project"),
      ("limit=1&limit%5B%5D=2", "limit[]"),
      ("?limit=1", "?limit"),
      ("a+b=%FF", "a b"),
      ("%zz=1", "%zz"),
      ("%FF=1", "\u{FFFD}"),
    ] {
      expect refusal_of(ann.get("/points?{query}")) == "400 {name}"
    }

    expect ann.get("/points?=Medway").status() == 400
  })
}

test "the routes that read no query still ignore one" {
  with_server(() => {
    expect anonymous().post("/join?from=app", credentials("ann")).status() == 200
    ann = as_user("ann").with_login(anonymous().post("/login?from=app", credentials("ann")))
    expect ann.post("/points?from=app", json.encode(thames)).status() == 201
    expect ann.delete("/points/1?from=app").status() == 204
    expect ann.post("/logout?from=app", "").status() == 204
    expect anonymous().get("/healthz?from=app").status() == 200
  })
}
