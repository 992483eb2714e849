// A plain model of shares, and of what each surveyor may read.
import json
import server/scenarios { TestClient }
import ./saved_points {
  Listed, Mark, Mate, ModelPoint, SmallId, SortKey, Spot, Word, sort_query, tally,
}
import /src/main { with_server }
import /src/scenes/helpers/lists { shares_of, tags_of, team_at }
import /src/scenes/helpers/requests { end_share, join, save, share }
import /src/tiles { Zoom }

with main

data Grant { giver: Mate, reader: Mate, project: Word }
data TeamModel { points: List<ModelPoint> = [], grants: List<Grant> = [] }

type TeamStep = give(Grant) | end(Mate, Grant) | end_given(Mate, SmallId) | delete(Mate, SmallId)
type TeamSteps = List<TeamStep> where it.size <= 8

// Each surveyor saves one of the three, so their ids always meet.
type Rounds = List<[Mark; 3]> where 1 <= it.size <= 3

type SortKeys = List<SortKey> where it.size <= 3

fn ModelPoint.is_before(self, other: ModelPoint, keys: [SortKey]) -> Bool {
  for key in keys {
    (own, others) = (@value(key), other.value(key))
    if own != others { return (own < others) != key.is_descending }
  }

  (@owner.spelling, @id) < (other.owner.spelling, other.id)
}

fn TeamModel.may_read(self, reader: Mate, point: ModelPoint) -> Bool {
  point.owner == reader
    or @grants.any(
      grant => grant.giver == point.owner and grant.reader == reader and point.is_in(grant.project)
    )
}

fn TeamModel.end(edit self, caller: Mate, grant: Grant, clients: [TestClient]) {
  may_end = @grants.has(grant) and (caller == grant.giver or caller == grant.reader)
  reply =
    end_share(clients[Int(caller)], grant.giver.name, grant.project.spelling, grant.reader.name)
  expect reply.status() == if may_end { 204 } else { 404 }
  if may_end { @grants.retain(other => other != grant) }
}

fn TeamModel.step(edit self, step: TeamStep, clients: [TestClient]) {
  match step {
    :give(grant) => {
      reply = share(clients[Int(grant.giver)], grant.project.spelling, grant.reader.name)
      expect reply.status() == if grant.giver == grant.reader { 400 } else { 201 }
      if grant.giver != grant.reader { @grants.push_unique(grant) }
    }
    :end(caller, grant) => @end(caller, grant, clients)
    :end_given(caller, nth) => if @grants.get(nth - 1) is some(grant) {
      @end(caller, grant, clients)
    }
    :delete(caller, id) => {
      _ = clients[Int(caller)].delete("/points/{id}")
      @points.retain(point => point.owner != caller or point.id != id)
    }
  }
}

fn listing(points: [ModelPoint]) -> Text {
  points.map(point => "{point.owner.spelling} {point.id}").join(", ")
}

fn TeamModel.expect_agreement(self, reader: Mate, client: TestClient, keys: [SortKey], zoom: Zoom) {
  own_grants = @grants.filter(grant => grant.giver == reader or grant.reader == reader)
  expect shares_of(client)
    == own_grants
      .map(grant => "{grant.giver.spelling} {grant.project.spelling} {grant.reader.spelling}")
      .sorted()

  for point in @points {
    reply = client.get("/points/{point.id}?surveyor={point.owner.name}")
    if @may_read(reader, point) {
      expect json.decode<Listed>(reply.body) == point.listed()
    } else {
      expect reply.status() == 404
    }
  }

  var readable = @points.filter(point => @may_read(reader, point))
  expect tags_of(client, "scope=team&limit=1") == tally(readable)
  expect tags_of(client, "limit=1") == tally(@points.filter(point => point.owner == reader))

  readable.sort_with((first, second) => first.is_before(second, keys))
  sort = sort_query(keys)
  expect team_at(client, "/points", "{sort}&limit=1") == listing(readable)

  for spot in Spot.all {
    inside = readable.filter(point => point.spot.tile(zoom) == spot.tile(zoom))
    expect team_at(client, "/tiles/{spot.tile(zoom)}/points", "{sort}&limit=3") == listing(inside)
  }

  for word in Word.all {
    has_tag = "tags.name%3D{json.quote(word.spelling).percent_encode()}"
    expect team_at(client, "/points", "{sort}&filter={has_tag}")
      == listing(readable.filter(point => point.has_tag(word)))
    expect team_at(client, "/tiles/0/0/0/points", "{sort}&filter=not+{has_tag}")
      == listing(readable.filter(point => not point.has_tag(word)))
  }
}

test "the server agrees with plain lists of points and shares" (
  rounds: Rounds,
  first: Word,
  steps: TeamSteps,
  keys: SortKeys,
  zoom: Zoom,
) {
  set_time_limit(5m)
  with_server(() => {
    clients = Mate.all.map(mate => join(mate.spelling))
    var model = TeamModel {}
    for round, marks in rounds {
      for owner in Mate.all {
        mark = marks[Int(owner)]
        _ = save(clients[Int(owner)], mark.sent())
        model.points.push(mark.saved(owner, round + 1))
      }
    }

    // These two make sure that something is shared, and that Bo's share doesn't pass Zoe's on.
    model.step(:give(Grant { giver: :zoe, reader: :bo, project: rounds[0][2].project }), clients)
    model.step(:give(Grant { giver: :bo, reader: :ann, project: first }), clients)
    for step in steps { model.step(step, clients) }
    for reader in Mate.all {
      model.expect_agreement(reader, clients[Int(reader)], keys, zoom)
    }
  })
}
