// The requests that tests send, and short ways to write their replies.
import json { Json }
import server/scenarios { Reply, TestClient, anonymous, as_user }

pub fn credentials(name: Str) -> Text {
  json.object().put("name", name).put("password", "{name}'s long password").finish()
}

pub fn join(name: Str) -> TestClient {
  as_user(name).with_login(anonymous().post("/join", credentials(name)))
}

pub fn log_in(name: Str) -> TestClient {
  as_user(name).with_login(anonymous().post("/login", credentials(name)))
}

// The body of a POST /points. Its types are loose, so that tests can send what's out of range.
pub data Sent is Json {
  latitude_e7: Int = 515_007_292,
  longitude_e7: Int = -1_246_254,
  project: Text = "Thames",
  date: Text = "2027-02-01",
  name: Text = "",
  tags: List<Text> = [],
}

pub fn post(surveyor: TestClient, point: Sent) -> Reply {
  surveyor.post("/points", json.encode(point))
}

pub fn save(surveyor: TestClient, point: Sent = Sent {}) -> Int {
  post(surveyor, point).int_at("id")
}

pub fn under(key: Str, surveyor: TestClient) -> TestClient {
  surveyor.with_header("idempotency-key", key)
}

pub fn share(giver: TestClient, project: Str, reader: Str) -> Reply {
  giver.post("/shares", json.object().put("project", project).put("with", reader).finish())
}

pub fn end_share(surveyor: TestClient, giver: Str, project: Str, reader: Str) -> Reply {
  surveyor.delete("/shares?from={giver}&with={reader}&project={project.percent_encode()}")
}

// As in "201 id 1" or "409 key_reused".
pub fn outcome(reply: Reply) -> Text {
  if reply.status() == 201 { return "201 id {reply.int_at("id")}" }
  "{reply.status()} {reply.text_at("code")}"
}

// As in "400 zom".
pub fn refusal_of(reply: Reply) -> Text { "{reply.status()} {reply.text_at("field")}" }
