// These tests run the real server beside an empty database, on a simulated network and clock.
import json
import keys { FakeKeys }
import server/db { Schema }
import server/scenarios { Reply, TestClient, anonymous, as_user }
import server/test_db

with scenarios

// The test database accepts any client, so its password is empty.
with Keys, KeyChecks = FakeKeys.with_keys([("DATABASE_URL", "".bytes)])

fn with_server(scene: fn()) { test_db.run(main, database.Migrations.steps, scene) }

// ## Accounts

fn credentials(name: Str) -> Text {
  json.object().put("name", name).put("password", "{name}'s long password").finish()
}

fn join(name: Str) -> TestClient {
  as_user(name).with_login(anonymous().post("/join", credentials(name)))
}

fn log_in(name: Str) -> TestClient {
  as_user(name).with_login(anonymous().post("/login", credentials(name)))
}

test "a surveyor joins under a name that's free" {
  with_server(() => {
    joined = anonymous().post("/join", credentials("ann"))
    expect joined.status() == 200 and not joined.text_at("token").is_empty()
    expect anonymous().post("/join", credentials("Ann")).status() == 409
    expect anonymous().post("/join", `{"name":"bo","password":"short"}`).status() == 400
  })
}

test "signing in needs the password, and signing out ends just that session" {
  with_server(() => {
    (phone, laptop) = (join("ann"), log_in("ann"))
    expect anonymous().post("/login", `{"name":"ann","password":"a wrong guess"}`).status() == 401
    expect phone.post("/logout", "").status() == 204
    expect phone.post("/logout", "").status() == 401
    expect laptop.post("/logout", "").status() == 204
  })
}
