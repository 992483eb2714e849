// Joining, signing in and signing out.
import json
import server/scenarios {
  Reply, anonymous, as_user, checkpoint, run_command, send_sigterm, served_routes, start,
}
import ./helpers/requests { credentials, join, log_in, outcome, save }
import ./helpers/stored { rows_as_text }
import /src/main { with_server }

with main

test "a surveyor joins under a name that's free" {
  with_server(() => {
    joined = anonymous().post("/join", credentials("ann"))
    expect joined.status() == 200 and not joined.text_at("token").is_empty()
    expect anonymous().post("/join", credentials("Ann")).status() == 409
    expect anonymous().post("/join", `{"name":"bo","password":"short"}`).status() == 400
  })
}

test "signing in needs the password, and signing out ends just that session" {
  with_server(() => {
    (phone, laptop) = (join("ann"), log_in("ann"))
    expect anonymous().post("/login", `{"name":"ann","password":"a wrong guess"}`).status() == 401
    expect phone.post("/logout", "").status() == 204
    expect phone.post("/logout", "").status() == 401
    expect laptop.post("/logout", "").status() == 204
  })
}

// ## The join code

const join_code = "thames-survey-2027"

// `code` is JSON, so that it needn't be a string.
fn join_with(name: Str, code: Str) -> Reply {
  anonymous().post("/join", credentials(name).replace("\{", `{"join_code":` + code + ","))
}

test "once a join code is set, joining needs it, and those who have joined go on as before" {
  with_server(() => {
    ann = join("ann")
    _ = save(ann)
    since = checkpoint()
    start(["JOIN_CODE={join_code}"])

    refusal = anonymous().post("/join", credentials("cy"))
    expect outcome(refusal) == "403 wrong_join_code"
    for reply in [
      join_with("cy", `""`),
      join_with("cy", `"Thames-survey-2027"`),
      anonymous().post("/join", credentials("ann")),
    ] {
      expect reply.status() == 403 and reply.body == refusal.body
    }

    expect anonymous().post("/login", credentials("cy")).status() == 401

    joined = join_with("cy", json.quote(join_code))
    expect joined.status() == 200 and not joined.contains(join_code)
    expect as_user("cy").with_login(joined).get("/points").status() == 200
    expect join_with("ann", json.quote(join_code)).status() == 409
    form = "name=di&password=a+long+password&join_code={join_code}"
    expect anonymous().post("/join", form, :form).status() == 200

    start(["JOIN_CODE=medway-survey-2028"])
    expect join_with("ed", json.quote(join_code)).status() == 403
    for surveyor in [ann, log_in("ann")] { expect surveyor.get("/points/1").status() == 200 }

    expect log_in("cy").get("/points").status() == 200
    expect since.places_reached("survey-202").is_empty()
  })
}

type CodeIndex = Int where 0 <= it < 18

type WrongCode =
  | other(Text)
  | cut_short(CodeIndex)
  | changed(CodeIndex, Char)
  | added(CodeIndex, Char)
  | followed_by(Char)
  | not_text(NotText)

table NotText | json: Str {
  null        | "null"
  yes         | "true"
  number      | "2027"
  in_list     | `["thames-survey-2027"]`
  in_object   | `{"join_code":"thames-survey-2027"}`
}

fn WrongCode.json(self) -> Text {
  match self {
    :other(text) => json.quote(text)
    :cut_short(size) => json.quote(join_code[..size])
    :changed(at, char) => json.quote("{join_code[..at]}{char}{join_code[at + 1..]}")
    :added(at, char) => json.quote("{join_code[..at]}{char}{join_code[at..]}")
    :followed_by(char) => json.quote("{join_code}{char}")
    :not_text(value) => value.json
  }
}

fn expect_no_way_in(codes: [WrongCode]) {
  with_server(() => {
    _ = join("ann")
    start(["JOIN_CODE={join_code}"])
    refusal = anonymous().post("/join", "\{}")
    expect outcome(refusal) == "403 wrong_join_code"

    for code in codes.map(code => code.json()).filter(code => code != json.quote(join_code)) {
      for name in ["ann", "cy", ""] {
        reply = join_with(name, code)
        expect reply.status() == 403 and reply.body == refusal.body
      }
    }

    for (method, path) in served_routes() { _ = anonymous().call(method, path, credentials("cy")) }

    expect rows_as_text("select name from st_member") == ["ann"]
  })
}

test "no route makes an account without the exact join code" (codes: List<WrongCode>) {
  set_time_limit(5m)
  expect_no_way_in(codes)
}

test "a join code isn't trimmed, cut at a NUL or taken from inside another value" {
  expect_no_way_in(
    [
      WrongCode.followed_by(' '),
      :followed_by('\n'),
      :followed_by('\0'),
      :added(0, ' '),
      :cut_short(17),
    ] + NotText.all.map(value => WrongCode.not_text(value))
  )
}

test "without a join code, the field is ignored" {
  with_server(() => {
    expect join_with("ann", `"anything"`).status() == 200 and join_with("bo", "7").status() == 200
  })
}

test "the server doesn't start with a join code of under 16 characters" {
  with_server(() => {
    send_sigterm()
    for code in ["", "fifteen-letters", "é".repeat(15)] {
      ended = run_command("JOIN_CODE='{code}'")
      said = ended.stdout + ended.stderr
      expect ended.exit_code == 2 and said.contains("JOIN_CODE") and said.contains("16 characters")
      expect code.is_empty() or not said.contains(code)
    }

    start(["JOIN_CODE=sixteen-letters!"])
    expect join_with("ann", `"sixteen-letters!"`).status() == 200
  })
}
