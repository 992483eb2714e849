// Surveyors' accounts. Each has a name and a password, and is known afterward by a bearer token.
import error
import settings
import sha256
import server/account
import server/auth
import server/http { Anyone, NoLimit, Request, Response, SignedIn }
import server/members
import server/members_sql
import server/verbs { Verbs }

const surveyors = members_sql.Accounts {}

pub fn identify(request: http.SignInRequest) -> auth.SignIn<Text> {
  members_sql.identify_caller(request, surveyors)
}

// Finds a surveyor as signing in does. A name that looks like an email address is just a name here,
// so it needn't have been confirmed.
pub fn named(name: Str) -> members.Member? {
  if name.has('\0') { return none }  // The database would refuse to look for it.
  members_sql.any_by_name(name)
}

pub fn add_routes(edit router: http.Router<Text>) {
  router.write("POST /logout", log_out)

  // These hash a password, so they get a longer time limit.
  router.with(members.slow, group => {
    group.write("POST /join", join)
    group.write("POST /login", log_in)
  })
}

// server/members limits the rate of sign-ups and of wrong passwords itself.
fn join(_: Anyone<NoLimit>, request: Request) -> Response {
  // This comes first, so that a stranger can't learn which names are taken.
  check_join_code(request)
  members.sign_up_by_name(request, surveyors)
}

fn log_in(_: Anyone<NoLimit>, request: Request) -> Response {
  members.log_in_by_name(request, surveyors)
}

fn log_out(surveyor: SignedIn<Text>, request: Request) -> Response {
  members.log_out(request, surveyor, surveyors)
}

// Who may make an account. Only the code's hash is kept, so nothing can show the code.
pub type Joining = open | with_code(hash: [u8; 32])

pub fn read_joining() -> Joining {
  match settings.secret("JOIN_CODE") {
    some(code) if code.expose().char_count() >= 16 => :with_code(sha256.sha256(code.expose()))
    // An empty variable is none too, and even `settings.has` takes it for one that isn't set.
    none if not Env.names().has("JOIN_CODE") => :open
    else => fail settings.invalid("JOIN_CODE", "it has to have at least 16 characters")
  }
}

pub fn check_join_code(request: Request) {
  :with_code(hash) = settings.Given<Joining>.get() else return

  // A code that can't be read, such as a number, is as wrong as any other.
  sent = account.text_if_sent(request, "join_code") catch error.Error { status: 400, .. } { none }
  if sent is some(code) and sha256.constant_time_eq(sha256.sha256(code), hash) { return }
  fail error.forbidden("Joining needs the team's join code.", code: "wrong_join_code")
}
