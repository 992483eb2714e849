// Surveyors' accounts. Each has a name and a password, and is known afterward by a bearer token.
import server/auth
import server/http { Anyone, NoLimit, Request, Response }
import server/members
import server/members_sql
import server/verbs { Verbs }

const surveyors = members_sql.Accounts {}

pub fn identify(request: http.SignInRequest) -> auth.SignIn<Text> {
  members_sql.identify_caller(request, surveyors)
}

pub fn add_routes(edit router: http.Router<Text>) {
  router.with(members.slow, group => group.write("POST /join", join))
}

// server/members limits the rate of sign-ups itself.
fn join(_: Anyone<NoLimit>, request: Request) -> Response {
  members.sign_up_by_name(request, surveyors)
}
