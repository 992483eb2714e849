// The server library ignores a query parameter that a route doesn't read, so a search that it
// hadn't understood would look like one that it had. Each route that reads a query begins here.
import error
import url
import server/http { Request }

// Fails with 400 if the query has any other parameter, and gives its name as the field.
pub fn allow_only(request: Request, names: [Str]) { refuse(request, name => not names.has(name)) }

// Fails in that way if the query has a parameter that `is_refused`, even with no value.
pub fn refuse(request: Request, is_refused: fn(Str) -> Bool) {
  query = request.target().cut('?').1 else return
  for parameter in url.parse_query(query) {
    if is_refused(parameter.name) {
      fail error.with_field(error.bad_request("this route has no such parameter"), parameter.name)
    }
  }
}
