// The server library ignores a query parameter that a route doesn't read, so a search that it
// hadn't understood would look like one that it had. Each route that reads a query begins here.
import error
import url
import server/http { Request }

// Fails with 400 if the query has any other parameter, and gives its name as the field.
pub fn allow_only(request: Request, names: [Str]) {
  query = request.target().cut('?').1 else return
  for parameter in url.parse_query(query) {
    if not names.has(parameter.name) {
      fail error.with_field(error.bad_request("this route has no such parameter"), parameter.name)
    }
  }
}
