// The library ignores a parameter that a route doesn't take. A misspelled filter would then pick
// every piece, so the routes that have filters check the query's names here.
import error
import format
import url
import server/http

// The parameters that a handler's input of this type reads.
pub const names<T: http.Query>: List<Text> =
  format.names_of<T, http.InQuery>().map(name => Text(name))

// Fails with 400 if the query has a parameter that isn't one of `taken`.
pub fn require_only(request: http.Request, taken: [Text]) {
  (_, query) = request.target().cut('?')
  for param in url.parse_query(query else "") {
    if not taken.has(param.name) {
      fail error.with_field(error.bad_request("this route has no such parameter"), param.name)
    }
  }
}
