// The library ignores a parameter that no input reads, so a misspelled request would be answered as
// if it had asked something else. These fail with a 400 that names the parameter.
import error
import url
import server/http

pub fn check_search(request: http.Request, known: [Str]) {
  name = first_unknown(request, known) else return
  fail error.with_field(error.bad_request("this search has no such parameter"), name)
}

pub fn check_route(request: http.Request, known: [Str]) {
  name = first_unknown(request, known) else return
  fail error.with_field(error.bad_request("this route has no such parameter"), name)
}

fn first_unknown(request: http.Request, known: [Str]) -> Text? {
  for parameter in url.parse_query(try request.target().cut('?').1) {
    if not known.has(parameter.name) { return parameter.name }
  }

  none
}
