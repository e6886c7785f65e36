// Refusals that list every bad line of a request, so that it can be mended in one go.
import error { Problem }
import json { Json }
import server/http

// Fails with 400 unless each of `codes` is known and is there only once. They come from the `field`
// of each entry in the request's `list`.
pub fn check_codes(list: Str, field: Str, codes: [Text], known: Set<Text>) {
  var problems = List<Problem>(), seen = Set<Text>()
  for at, code in codes {
    path = "{list}[{at}].{field}"
    if not known.has(code) {
      problems.push(Problem { field: path, reason: "isn't known" })
    } else if seen.has(code) {
      problems.push(Problem { field: path, reason: "is listed twice" })
    }

    seen.add(code)
  }

  if not problems.is_empty() {
    fail error.with_problems(error.bad_request("some codes are unknown or repeated"), problems)
  }
}

data BadField { field: Text, reason: Text }
data Refusal is Json { error: Text, problems: List<BadField> }

// The library's usual reply to a failure, or else one that lists all of its bad fields.
pub fn respond(request: http.Request, failure: error.Error) -> http.Response {
  problems = failure.problems().map(each => BadField { field: each.field, reason: "{each.reason}" })
  if problems.is_empty() { return http.json_errors(request, explained(failure)) }
  http.json(failure.status, json.encode(Refusal { error: failure.public_message(), problems }))
}

// Says what the database's refusal means to the caller.
fn explained(failure: error.Error) -> error.Error {
  match failure.cause {
    :duplicate("day_reported_once") =>
      error.conflict("Another report already covers some of these days.", code: "overlap")
    :constraint("admin_token_unstored") =>
      error.conflict("To replace the admin's token, set ADMIN_TOKEN and restart.", code: "admin")
    :foreign_key(_) => error.conflict("Other records refer to this.", code: "in_use")
    else => failure
  }
}
