// Refusals that say which item, dish or upload is at fault, without putting its name in the log.
import error
import json
import server/http

pub fn about(name: Str, reason: Literal, code: Literal, status: u16 = 422) -> error.Error {
  error.with_sentence(error.new(status, "{reason}", code: "{code}"), reason, [("name", name)])
}

pub fn check_listed_once(names: [Text]) {
  var seen = Set<Text>()
  for name in names {
    if seen.has(name) { fail about(name, "it's listed twice", "listed_twice") }
    seen.add(name)
  }
}

// A dish's first recipe starts at the epoch, so a sale from before then would have none.
fn is_since_1970(at: Moment) -> Bool { at >= Moment.epoch() }

// For a time that may be in the future.
pub fn check_since_1970(at: Moment) {
  error.check(is_since_1970(at), "a time can't be before 1970")
}

// A day's grace allows for a wrong clock, and for a day's sales that are stamped with its end.
pub fn check_has_happened(at: Moment, now: Moment) {
  error.check(
    is_since_1970(at) and at <= now + 24h,
    "a time can't be before 1970, or over a day from now",
  )
}

pub fn respond(request: http.Request, failure: error.Error) -> http.Response {
  if failure.sentence() is some((reason, [("name", name)])) {
    body = json.object().put("error", reason).put("code", failure.client_code()).put("name", name)
    return http.json(failure.status, body.finish())
  }

  http.json_errors(request, failure)
}
