// Turns a failure into its reply, which may have a detail that helps the caller to put it right.
import error
import json { Json }
import server/http

const body_attachment: Str = "reply's body"

// Has the failure's reply give `detail` in a `field` of its own, and end its message with
// `message_end`. Neither of those is logged.
pub fn with_detail<T: Json>(
  take failure: error.Error,
  field: Str,
  detail: T,
  message_end: Str = "",
) -> error.Error {
  body = json.object()
    .put("error", failure.public_message() + message_end)
    .put("code", failure.client_code())
    .put(field, detail)
  error.with_attachment(failure, body_attachment, body.finish().into_bytes())
}

pub fn reply(request: http.Request, failure: error.Error) -> http.Response {
  (_, body) = failure.attachments().first_where(((name, _)) => name == body_attachment)
    else return http.json_errors(request, failure)
  http.json(failure.status, body.utf8() else panic("with_detail attaches JSON"))
}
