// A new record's reply lists the birds that it fits, which may be most of the flock. That list
// can't be made in the change that saves the record: other writers wait for a change, and its
// response is stored for a day if the request has an idempotency key. So the change responds with a
// short receipt, and the handler turns that into the reply.
import json { Json }
import server/http { Response }

// `saved` is what `database.write` returned, which for a retry is the first request's receipt.
pub fn expand<Receipt: Json + Owned, Body: Json>(
  saved: Response,
  to_body: fn(Receipt) -> Body,
) -> Response {
  bytes = saved.bytes() else panic("a receipt has no secret")
  receipt = json.decode<Receipt>(bytes) catch _ { panic("the change responded with a receipt") }
  reply = http.json_of(saved.status, to_body(receipt))
  if saved.is_repeat { reply.as_repeat() } else { reply }
}
