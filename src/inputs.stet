// What several routes read from a request.
import json
import server/http
import server/owned

// A list's `after` and `limit`, from the query string.
pub type Paging = owned.Wanted<200>

// The body of a write that takes no fields. Without this, a route would ignore whatever it's sent.
pub type NoFields = http.Body where says_nothing(it.bytes)

data Nothing is json.Json {}

fn says_nothing(body: [u8]) -> Bool {
  if body.is_empty() { return true }
  _ = json.decode_strict<Nothing>(body) catch _ { return false }
  true
}
