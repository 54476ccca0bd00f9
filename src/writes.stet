// What every write has to do. It refuses input that it would ignore, and it isn't saved once its
// caller's token has ended.
import error
import json
import server/db { Tx }
import server/http
import server/marks
import server/repeats
import server/row_ids
import server/verbs { Caller, Verbs }
import ./access { Bearer, Writer }

// Like `router.change`. Every route that writes is added with this, except the close.
pub inline fn add<W: Writer, A: record of http.Input, O: row_ids.Searchable + verbs.Outcome of db.Recorded>(
  edit router: http.Router<Bearer>,
  route: verbs.Route<http.Writes, Bearer, Writing<W>, A, O>,
  handler: pure fn(W, edit Tx, ..A) -> O fails error.Error | json.Error allowing marks.InTx,
  key: repeats.Use = :optional,
) {
  from handler

  router.change<Writing<W>, Tx, A, O>(route, (admitted, tx, ..inputs) => {
    reply = handler(admitted.caller, edit tx, ..inputs)
    hold_token(edit tx, admitted.caller)
    reply
  }, key)
}

// ## Input that would be ignored

// The caller of a write, which takes no query. Refusing one as they're admitted puts that after a
// 401 or a 403, but before the body is read or a used key gets its first reply again.
pub check Writing<W> { pub caller: W }

// What `admit` is shown of a request.
pub data Sent { request: http.Request }

pub Writing<W: Writer> is Caller<Bearer> {
  checks = [W.needs.name]
  fn admit(take by: W.By, sent: Sent, edit tx: Tx) -> Writing<W> {
    caller = W.admit_writer(by, edit tx)
    (_, query) = sent.request.target().cut('?')
    if not (query else "").is_empty() { fail error.bad_request("A write takes no query.") }
    Writing { caller }
  }
}

// The body of a write that takes no fields. Without this, a route would ignore whatever it's sent.
pub type NoFields = http.Body where says_nothing(it.bytes)

data Nothing is json.Json {}

fn says_nothing(body: [u8]) -> Bool {
  if body.is_empty() { return true }
  _ = json.decode_strict<Nothing>(body) catch _ { return false }
  true
}

// ## The caller's token

// Call this last in a write. It keeps their token from ending until the commit, and is sent along
// with that. If the token has just ended, a serializable write starts again, and is then refused.
pub fn hold_token(edit tx: Tx, caller: any Writer) {
  tx.execute("select hold_token({caller.bearer().account_id})")
}
