// How a route that writes is added, so that none is saved once its caller's token has ended.
import error
import json
import server/db { Tx }
import server/http
import server/marks
import server/repeats
import server/row_ids
import server/verbs { Verbs }
import ./access { Bearer, Writer }

// Like `router.change`.
pub inline fn add<W: verbs.Caller<Bearer> + Writer, A: record of http.Input, O: row_ids.Searchable + verbs.Outcome of db.Recorded>(
  edit router: http.Router<Bearer>,
  route: verbs.Route<http.Writes, Bearer, W, A, O>,
  handler: pure fn(W, edit Tx, ..A) -> O fails error.Error | json.Error allowing marks.InTx,
  key: repeats.Use = :optional,
) {
  from handler

  router.change<W, Tx, A, O>(route, (caller, tx, ..inputs) => {
    reply = handler(caller, edit tx, ..inputs)
    caller.bearer().hold_token(edit tx)
    reply
  }, key)
}
