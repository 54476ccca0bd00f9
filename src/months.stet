// The routes that close a month and report on it.
import time { YearMonth }
import server/db { Tx }
import server/http
import server/verbs { Verbs }
import ./access { Controller }
import ./closing

pub fn add_routes(edit router: http.Router<Text>) {
  // A close visits every asset.
  router.with(http.Options { time_limit: 30m }, group => {
    group.change("POST /months/:month/close", close)
  })
}

fn close(controller: Controller, edit tx: Tx, month: YearMonth) {
  closing.close(edit tx, controller, month)
}
