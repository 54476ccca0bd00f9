import time { YearMonth }
import ./history { Entry, History }
import ./schedule { Totals }
import ./testing/samples { improved, press, sold }

// March's movements, if the press was in class 1 when February closed, and is now in class 2.
fn in_march(at_first: [Entry], at_last: [Entry]) -> List<Movement> {
  february =
    schedule.first_open_line(History.of(at_first), YearMonth { year: 2026, month: 2 }, Totals {})
  booked = Totals {
    flows: february.current.plus(february.catch_up),
    charges: Map.of_pairs([(1, february.expense_to_date)]),
  }

  march = schedule.first_open_line(History.of(at_last), YearMonth { year: 2026, month: 3 }, booked)
  var moved = Movements()
  add_line(edit moved, march, february.disposed_on is not none, 1, 2)
  [moved[1], moved[2]]
}

const moved_out = Movement { cost_reclassified: -1300, accumulated_reclassified: -200 }
const moved_in = Movement { cost_reclassified: 1300, accumulated_reclassified: 200 }

test "the opening balances move to the new class, which takes the month's catch-up too" {
  expect in_march([press()], [press(), improved("2026-01-20", 120)])
    == [moved_out, Movement { ..moved_in, improvements: 120, expense: 130 }]
}

test "a disposal takes out both balances, and a voided purchase isn't one" {
  expect in_march([press()], [press(), sold("2026-03-10", 50)]) == [
    moved_out,
    Movement { ..moved_in, cost_disposals: 1300, accumulated_disposals: 200, proceeds: 50 },
  ]
  expect in_march([press()], [])
    == [moved_out, Movement { ..moved_in, purchases: -1300, expense: -200 }]
}

test "a disposal that's taken back comes into the new class, with nothing to reclassify" {
  taken_back = Movement { cost_disposals: -1300, accumulated_disposals: -100, proceeds: -50 }
  gone = [press(), sold("2026-02-10", 50)]
  expect in_march(gone, [press()]) == [Movement {}, Movement { ..taken_back, expense: 200 }]
  expect in_march(gone, [])
    == [Movement {}, Movement { ..taken_back, purchases: -1300, expense: -100 }]
}

test "a late correction to an asset that stays disposed of passes through its disposals" {
  gone: List<Entry> = [press(), sold("2026-02-10", 50)]
  expect in_march(gone, gone + [improved("2026-01-20", 120)]) == [
    Movement {},
    Movement { improvements: 120, cost_disposals: 120, expense: 10, accumulated_disposals: 10 },
  ]
}
