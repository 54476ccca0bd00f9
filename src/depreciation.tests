import ./history { Entry }
import ./testing/samples { bought, history_of, improved, revised, sold }

// The flows of each month, starting with the month of purchase.
fn monthly(entries: [Entry], months: Int) -> List<Flows> {
  asset = history_of(entries)
  var total = flows.zero, found = List<Flows>()
  for age in 0..months {
    next = add_month(asset, age, total)
    found.push(next.minus(total))
    total = next
  }

  found
}

fn expenses(entries: [Entry], months: Int) -> Text {
  monthly(entries, months).map(month => "{month.expense}").join(" ")
}

fn drill() -> Entry { bought("2026-01-31", 500, 100, 4) }

test "the cost above scrap is spread evenly, and the last months take the odd cents" {
  expect expenses([drill()], 5) == "100.00 100.00 100.00 100.00 0.00"
  expect expenses([bought("2026-01-01", 100, 0, 3)], 4) == "33.33 33.33 33.34 0.00"
  expect expenses([bought("2026-01-01", 0.02, 0, 4)], 4) == "0.00 0.00 0.01 0.01"
  expect expenses([bought("2026-01-01", 100, 100, 2)], 2) == "0.00 0.00"
}

test "an improvement is spread over the months that are left" {
  expect expenses([drill(), improved("2026-03-20", 50)], 5) == "100.00 100.00 125.00 125.00 0.00"
}

test "an improvement after the life is charged at once, unless the life is extended" {
  late = improved("2026-05-02", 60)
  expect expenses([drill(), late], 6).ends_with("100.00 60.00 0.00")
  expect expenses([drill(), late, revised("2026-05-30", 6)], 6).ends_with("100.00 30.00 30.00")
}

test "a revised life leaves the earlier months alone" {
  expect expenses([drill(), revised("2026-03-01", 6)], 6) == "100.00 100.00 50.00 50.00 50.00 50.00"
  expect expenses([drill(), revised("2026-03-01", 1)], 4) == "100.00 100.00 200.00 0.00"
}

test "a disposal takes the remaining value off the books, and ends the expense" {
  months = monthly([drill(), sold("2026-03-31", 250)], 4)
  expect months[2] == Flows { ..flows.zero, disposals: 300, proceeds: 250 }
  expect months[3] == flows.zero
  expect monthly([drill(), sold("2026-01-31", 0)], 1)[0]
    == Flows { ..flows.zero, purchases: 500, disposals: 500 }
}
