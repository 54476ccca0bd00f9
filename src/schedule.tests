import ./history { Entry }
import ./testing/samples { bought, improved, moved, press, revised, sold }

// March's line, when January and February were closed with just the press in them.
fn in_march(entries: [Entry]) -> Line {
  booked = Totals {
    flows: Flows { ..flows.zero, purchases: 1300, expense: 200 },
    charges: Map.of_pairs([(1, Money(200))]),
  }

  first_open_line(History.of(entries), YearMonth { year: 2026, month: 3 }, booked)
}

test "there's no catch-up if nothing was late" {
  line = in_march([press(), improved("2026-03-01", 50)])
  expect line.catch_up == flows.zero
  expect line.current == Flows { ..flows.zero, improvements: 50, expense: 105 }
  expect line.opening == 1100 and line.closing == 1045
}

test "a late improvement or revision brings the expense that the closed months missed" {
  expect in_march([press(), improved("2026-02-10", 110)]).catch_up
    == Flows { ..flows.zero, improvements: 110, expense: 10 }
  expect in_march([press(), revised("2026-02-10", 23)]).catch_up
    == Flows { ..flows.zero, expense: -50 }
}

test "a late transfer moves expense between departments, and adds none" {
  expect in_march([press(), moved("2026-02-01", 2)]).departments == [
    Share { department_id: 1, expense: 0, catch_up: -100 },
    Share { department_id: 2, expense: 100, catch_up: 100 },
  ]
}

test "a late disposal gives back the expense since its date" {
  line = in_march([press(), sold("2026-02-10", 900)])
  expect line.catch_up == Flows { ..flows.zero, expense: -100, disposals: 1200, proceeds: 900 }
  expect line.closing == 0 and line.remaining_value == 1200
}

test "a scrap value that's corrected to above the booked value lifts the asset back over it" {
  line = in_march([bought("2026-01-01", 1300, 1288, 12)])
  expect line.catch_up.expense == -198 and line.closing == 1297
}

test "a purchase that's voided, or moved to a later month, is taken back" {
  for line in [in_march([]), in_march([bought("2026-04-01", 1300, 100, 12)])] {
    expect line.catch_up == Flows { ..flows.zero, purchases: -1300, expense: -200 }
    expect line.closing == 0 and line.scrap_value == 0 and not line.is_blank(none)
  }
}

test "a schedule runs from the month of purchase to the last in which anything moves" {
  for (entry, last) in [
    (moved("2030-01-01", 2), "2026-12"),
    (revised("2026-05-01", 2), "2026-05"),
    (revised("2026-05-01", 1200), "2125-12"),
    (improved("2199-12-31", 1), "2199-12"),
    (sold("2026-04-01", 0), "2026-04"),
  ] {
    lines = open_lines(History.of([press(), entry]), none, Totals {})
    expect "{lines[0].month} {lines[lines.size - 1].month}" == "2026-01 {last}"
  }
}
