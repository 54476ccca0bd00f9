import ./history { Entry }
import ./testing/samples { bought, history_of, moved }

// Divides April's expense, for an asset that starts in department 1.
fn in_april(expense: Money, transfers: List<Entry>, bought_on: Str = "2026-01-01") -> Text {
  asset = history_of(transfers + [bought(bought_on, 1000, 0, 12)])
  divide(asset, YearMonth { year: 2026, month: 4 }, expense)
    .map((department_id, amount) => "{department_id}:{amount}")
    .join(" ")
}

test "the receiver pays from the day of the transfer" {
  expect in_april(30, []) == "1:30.00"
  expect in_april(30, [moved("2026-03-15", 2)]) == "2:30.00"
  expect in_april(30, [moved("2026-04-01", 2)]) == "2:30.00"
  expect in_april(30, [moved("2026-04-11", 2)]) == "1:10.00 2:20.00"
  expect in_april(30, [moved("2026-04-30", 2)]) == "1:29.00 2:1.00"
  expect in_april(30, [moved("2026-05-01", 2)]) == "1:30.00"
}

test "transfers go by date, and a department's stays are added together" {
  expect in_april(30, [moved("2026-04-21", 1), moved("2026-04-11", 2)]) == "1:20.00 2:10.00"
}

test "of two transfers on one day, the one confirmed last stands" {
  expect in_april(30, [moved("2026-04-11", 2), moved("2026-04-11", 3)]) == "1:10.00 3:20.00"
  expect in_april(30, [moved("2026-04-11", 2), moved("2026-04-11", 1)]) == "1:30.00"
}

test "the odd cent of a tie goes to the earlier holder" {
  expect in_april(1, [moved("2026-04-11", 2), moved("2026-04-21", 3)]) == "1:0.34 2:0.33 3:0.33"
}

test "in the month of purchase, only the days since then count" {
  expect in_april(30, [moved("2026-04-26", 2)], bought_on: "2026-04-21") == "1:15.00 2:15.00"
  expect in_april(30, [moved("2026-04-10", 2)], bought_on: "2026-04-21") == "2:30.00"
}

test "each month counts its own days, up to a leap day or the year's last" {
  for (date, days, shares) in [
    ("2024-02-29", 29, "28.00 1.00"),
    ("2000-02-28", 29, "27.00 2.00"),
    ("2100-02-28", 28, "27.00 1.00"),
    ("2025-12-31", 31, "30.00 1.00"),
  ] {
    asset = history_of([bought("1999-12-31", 1000, 0, 12), moved(date, 2)])
    charges = divide(asset, asset.transfers[0].date.year_month(), Money(days))
    expect charges.values().map(amount => "{amount}").join(" ") == shares
  }
}
