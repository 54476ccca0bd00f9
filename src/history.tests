import ./testing/samples { bought, history_of, improved, moved, revised, sold }

fn lathe() -> Entry { bought("2026-01-15", 1000, 100, 12) }

test "an asset with no purchase has no history" {
  expect History.of([improved("2026-02-01", 5)]) is none
}

test "scrap value may reach the cost, but not pass it" {
  expect History.of([bought("2026-01-15", 100, 100, 12)]) is not none
  expect History.of([bought("2026-01-15", 100, 100.01, 12)]) fails :scrap_above_cost
}

test "entries fall between the purchase and the disposal, whichever was entered first" {
  sale = sold("2026-06-10", 0)
  early = each(improved("2026-01-14", 5), revised("2026-01-14", 6), sold("2026-01-14", 0))
  late = each(improved("2026-06-11", 5), revised("2026-06-11", 6))
  expect History.of([lathe(), early]) fails :before_purchase
  expect History.of([lathe(), sale, late]) fails :after_disposal
  expect History.of([lathe(), late, sale]) fails :after_disposal
  expect History.of([lathe(), sale, sale]) fails :already_disposed
  expect History.of([lathe(), improved("2026-01-15", 5), revised("2026-06-10", 6), sale])
    is not none
}

test "a transfer doesn't block an earlier disposal" {
  expect History.of([lathe(), moved("2026-08-01", 2), sold("2026-06-10", 0)]) is not none
}

test "improvements can't take the cost past its limit" {
  dear = bought("2026-01-15", 9_999_999_999.98, 0, 12)
  expect History.of([dear, improved("2026-02-01", 0.01)]) is not none
  expect History.of([dear, improved("2026-02-01", 0.02)]) fails :cost_too_large
}

test "an asset that's at its quota of entries can still be disposed of" {
  entry = each(improved("2026-02-01", 1), revised("2026-02-01", 6), moved("2026-02-01", 2))
  full = List.filled(1000, entry) + [lathe()]
  expect History.of(full + [sold("2026-06-10", 0)]) is not none
  expect History.of(full + [entry]) fails :too_many_entries
}

test "the latest revision stands, and of two on one day, the one entered last" {
  asset = history_of([
    lathe(),
    revised("2026-05-01", 30),
    revised("2026-03-31", 20),
    revised("2026-05-01", 40),
  ])
  expect [1, 2, 3, 4].map(age => asset.life_at(age)) == [12, 20, 20, 40]
}
