// Divides a month's expense among the departments that held the asset, by days.
import time { YearMonth }
import ./history { History }
import ./money { Money }

// An amount for each department, by its id.
pub type Charges = Map<Int, Money>

// Whether the department was given the asset on or before the month's last day.
spec fn has_received(asset: History, department_id: Int, month: YearMonth) -> Bool {
  department_id == asset.purchase.department_id or any transfer in asset.transfers {
    transfer.department_id == department_id and transfer.date <= month.last_day()
  }
}

// ## The rule
// A day is given by its number.

// The department of the latest transfer on or before the day, or else that of the purchase.
spec fn holder_on(asset: History, day: Int) -> Int {
  asset.transfers.last_where(each => each.date.day_number() <= day)?.department_id
    else asset.purchase.department_id
}

// How many of the days in from..to the department held the asset.
spec fn days_between(asset: History, department_id: Int, from: Int, to: Int) -> Int {
  decreases to - from
  claim result >= 0

  if to <= from { return 0 }
  earlier = days_between(asset, department_id, from, to - 1)
  if holder_on(asset, to - 1) == department_id { earlier + 1 } else { earlier }
}

spec fn start_of(asset: History, month: YearMonth) -> Int {
  max(month.first_day().day_number(), asset.purchase.date.day_number())
}

spec fn end_of(month: YearMonth) -> Int { month.last_day().day_number() + 1 }

pub spec fn days_in(asset: History, month: YearMonth, department_id: Int) -> Int {
  days_between(asset, department_id, start_of(asset, month), end_of(month))
}

// Whether `share` is less than a cent from the department's part of the expense, by days held.
pub spec fn is_fair(
  asset: History,
  month: YearMonth,
  expense: Money,
  department_id: Int,
  share: Money,
) -> Bool {
  held = days_in(asset, month, department_id)
  if held == 0 { return share == 0 }
  whole = end_of(month) - start_of(asset, month)
  -whole < share.units * whole - expense.units * held < whole
}

// The department's part of the expense by days held, in cents.
pub spec fn part_of(
  asset: History,
  month: YearMonth,
  expense: Money,
  department_id: Int,
  rounds_up: Bool,
) -> Int {
  held = days_in(asset, month, department_id)
  whole = end_of(month) - start_of(asset, month)
  if whole <= 0 { return 0 }
  (expense.units * held + if rounds_up { whole - 1 } else { 0 }).floor_div(whole)
}

// A fair share is the department's part, rounded one way or the other.
pub proof fn fair_is_rounded(
  asset: History,
  month: YearMonth,
  expense: Money,
  department_id: Int,
  share: Money,
) {
  require is_fair(asset, month, expense, department_id, share)
  claim part_of(asset, month, expense, department_id, false) <= share.units
  claim share.units <= part_of(asset, month, expense, department_id, true)
}

pub spec fn charge_to(charges: Charges, department_id: Int) -> Money {
  charges.get(department_id) else 0
}

// ## Dividing

pub fn divide(asset: History, month: YearMonth, expense: Money) -> Charges {
  claim result.values().sum() == expense
  claim every id: Int { is_fair(asset, month, expense, id, charge_to(result, id)) }
  claim every department_id, _ in result { has_received(asset, department_id, month) }

  var charges = Charges()
  if expense == 0 { return charges }

  days = days_held(asset, month)
  shares = expense.split_by_weights(days.values()) else panic("an asset with expense is held")
  for at, department_id in days.keys() {
    invariant charges.values().sum() == shares[..at].sum()
    invariant every i in 0..days.size {
      charge_to(charges, days.keys()[i]) == if i < at { shares[i] } else { 0 }
    }

    invariant every id, _ in charges { days.has(id) }

    charges.get_or_insert(department_id, 0) += shares[at]
  }

  charges
}

// Each department's days, in the order that they first held the asset in this month.
fn days_held(asset: History, month: YearMonth) -> Map<Int, Int> {
  claim every department_id, _ in result { has_received(asset, department_id, month) }
  claim every id: Int { (result.get(id) else 0) == days_in(asset, month, id) }
  claim result.values().sum() == max(end_of(month) - start_of(asset, month), 0)

  last_day = month.last_day()
  var days = Map<Int, Int>()
  var holder = asset.purchase.department_id
  var since = max(month.first_day().day_number(), asset.purchase.date.day_number())
  spec start = since
  for at, transfer in asset.transfers {
    invariant holder
      == if at == 0 { asset.purchase.department_id } else { asset.transfers[at - 1].department_id }
    invariant start <= since and (since == start or since < end_of(month))
    invariant days.values().sum() == since - start
    invariant every id: Int {
      (days.get(id) else 0) == days_between(asset, id, start, since)
    }

    if transfer.date > last_day {
      proof held_until_next(asset, at, start, since, max(end_of(month), since))
      break
    }

    handed_over = transfer.date.day_number()
    if handed_over > since {
      proof held_until_next(asset, at, start, since, handed_over)
      days.get_or_insert(holder, 0) += handed_over - since
      since = handed_over
    }

    holder = transfer.department_id
  }

  end = last_day.day_number() + 1
  proof if asset.transfers.all(each => each.date <= last_day) {
    held_until_next(asset, asset.transfers.size, start, since, max(end, since))
  }

  if end > since { days.get_or_insert(holder, 0) += end - since }
  days
}

// In days that come after the first `done` transfers and before the next, nobody else holds the
// asset.
proof fn held_until_next(asset: History, done: Int, start: Int, from: Int, to: Int) {
  require 0 <= done <= asset.transfers.size and start <= from <= to
  require done == 0 or asset.transfers[done - 1].date.day_number() <= from
  require from == to
    or done == asset.transfers.size
    or to <= asset.transfers[done].date.day_number()
  decreases to - from

  spec holder = if done == 0 {
    asset.purchase.department_id
  } else {
    asset.transfers[done - 1].department_id
  }

  claim every id: Int {
    days_between(asset, id, start, to)
      == days_between(asset, id, start, from) + if id == holder { to - from } else { 0 }
  }

  if from < to { held_until_next(asset, done, start, from, to - 1) }
}
