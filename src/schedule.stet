// An asset's figures for the months that are still open.
//
// Its history says what the closed months should have added up to, and the books say what they did
// add up to. The difference is the first open month's catch-up. So no kind of late entry,
// correction or void needs a rule of its own.
import json { Json }
import sql { Row }
import time { Date, YearMonth }
import ./allocation { Charges, charge_to }
import ./depreciation { is_due_before }
import ./flows { Flows }
import ./history { Age, History }
import ./money { Money }

// What some months add up to, and who bore their expense.
pub data Totals { flows: Flows = flows.zero, charges: Charges = Charges() }

pub data Share is Json, Row { department_id: Int, expense: Money, catch_up: Money }

// One asset's figures for one month. `current` is what belongs to the month, and `catch_up` is what
// belongs to closed ones. `remaining_value` is `closing`, except that it outlasts a disposal.
pub data Line is Json {
  month: YearMonth,
  opening: Money,
  current: Flows,
  catch_up: Flows,
  closing: Money,
  cost_to_date: Money,
  expense_to_date: Money,
  remaining_value: Money,
  scrap_value: Money,
  departments: List<Share>,
  disposed_on: Date?,  // It's none unless the asset was disposed of by the month's end.
}

// Whether the asset isn't owned at the month's end, and the line has nothing new to say.
// `shown_disposal` is the `disposed_on` of the asset's line before.
pub fn Line.is_blank(self, shown_disposal: Date?) -> Bool {
  claim if result and adds_up(self) { @opening == 0 and @closing == 0 }

  is_owned = @cost_to_date != 0 and @disposed_on is none
  is_still = @current == flows.zero and @catch_up == flows.zero and @departments.is_empty()
  not is_owned and is_still and @opening == 0 and @disposed_on == shown_disposal
}

// ## The rules

pub spec fn adds_up(line: Line) -> Bool {
  line.closing == line.opening + change_by(line.current) + change_by(line.catch_up)
    and line.departments.sum(share => share.expense) == line.current.expense
    and line.departments.sum(share => share.catch_up) == line.catch_up.expense
}

spec fn change_by(moved: Flows) -> Money {
  moved.purchases + moved.improvements - moved.expense - moved.disposals
}

// Whether the line ends where the history says it should, whatever was booked before.
pub spec fn is_caught_up(asset: History, line: Line) -> Bool {
  age = asset.age_in(line.month) + 1
  if age <= 0 {
    return line.closing == 0
      and line.cost_to_date == 0
      and line.expense_to_date == 0
      and line.remaining_value == 0
      and line.scrap_value == 0
  }

  line.cost_to_date == asset.purchase.cost + depreciation.improvements_before(asset, age)
    and line.expense_to_date == depreciation.expense_before(asset, age)
    and line.expense_to_date + line.remaining_value == line.cost_to_date
    and line.remaining_value >= asset.purchase.scrap_value
    and line.scrap_value == asset.purchase.scrap_value
    and line.closing
      == if depreciation.is_gone_before(asset, age) { 0 } else { line.remaining_value }
}

// The date of the asset's disposal, if that's in this month or before.
spec fn disposal_by(asset: History, month: YearMonth) -> Date? {
  disposal = try asset.disposal
  if disposal.date <= month.last_day() { disposal.date } else { none }
}

// Whether the line says when the asset left, and is listed if the asset is owned at the month's
// end, or if the line before said otherwise.
spec fn accounts_for(asset: History, line: Line) -> Bool {
  left_on = disposal_by(asset, line.month)
  is_owned = asset.purchase.date <= line.month.last_day() and left_on is none
  line.disposed_on == left_on and every shown: Date? {
    if is_owned or shown != left_on { not line.is_blank(shown) }
  }
}

spec fn expense_of(shares: [Share], department_id: Int) -> Money {
  shares.sum(share => if share.department_id == department_id { share.expense } else { Money(0) })
}

spec fn catch_up_of(shares: [Share], department_id: Int) -> Money {
  shares.sum(share => if share.department_id == department_id { share.catch_up } else { Money(0) })
}

// Whether the month's own expense falls on those who held the asset in it, by their days.
spec fn charges_holders(asset: History, line: Line) -> Bool {
  every id: Int {
    allocation.is_fair(
      asset,
      line.month,
      line.current.expense,
      id,
      expense_of(line.departments, id),
    )
  }
}

// The department's parts of all the months before this age, in cents, with each rounded one way.
spec fn parts_before(asset: History, age: Int, department_id: Int, rounds_up: Bool) -> Int {
  decreases age

  if age <= 0 { return 0 }
  earlier = parts_before(asset, age - 1, department_id, rounds_up)
  month = asset.purchase.date.year_month().plus_months(age - 1) else return earlier
  expense = depreciation.expense_before(asset, age) - depreciation.expense_before(asset, age - 1)
  earlier + allocation.part_of(asset, month, expense, department_id, rounds_up)
}

// Whether `borne` is what the department owes for the months before this age, give or take the odd
// cent of each month in which it shared the asset.
spec fn is_owed_before(asset: History, age: Int, department_id: Int, borne: Money) -> Bool {
  parts_before(asset, age, department_id, false) <= borne.units
    and borne.units <= parts_before(asset, age, department_id, true)
}

spec fn never_held_before(asset: History, age: Int, department_id: Int) -> Bool {
  every month: YearMonth {
    if asset.age_in(month) < age { allocation.days_in(asset, month, department_id) == 0 }
  }
}

// Whether the line has all of the asset's cost, and leaves nothing to depreciate or dispose of.
spec fn is_finished(asset: History, line: Line) -> Bool {
  line.cost_to_date == asset.purchase.cost + asset.improvements.sum(each => each.amount)
    and if asset.disposal is some(disposal) {
      line.closing == 0 and asset.age_in(line.month) >= asset.age_on(disposal.date)
    } else {
      line.closing == asset.purchase.scrap_value
    }
}

// ## The first open month

// `booked` is the total of the closed months. `asset` is none if its purchase has been voided.
pub fn first_open_line(asset: History?, month: YearMonth, booked: Totals) -> Line {
  require booked.charges.values().sum() == booked.flows.expense
  claim result.month == month and result.opening == change_by(booked.flows) and adds_up(result)
  claim result.expense_to_date
    == booked.flows.expense + result.catch_up.expense + result.current.expense

  // The catch-up is exactly what the closed months lack, so it's zero if nothing was late.
  claim if asset is some(owned) {
    is_due_before(owned, owned.age_in(month), booked.flows.plus(result.catch_up))
  }

  claim if asset is some(owned) {
    total = booked.flows.plus(result.catch_up).plus(result.current)
    is_due_before(owned, owned.age_in(month) + 1, total) and is_caught_up(owned, result)
  }

  claim if asset is some(owned) { charges_holders(owned, result) }
  claim if asset is some(owned) { accounts_for(owned, result) }

  // However late a transfer, the catch-up leaves each department paying for the days that it held.
  claim if asset is some(owned) {
    every id: Int {
      caught_up = charge_to(booked.charges, id) + catch_up_of(result.departments, id)
      is_owed_before(owned, owned.age_in(month), id, caught_up)
    }
  }

  // Whatever a department was charged for an asset that it never held, it gets back.
  claim every id: Int {
    if asset is none
        or (asset is some(owned) and never_held_before(owned, owned.age_in(month), id)) {
      charge_to(booked.charges, id) + catch_up_of(result.departments, id) == 0
    }
  }

  // A voided purchase leaves nothing behind.
  claim if asset is none {
    booked.flows.plus(result.catch_up) == flows.zero
      and result.current == flows.zero
      and result.cost_to_date == 0
      and result.remaining_value == 0
      and result.scrap_value == 0
      and result.disposed_on is none
      and every share in result.departments { share.expense == 0 }
  }

  owned =
    asset else return line_of(month, 0, none, booked.flows, Totals {}.minus(booked), Totals {})
  age = owned.age_in(month)
  due = due_before(owned, age)
  current = due_in(owned, age, due.flows)
  scrap_value: Money = if age < 0 { 0 } else { owned.purchase.scrap_value }
  line_of(month, scrap_value, owned.disposed_by(age), booked.flows, due.minus(booked), current)
}

// ## The schedule

// The lines that the open months will have if nothing more is entered, up to the last in which
// anything happens. `first_open` is none if no month has been closed.
pub fn open_lines(asset: History?, first_open: YearMonth?, booked: Totals) -> List<Line> {
  claim every line in result { adds_up(line) }
  claim if asset is some(owned) {
    every line in result { is_caught_up(owned, line) and charges_holders(owned, line) }
  }

  claim if asset is some(owned) {
    every line in result { accounts_for(owned, line) }
  }

  claim every at in 1..result.size {
    result[at].opening == result[at - 1].closing
      and result[at].catch_up == flows.zero
      and result[at].departments.all(share => share.catch_up == 0)
      and result[at].expense_to_date == result[at - 1].expense_to_date + result[at].current.expense
  }

  // Only the first can be blank.
  claim every at in 1..result.size { not result[at].is_blank(result[at - 1].disposed_on) }

  // It starts in the first open month, skips none from the purchase on, and doesn't stop early.
  claim if first_open is some(month) {
    result.size > 0 and result[0].month == month and result[0].opening == change_by(booked.flows)
  }

  // Its first line is the one that a close would store.
  claim if first_open is some(month) { result[0] == first_open_line(asset, month, booked) }

  claim if asset is some(owned) {
    result.size > 0
      and (first_open is not none or owned.age_in(result[0].month) == 0)
      and every at in 1..result.size {
        owned.age_in(result[at].month) == max(owned.age_in(result[at - 1].month) + 1, 0)
      }
  }

  claim if asset is some(owned) { result.last() is some(last) and is_finished(owned, last) }

  month = first_open else asset?.purchase.date.year_month() else return []
  first = first_open_line(asset, month, booked)
  var total = booked.flows.plus(first.catch_up).plus(first.current)
  var lines: List<Line> = [first]

  owned = asset else return lines
  start = max(owned.age_in(month) + 1, 0)
  for age in start..max(owned.last_age() + 1, start) {
    invariant max(owned.age_in(lines[lines.size - 1].month) + 1, 0) == age

    line = later_line(owned, age, total)
    total = total.plus(line.current)
    lines.push(line)
  }

  proof depreciation.ends_by_last_age(owned, owned.age_in(lines[lines.size - 1].month) + 1)

  lines
}

fn later_line(asset: History, age: Age, earlier: Flows) -> Line {
  proved require age >= 0 and is_due_before(asset, age, earlier)
  claim asset.age_in(result.month) == age
  claim result.opening == change_by(earlier) and result.catch_up == flows.zero
  claim result.expense_to_date == earlier.expense + result.current.expense
  claim adds_up(result) and is_caught_up(asset, result) and charges_holders(asset, result)
  claim result.departments.all(share => share.catch_up == 0) and accounts_for(asset, result)
  claim is_due_before(asset, age + 1, earlier.plus(result.current))

  current = due_in(asset, age, earlier)
  scrap_value = asset.purchase.scrap_value
  line_of(asset.month_at(age), scrap_value, asset.disposed_by(age), earlier, Totals {}, current)
}

// ## Helpers

fn due_before(asset: History, age: Age) -> Totals {
  claim is_due_before(asset, age, result.flows) and result.is_all_charged()
  claim every id: Int {
    is_owed_before(asset, age, id, charge_to(result.charges, id))
  }

  claim every id: Int {
    if never_held_before(asset, age, id) { charge_to(result.charges, id) == 0 }
  }

  var due = Totals {}
  for earlier_age in 0..max(age, 0) { due.add(due_in(asset, earlier_age, due.flows)) }

  due
}

fn due_in(asset: History, age: Age, earlier: Flows) -> Totals {
  proved require is_due_before(asset, age, earlier)
  claim is_due_before(asset, age + 1, earlier.plus(result.flows)) and result.is_all_charged()
  claim every id: Int {
    if age >= 0 {
      share = charge_to(result.charges, id).units
      parts_before(asset, age + 1, id, false) <= parts_before(asset, age, id, false) + share
        and parts_before(asset, age, id, true) + share <= parts_before(asset, age + 1, id, true)
    }
  }

  claim every id: Int {
    allocation.is_fair(
      asset,
      asset.month_at(age),
      result.flows.expense,
      id,
      charge_to(result.charges, id),
    )
  }

  moved = depreciation.add_month(asset, age, earlier).minus(earlier)
  month = asset.month_at(age)
  charges = allocation.divide(asset, month, moved.expense)
  prove every id: Int {
    allocation.part_of(asset, month, moved.expense, id, false) <= charge_to(charges, id).units
      and charge_to(charges, id).units <= allocation.part_of(asset, month, moved.expense, id, true)
  } by {
    allocation.fair_is_rounded(asset, month, moved.expense, id, charge_to(charges, id))
  }

  Totals { flows: moved, charges }
}

fn line_of(
  month: YearMonth,
  scrap_value: Money,
  disposed_on: Date?,
  booked: Flows,
  catch_up: Totals,
  current: Totals,
) -> Line {
  total = booked.plus(catch_up.flows).plus(current.flows)
  Line {
    month,
    opening: booked.net(),
    current: current.flows,
    catch_up: catch_up.flows,
    closing: total.net(),
    cost_to_date: total.cost(),
    expense_to_date: total.expense,
    remaining_value: total.remaining_value(),
    scrap_value,
    departments: shares_of(current.charges, catch_up.charges),
    disposed_on,
  }
}

fn shares_of(current: Charges, catch_up: Charges) -> List<Share> {
  claim result.sum(share => share.expense) == current.values().sum()
  claim result.sum(share => share.catch_up) == catch_up.values().sum()
  claim every id: Int { expense_of(result, id) == charge_to(current, id) }
  claim every id: Int { catch_up_of(result, id) == charge_to(catch_up, id) }
  claim if current.is_empty() {
    every share in result { share.expense == 0 }
  }

  claim if catch_up.is_empty() {
    every share in result { share.catch_up == 0 }
  }

  var shares = Map<Int, Share>()
  for department_id, amount in current {
    invariant every id, share in shares { share.department_id == id and share.catch_up == 0 }
    invariant every id: Int {
      (shares.get(id)?.expense else 0) == if _rest.has(id) { 0 } else { charge_to(current, id) }
    }

    shares.get_or_insert(department_id, no_share(department_id)).expense += amount
  }

  prove shares.values().sum(share => share.expense) == current.values().sum()
  prove shares.values().sum(share => share.catch_up) == 0

  for department_id, amount in catch_up {
    invariant shares.values().sum(share => share.expense) == current.values().sum()
    invariant every id, share in shares { share.department_id == id }
    invariant every id: Int { (shares.get(id)?.expense else 0) == charge_to(current, id) }
    invariant every id: Int {
      (shares.get(id)?.catch_up else 0) == if _rest.has(id) { 0 } else { charge_to(catch_up, id) }
    }

    shares.get_or_insert(department_id, no_share(department_id)).catch_up += amount
  }

  prove shares.values().sum(share => share.catch_up) == catch_up.values().sum()
  prove every id: Int {
    expense_of(shares.values(), id) == (shares.get(id)?.expense else 0)
      and catch_up_of(shares.values(), id) == (shares.get(id)?.catch_up else 0)
  } by {
    one_share_each(shares.values(), id, shares.keys().find(id))
  }

  tidied(shares.values())
}

// If a department's only share is the one at `at`, that's all it bears.
proof fn one_share_each(shares: [Share], department_id: Int, at: Int?) {
  require every i in 0..shares.size { (shares[i].department_id == department_id) == (at == i) }
  decreases shares.size
  claim if at is some(i) and 0 <= i < shares.size {
    expense_of(shares, department_id) == shares[i].expense
      and catch_up_of(shares, department_id) == shares[i].catch_up
  } else {
    expense_of(shares, department_id) == 0 and catch_up_of(shares, department_id) == 0
  }

  if shares.size > 0 { one_share_each(shares[..shares.size - 1], department_id, at) }
}

// In order of id, leaving out the departments that have nothing to bear.
fn tidied(shares: [Share]) -> List<Share> {
  claim result.sum(share => share.expense) == shares.sum(share => share.expense)
  claim result.sum(share => share.catch_up) == shares.sum(share => share.catch_up)
  claim every id: Int { expense_of(result, id) == expense_of(shares, id) }
  claim every id: Int { catch_up_of(result, id) == catch_up_of(shares, id) }
  claim every share in result { shares.has(share) }

  shares
    .filter(share => share.expense != 0 or share.catch_up != 0)
    .sorted_by(share => share.department_id)
}

fn no_share(department_id: Int) -> Share { Share { department_id, expense: 0, catch_up: 0 } }

spec fn Totals.is_all_charged(self) -> Bool { @charges.values().sum() == @flows.expense }

fn Totals.add(edit self, other: Totals) {
  claim @flows == (old @flows).plus(other.flows)
  claim @charges.values().sum() == (old @charges).values().sum() + other.charges.values().sum()
  claim every id: Int {
    charge_to(@charges, id) == charge_to(old @charges, id) + charge_to(other.charges, id)
  }

  @flows = @flows.plus(other.flows)
  for department_id, amount in other.charges { @charges.get_or_insert(department_id, 0) += amount }
}

fn Totals.minus(self, other: Totals) -> Totals {
  claim result.flows == @flows.minus(other.flows)
  claim result.charges.values().sum() == @charges.values().sum() - other.charges.values().sum()
  claim every id: Int {
    charge_to(result.charges, id) == charge_to(@charges, id) - charge_to(other.charges, id)
  }

  var charges = @charges
  for department_id, amount in other.charges { charges.get_or_insert(department_id, 0) -= amount }
  Totals { flows: @flows.minus(other.flows), charges }
}
