// Enters, voids and closes at random, and compares the books with a slow model that knows nothing
// of closed months. The model works in cents and a day at a time, and calls none of the code.
import time { Date, YearMonth }
import ./flows
import ./history { Disposal, Entry, History, Improvement, Purchase, Revision, Transfer }
import ./ledger { Line, Totals }
import ./money { Money }

// Few values, so that dates tie and entries overlap. All are in 2026.
type Month = Int where 1 <= it <= 6
type Third = Int where 0 <= it <= 2
type Cents = Int where 1 <= it <= 100_000
type Months = Int where 1 <= it <= 8
type Department = Int where 1 <= it <= 3
type When { month: Month, third: Third }
type Terms { when: When, above_scrap: Cents, scrap: Cents, life: Months, department: Department }

type Step =
  | correct(Terms)
  | improve(When, Cents)
  | revise(When, Months)
  | move(When, Department)
  | sell(When, Cents)
  | void(u8)
  | close

fn When.date(self) -> Date { Date { year: 2026, month: @month, day: [1, 12, 28][@third] } }

fn Terms.entry(self) -> Entry {
  :purchase(Purchase {
    date: @when.date(),
    cost: Money.units(@above_scrap + @scrap - 1),
    scrap_value: Money.units(@scrap - 1),
    life_months: @life,
    department_id: @department,
  })
}

fn after_step(entries: List<Entry>, step: Step) -> List<Entry> {
  var next = entries
  match step {
    :correct(terms) => next = next.filter(entry => entry is not :purchase(_)) + [terms.entry()]
    :improve(when, cents) =>
      next.push(:improvement(Improvement { date: when.date(), amount: Money.units(cents) }))
    :revise(when, life_months) => next.push(:revision(Revision { date: when.date(), life_months }))
    :move(when, department_id) =>
      next.push(:transfer(Transfer { date: when.date(), department_id }))
    :sell(when, cents) =>
      next.push(:disposal(Disposal { date: when.date(), proceeds: Money.units(cents) }))
    :void(pick) => if not next.is_empty() { _ = next.remove(Int(pick) % next.size) }
    :close => {}
  }

  next
}

data Position { cost: Int = 0, value: Int = 0, proceeds: Int = 0, borne: [Int; 4] = [0; 4] }

fn holder_on(entries: [Entry], purchase: Purchase, day: Date) -> Int {
  var holder = purchase.department_id, since = Date { year: 2000, month: 1, day: 1 }
  for entry in entries {
    if entry is :transfer(transfer) and since <= transfer.date <= day {
      holder = transfer.department_id
      since = transfer.date
    }
  }

  holder
}

// By largest remainder, with a tie going to the earlier holder.
fn share_out(edit borne: [Int; 4], holders: [Int], expense: Int) {
  var order = List<Int>(), left = expense
  for holder in holders { _ = order.push_unique(holder) }
  for holder in order {
    part = expense * holders.count(each => each == holder) / holders.size
    borne[holder] += part
    left -= part
  }

  order.sort_by(holder => -(expense * holders.count(each => each == holder) % holders.size))
  for holder in order[..left] { borne[holder] += 1 }
}

fn modeled(entries: [Entry], through: Int) -> Position {
  some(:purchase(purchase)) = entries.first_where(entry => entry is :purchase(_))
    else return Position {}
  if through < purchase.date.month { return Position {} }

  var now = Position { cost: purchase.cost.units, value: purchase.cost.units }
  var life = purchase.life_months
  for month in purchase.date.month..=through {
    var holders = List<Int>(), is_sold = false
    days = YearMonth { year: 2026, month }
    for day in days.first_day().through(days.last_day()) {
      if day >= purchase.date { holders.push(holder_on(entries, purchase, day)) }
      for entry in entries {
        if entry is :revision(revision) and revision.date == day { life = revision.life_months }
        if entry is :improvement(improvement) and improvement.date == day {
          now.cost += improvement.amount.units
          now.value += improvement.amount.units
        }

        if entry is :disposal(disposal) and disposal.date == day {
          is_sold = true
          now.proceeds = disposal.proceeds.units
        }
      }
    }

    if is_sold { return Position { ..now, value: 0 } }
    expense = (now.value - purchase.scrap_value.units) / max(purchase.date.month + life - month, 1)
    now.value -= expense
    share_out(edit now.borne, holders, expense)
  }

  now
}

fn total_of(lines: [Line]) -> Totals {
  var total = Totals {}
  for line in lines {
    total.flows = total.flows.plus(line.current).plus(line.catch_up)
    for share in line.departments {
      total.charges.get_or_insert(share.department_id, 0) += share.expense + share.catch_up
    }
  }

  total
}

fn position_after(lines: [Line]) -> Position {
  total = total_of(lines)
  var borne = [0; 4]
  for department_id, amount in total.charges { borne[department_id] = amount.units }
  Position {
    cost: total.flows.cost().units,
    value: lines.last()?.closing.units else 0,
    proceeds: total.flows.proceeds.units,
    borne,
  }
}

test "however late the entries, the books end as the model does" (terms: Terms, steps: List<Step>) {
  var entries: List<Entry> = [Terms { ..terms, when: When { ..terms.when, month: 1 } }.entry()]
  var closed = List<Line>(), first_open = YearMonth { year: 2026, month: 2 }, is_settled = false
  for step in steps + [Step.close, Step.close] {
    proposed = after_step(entries, step)
    asset = History.of(proposed) catch _ { continue }  // A refused step changes nothing.
    entries = proposed

    ahead = ledger.open_lines(asset, first_open, total_of(closed))
    expect position_after(closed + ahead.filter(line => line.month.year == 2026))
      == modeled(entries, 12)
    expect position_after(closed + [ahead[0]]) == modeled(entries, first_open.month)

    if step is :close and is_settled {
      expect ahead[0].catch_up == flows.zero
      expect ahead[0].departments.all(share => share.catch_up == 0)
    }

    is_settled = step is :close and first_open.month < 12
    if is_settled {
      closed.push(ledger.first_open_line(asset, first_open, total_of(closed)))
      first_open.month += 1
    }
  }
}
