// A slow model of one asset's books, and steps to draw at random for it. The model works in cents
// and a day at a time. It builds the code's records, but calls none of its functions.
import time { Date, YearMonth }
import ./flows { Flows }
import ./history { Disposal, Entry, History, Improvement, Purchase, Revision, Transfer }
import ./money { Money }
import ./schedule { Line, Share, Totals }

// ## Steps

// Entries fall in the six months from one of these. They take in a year's end, a February of each
// length, and both kinds of century.
pub table Season | year: time.Year | month: time.Month {
  ordinary       | 2026            | 1
  leap_year      | 2023            | 11
  leap_century   | 1999            | 12
  plain_century  | 1900            | 1
}

pub fn Season.month_at(self, offset: Int) -> YearMonth {
  YearMonth { year: @year, month: @month }.plus_months(offset) else panic("a test's month is real")
}

// Few values, so that dates tie and entries overlap.
type Offset = Int where 0 <= it <= 5
type Cents = Int where 1 <= it <= 100_000
type Months = Int where 1 <= it <= 8
type Department = Int where 1 <= it <= 3

table Day | number: Int {
  first   | 1
  mid     | 12
  late    | 28
  last    | 31
}

data When { offset: Offset, day: Day }

// A scrap value or proceeds of none is zero, so that it's drawn often.
pub data Terms {
  when: When,
  above_scrap: Cents,
  scrap: Cents?,
  life: Months,
  department: Department,
}

pub type Step =
  | correct(Terms)
  | improve(When, Cents)
  | revise(When, Months)
  | move(When, Department)
  | sell(When, Cents?)
  | void(u8)
  | close

fn When.date(self, season: Season) -> Date {
  season.month_at(@offset).first_day().with_day(@day.number)
}

fn Terms.purchase(self, season: Season) -> Purchase {
  scrap = @scrap else 0
  Purchase {
    date: @when.date(season),
    cost: Money.units(@above_scrap + scrap),
    scrap_value: Money.units(scrap),
    life_months: @life,
    department_id: @department,
  }
}

// It's in the season's first month, so that most later entries fit.
pub fn Terms.first_purchase(self, season: Season) -> Purchase {
  Terms { ..self, when: When { ..@when, offset: 0 } }.purchase(season)
}

// The entry that the step makes, if it makes one.
pub fn Step.entry(self, season: Season) -> Entry? {
  match self {
    :correct(terms) => :purchase(terms.purchase(season))
    :improve(when, cents) =>
      :improvement(Improvement { date: when.date(season), amount: Money.units(cents) })
    :revise(when, life_months) => :revision(Revision { date: when.date(season), life_months })
    :move(when, department_id) => :transfer(Transfer { date: when.date(season), department_id })
    :sell(when, cents) =>
      :disposal(Disposal { date: when.date(season), proceeds: Money.units(cents else 0) })
    :void(_) | :close => none
  }
}

// ## Which entries fit together

pub fn purchase_in(entries: [Entry]) -> Purchase? {
  entries.filter_map(entry => if entry is :purchase(purchase) { purchase } else { none }).first()
}

pub fn is_owned_on(entries: [Entry], day: Date) -> Bool {
  entries.all(entry => match entry {
    :purchase(purchase) => purchase.date <= day
    :disposal(disposal) => day <= disposal.date
    else => true
  })
}

pub fn fit_together(entries: [Entry]) -> Bool {
  if entries.count(entry => entry is :disposal(_)) > 1 { return false }
  purchase_in(entries) is none or entries.all(entry => match entry {
    :improvement(Improvement { date, .. })
      | :revision(Revision { date, .. })
      | :disposal(Disposal { date, .. }) => is_owned_on(entries, date)
    :purchase(_) | :transfer(_) => true
  })
}

// A purchase takes the place of the one that stands.
pub fn with_entry(entries: [Entry], new: Entry) -> List<Entry> {
  entries.filter(entry => entry is not :purchase(_) or new is not :purchase(_)) + [new]
}

// ## The figures

// An asset's totals to date, in cents. `borne` is the expense of each department, by its id.
pub data Position {
  cost: Int = 0,
  improvements: Int = 0,
  expense: Int = 0,
  disposed: Int = 0,
  proceeds: Int = 0,
  scrap: Int = 0,
  sold_on: Date? = none,
  borne: [Int; 4] = [0; 4],
}

fn Position.remaining(self) -> Int { @cost + @improvements - @expense }

fn holder_on(entries: [Entry], purchase: Purchase, day: Date) -> Int {
  var holder = purchase.department_id, since = Date { year: 1800, month: 1, day: 1 }
  for entry in entries {
    if entry is :transfer(transfer) and since <= transfer.date <= day {
      holder = transfer.department_id
      since = transfer.date
    }
  }

  holder
}

// By largest remainder, with a tie going to the earlier holder.
fn share_out(edit borne: [Int; 4], holders: [Int], expense: Int) {
  var order = List<Int>(), left = expense
  for holder in holders { _ = order.push_unique(holder) }
  for holder in order {
    part = expense * holders.count(each => each == holder) / holders.size
    borne[holder] += part
    left -= part
  }

  order.sort_by(holder => -(expense * holders.count(each => each == holder) % holders.size))
  for holder in order[..left] { borne[holder] += 1 }
}

// Where the asset stands at the end of a month, if every entry was made on time.
pub fn position_after(entries: [Entry], through: YearMonth) -> Position {
  purchase = purchase_in(entries) else return Position {}
  if through.last_day() < purchase.date { return Position {} }

  var now = Position { cost: purchase.cost.units, scrap: purchase.scrap_value.units }
  var life = purchase.life_months
  for months_gone, month in purchase.date.year_month().through(through) {
    var holders = List<Int>()
    for day in month.first_day().through(month.last_day()) {
      if day >= purchase.date { holders.push(holder_on(entries, purchase, day)) }
      for entry in entries {
        if entry is :revision(revision) and revision.date == day { life = revision.life_months }
        if entry is :improvement(improvement) and improvement.date == day {
          now.improvements += improvement.amount.units
        }

        if entry is :disposal(disposal) and disposal.date == day {
          now.sold_on = day
          now.proceeds = disposal.proceeds.units
        }
      }
    }

    if now.sold_on is not none { return Position { ..now, disposed: now.remaining() } }
    expense = (now.remaining() - now.scrap) / max(life - months_gone, 1)
    now.expense += expense
    share_out(edit now.borne, holders, expense)
  }

  now
}

fn flows_between(from: Position, to: Position) -> Flows {
  Flows {
    purchases: Money.units(to.cost - from.cost),
    improvements: Money.units(to.improvements - from.improvements),
    expense: Money.units(to.expense - from.expense),
    disposals: Money.units(to.disposed - from.disposed),
    proceeds: Money.units(to.proceeds - from.proceeds),
  }
}

// A month's line, and what decides whether it's listed.
pub data Expected { line: Line, is_owned: Bool, was_disposed: Bool, has_new_date: Bool }

fn Expected.has_catch_up(self) -> Bool {
  @line.catch_up != flows.zero or @line.departments.any(share => share.catch_up != 0)
}

pub fn Expected.is_late(self) -> Bool {
  @has_catch_up()
    or (@has_new_date and @was_disposed)
    or (@has_new_date and @line.disposed_on is some(day) and day < @line.month.first_day())
}

fn Expected.has_news(self) -> Bool {
  @line.current != flows.zero or @has_catch_up() or @has_new_date
}

pub fn Expected.is_listed(self) -> Bool { @is_owned or @has_news() }

// A month in which the books go from `booked` to `start` by catching up, and then to `end`.
pub fn line_between(
  month: YearMonth,
  booked: Position,
  start: Position,
  end: Position,
) -> Expected {
  shares = [1, 2, 3].map(id => Share {
    department_id: id,
    expense: Money.units(end.borne[id] - start.borne[id]),
    catch_up: Money.units(start.borne[id] - booked.borne[id]),
  })

  line = Line {
    month,
    opening: Money.units(booked.remaining() - booked.disposed),
    current: flows_between(start, end),
    catch_up: flows_between(booked, start),
    closing: Money.units(end.remaining() - end.disposed),
    cost_to_date: Money.units(end.cost + end.improvements),
    expense_to_date: Money.units(end.expense),
    remaining_value: Money.units(end.remaining()),
    scrap_value: Money.units(end.scrap),
    departments: shares.filter(share => share.expense != 0 or share.catch_up != 0),
    disposed_on: end.sold_on,
  }

  Expected {
    line,
    is_owned: end.cost > 0 and end.sold_on is none,
    was_disposed: booked.sold_on is not none,
    has_new_date: end.sold_on != booked.sold_on,
  }
}

// The lines of the open months, up to one by which every asset of the season has run its course.
// `booked` is where the asset stood at the last close, going by the entries that there were then.
pub fn lines_ahead(
  entries: [Entry],
  booked: Position,
  season: Season,
  first: Int,
) -> List<Expected> {
  var lines = List<Expected>(), opening = booked
  var start = position_after(entries, season.month_at(first - 1))
  for offset in first..=max(first, 13) {
    end = position_after(entries, season.month_at(offset))
    lines.push(line_between(season.month_at(offset), opening, start, end))
    opening = end
    start = end
  }

  lines
}

// A schedule may stop once nothing more happens, but no sooner, and not before its first line.
pub fn expect_schedule(found: [Line], modeled: [Expected]) {
  listed = modeled.filter(each => each.is_listed())
  expect found == listed.first_items(found.size).map(each => each.line)
  expect not listed[found.size..].any(each => each.has_news())
  expect found.is_empty() == listed.is_empty()
}

// ## The calculation against the model

fn total_of(lines: [Line]) -> Totals {
  var total = Totals {}
  for line in lines {
    total.flows = total.flows.plus(line.current).plus(line.catch_up)
    for share in line.departments {
      total.charges.get_or_insert(share.department_id, 0) += share.expense + share.catch_up
    }
  }

  total
}

fn after_step(entries: List<Entry>, step: Step, season: Season) -> List<Entry> {
  if step.entry(season) is some(entry) { return with_entry(entries, entry) }

  var next = entries
  if step is :void(pick) and not next.is_empty() { _ = next.remove(Int(pick) % next.size) }
  next
}

test "however late the entries, each line is the model's" (
  season: Season,
  terms: Terms,
  steps: List<Step>,
) {
  var entries: List<Entry> = [:purchase(terms.first_purchase(season))]
  var closed = List<Line>(), booked = Position {}
  for step in steps + [Step.close, Step.close] {
    proposed = after_step(entries, step, season)
    asset = History.of(proposed) catch _ {
      expect not fit_together(proposed)
      continue
    }

    expect fit_together(proposed)
    entries = proposed

    first_open = season.month_at(closed.size + 1)
    modeled = lines_ahead(entries, booked, season, closed.size + 1)
    ahead = schedule.open_lines(asset, first_open, total_of(closed))
    expect ahead[0] == modeled[0].line
    is_blank = ahead[0].is_blank(closed.last()?.disposed_on)
    expect_schedule(if is_blank { ahead[1..] } else { ahead[..] }, modeled)

    if step is :close and closed.size < 12 {
      closed.push(schedule.first_open_line(asset, first_open, total_of(closed)))
      expect closed.last() == modeled[0].line
      booked = position_after(entries, first_open)
    }
  }
}
