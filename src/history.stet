// What has happened to one asset, going by the dates of its entries and not by when they were made.
import json { Json }
import time { Date, YearMonth }
import ./money { Amount, Money, Price }

// These two keep the longest schedule to a few thousand months.
pub type EntryDate = Date where 1900 <= it.year <= 2199, "must be in the years 1900 to 2199"
pub type Life = Int where 1 <= it <= 1200

// The most improvements, revisions or transfers that one asset may have.
const max_of_each_kind = 1000

pub data Purchase is Json {
  date: EntryDate,
  cost: Price,
  scrap_value: Amount,
  life_months: Life,
  department_id: Int,
}

pub data Improvement is Json { date: EntryDate, amount: Price }

// `life_months` is the whole life, counted from the month of purchase.
pub data Revision is Json { date: EntryDate, life_months: Life }

// `date` is the first day on which the department holds the asset.
pub data Transfer is Json { date: EntryDate, department_id: Int }
pub data Disposal is Json { date: EntryDate, proceeds: Amount = 0 }

pub type Entry =
  | purchase(Purchase)
  | improvement(Improvement)
  | revision(Revision)
  | transfer(Transfer)
  | disposal(Disposal)

// Why some entries can't all be true of one asset.
pub type Refusal =
  | scrap_above_cost
  | before_purchase
  | after_disposal
  | already_disposed
  | cost_too_large
  | too_many_entries

// Revisions and transfers are in order of date, and then of entry.
pub type History {
  pub readonly purchase: Purchase,
  pub readonly improvements: List<Improvement>,
  pub readonly revisions: List<Revision>,
  pub readonly transfers: List<Transfer>,
  pub readonly disposal: Disposal?,
}
  claim @purchase.scrap_value <= @purchase.cost

// Takes the entries that stand, in the order they were made. Returns none if there's no purchase
// among them, which leaves the asset off the books.
pub fn History.of(entries: [Entry]) -> History? {
  var bought: Purchase? = none, disposal: Disposal? = none
  var improvements = List<Improvement>(), revisions = List<Revision>(), transfers = List<Transfer>()
  for entry in entries {
    match entry {
      :purchase(each) => bought = each
      :improvement(each) => improvements.push(each)
      :revision(each) => revisions.push(each)
      :transfer(each) => transfers.push(each)
      :disposal(_) if disposal is not none => fail Refusal.already_disposed
      :disposal(each) => disposal = each
    }
  }

  purchase = try bought
  if purchase.scrap_value > purchase.cost { fail Refusal.scrap_above_cost }

  revisions.sort_by(revision => revision.date)
  transfers.sort_by(transfer => transfer.date)
  history = History { purchase, improvements, revisions, transfers, disposal }
  history.check_dates()
  history.check_size()
  history
}

// Refuses a date on which the asset wasn't owned.
pub fn History.check_date(self, date: Date) {
  if date < @purchase.date { fail Refusal.before_purchase }
  if @disposal is some(disposal) and date > disposal.date { fail Refusal.after_disposal }
}

// Transfers are left out. They can't be voided, so they mustn't stand in the way of a correction
// to the date of purchase or disposal.
fn History.check_dates(self) {
  for improvement in @improvements { @check_date(improvement.date) }
  for revision in @revisions { @check_date(revision.date) }
  if @disposal is some(disposal) { @check_date(disposal.date) }
}

fn History.check_size(self) {
  if [@improvements.size, @revisions.size, @transfers.size].any(size => size > max_of_each_kind) {
    fail Refusal.too_many_entries
  }

  if @purchase.cost + @improvements.sum(each => each.amount) > money.max_amount {
    fail Refusal.cost_too_large
  }
}

// An age names a month of the asset's life. It's 0 in the month of purchase, and negative before.
// No two months of the calendar are further apart than this.
pub type Age = Int where -120_000 <= it <= 120_000

pub fn History.age_in(self, month: YearMonth) -> Age {
  @purchase.date.year_month().months_until(month)
}

pub fn History.age_on(self, date: Date) -> Age { @age_in(date.year_month()) }

pub fn History.month_at(self, age: Age) -> YearMonth {
  claim @age_in(result) == age

  @purchase.date.year_month().plus_months(age) else panic("an age is that of a real month")
}

// The estimate of the asset's whole life that stands at the end of this month.
pub fn History.life_at(self, age: Int) -> Int {
  @revisions.last_where(each => @age_on(each.date) <= age)?.life_months else @purchase.life_months
}

// The month after which nothing moves.
pub fn History.last_age(self) -> Age {
  if @disposal is some(disposal) { return @age_on(disposal.date) }

  var last = @purchase.life_months - 1
  if @revisions.last() is some(revision) {
    last = max(revision.life_months - 1, @age_on(revision.date))
  }

  for improvement in @improvements { last = max(last, @age_on(improvement.date)) }
  last
}
