// What has happened to one asset, going by the dates of its entries and not by when they were made.
import json { Json }
import time { Date, YearMonth }
import ./money { Amount, Money, Price }

// These two keep the longest schedule to a few thousand months.
pub type EntryDate = Date where 1900 <= it.year <= 2199, "must be in the years 1900 to 2199"
pub type Life = Int where 1 <= it <= 1200

// The most improvements, revisions or transfers that one asset may have.
const max_of_each_kind = 1000

pub data Purchase is Json {
  date: EntryDate,
  cost: Price,
  scrap_value: Amount,
  life_months: Life,
  department_id: Int,
}

pub data Improvement is Json { date: EntryDate, amount: Price }

// `life_months` is the whole life, counted from the month of purchase.
pub data Revision is Json { date: EntryDate, life_months: Life }

// `date` is the first day on which the department holds the asset.
pub data Transfer is Json { date: EntryDate, department_id: Int }
pub data Disposal is Json { date: EntryDate, proceeds: Amount = 0 }

pub type Entry =
  | purchase(Purchase)
  | improvement(Improvement)
  | revision(Revision)
  | transfer(Transfer)
  | disposal(Disposal)

// Why some entries can't all be true of one asset.
pub type Refusal =
  | scrap_above_cost
  | before_purchase
  | after_disposal
  | already_disposed
  | cost_too_large
  | too_many_entries

// Revisions and transfers are in order of date, and then of entry.
pub type History {
  pub readonly purchase: Purchase,
  pub readonly improvements: List<Improvement>,
  pub readonly revisions: List<Revision>,
  pub readonly transfers: List<Transfer>,
  pub readonly disposal: Disposal?,
}
  claim @purchase.scrap_value <= @purchase.cost
  claim if @disposal is some(disposal) {
    @purchase.date <= disposal.date and every each in @improvements { each.date <= disposal.date }
  }
  claim every i in 0..@revisions.size, j in 0..i { @revisions[j].date <= @revisions[i].date }
  claim every i in 0..@transfers.size, j in 0..i { @transfers[j].date <= @transfers[i].date }

// Whether the history has each of these entries once, and nothing else, with those of one day in
// the order of entry.
spec fn is_made_of(asset: History, entries: [Entry]) -> Bool {
  entries.has(:purchase(asset.purchase))
    and asset.improvements == improvements_in(entries)
    and keeps_ties(asset.revisions, revisions_in(entries), (a, b) => a.date < b.date)
    and keeps_ties(asset.transfers, transfers_in(entries), (a, b) => a.date < b.date)
    and match asset.disposal {
      some(disposal) => entries.has(:disposal(disposal))
      none => entries.all(entry => entry is not :disposal(_))
    }
}

spec fn improvements_in(entries: [Entry]) -> List<Improvement> {
  entries.filter_map(entry => if entry is :improvement(each) { each } else { none })
}

spec fn revisions_in(entries: [Entry]) -> List<Revision> {
  entries.filter_map(entry => if entry is :revision(each) { each } else { none })
}

spec fn transfers_in(entries: [Entry]) -> List<Transfer> {
  entries.filter_map(entry => if entry is :transfer(each) { each } else { none })
}

// Takes the entries that stand, in the order they were made. Returns none if there's no purchase
// among them, which leaves the asset off the books.
pub fn History.of(entries: [Entry]) -> History? {
  claim if succeeds {
    (result is none) == entries.all(entry => entry is not :purchase(_))
  }

  claim if succeeds and result is some(asset) { is_made_of(asset, entries) }

  var bought: Purchase? = none, disposal: Disposal? = none
  var improvements = List<Improvement>(), revisions = List<Revision>(), transfers = List<Transfer>()
  for at, entry in entries {
    invariant if bought is some(purchase) { entries.has(:purchase(purchase)) }

    // Each list has the entries of its kind so far.
    invariant improvements == improvements_in(entries[..at])
    invariant revisions == revisions_in(entries[..at]) and transfers == transfers_in(entries[..at])

    match entry {
      :purchase(each) => bought = each
      :improvement(each) => improvements.push(each)
      :revision(each) => revisions.push(each)
      :transfer(each) => transfers.push(each)
      :disposal(_) if disposal is not none => fail Refusal.already_disposed
      :disposal(each) => disposal = each
    }
  }

  purchase = try bought
  if purchase.scrap_value > purchase.cost { fail Refusal.scrap_above_cost }

  revisions.sort_by(revision => revision.date)
  transfers.sort_by(transfer => transfer.date)

  // Transfers are left out. They can't be voided, so they mustn't stand in the way of a correction
  // to the date of purchase or disposal.
  for improvement in improvements { check_owned(purchase, disposal, improvement.date) }
  for revision in revisions { check_owned(purchase, disposal, revision.date) }
  if disposal is some(last) { check_owned(purchase, disposal, last.date) }

  history = History { purchase, improvements, revisions, transfers, disposal }
  history.check_size()
  history
}

// Refuses a date on which the asset wasn't owned.
pub fn History.check_date(self, date: Date) { check_owned(@purchase, @disposal, date) }

fn check_owned(purchase: Purchase, disposal: Disposal?, date: Date) {
  if date < purchase.date { fail Refusal.before_purchase }
  if disposal is some(last) and date > last.date { fail Refusal.after_disposal }
}

fn History.check_size(self) {
  if [@improvements.size, @revisions.size, @transfers.size].any(size => size > max_of_each_kind) {
    fail Refusal.too_many_entries
  }

  if @purchase.cost + @improvements.sum(each => each.amount) > money.max_amount {
    fail Refusal.cost_too_large
  }
}

// An age names a month of the asset's life. It's 0 in the month of purchase, and negative before.
// No two months of the calendar are further apart than this.
pub type Age = Int where -120_000 <= it <= 120_000

pub fn History.age_in(self, month: YearMonth) -> Age {
  claim result == 12 * (month.year - @purchase.date.year) + month.month - @purchase.date.month

  @purchase.date.year_month().months_until(month)
}

pub fn History.age_on(self, date: Date) -> Age {
  claim result == 12 * (date.year - @purchase.date.year) + date.month - @purchase.date.month

  @age_in(date.year_month())
}

pub fn History.month_at(self, age: Age) -> YearMonth {
  claim @age_in(result) == age

  @purchase.date.year_month().plus_months(age) else panic("an age is that of a real month")
}

// Of the first `count` revisions, the one with the latest date in this month or before. Of two on
// one day, it's the one entered last.
spec fn History.latest_revision(self, age: Int, count: Int) -> Revision? {
  decreases count

  revision = try @revisions.get(count - 1)
  other = @latest_revision(age, count - 1)
  if @age_on(revision.date) > age { return other }
  if other is some(rival) and rival.date > revision.date { other } else { revision }
}

pub spec fn History.standing_life(self, age: Int) -> Int {
  @latest_revision(age, @revisions.size)?.life_months else @purchase.life_months
}

// The estimate of the asset's whole life that stands at the end of this month.
pub fn History.life_at(self, age: Int) -> Int {
  claim result == @standing_life(age)

  @revisions.last_where(each => @age_on(each.date) <= age)?.life_months else @purchase.life_months
}

// The date of its disposal, if that's in this month or before.
pub fn History.disposed_by(self, age: Int) -> Date? {
  disposal = try @disposal
  if @age_on(disposal.date) <= age { disposal.date } else { none }
}

// The month after which nothing moves.
pub fn History.last_age(self) -> Age {
  claim result >= 0 and every each in @improvements { @age_on(each.date) <= result }
  claim if @disposal is some(disposal) {
    result == @age_on(disposal.date)
  } else {
    every age: Int {
      if age >= result { @standing_life(age) <= result + 1 }
    }
  }

  if @disposal is some(disposal) { return @age_on(disposal.date) }

  var last = @purchase.life_months - 1
  if @revisions.last() is some(revision) {
    last = max(revision.life_months - 1, @age_on(revision.date))
  }

  for improvement in @improvements { last = max(last, @age_on(improvement.date)) }
  last
}
