// Entries for tests.
import time { Date }
import ../history {
  Disposal, Entry, EntryDate, History, Improvement, Life, Purchase, Revision, Transfer,
}
import ../money { Amount, Price }

fn day(text: Str) -> EntryDate { Date.read(text) else panic("a test's date is valid") }

// The asset starts in department 1.
pub fn bought(date: Str, cost: Price, scrap_value: Amount, life_months: Life) -> Entry {
  :purchase(Purchase { date: day(date), cost, scrap_value, life_months, department_id: 1 })
}

// The purchase that `bodies.press` makes.
pub fn press() -> Entry { bought("2026-01-01", 1300, 100, 12) }

pub fn improved(date: Str, amount: Price) -> Entry {
  :improvement(Improvement { date: day(date), amount })
}

pub fn revised(date: Str, life_months: Life) -> Entry {
  :revision(Revision { date: day(date), life_months })
}

pub fn moved(date: Str, department_id: Int) -> Entry {
  :transfer(Transfer { date: day(date), department_id })
}

pub fn sold(date: Str, proceeds: Amount) -> Entry {
  :disposal(Disposal { date: day(date), proceeds })
}

pub fn history_of(entries: [Entry]) -> History {
  History.of(entries) else panic("a test's asset has a purchase")
}
