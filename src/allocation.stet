// Divides a month's expense among the departments that held the asset, by days.
import time { YearMonth }
import ./history { History }
import ./money { Money }

// An amount for each department, by its id.
pub type Charges = Map<Int, Money>

// Whether the department was given the asset on or before the month's last day.
spec fn has_received(asset: History, department_id: Int, month: YearMonth) -> Bool {
  department_id == asset.purchase.department_id or any transfer in asset.transfers {
    transfer.department_id == department_id and transfer.date <= month.last_day()
  }
}

pub fn divide(asset: History, month: YearMonth, expense: Money) -> Charges {
  claim result.values().sum() == expense
  claim every department_id, _ in result { has_received(asset, department_id, month) }

  var charges = Charges()
  if expense == 0 { return charges }

  days = days_held(asset, month)
  shares = expense.split_by_weights(days.values()) else panic("an asset with expense is held")
  for at, department_id in days.keys() {
    invariant charges.values().sum() == shares[..at].sum()

    charges.get_or_insert(department_id, 0) += shares[at]
  }

  charges
}

// Each department's days, in the order that they first held the asset in this month.
fn days_held(asset: History, month: YearMonth) -> Map<Int, Int> {
  claim every department_id, _ in result { has_received(asset, department_id, month) }

  last_day = month.last_day()
  var days = Map<Int, Int>()
  var holder = asset.purchase.department_id
  var since = max(month.first_day().day_number(), asset.purchase.date.day_number())
  for transfer in asset.transfers {
    invariant has_received(asset, holder, month)

    if transfer.date > last_day { break }
    handed_over = transfer.date.day_number()
    if handed_over > since {
      days.get_or_insert(holder, 0) += handed_over - since
      since = handed_over
    }

    holder = transfer.department_id
  }

  end = last_day.day_number() + 1
  if end > since { days.get_or_insert(holder, 0) += end - since }
  days
}
