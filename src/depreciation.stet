// Straight-line depreciation, as if every entry had been made on time. Each month takes an equal
// part of the value that's left above scrap, so an improvement or a revised life changes its own
// month and those after it, and the last month takes the odd cents.
import ./flows { Flows }
import ./history { Age, History }
import ./money { Money }

// ## The method
// Each of these is about all the months before the one that has this age.

pub spec fn improvements_before(asset: History, age: Int) -> Money {
  claim result >= 0

  asset.improvements.sum(each => if asset.age_on(each.date) < age { each.amount } else { Money(0) })
}

pub spec fn is_gone_before(asset: History, age: Int) -> Bool {
  asset.disposal is some(disposal) and asset.age_on(disposal.date) < age
}

spec fn depreciable_before(asset: History, age: Int) -> Money {
  asset.purchase.cost + improvements_before(asset, age) - asset.purchase.scrap_value
}

pub spec fn expense_before(asset: History, age: Int) -> Money {
  decreases age

  if age <= 0 { return 0 }
  earlier = expense_before(asset, age - 1)
  if is_gone_before(asset, age) { return earlier }
  months_left = max(asset.standing_life(age - 1) - (age - 1), 1)
  earlier + Money.units((depreciable_before(asset, age) - earlier).units / months_left)
}

// Whether `total` is what the months before this age should add up to.
pub spec fn is_due_before(asset: History, age: Int, total: Flows) -> Bool {
  if age <= 0 { return total == flows.zero }
  remaining = total.purchases + total.improvements - total.expense
  total.purchases == asset.purchase.cost
    and total.improvements == improvements_before(asset, age)
    and total.expense == expense_before(asset, age)
    and remaining >= asset.purchase.scrap_value
    and if is_gone_before(asset, age) and asset.disposal is some(disposal) {
      total.disposals == remaining and total.proceeds == disposal.proceeds
    } else {
      total.disposals == 0 and total.proceeds == 0
    }
}

// After the history's last month, every improvement is in, and the asset is gone or worth its
// scrap.
pub proof fn ends_by_last_age(asset: History, age: Int) {
  require age > asset.last_age()
  claim age > 0 and improvements_before(asset, age) == asset.improvements.sum(each => each.amount)
  claim if asset.disposal is none {
    expense_before(asset, age) == depreciable_before(asset, age)
  } else {
    is_gone_before(asset, age)
  }
}

// ## One month

// Takes the totals of all earlier months, and returns them with this month added.
pub fn add_month(asset: History, age: Age, earlier: Flows) -> Flows {
  proved require is_due_before(asset, age, earlier)
  claim is_due_before(asset, age + 1, result)

  // No month earns money, and none is charged for an asset that's not yet bought or already gone.
  claim result.expense >= earlier.expense
  claim if age < 0 or is_gone_before(asset, age + 1) { result.expense == earlier.expense }

  // Rounding strands no cent: from the last month of its life, an asset is worth just its scrap.
  claim if age >= 0 and age + 1 >= asset.standing_life(age) and not is_gone_before(asset, age + 1) {
    result.remaining_value() == asset.purchase.scrap_value
  }

  if age < 0 { return earlier }

  improvements = asset.improvements.sum(each => if asset.age_on(each.date) <= age {
    each.amount
  } else {
    Money(0)
  })

  var total = Flows { ..earlier, purchases: asset.purchase.cost, improvements }

  if asset.disposal is some(disposal) and asset.age_on(disposal.date) <= age {
    total.disposals = total.remaining_value()
    total.proceeds = disposal.proceeds
  } else {
    // Once the life is over, as after a revision that cuts it short, the rest is due at once.
    months_left = max(asset.life_at(age) - age, 1)
    total.expense += (total.remaining_value() - asset.purchase.scrap_value).div(months_left, :down)
  }

  total
}
