// The general ledger's view of the lines. It keeps cost and accumulated depreciation apart, and
// keeps them by class.
import sql { Row }
import ./money { Money }
import ./schedule { Line }

// What moved a class's two balances over some months.
pub data Movement is Row {
  purchases: Money = 0,
  improvements: Money = 0,
  cost_disposals: Money = 0,
  cost_reclassified: Money = 0,
  expense: Money = 0,
  accumulated_disposals: Money = 0,
  accumulated_reclassified: Money = 0,
  proceeds: Money = 0,  // These affect neither balance.
}

// By the class's id, which is none for the assets that have no class.
pub type Movements = Map<Int?, Movement>

// How much it adds to the balance of cost.
pub fn Movement.cost(self) -> Money {
  @purchases + @improvements - @cost_disposals + @cost_reclassified
}

// How much it adds to the balance of accumulated depreciation.
pub fn Movement.accumulated(self) -> Money {
  @expense - @accumulated_disposals + @accumulated_reclassified
}

pub fn Movement.plus(self, other: Movement) -> Movement {
  Movement {
    purchases: @purchases + other.purchases,
    improvements: @improvements + other.improvements,
    cost_disposals: @cost_disposals + other.cost_disposals,
    cost_reclassified: @cost_reclassified + other.cost_reclassified,
    expense: @expense + other.expense,
    accumulated_disposals: @accumulated_disposals + other.accumulated_disposals,
    accumulated_reclassified: @accumulated_reclassified + other.accumulated_reclassified,
    proceeds: @proceeds + other.proceeds,
  }
}

// An asset's balances, which are zero while it's disposed of.
data Balances { cost: Money = 0, accumulated: Money = 0 }

spec fn movement_of(moved: Movements, class_id: Int?) -> Movement {
  moved.get(class_id) else Movement {}
}

spec fn only_if(applies: Bool, amount: Money) -> Money {
  if applies { amount } else { 0 }
}

// Adds an asset's line to its month's movements. `was_disposed` and `old_class` are as its line
// before left them.
pub fn add_line(
  edit moved: Movements,
  line: Line,
  was_disposed: Bool,
  old_class: Int?,
  new_class: Int?,
) {
  // The old class loses the asset's opening balances, and the new one gains its closing balances.
  claim every id: Int? {
    (was, now) = (movement_of(old moved, id), movement_of(moved, id))
    had_it = id == old_class and not was_disposed
    gets_it = id == new_class and not was_disposed
    has_it = id == new_class and line.disposed_on is none
    cost = line.cost_to_date - line.current.cost() - line.catch_up.cost()
    worn = line.expense_to_date - line.current.expense - line.catch_up.expense
    now.cost() == was.cost() - only_if(had_it, cost) + only_if(has_it, line.cost_to_date)
      and now.accumulated()
        == was.accumulated() - only_if(had_it, worn) + only_if(has_it, line.expense_to_date)
      and now.cost_reclassified
        == was.cost_reclassified - only_if(had_it, cost) + only_if(gets_it, cost)
      and now.accumulated_reclassified
        == was.accumulated_reclassified - only_if(had_it, worn) + only_if(gets_it, worn)
  }

  // All that the line moves belongs to the new class, catch-up included.
  claim every id: Int? {
    (was, now) = (movement_of(old moved, id), movement_of(moved, id))
    all = line.current.plus(line.catch_up)
    now.purchases == was.purchases + only_if(id == new_class, all.purchases)
      and now.improvements == was.improvements + only_if(id == new_class, all.improvements)
      and now.expense == was.expense + only_if(id == new_class, all.expense)
      and now.proceeds == was.proceeds + only_if(id == new_class, all.proceeds)
  }

  // A change of class makes and loses no money.
  claim moved.values().sum(each => each.cost_reclassified)
    == (old moved).values().sum(each => each.cost_reclassified)
  claim moved.values().sum(each => each.accumulated_reclassified)
    == (old moved).values().sum(each => each.accumulated_reclassified)

  flows = line.current.plus(line.catch_up)
  to_date = Balances { cost: line.cost_to_date, accumulated: line.expense_to_date }
  earlier = Balances {
    cost: to_date.cost - flows.cost(),
    accumulated: to_date.accumulated - flows.expense,
  }

  opening = if was_disposed { Balances {} } else { earlier }
  closing = if line.disposed_on is none { to_date } else { Balances {} }

  // These cancel out if the class is the same.
  edit from = moved.get_or_insert(old_class, Movement {})
  from.cost_reclassified -= opening.cost
  from.accumulated_reclassified -= opening.accumulated
  edit to = moved.get_or_insert(new_class, Movement {})
  to.cost_reclassified += opening.cost
  to.accumulated_reclassified += opening.accumulated

  to.purchases += flows.purchases
  to.improvements += flows.improvements
  to.expense += flows.expense
  to.proceeds += flows.proceeds
  to.cost_disposals += opening.cost + flows.cost() - closing.cost
  to.accumulated_disposals += opening.accumulated + flows.expense - closing.accumulated
}
