// The audit table, which explains how each class's balances changed over some months.
import json { Json }
import ./balances { Movement }
import ./money { Money }

pub data Cost {
  opening: Money,
  purchases: Money,
  improvements: Money,
  disposals: Money,
  reclassified: Money,
  closing: Money,
}

pub data Accumulated {
  opening: Money,
  expense: Money,
  disposals: Money,
  reclassified: Money,
  closing: Money,
}

pub data Row { class_id: Int?, cost: Cost, accumulated: Accumulated, net_value: Money }
pub data RollForward is Json { classes: List<Row>, total: Row }

// What moved a class's balances in all the months before a period, and then in the period.
pub data ClassPeriod { class_id: Int?, earlier: Movement, during: Movement }

spec fn adds_up(row: Row) -> Bool {
  (cost, worn) = (row.cost, row.accumulated)
  cost.opening + cost.purchases + cost.improvements - cost.disposals + cost.reclassified
      == cost.closing
    and worn.opening + worn.expense - worn.disposals + worn.reclassified == worn.closing
    and row.net_value == cost.closing - worn.closing
}

pub fn of(classes: [ClassPeriod]) -> RollForward {
  claim adds_up(result.total) and every row in result.classes { adds_up(row) }

  // No balance is hidden in a row that's left out.
  claim result.total.cost.opening == result.classes.sum(row => row.cost.opening)
  claim result.total.cost.closing == result.classes.sum(row => row.cost.closing)
  claim result.total.accumulated.opening == result.classes.sum(row => row.accumulated.opening)
  claim result.total.accumulated.closing == result.classes.sum(row => row.accumulated.closing)

  var earlier = Movement {}, during = Movement {}
  var rows = List<Row>()
  for class in classes {
    earlier = earlier.plus(class.earlier)
    during = during.plus(class.during)
    row = row_of(class)
    if not row.is_zero() { rows.push(row) }
  }

  RollForward { classes: rows, total: row_of(ClassPeriod { class_id: none, earlier, during }) }
}

fn row_of(class: ClassPeriod) -> Row {
  ClassPeriod { class_id, earlier, during } = class
  cost = Cost {
    opening: earlier.cost(),
    purchases: during.purchases,
    improvements: during.improvements,
    disposals: during.cost_disposals,
    reclassified: during.cost_reclassified,
    closing: earlier.cost() + during.cost(),
  }

  accumulated = Accumulated {
    opening: earlier.accumulated(),
    expense: during.expense,
    disposals: during.accumulated_disposals,
    reclassified: during.accumulated_reclassified,
    closing: earlier.accumulated() + during.accumulated(),
  }

  Row { class_id, cost, accumulated, net_value: cost.closing - accumulated.closing }
}

fn Row.is_zero(self) -> Bool {
  self == row_of(ClassPeriod { class_id: @class_id, earlier: Movement {}, during: Movement {} })
}
