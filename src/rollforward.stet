// The audit table, which explains how each class's balances changed over some months.
import json { Json }
import ./balances { Movement }
import ./money { Money }

pub data Cost {
  opening: Money,
  purchases: Money,
  improvements: Money,
  disposals: Money,
  reclassified: Money,
  closing: Money,
}

pub data Accumulated {
  opening: Money,
  expense: Money,
  disposals: Money,
  reclassified: Money,
  closing: Money,
}

pub data Row { class_id: Int?, cost: Cost, accumulated: Accumulated, net_value: Money }
pub data RollForward is Json { classes: List<Row>, total: Row }

// What moved a class's balances in all the months before a period, and then in the period.
pub data ClassPeriod { class_id: Int?, earlier: Movement, during: Movement }

pub fn of(classes: [ClassPeriod]) -> RollForward {
  var earlier = Movement {}, during = Movement {}
  var rows = List<Row>()
  for class in classes {
    earlier = earlier.plus(class.earlier)
    during = during.plus(class.during)
    row = row_of(class)
    if not row.is_zero() { rows.push(row) }
  }

  RollForward { classes: rows, total: row_of(ClassPeriod { class_id: none, earlier, during }) }
}

fn row_of(class: ClassPeriod) -> Row {
  ClassPeriod { class_id, earlier, during } = class
  cost = Cost {
    opening: earlier.cost(),
    purchases: during.purchases,
    improvements: during.improvements,
    disposals: during.cost_disposals,
    reclassified: during.cost_reclassified,
    closing: earlier.cost() + during.cost(),
  }

  accumulated = Accumulated {
    opening: earlier.accumulated(),
    expense: during.expense,
    disposals: during.accumulated_disposals,
    reclassified: during.accumulated_reclassified,
    closing: earlier.accumulated() + during.accumulated(),
  }

  Row { class_id, cost, accumulated, net_value: cost.closing - accumulated.closing }
}

fn Row.is_zero(self) -> Bool {
  self == row_of(ClassPeriod { class_id: @class_id, earlier: Movement {}, during: Movement {} })
}
