// The movements of value over some months, for one asset or for many.
import json { Json }
import sql { Row }
import ./money { Money }

pub data Flows is Json, Row {
  purchases: Money,
  improvements: Money,
  expense: Money,
  disposals: Money,  // The remaining value of what was disposed of.
  proceeds: Money,   // What it fetched, which doesn't affect the value on the books.
}

pub const zero = Flows { purchases: 0, improvements: 0, expense: 0, disposals: 0, proceeds: 0 }

pub fn Flows.cost(self) -> Money { @purchases + @improvements }
pub fn Flows.remaining_value(self) -> Money { @cost() - @expense }

// How much these add to the value on the books.
pub fn Flows.net(self) -> Money {
  claim result == @purchases + @improvements - @expense - @disposals

  @remaining_value() - @disposals
}

pub fn Flows.plus(self, other: Flows) -> Flows {
  Flows {
    purchases: @purchases + other.purchases,
    improvements: @improvements + other.improvements,
    expense: @expense + other.expense,
    disposals: @disposals + other.disposals,
    proceeds: @proceeds + other.proceeds,
  }
}

pub fn Flows.minus(self, other: Flows) -> Flows {
  Flows {
    purchases: @purchases - other.purchases,
    improvements: @improvements - other.improvements,
    expense: @expense - other.expense,
    disposals: @disposals - other.disposals,
    proceeds: @proceeds - other.proceeds,
  }
}
