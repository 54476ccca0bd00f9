// A month's journal for the general ledger. It has nothing to do with journal.stet's entries.
import json { Json }
import sql { Row }
import ./balances { Movement }
import ./classes { Codes }
import ./money { Money }

// In the order that a journal has them.
pub type Event = reclassification | addition | depreciation | disposal

// Which of a class's accounts a posting is to.
pub type Kind = cost | accumulated | expense | clearing | gain

pub data Posting {
  event: Event,
  class_id: Int?,
  kind: Kind,
  account: Text?,
  department_id: Int?,
  amount: Money,  // It's positive for a debit.
}

pub data Journal is Json { postings: List<Posting> }

pub data Charge is Row { department_id: Int, amount: Money }

// One class's part of a month. Its `charges` are in order of department, and include catch-up.
pub data ClassMonth { class_id: Int?, codes: Codes?, moved: Movement, charges: List<Charge> }

// Within an event, the classes keep the order that they're given in.
pub fn journal_of(month: [ClassMonth]) -> Journal {
  var all = List<Posting>()
  for class in month { all.append(class.postings()) }
  Journal { postings: all.filter(each => each.amount != 0).sorted_by(each => Int(each.event)) }
}

fn ClassMonth.postings(self) -> List<Posting> {
  added = @moved.purchases + @moved.improvements
  gain = @moved.proceeds - (@moved.cost_disposals - @moved.accumulated_disposals)
  var all = List<Posting>()

  all.push(@debit(:reclassification, :cost, @moved.cost_reclassified))
  all.push(@credit(:reclassification, :accumulated, @moved.accumulated_reclassified))

  all.push(@debit(:addition, :cost, added))
  all.push(@credit(:addition, :clearing, added))

  for charge in @charges {
    all.push(@debit(:depreciation, :expense, charge.amount, charge.department_id))
  }

  all.push(@credit(:depreciation, :accumulated, @moved.expense))

  all.push(@debit(:disposal, :clearing, @moved.proceeds))
  all.push(@debit(:disposal, :accumulated, @moved.accumulated_disposals))
  all.push(@credit(:disposal, :cost, @moved.cost_disposals))
  all.push(@credit(:disposal, :gain, gain))
  all
}

fn ClassMonth.debit(
  self,
  event: Event,
  kind: Kind,
  amount: Money,
  department_id: Int? = none,
) -> Posting {
  account = @codes.map(codes => code_of(codes, kind))
  Posting { event, class_id: @class_id, kind, account, department_id, amount }
}

fn ClassMonth.credit(self, event: Event, kind: Kind, amount: Money) -> Posting {
  @debit(event, kind, -amount)
}

fn code_of(codes: Codes, kind: Kind) -> Text {
  match kind {
    :cost => codes.cost
    :accumulated => codes.accumulated
    :expense => codes.expense
    :clearing => codes.clearing
    :gain => codes.gain
  }
}
