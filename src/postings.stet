// A month's journal for the general ledger.
import json { Json }
import sql { Row }
import ./allocation { Charges }
import ./balances { Movement }
import ./money { Money }
import ./names { Name }

// In the order that a journal has them.
pub type Event = reclassification | addition | depreciation | disposal

// Which of a class's accounts a posting is to.
pub type Kind = cost | accumulated | expense | clearing | gain

// The general ledger's code for each of a class's accounts.
pub data Codes is Json, Row {
  cost: Name,
  accumulated: Name,
  expense: Name,
  clearing: Name,
  gain: Name,
}

pub data Posting {
  event: Event,
  class_id: Int?,
  kind: Kind,
  account: Text?,
  department_id: Int?,
  amount: Money,  // It's positive for a debit.
}

pub data Journal is Json { postings: List<Posting> }

// One class's part of a month. Its `charges` are in order of department, and include catch-up.
pub data ClassMonth { class_id: Int?, codes: Codes?, moved: Movement, charges: Charges }

spec fn total_of(postings: [Posting], event: Event) -> Money {
  postings.sum(each => if each.event == event { each.amount } else { Money(0) })
}

spec fn posted_to(postings: [Posting], class_id: Int?, kind: Kind) -> Money {
  postings.sum(each => if each.class_id == class_id and each.kind == kind {
    each.amount
  } else {
    Money(0)
  })
}

// What the database checks as a month closes.
spec fn is_sound(month: [ClassMonth]) -> Bool {
  month.sum(class => class.moved.cost_reclassified) == 0
    and month.sum(class => class.moved.accumulated_reclassified) == 0
    and every class in month { class.charges.values().sum() == class.moved.expense }
}

spec fn ClassMonth.cost_change(self, class_id: Int?) -> Money {
  if class_id != @class_id { return 0 }
  @moved.purchases + @moved.improvements - @moved.cost_disposals + @moved.cost_reclassified
}

spec fn ClassMonth.accumulated_change(self, class_id: Int?) -> Money {
  if class_id != @class_id { return 0 }
  @moved.expense - @moved.accumulated_disposals + @moved.accumulated_reclassified
}

// Within an event, the classes keep the order that they're given in.
pub fn journal_of(month: [ClassMonth]) -> Journal {
  claim if is_sound(month) {
    every event: Event { total_of(result.postings, event) == 0 }
  }

  claim every id: Int? {
    posted_to(result.postings, id, :cost) == month.sum(class => class.cost_change(id))
  }

  claim every id: Int? {
    -posted_to(result.postings, id, :accumulated)
      == month.sum(class => class.accumulated_change(id))
  }

  var all = List<Posting>()
  for at, next in month {
    invariant total_of(all, :reclassification)
      == month[..at].sum(class => class.moved.cost_reclassified)
        - month[..at].sum(class => class.moved.accumulated_reclassified)
    invariant total_of(all, :addition) == 0 and total_of(all, :disposal) == 0
    invariant if is_sound(month) { total_of(all, :depreciation) == 0 }
    invariant every id: Int? {
      posted_to(all, id, :cost) == month[..at].sum(class => class.cost_change(id))
    }

    invariant every id: Int? {
      -posted_to(all, id, :accumulated) == month[..at].sum(class => class.accumulated_change(id))
    }

    all.append(next.postings())
  }

  Journal { postings: tidied(all) }
}

// In order of event, leaving out the zeros.
fn tidied(all: [Posting]) -> List<Posting> {
  claim every event: Event { total_of(result, event) == total_of(all, event) }
  claim every id: Int?, kind: Kind { posted_to(result, id, kind) == posted_to(all, id, kind) }

  all.filter(each => each.amount != 0).sorted_by(each => Int(each.event))
}

// Those of each event are in the journal's order.
fn ClassMonth.postings(self) -> List<Posting> {
  claim total_of(result, :reclassification)
    == @moved.cost_reclassified - @moved.accumulated_reclassified
  claim total_of(result, :depreciation) == @charges.values().sum() - @moved.expense
  claim total_of(result, :addition) == 0 and total_of(result, :disposal) == 0
  claim every id: Int? { posted_to(result, id, :cost) == @cost_change(id) }
  claim every id: Int? {
    -posted_to(result, id, :accumulated) == @accumulated_change(id)
  }

  var all = List<Posting>()
  for department_id, amount in @charges {
    invariant every id: Int? { posted_to(all, id, :cost) == 0 }
    invariant every id: Int? { posted_to(all, id, :accumulated) == 0 }

    all.push(@debit(:depreciation, :expense, amount, department_id))
  }

  added = @moved.purchases + @moved.improvements
  gain = @moved.proceeds - (@moved.cost_disposals - @moved.accumulated_disposals)
  all + [
    @credit(:depreciation, :accumulated, @moved.expense),
    @debit(:reclassification, :cost, @moved.cost_reclassified),
    @credit(:reclassification, :accumulated, @moved.accumulated_reclassified),
    @debit(:addition, :cost, added),
    @credit(:addition, :clearing, added),
    @debit(:disposal, :clearing, @moved.proceeds),
    @debit(:disposal, :accumulated, @moved.accumulated_disposals),
    @credit(:disposal, :cost, @moved.cost_disposals),
    @credit(:disposal, :gain, gain),
  ]
}

fn ClassMonth.debit(
  self,
  event: Event,
  kind: Kind,
  amount: Money,
  department_id: Int? = none,
) -> Posting {
  account = @codes.map(codes => code_of(codes, kind))
  Posting { event, class_id: @class_id, kind, account, department_id, amount }
}

fn ClassMonth.credit(self, event: Event, kind: Kind, amount: Money) -> Posting {
  @debit(event, kind, -amount)
}

fn code_of(codes: Codes, kind: Kind) -> Text {
  match kind {
    :cost => codes.cost
    :accumulated => codes.accumulated
    :expense => codes.expense
    :clearing => codes.clearing
    :gain => codes.gain
  }
}
