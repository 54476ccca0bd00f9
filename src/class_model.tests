// A slow model of the journal and the roll-forward. The code adds up stored movements, and this
// looks at where each asset stood at each close.
import ./model { Position }
import ./money { Money }
import ./postings { Event, Kind, Posting }
import ./rollforward { Accumulated, Cost, RollForward, Row }

// Where an asset stood at a close, whether or not it had a line.
pub data Placed { class_id: Int?, at: Position }

// One asset, at the close before a month and at the month's own.
pub data Change { before: Placed, after: Placed }

const groups: [Int?] = [none, 1, 2]

// Each of these is in cents, and is the asset's total to date.
type Figure =
  | purchases
  | improvements
  | expense
  | proceeds
  | gain
  | cost
  | accumulated
  | cost_gone
  | accumulated_gone

fn Figure.of(self, at: Position) -> Int {
  is_gone = at.sold_on is not none
  match self {
    :purchases => at.cost
    :improvements => at.improvements
    :expense => at.expense
    :proceeds => at.proceeds
    :gain => at.proceeds - at.disposed
    :cost => if is_gone { 0 } else { at.cost + at.improvements }
    :accumulated => if is_gone { 0 } else { at.expense }
    :cost_gone => if is_gone { at.cost + at.improvements } else { 0 }
    :accumulated_gone => if is_gone { at.expense } else { 0 }
  }
}

// The changes of some months, as they affect the classes in `ids`.
data View { months: List<List<Change>>, ids: List<Int?> }

fn View.part(self, class_id: Int?, cents: Int) -> Money {
  Money.units(if @ids.has(class_id) { cents } else { 0 })
}

fn View.opening(self, figure: Figure) -> Money {
  @months[0].sum(each => @part(each.before.class_id, figure.of(each.before.at)))
}

fn View.closing(self, figure: Figure) -> Money {
  @months[@months.size - 1].sum(each => @part(each.after.class_id, figure.of(each.after.at)))
}

fn View.growth(self, cents: fn(Position) -> Int) -> Money {
  @months.sum(month => month.sum(each => {
    @part(each.after.class_id, cents(each.after.at) - cents(each.before.at))
  }))
}

fn View.moved(self, figure: Figure) -> Money { @growth(at => figure.of(at)) }

fn View.reclassified(self, figure: Figure) -> Money {
  @months.sum(month => month.sum(each => {
    balance = figure.of(each.before.at)
    @part(each.after.class_id, balance) - @part(each.before.class_id, balance)
  }))
}

fn View.row(self, class_id: Int?) -> Row {
  Row {
    class_id,
    cost: Cost {
      opening: @opening(:cost),
      purchases: @moved(:purchases),
      improvements: @moved(:improvements),
      disposals: @moved(:cost_gone),
      reclassified: @reclassified(:cost),
      closing: @closing(:cost),
    },
    accumulated: Accumulated {
      opening: @opening(:accumulated),
      expense: @moved(:expense),
      disposals: @moved(:accumulated_gone),
      reclassified: @reclassified(:accumulated),
      closing: @closing(:accumulated),
    },
    net_value: @closing(:cost) - @closing(:accumulated),
  }
}

pub fn rollforward_of(months: [List<Change>]) -> RollForward {
  nothing = View { months, ids: [] }
  rows = groups.map(id => View { months, ids: [id] }.row(id))
  RollForward {
    classes: rows.filter(row => row != nothing.row(row.class_id)),
    total: View { months, ids: groups }.row(none),
  }
}

// As Staff.add_classes has them.
table first_code(class_id: Int, kind: Kind) -> Str {
  1 | :cost        => "1500"
  _ | :cost        => "1600"
  1 | :accumulated => "1590"
  _ | :accumulated => "1690"
  1 | :expense     => "6100"
  _ | :expense     => "6200"
  _ | :clearing    => "2100"
  _ | :gain        => "7100"
}

// Each correction of a class adds a mark to all of its codes. `corrected` has the class of each.
pub fn code(class_id: Int, kind: Kind, corrected: [Int]) -> Text {
  "{first_code(class_id, kind)}{"+".repeat(corrected.count(id => id == class_id))}"
}

// Each one's kind, department and amount.
fn View.debits(self, event: Event) -> List<(Kind, Int?, Money)> {
  added = @moved(:purchases) + @moved(:improvements)
  match event {
    :reclassification => [
      (:cost, none, @reclassified(:cost)),
      (:accumulated, none, -@reclassified(:accumulated)),
    ]
    :addition => [(:cost, none, added), (:clearing, none, -added)]
    :depreciation => [
      (:expense, 1, @growth(at => at.borne[1])),
      (:expense, 2, @growth(at => at.borne[2])),
      (:expense, 3, @growth(at => at.borne[3])),
      (:accumulated, none, -@moved(:expense)),
    ]
    :disposal => [
      (:clearing, none, @moved(:proceeds)),
      (:accumulated, none, @moved(:accumulated_gone)),
      (:cost, none, -@moved(:cost_gone)),
      (:gain, none, -@moved(:gain)),
    ]
  }
}

// `corrected` has the corrections that came before the month's close.
pub fn postings_of(month: [Change], corrected: [Int]) -> List<Posting> {
  var found = List<Posting>()
  for event in [Event.reclassification, Event.addition, Event.depreciation, Event.disposal] {
    for class_id in groups {
      class = View { months: [month], ids: [class_id] }
      for (kind, department_id, amount) in class.debits(event) {
        account = class_id.map(id => code(id, kind, corrected))
        found.push(Posting { event, class_id, kind, account, department_id, amount })
      }
    }
  }

  found.filter(each => each.amount != 0)
}
