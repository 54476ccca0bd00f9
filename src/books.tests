// Sends drawn histories through the server and its database, and compares every schedule and report
// with the model's.
import json
import time { YearMonth }
import server/scenarios { Reply, TestClient }
import ./class_model { Change, Placed }
import ./history { Entry, Purchase, Transfer }
import ./model { Expected, Position, Season, Step, Terms }
import ./postings { Event, Journal, Kind }
import ./rollforward { RollForward }
import ./testing/office { Staff }

with scenarios

// What the receiving manager does about a step that's a transfer.
type Answer = confirms | confirms_after_close | rejects | ignores
type Which = Int where 0 <= it <= 1
type ClassId = Int where 1 <= it <= 2
type Action { asset: Which, step: Step, answer: Answer, new_class: ClassId?, corrects: ClassId? }
type Round = [Action; 4]
type FirstClose = Int where -1 <= it <= 2

data Standing { id: Int, entry: Entry }
data Asked { id: Int, transfer: Transfer }

// One asset, as the model has it. Each method that sends a request expects the model's answer.
type Modeled {
  id: Int,
  bought_for: Int,
  standing: List<Standing>,
  class_id: Int? = none,
  to_confirm: List<Asked> = [],
  booked: Position = Position {},
  booked_class: Int? = none,
  closed: List<Line> = [],
}

fn Modeled.entries(self) -> List<Entry> { @standing.map(each => each.entry) }

fn Modeled.accepts(self, new: Entry) -> Bool {
  proposed = model.with_entry(@entries(), new)
  model.purchase_in(proposed) is not none and model.fit_together(proposed)
}

fn Modeled.is_bought_by(self, month: YearMonth) -> Bool {
  model.purchase_in(@entries()) is some(purchase) and purchase.date <= month.last_day()
}

fn Modeled.may_move(self, transfer: Transfer) -> Bool {
  model.purchase_in(@entries()) is not none and model.is_owned_on(@entries(), transfer.date)
}

fn Modeled.enter(edit self, keeper: TestClient, new: Entry) {
  reply = match new {
    :purchase(purchase) => keeper.put("/assets/{@id}/purchase", json.encode(purchase))
    :improvement(each) => keeper.post("/assets/{@id}/improvements", json.encode(each))
    :revision(revision) => keeper.post("/assets/{@id}/revisions", json.encode(revision))
    :disposal(disposal) => keeper.post("/assets/{@id}/disposal", json.encode(disposal))
    :transfer(_) => panic("a transfer is asked for")
  }

  if not @accepts(new) {
    expect reply.status() == 409
    return
  }

  expect reply.status() == if new is :purchase(_) { 200 } else { 201 }
  if new is :purchase(_) { @standing.retain(each => each.entry is not :purchase(_)) }
  @standing.push(Standing { id: reply.int_at("id"), entry: new })
}

// One that names another department is refused, and is then entered for the right one.
fn Modeled.correct(edit self, keeper: TestClient, new: Purchase) {
  if new.department_id != @bought_for {
    reply = keeper.put("/assets/{@id}/purchase", json.encode(new))
    expect reply.status() == 409 and reply.text_at("code") == "needs_transfer"
  }

  @enter(keeper, :purchase(Purchase { ..new, department_id: @bought_for }))
}

// Whether the asset was bought for the department, or its manager has confirmed a transfer of it.
fn Modeled.may_charge(self, department_id: Int) -> Bool {
  department_id == @bought_for
    or @entries().any(entry => entry is :transfer(to) and to.department_id == department_id)
}

fn Modeled.void(edit self, keeper: TestClient, pick: u8) {
  if @standing.is_empty() { return }

  at = Int(pick) % @standing.size
  is_final = @standing[at].entry is :transfer(_)
  expect keeper.post("/entries/{@standing[at].id}/void", "").status()
    == if is_final { 409 } else { 200 }
  if not is_final { _ = @standing.remove(at) }
}

fn Modeled.ask(edit self, people: People, transfer: Transfer, answer: Answer) {
  reply = people.staff.keeper.post("/assets/{@id}/transfers", json.encode(transfer))
  expect reply.status() == if @may_move(transfer) { 201 } else { 409 }
  if not @may_move(transfer) { return }

  asked = Asked { id: reply.int_at("id"), transfer }
  match answer {
    :confirms => @confirm(people, asked)
    :confirms_after_close => @to_confirm.push(asked)
    :rejects => expect people.decide(asked, "reject") == 200
    :ignores => {}
  }
}

fn Modeled.confirm(edit self, people: People, asked: Asked) {
  expect people.decide(asked, "confirm") == if @may_move(asked.transfer) { 200 } else { 409 }
  if not @may_move(asked.transfer) { return }

  listed = people.staff.keeper.get("/assets/{@id}/entries")
  id = listed.int_at("items.{listed.int_at("items.size") - 1}.id")
  @standing.push(Standing { id, entry: :transfer(asked.transfer) })
}

fn Modeled.act(edit self, people: People, season: Season, action: Action) {
  if action.new_class is some(class_id) {
    people.staff.reclassify(@id, class_id)
    @class_id = class_id
  }

  if action.step is :void(pick) { return @void(people.staff.keeper, pick) }
  match action.step.entry(season) {
    some(:transfer(transfer)) => @ask(people, transfer, action.answer)
    some(:purchase(purchase)) => @correct(people.staff.keeper, purchase)
    some(entry) => @enter(people.staff.keeper, entry)
    none => {}
  }
}

fn Modeled.placed(self) -> Placed { Placed { class_id: @booked_class, at: @booked } }

// Closes the model's month.
fn Modeled.close(edit self, season: Season, offset: Int) -> Expected {
  month = season.month_at(offset)
  start = model.position_after(@entries(), season.month_at(offset - 1))
  end = model.position_after(@entries(), month)
  expected = model.line_between(month, @booked, start, end)
  @booked = end
  @booked_class = @class_id
  if expected.is_listed() { @closed.push(expected.line) }
  expected
}

fn Modeled.expect_schedule(self, keeper: TestClient, season: Season, first_open: Int) {
  schedule = keeper.get("/assets/{@id}/schedule")
  expect schedule.json_at("closed") == json.encode(@closed)
  open = json.decode<List<Line>>(schedule.json_at("open"))
  expect open.all(line => line.departments.all(share => @may_charge(share.department_id)))
  model.expect_schedule(open, model.lines_ahead(@entries(), @booked, season, first_open))
}

// Managers are in order of department.
type People { staff: Staff, managers: List<TestClient> }

fn People.decide(self, asked: Asked, verb: Str) -> Int {
  @managers[asked.transfer.department_id - 1].post("/transfers/{asked.id}/{verb}", "").status()
}

fn summary_of(lines: [Line]) -> Summary {
  var current = flows.zero, catch_up = flows.zero
  for line in lines {
    current = current.plus(line.current)
    catch_up = catch_up.plus(line.catch_up)
  }

  shares = lines.flat_map(line => line.departments)
  named = [1, 2, 3].filter(id => shares.any(share => share.department_id == id))
  Summary {
    opening: lines.sum(line => line.opening),
    current,
    catch_up,
    closing: lines.sum(line => line.closing),
    gain_on_disposals: current.proceeds
      + catch_up.proceeds
      - current.disposals
      - catch_up.disposals,
    departments: named.map(id => {
      own = shares.filter(share => share.department_id == id)
      Share {
        department_id: id,
        expense: own.sum(share => share.expense),
        catch_up: own.sum(share => share.catch_up),
      }
    }),
  }
}

data InClass is Json { class_id: Int? }

fn lines_in(page: Reply) -> List<AssetLine> {
  List.filled_by(page.int_at("items.size"), at => AssetLine {
    asset_id: page.int_at("items.{at}.asset_id"),
    class_id: json.decode<InClass>(page.json_at("items.{at}")).class_id,
    line: json.decode<Line>(page.json_at("items.{at}")),
  })
}

data Report {
  month: YearMonth,
  lines: List<AssetLine> = [],
  late: List<AssetLine> = [],
  changes: List<Change> = [],
  corrected: List<Int>,
}

fn expect_report(keeper: TestClient, report: Report) {
  Report { month, lines, late, changes, corrected } = report
  expect json.decode<Summary>(keeper.get("/months/{month}").body)
    == summary_of(lines.map(each => each.line))
  expect lines_in(keeper.get("/months/{month}/lines")) == lines
  expect lines_in(keeper.get("/months/{month}/lines?only_late=true")) == late
  expect lines_in(keeper.get("/months/{month}/lines?class_id=1"))
    == lines.filter(each => each.class_id == 1)

  posted = json.decode<Journal>(keeper.get("/months/{month}/journal").body).postings
  expect posted == class_model.postings_of(changes, corrected)
  for event in Event.all {
    expect posted.filter(each => each.event == event).sum(each => each.amount) == 0
  }
}

fn expect_rollforward(keeper: TestClient, period: [Report]) {
  last = period[period.size - 1]
  reply = keeper.get("/rollforward?from={period[0].month}&to={last.month}")
  found = json.decode<RollForward>(reply.body)
  expect found == class_model.rollforward_of(period.map(report => report.changes))
  expect found.total.net_value == last.lines.sum(each => each.line.closing)
}

fn buy(keeper: TestClient, season: Season, terms: Terms, tag: Str) -> Modeled {
  purchase = terms.first_purchase(season)
  body = json.object().put("tag", tag).put("name", tag).put("purchase", purchase).finish()
  id = keeper.post("/assets", body).int_at("id")
  entry_id = keeper.get("/assets/{id}/entries").int_at("items.0.id")
  Modeled {
    id,
    bought_for: purchase.department_id,
    standing: [Standing { id: entry_id, entry: :purchase(purchase) }],
  }
}

// Gives the class a new name and new codes.
fn correct_class(staff: Staff, id: Int, edit corrected: List<Int>) {
  corrected.push(id)
  var accounts = json.object()
  for kind in Kind.all {
    accounts = accounts.put(kind.name, class_model.code(id, kind, corrected))
  }

  body = json.object().put("name", "Class {corrected.size}").object("accounts", accounts)
  staff.correct_class(id, body.finish())
}

// A month is closed after each round, and once more at the end. The books can't begin with a month
// that would have no lines.
test "the server's schedules and reports are the model's, close after close" (
  season: Season,
  first_close: FirstClose,
  bought: [Terms; 2],
  rounds: [Round; 6],
) {
  set_time_limit(5m)
  office.with_office(staff => {
    yard = office.add_account("max", "manager", office.add_department("Yard"))
    people = People { staff, managers: [staff.shop, staff.lab, yard] }
    keeper = staff.keeper
    staff.add_classes()
    var assets = List.filled_by(2, at => buy(keeper, season, bought[at], "A-{at}"))
    var reports = List<Report>(), corrected = List<Int>()

    for done in 0..=rounds.size {
      if rounds.get(done) is some(round) {
        for action in round {
          assets[action.asset].act(people, season, action)
          if action.corrects is some(id) { correct_class(staff, id, edit corrected) }
        }
      }

      // Until the first close, a schedule starts at the purchase.
      offset = first_close + done
      for asset in assets {
        asset.expect_schedule(keeper, season, if reports.is_empty() { 0 } else { offset })
      }

      month = season.month_at(offset)
      reply = staff.close("{month}")
      if reports.is_empty() and not assets.any(asset => asset.is_bought_by(month)) {
        expect reply.status() == if month.year < 1900 { 404 } else { 409 }
        expect month.year < 1900 or reply.text_at("code") == "nothing_to_close"
        continue
      }

      expect reply.status() == 201
      var report = Report { month, corrected }
      for edit asset in assets {
        before = asset.placed()
        expected = asset.close(season, offset)
        report.changes.push(Change { before, after: asset.placed() })
        line = AssetLine { asset_id: asset.id, class_id: asset.class_id, line: expected.line }
        if expected.is_listed() { report.lines.push(line) }
        if expected.is_late() { report.late.push(line) }

        for asked in replace(edit asset.to_confirm, []) { asset.confirm(people, asked) }
      }

      reports.push(report)
    }

    // These are read last, so that all the later entries have had their chance to change them.
    for report in reports { expect_report(keeper, report) }
    for to in 0..reports.size {
      for from in 0..=to { expect_rollforward(keeper, reports[from..to + 1]) }
    }
  })
}
