// The server's reports as short text, for a scene to compare.
import json
import ../money { Money }
import ../postings { Journal, Posting }
import ../rollforward { RollForward, Row }
import ../schedule { Line }
import ./office { Staff }

// Each of the month's lines by its asset, with its `disposed_on` if it has one.
pub fn lines(staff: Staff, month: Str, only_late: Bool = false) -> Text {
  page = staff.keeper.get("/months/{month}/lines?only_late={only_late}")
  lines = List.filled_by(page.int_at("items.size"), at => {
    id = page.text_at("items.{at}.asset_id")
    line = json.decode<Line>(page.json_at("items.{at}"))
    if line.disposed_on is some(date) { "{id} on {date}" } else { id }
  })

  lines.join(", ")
}

fn amounts(values: [Money]) -> Text {
  values.map(value => value.text().without_trailing_zeros()).join(" ")
}

fn group(class_id: Int?) -> Text {
  if class_id is some(id) { "class {id}" } else { "no class" }
}

// In the order of their sums.
fn figures(row: Row) -> Text {
  (cost, worn) = (row.cost, row.accumulated)
  [
    amounts([
      cost.opening,
      cost.purchases,
      cost.improvements,
      cost.disposals,
      cost.reclassified,
      cost.closing,
    ]),
    amounts([worn.opening, worn.expense, worn.disposals, worn.reclassified, worn.closing]),
    amounts([row.net_value]),
  ].join(" | ")
}

// Each row's cost, accumulated depreciation and net value.
pub fn rollforward(staff: Staff, from: Str, to: Str) -> List<Text> {
  found = json.decode_strict<RollForward>(staff.keeper.get("/rollforward?from={from}&to={to}").body)
  found.classes.map(row => "{group(row.class_id)}: {figures(row)}")
    + ["total: {figures(found.total)}"]
}

// Its account's code, or its kind if it has none, then any department, and then its amount.
fn described(posting: Posting) -> Text {
  department = if posting.department_id is some(id) { " for {id}" } else { "" }
  "{posting.account else posting.kind.name}{department} {amounts([posting.amount])}"
}

// The month's postings in order, with those of one event and class together.
pub fn journal(staff: Staff, month: Str) -> List<Text> {
  found = json.decode_strict<Journal>(staff.keeper.get("/months/{month}/journal").body)
  found.postings.chunks_by(each => (each.event, each.class_id)).map(run => {
    "{run[0].event}, {group(run[0].class_id)}: {run.map(described).join(", ")}"
  })
}
