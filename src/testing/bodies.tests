// Sample bodies for requests. Each asset is bought for the shop on 2026-01-01.
import json

fn asset(tag: Str, name: Str, purchase: Str) -> Text {
  "\{\"tag\":{json.quote(tag)},\"name\":{json.quote(name)},\"purchase\":{purchase}}"
}

// It costs 100.00 in each month of 2026, and leaves 100.00 of scrap.
pub const press_purchase: Str =
  `{"date":"2026-01-01","cost":1300,"scrap_value":100,"life_months":12,"department_id":1}`

pub fn press_purchase_for(department_id: Int) -> Text {
  press_purchase.replace(`"department_id":1`, `"department_id":` + "{department_id}")
}

pub fn press(tag: Str = "P-1") -> Text { asset(tag, "Press", press_purchase) }

// It also costs 100.00 in each month of 2026, but leaves nothing.
pub const mill_purchase: Str =
  `{"date":"2026-01-01","cost":1200,"scrap_value":0,"life_months":12,"department_id":1}`

pub fn mill(tag: Str = "M-1", purchase: Str = mill_purchase) -> Text {
  asset(tag, "Mill", purchase)
}

// It's worn down to zero by the end of March 2026.
pub const laptop: Text = `{"tag":"L-1","name":"Laptop","purchase":`
  + `{"date":"2026-01-01","cost":900,"scrap_value":0,"life_months":3,"department_id":1}}`

// Adds a class to the body of a new asset.
pub fn in_class(asset: Str, class_id: Int) -> Text { "\{\"class_id\":{class_id},{asset[1..]}" }

pub const machines: Text = `{"name":"Machines","accounts":`
  + `{"cost":"1500","accumulated":"1590","expense":"6100","clearing":"2100","gain":"7100"}}`

pub const computers: Text = `{"name":"Computers","accounts":`
  + `{"cost":"1600","accumulated":"1690","expense":"6200","clearing":"2100","gain":"7100"}}`

// It differs from Machines in its name and in every code.
pub const plant: Text = `{"name":"Plant","accounts":`
  + `{"cost":"1510","accumulated":"1595","expense":"6110","clearing":"2110","gain":"7110"}}`
