// Returns the reason that a bill is refused, or "accepted".
fn verdict(source: Str) -> Text {
  _ = Bill.from_json(source) catch e { return "{e}" }
  "accepted"
}

fn with_operation(fields: Str) -> Text {
  operation = `{"name": "cut", "work_center": "saw", ` + fields + "}"
  `{"assemblies": [{"name": "leg", "operations": [` + operation + "]}]}"
}

fn with_component(fields: Str) -> Text {
  `{"assemblies": [{"name": "leg", "components": [{` + fields + "}]}]}"
}

fn with_prices(prices: Str) -> Text {
  `{"purchased": [{"name": "bolt", "prices": ` + prices + "}]}"
}

fn with_lot(fields: Str) -> Text { `{"stock": [{"part": "leg", ` + fields + "}]}" }

test "a lot has six places, and no labor or overhead unless the bill says so" {
  expect Bill.from_json(with_lot(`"quantity": 0.000001, "material": 2.000005`)).stock
    == [Lot { part: "leg", quantity: 0.000001, material: 2.000005, labor: 0, overhead: 0 }]
}

test "an operation takes no time and loses nothing unless the bill says so" {
  bill = Bill.from_json(with_operation(`"run_minutes": 1.5`))
  expect bill.assemblies[0].operations
    == [Operation { name: "cut", work_center: "saw", setup_minutes: 0, run_minutes: 1.5, yield: 1 }]
  expect Bill.from_json(
    with_operation(`"setup_minutes": 5`)
  ).assemblies[0].operations[0].run_minutes == 0
}

test "a price keeps its fractions of a cent" {
  bill = Bill.from_json(with_prices(`[{"from": 1, "price": 0.000125}]`))
  expect bill.purchased[0].prices[0] == PriceBreak { from: 1, price: 0.000125 }
}

test "a yield is a fraction above 0" {
  expect verdict(with_operation(`"yield": ` + each("0.000001", "1"))) == "accepted"
  expect verdict(with_operation(`"yield": ` + each("0", "-0.5", "1.000001", "95")))
    == `"assemblies[0].operations[0].yield": must be above 0 and at most 1`
}

test "a misspelled field is refused" {
  expect Bill.from_json(with_operation(`"yeild": 0.5`)) fails json.Error {
    path: "assemblies[0].operations[0].yeild",
    ..,
  }
}

// README.md warns a caller of this.
test "json.decode skips a misspelled yield, and json.decode_strict refuses it" {
  source = with_operation(`"yeild": 0.5`)
  expect json.decode<Bill>(source).assemblies[0].operations[0].yield == 1
  expect json.decode_strict<Bill>(source) fails json.Error { .. }
}

test "a value that makes no sense is refused where it stands" {
  (source, path) = each(
    (with_operation(`"setup_minutes": -1`), "assemblies[0].operations[0].setup_minutes"),
    (with_component(`"part": "bolt", "quantity": 0`), "assemblies[0].components[0]"),
    (with_component(`"part": " ", "quantity": 1`), "assemblies[0].components[0].part"),
    (with_prices("[]"), "purchased[0].prices"),
    (with_prices(`[{"from": 1, "price": -0.01}]`), "purchased[0].prices[0].price"),
    (with_prices(`[{"from": 1, "price": 0.0000001}]`), "purchased[0].prices[0].price"),
    (with_prices(`[{"from": 1.5, "price": 1}]`), "purchased[0].prices[0].from"),
    (with_lot(`"quantity": 0, "material": 1`), "stock[0]"),
    (with_lot(`"quantity": -1, "material": 1`), "stock[0].quantity"),
    (with_lot(`"quantity": 1, "material": -1`), "stock[0].material"),
    (with_lot(`"quantity": 1, "material": 0.0000001`), "stock[0].material"),
    (with_lot(`"quantity": 1, "material": 1, "labor": -1`), "stock[0].labor"),
    (with_lot(`"quantity": 1, "material": 1, "overhead": -1`), "stock[0].overhead"),
  )

  expect verdict(source).starts_with("\"{path}\": ")
}

test "the largest numbers are read exactly, and larger ones are refused" {
  largest = with_prices(`[{"from": 9223372036854775807, "price": 9223372036854.775807}]`)
  expect Bill.from_json(largest).purchased[0].prices
    == [PriceBreak { from: 9_223_372_036_854_775_807, price: 9_223_372_036_854.775807 }]
  expect verdict(with_prices(`[{"from": 9223372036854775808, "price": 1}]`))
    == `"purchased[0].prices[0].from": is out of range`
  expect verdict(
    with_prices(`[{"from": 1, "price": ` + each("9223372036854.775808", "1e30") + "}]")
  ) == `"purchased[0].prices[0].price": is out of range`
}

test "a field that's given twice, or as null, isn't guessed at" {
  expect verdict(with_operation(`"yield": 0.5, "yield": 1`))
    == `"assemblies[0].operations[0].yield": appears twice`
  expect verdict(with_operation(`"yield": null`)) == `"assemblies[0].operations[0].yield": is null`
}

test "a rate, a price or a quantity that's left out isn't guessed at" {
  (source, path) = each(
    (`{"work_centers": [{"name": "saw", "labor_rate": 30}]}`, "work_centers[0].overhead_rate"),
    (`{"work_centers": [{"name": "saw", "overhead_rate": 30}]}`, "work_centers[0].labor_rate"),
    (with_prices(`[{"from": 1}]`), "purchased[0].prices[0].price"),
    (with_prices(`[{"price": 1}]`), "purchased[0].prices[0].from"),
    (with_component(`"part": "bolt"`), "assemblies[0].components[0].quantity"),
    (with_lot(`"material": 1`), "stock[0].quantity"),
    (with_lot(`"quantity": 1`), "stock[0].material"),
  )

  expect verdict(source) == "\"{path}\": is needed"
}

test "surplus is only kept if the bill says so, and only of a purchased part" {
  prices = `[{"from": 1, "price": 1}]`
  expect not Bill.from_json(with_prices(prices)).purchased[0].keep_surplus
  expect Bill.from_json(with_prices(prices + `, "keep_surplus": true`)).purchased[0].keep_surplus

  misplaced = `{"assemblies": [{"name": "leg", "keep_surplus": true}]}`
  expect Bill.from_json(misplaced) fails json.Error { path: "assemblies[0].keep_surplus", .. }
}
