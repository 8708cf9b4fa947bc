import ./samples { assembly, bill, component, operation, part }

const stools = bill(
  [part("screw", 0.015), part("dowel", 2)],
  [
    assembly("stool", [component("leg", 3), component("screw", 6)], [operation("fit", run: 5)]),
    assembly(
      "leg",
      [component("dowel", 0.5), component("screw")],
      [operation("turn", setup: 20, run: 2, yield: 0.9)],
    ),
  ],
)

// Seven stools need 21 legs, so 24 are started. That takes 12 dowels, 42 + 24 screws, and
// 35 + 20 + 48 minutes.
test "an order worked out by hand" {
  found = estimate(stools, "stool", 7)
  expect found.cost == Cost { material: 24.99, labor: 103, overhead: 51.5 }
  expect found.breakdown[0].cost == found.cost and found.shared_assemblies.is_empty()
  expect found.purchased_parts.map(line => (line.name, line.purchase.quantity, line.purchase.cost))
    == [("dowel", 12, 24), ("screw", 66, 0.99)]
}

test "the unit cost is rounded up" {
  expect estimate(stools, "stool", 7).unit_cost == 25.6415  // 179.49 / 7 is 25.641428…
}

// The four lines under the leg come to 18.0517, since each is rounded up by itself.
test "a line's unit cost is for one unit of the product, and is rounded up" {
  found = estimate(stools, "stool", 7)
  expect found.breakdown.map(line => (line.name, found.unit_cost_of(line))) == [
    ("stool", 25.6415),
    ("leg", 18.0515),  // 126.36 over 7 stools, and not over 21 legs
    ("dowel", 3.4286),
    ("screw", 0.0515),
    ("turn", 4.2858),
    ("turn", 10.2858),
    ("screw", 0.09),
    ("fit", 7.5),
  ]
}

test "a caller can get each rounding, which isn't a line of the breakdown" {
  found = estimate(stools, "stool", 7)
  rows = found.each_column(found.breakdown)
  expect rows.filter_map(row => row.line) == found.breakdown
  expect rows.size == 9 and rows[6] == EachRow { depth: 2, line: none, each: -0.0002 }
}

test "a caller can still print just the top levels of a breakdown" {
  var found = estimate(stools, "stool", 7)
  found.breakdown.retain(line => line.depth < 2)
  expect not report(found, with_each: true).contains("rounding")
}

test "a shared assembly is left over once, and half a cent of its value rounds up" {
  top = assembly("top", [component("mix", 0.25), component("mix", 0.25)])
  source = bill([part("resin", 0.05)], [top, assembly("mix", [component("resin")])])
  expect estimate(source, "top", 1).made_not_used
    == [Leftover { name: "mix", made: 1, left_over: 0.5, value: 0.03 }]
  expect estimate(source, "top", 2).made_not_used.is_empty()
}

test "a purchased part can be the product" {
  expect estimate(stools, "dowel", 5).breakdown
    == [Line { depth: 0, name: "dowel", kind: :purchased(5), cost: Cost { material: 10 } }]
}

test "a unit cost that's too large to hold is refused" {
  crown = bill([part("gem", 1_000_000_000_000)], [assembly("crown", [component("gem", 1000)])])
  expect estimate(crown, "crown", 1) fails :too_large("crown")
}

test "a bill can nest far deeper than the stack would allow" {
  depth = 50_000
  chain = List.filled_by(depth, level => assembly("{level}", [component("{level + 1}")]))
  found = estimate(bill([part("{depth}", 2)], chain), "0", 3)
  expect found.cost == Cost { material: 6 } and found.breakdown.last()?.depth == depth
}

fn sheets_bought(sheets_each: Quantity, panels: OrderQuantity) -> Count {
  source = bill([part("sheet", 1)], [assembly("panel", [component("sheet", sheets_each)])])
  estimate(source, "panel", panels).purchased_parts[0].purchase.quantity
}

// What's lost by rounding grows with the order, so the largest orders are the hardest.
test "six to a sheet, rounded down, buys the right sheets for up to 250,000 units" {
  panels = each(0, 249_988) + each(1..=12)
  expect sheets_bought(0.166666, panels) == panels.ceil_div(6)
}

test "a quantity is taken as written" {
  expect sheets_bought(0.166667, 6) == 2
  expect sheets_bought(0.166666, 250_003) == 41_667  // Exact sixths would take one more.
}

test "a mistake is refused even where stock covers it" {
  stock = [samples.lot("top", 5, 1)]
  expect estimate(
    bill([], [assembly("top", [component("top")])], stock),
    "top",
    1,
  ) fails :contains_itself(["top", "top"])
  expect estimate(
    bill([], [assembly("top", [component("rod")])], stock),
    "top",
    1,
  ) fails :unknown_component("top", "rod")
}
