import ./bills { PriceBreak }
import ./samples { assembly, bill, component, default_bench, operation, part }

fn refusal(refused: Bill) -> Text {
  _ = resolve(refused) catch problem { return "{problem}" }
  "accepted"
}

test "a component is linked to its part and its operation" {
  stool = assembly(
    "stool",
    [component("leg", 3), component("screw", 6, at: "fit")],
    [operation("sand"), operation("fit")],
  )

  items = resolve(bill([part("screw", 1)], [stool, assembly("leg", [], [operation("turn")])]))
  expect items.map(item => item.name) == ["screw", "stool", "leg"]
  expect items[1].inputs
    == [Input { item: 2, quantity: 3, step: 0 }, Input { item: 0, quantity: 6, step: 1 }]
  expect items[1].steps[1] == Step { operation: operation("fit"), center: default_bench }
}

test "a name that's defined twice is refused" {
  expect refusal(bill([part("leg", 1)], [assembly("leg", [], [operation("turn")])]))
    == `there's more than one part named "leg"`
  expect refusal(Bill { work_centers: [default_bench, default_bench] })
    == `there's more than one work center named "bench"`
}

test "two prices for the same quantity are refused" {
  prices: PriceBreaks = [PriceBreak { from: 5, price: 1 }, PriceBreak { from: 5, price: 2 }]
  expect refusal(bill([PurchasedPart { name: "screw", prices }], []))
    == `"screw" has more than one price from 5`
}

test "a name that isn't defined is refused" {
  expect refusal(bill([], [assembly("stool", [component("leg")])]))
    == `"stool" uses the part "leg", which isn't in the bill`
  expect refusal(Bill { assemblies: [assembly("leg", [], [operation("turn")])] })
    == `"leg" uses the work center "bench", which isn't in the bill`
  expect refusal(bill([part("leg", 1)], [assembly("stool", [component("leg", at: "fit")])]))
    == `"stool" adds a component at "fit", but has no such operation`
}

test "operations may share a name until a component is added at it" {
  twice = [operation("check"), operation("check")]
  expect refusal(bill([part("tag", 1)], [assembly("stool", [component("tag")], twice)]))
    == "accepted"
  expect refusal(
    bill([part("tag", 1)], [assembly("stool", [component("tag", at: "check")], twice)])
  ) == `"stool" adds a component at "check", but has several operations of that name`
}

test "an empty assembly is refused" {
  expect refusal(bill([], [assembly("stool", [])])) == `"stool" has no components and no operations`
}

test "each part gets its own lots, in the order listed" {
  stock = [samples.lot("rod", 5, 2), samples.lot("leg", 1, 3, 4, 5), samples.lot("rod", 2, 1)]
  items =
    resolve(bill([part("rod", 1), part("pin", 1)], [assembly("leg", [component("rod")])], stock))
  expect items.map(item => item.lots) == [[stock[0], stock[2]], [], [stock[1]]]
}

test "a lot of a part that isn't defined is refused" {
  expect refusal(bill([part("tire", 6)], [], [samples.lot("tyre", 20, 6)]))
    == `the stock has the part "tyre", which isn't in the bill`
}

test "a purchased part's lot can't have labor or overhead" {
  worked =
    each(samples.lot("tube", 20, 13, labor: 0.5), samples.lot("tube", 20, 13, overhead: 0.000001))
  expect refusal(bill([part("tube", 14)], [], [samples.lot("tube", 1, 13), worked]))
    == `"tube" is purchased, so its stock can't have labor or overhead`
}
