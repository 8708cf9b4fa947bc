import ./bills { Bill }
import ./samples { assembly, bill, component, operation, part }

// Plans an order for "top", and returns each part's flow.
fn flows(source: Bill, quantity: OrderQuantity) -> Map<Text, List<Count>> {
  catalog = Catalog.of(source, "top")
  jobs = plan(catalog, quantity)
  Map.of_pairs(List.filled_by(jobs.size, at => (Text(catalog.items[at].name), jobs[at].flow)))
}

test "scrap compounds down through the levels" {
  top = assembly("top", [component("leg", 4)], [operation("fit", yield: 0.9)])
  leg = assembly("leg", [component("rod")], [operation("turn", yield: 0.8)])
  expect flows(bill([part("rod", 1)], [top, leg]), 10)
    == Map.of_pairs([("top", [12, 10]), ("leg", [60, 48]), ("rod", [60])])
}

test "a component that's added late isn't lost to earlier scrap" {
  top = assembly(
    "top",
    [component("board"), component("box", at: "pack")],
    [operation("test", yield: 0.5), operation("pack")],
  )

  planned = flows(bill([part("board", 1), part("box", 1)], [top]), 10)
  expect planned.get("board") == [20] and planned.get("box") == [10]
}

test "uses at different depths are combined before they're rounded up" {
  top = assembly("top", [component("glue", 0.1), component("leg")])
  leg = assembly("leg", [component("glue", 0.25)])
  expect flows(bill([part("glue", 1)], [top, leg]), 5).get("glue") == [2]
}

test "a shared assembly's yield applies to its combined quantity" {
  top = assembly("top", [component("hub"), component("wheel")])
  wheel = assembly("wheel", [component("hub")])
  hub = assembly("hub", [], [operation("turn", yield: 0.9)])
  expect flows(bill([], [top, wheel, hub]), 1).get("hub") == [3, 2]
}

test "an assembly that the order doesn't need adds nothing" {
  others = [assembly("top", [component("rod")]), assembly("crate", [component("top", 9)])]
  expect flows(bill([part("rod", 1)], others), 2) == Map.of_pairs([("top", [2]), ("rod", [2])])
}

test "a quantity that's too large is refused by name" {
  twice = assembly("top", [component("rod", 5_000_000), component("rod", 5_000_000)])
  source = bill([part("rod", 1)], [twice])
  expect flows(source, 900_000).get("rod") == [9_000_000_000_000]
  expect flows(source, 1_000_000) fails Problem.too_large("rod")
  expect flows(source, each(2_000_000, Int.max_value())) fails Problem.too_large("top")
}

test "only the shortfall is rounded up and carried back through the yields" {
  top = assembly("top", [component("leg", 4)])
  leg = assembly("leg", [component("rod")], [operation("turn", yield: 0.8)])
  stock = [samples.lot("leg", 32.5, 1), samples.lot("rod", 0.999999, 1)]
  expect flows(bill([part("rod", 1)], [top, leg], stock), 10)
    == Map.of_pairs([("top", [10]), ("leg", [10, 8]), ("rod", [10])])
}
