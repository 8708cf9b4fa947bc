import ./bills { Bill, OrderQuantity, PriceBreak, PurchasedPart }
import ./samples { assembly, bill, component, operation, part }

fn batches_for(source: Bill, quantity: OrderQuantity) -> List<Batch> {
  catalog = Catalog.of(source, "top")
  roll_up(catalog, plans.plan(catalog, quantity))
}

test "setup is paid once, and scrapped units are paid for in full" {
  top = assembly("top", [component("rod")], [operation("turn", setup: 30, run: 2, yield: 0.8)])

  // Ten are started for eight good ones: 10 rods, and 30 + 20 minutes.
  expect batches_for(bill([part("rod", 3)], [top]), 8)[0].cost
    == Cost { material: 30, labor: 50, overhead: 25 }
}

test "a component's labor is still labor in the assembly above it" {
  top = assembly("top", [component("leg", 2)])
  leg = assembly("leg", [component("rod")], [operation("turn", run: 4)])
  expect batches_for(bill([part("rod", 3)], [top, leg]), 1)[0].cost
    == Cost { material: 6, labor: 8, overhead: 4 }
}

test "a part in two assemblies gets the break for its combined quantity" {
  bolt = PurchasedPart {
    name: "bolt",
    prices: [PriceBreak { from: 1, price: 1 }, PriceBreak { from: 100, price: 0.5 }],
  }

  top = assembly("top", [component("bolt", 6), component("leg")])
  leg = assembly("leg", [component("bolt", 4)])
  expect batches_for(bill([bolt], [top, leg]), 9)[0].cost.material == 90
  expect batches_for(bill([bolt], [top, leg]), 10)[0].shares
    == [Cost { material: 30 }, Cost { material: 20 }]
}

test "a shared assembly is set up once" {
  top = assembly("top", [component("hub", 3), component("wheel")])
  wheel = assembly("wheel", [component("hub")])
  hub = assembly("hub", [], [operation("turn", setup: 40)])
  expect batches_for(bill([], [top, wheel, hub]), 1)[0].shares
    == [Cost { labor: 30, overhead: 15 }, Cost { labor: 10, overhead: 5 }]
}

test "the batch pays for the unused part of a whole unit" {
  top = assembly("top", [component("sheet", 0.3)])
  expect batches_for(bill([part("sheet", 50)], [top]), 4)[0].cost == Cost { material: 100 }
}

test "a cost that's too large is refused by name" {
  gems = [part("ruby", 50_000_000_000), part("opal", 50_000_000_000)]
  source = bill(gems, [assembly("top", [component("ruby"), component("opal")])])
  expect batches_for(source, 1_000_000) fails Problem.too_large("top")
  expect batches_for(source, 2_000_000) fails Problem.too_large("ruby")
}

test "an assembly that stock just covers has no setup and no components" {
  top = assembly("top", [component("leg")], [operation("fit", setup: 30)])
  leg = assembly("leg", [component("rod")], [operation("turn", setup: 30)])
  source = bill([part("rod", 3)], [top, leg], [samples.lot("top", 2, 5, 4, 3)])
  value = Cost { material: 10, labor: 8, overhead: 6 }
  expect batches_for(source, 2) == [Batch { value_taken: value, cost: value }, Batch {}, Batch {}]
}
