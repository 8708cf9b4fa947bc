import ./bills { Assembly, OrderQuantity }
import ./catalogs { Catalog }
import ./costs { Cost }
import ./samples { assembly, bill, component, operation, part }

// Returns the breakdown of "top", and then those of the shared assemblies. A rod costs 3.00.
fn breakdowns(assemblies: List<Assembly>, quantity: OrderQuantity) -> List<List<Line>> {
  catalog = Catalog.of(bill([part("rod", 3)], assemblies), "top")
  costing = Costing.of(catalog, quantity)
  layout = Layout.new(costing)
  [layout.product()] + layout.shared_assemblies()
}

fn outline(lines: [Line]) -> List<Text> {
  lines.map(line => "{" ".repeat(line.depth)}{line.name} {line.cost.total()}")
}

test "each level has its components, and then its operations" {
  top = assembly("top", [component("leg", 2)], [operation("fit", run: 2)])
  leg = assembly("leg", [component("rod")], [operation("turn", setup: 10, run: 1, yield: 0.5)])
  [lines] = breakdowns([top, leg], 1) else panic("nothing is shared")
  expect lines.map(line => (line.depth, line.name, line.kind)) == [
    (0, "top", :assembly(1, 1)),
    (1, "leg", :assembly(2, 4)),
    (2, "rod", :purchased(4)),
    (2, "turn", :setup(10)),
    (2, "turn", :run(1, 4, 2)),
    (1, "fit", :run(2, 1, 1)),
  ]

  expect lines.map(line => line.cost) == [
    Cost { material: 12, labor: 16, overhead: 8 },
    Cost { material: 12, labor: 14, overhead: 7 },
    Cost { material: 12 },
    Cost { labor: 10, overhead: 5 },
    Cost { labor: 4, overhead: 2 },
    Cost { labor: 2, overhead: 1 },
  ]
}

test "a shared assembly shows its share at each use, and is broken down once" {
  top = assembly("top", [component("hub", 3), component("wheel"), component("rod")])
  others = [assembly("wheel", [component("hub")]), assembly("hub", [component("rod", 2)])]
  found = breakdowns([top] + others, 1)
  expect found.map(lines => outline(lines)) == [
    ["top 27.00", " hub 18.00", " wheel 6.00", "  hub 6.00", " rod 3.00"],
    ["hub 24.00", " rod 24.00"],
  ]

  expect found[0][1].kind == :shared_assembly(3) and found[0][4].kind == :purchased(1)
}

test "sharing at every level doesn't multiply the lines" {
  ladder = List.filled_by(80, level => {
    below = component(if level == 79 { "rod" } else { "level {level + 1}" }, 0.5)
    assembly(if level == 0 { "top" } else { "level {level}" }, [below, below])
  })

  found = breakdowns(ladder, 1)
  expect found.sum(lines => lines.size) == 240 and found[0][0].cost.total() == 3
}
