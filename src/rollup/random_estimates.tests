// Compares the estimates for random bills with the model, and checks that their figures add up.
import ./line_helpers { all_lines, lines_under, sum }
import ./model { Model, each_for }
import ./random_bills { Order, each_bill }
import ./rollup { Cost }

test "costs and quantities match the model" (seed: u64, quantity: Order) {
  model = Model { bill: each_bill(seed), quantity }
  estimate = rollup.estimate(model.bill, "part 0", quantity)
  expect estimate.cost == model.cost()

  for assembly in model.bill.assemblies {
    shown = all_lines(estimate).filter_map(line => {
      if line.name == assembly.name and line.kind is :assembly(_, started) { started } else { none }
    })

    expect shown == [model.started(assembly, 0)].filter(_ => model.demand(assembly.name) > 0)
  }

  expect estimate.purchased_parts.map(part => (part.name, part.needed.units))
    == model.bill.purchased
      .map(part => (Text(part.name), model.shortfall(part.name)))
      .filter(((_, needed)) => needed > 0)
}

test "the stock matches the model" (seed: u64, quantity: Order) {
  model = Model { bill: each_bill(seed), quantity }
  names = List.filled_by(8, number => "part {number}")
  expect rollup.estimate(model.bill, "part 0", quantity).stocked_parts
    == names.filter_map(name => model.stocked_part(name))
}

test "the cost is the purchases and work, plus the value taken, less the value added" (
  seed: u64,
  quantity: Order,
) {
  estimate = rollup.estimate(each_bill(seed), "part 0", quantity)
  stock = estimate.stocked_parts
  paid = estimate.purchased_parts.sum(part => part.purchase.cost)
  work = sum(all_lines(estimate).filter(line => line.kind is :setup(_) | :run(_, _, _)))
  expect estimate.cost == Cost {
    material: paid
      + stock.sum(part => part.value_taken.material)
      - stock.sum(part => part.value_added),
    labor: work.labor + stock.sum(part => part.value_taken.labor),
    overhead: work.overhead + stock.sum(part => part.value_taken.overhead),
  }
}

test "each assembly's line is the sum of the lines under it" (seed: u64, quantity: Order) {
  estimate = rollup.estimate(each_bill(seed), "part 0", quantity)
  expect estimate.breakdown[0].cost == estimate.cost

  lines = all_lines(estimate)
  for at, line in lines {
    below = lines_under(lines, at, other => other.depth)
    if line.kind is :assembly(_, _) {
      expect line.cost == sum(below.filter(other => other.depth == line.depth + 1))
    } else {
      expect below.is_empty()
    }
  }
}

test "a part's uses add up to its batch or its purchase" (seed: u64, quantity: Order) {
  model = Model { bill: each_bill(seed), quantity }
  estimate = rollup.estimate(model.bill, "part 0", quantity)
  uses = all_lines(estimate).filter(line => line.depth > 0)
  for lines in estimate.shared_assemblies {
    expect sum(uses.filter(line => line.name == lines[0].name)) == lines[0].cost
  }

  for part in model.bill.purchased {
    bought = model.bought(part)
    listed = estimate.purchased_parts.filter(other => other.name == part.name)
    expect listed.sum(other => other.purchase.cost) == bought.paid
    expect sum(uses.filter(line => line.name == part.name))
      == Cost { material: model.value_taken(part.name).material + bought.charged }
  }
}

test "each line's unit cost is its total over the quantity ordered" (seed: u64, quantity: Order) {
  estimate = rollup.estimate(each_bill(seed), "part 0", quantity)
  expect estimate.unit_cost_of(estimate.breakdown[0]) == estimate.unit_cost
  for line in all_lines(estimate) {
    expect estimate.unit_cost_of(line).units == each_for(line, quantity)
  }
}
