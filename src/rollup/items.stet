// Looks up every name in a bill, and refuses a bill whose meaning is unclear.
import ./bills {
  Assembly, Bill, Component, Lot, Name, Operation, PriceBreaks, PurchasedPart, Quantity, WorkCenter,
  Yield,
}
import ./mistakes {
  assembly_has_mistake, breaks_from, has_distinct_breaks, has_mistake, is_clear, lot_has_mistake,
  part_names,
}
import ./problems { Problem }

// A part of either kind. A purchased part has prices, and an assembly has steps and inputs.
pub data Item {
  name: Name,
  prices: PriceBreaks?,
  steps: List<Step>,
  inputs: List<Input>,
  lots: List<Lot>,
  keep_surplus: Bool = false,
}
  where prices is none or (steps.is_empty() and inputs.is_empty()),
    every input in inputs { input.step <= steps.size }

pub data Step { operation: Operation, center: WorkCenter }

// `quantity` of the item at position `item` goes into each unit that reaches `step`. In an assembly
// with no operations, step 0 stands for the finished units.
pub data Input { item: Size, quantity: Quantity, step: Size } where quantity > 0

pub fn Item.is_assembly(self) -> Bool { @prices is none }

// The same question, for claims to ask without relying on the code's answer.
pub spec fn is_assembly(item: Item) -> Bool { item.prices is none }

pub fn Item.yields(self) -> List<Yield> { @steps.map(step => step.operation.yield) }

// Whether `item` is one of the bill's parts, with nothing added, dropped or changed. `names` says
// which part is at each position.
pub spec fn is_item_of(item: Item, bill: Bill, names: [Name]) -> Bool {
  (any part in bill.purchased { is_purchased_item(item, part, bill) })
    or any assembly in bill.assemblies { is_assembly_item(item, assembly, bill, names) }
}

spec fn lots_of(name: Str, stock: [Lot]) -> [Lot] { stock.filter(lot => lot.part == name) }

pub spec fn is_purchased_item(item: Item, part: PurchasedPart, bill: Bill) -> Bool {
  item.name == part.name
    and item.prices == part.prices
    and item.keep_surplus == part.keep_surplus
    and item.steps.is_empty()
    and item.inputs.is_empty()
    and item.lots == lots_of(part.name, bill.stock)
}

pub spec fn is_assembly_item(item: Item, assembly: Assembly, bill: Bill, names: [Name]) -> Bool {
  Assembly { name, components, operations } = assembly
  if item.steps.size != operations.size or item.inputs.size != components.size { return false }

  has_its_operations = every at, step in item.steps {
    step.operation == operations[at]
      and step.center.name == operations[at].work_center
      and bill.work_centers.has(step.center)
  }

  has_its_components = every at, input in item.inputs {
    input.item < names.size
      and names[input.item] == components[at].part
      and input.quantity == components[at].quantity
      and is_added_at(components[at], operations, input.step)
  }

  item.name == name
    and is_assembly(item)
    and not item.keep_surplus
    and has_its_operations
    and has_its_components
    and item.lots == lots_of(name, bill.stock)
}

spec fn is_added_at(component: Component, operations: [Operation], step: Size) -> Bool {
  name = component.operation else return step == 0
  step < operations.size and operations[step].name == name
}

// Whether `items` has the bill's purchased parts and then its assemblies, in the bill's order.
pub spec fn are_items_of(items: [Item], bill: Bill) -> Bool {
  items.size == bill.purchased.size + bill.assemblies.size
    and items.all_distinct(item => item.name)
    and (every at, part in bill.purchased { is_purchased_item(items[at], part, bill) })
    and every at, assembly in bill.assemblies {
      is_assembly_item(items[bill.purchased.size + at], assembly, bill, part_names(bill))
    }
}

pub fn resolve(bill: Bill) -> List<Item> fails Problem {
  claim if fails problem { has_mistake(bill, problem) }
  claim if succeeds { is_clear(bill) and are_items_of(result, bill) }

  centers = centers_by_name(bill)
  positions = positions_by_name(bill)
  stock = lots_by_part(bill, positions)
  var items = List<Item>()
  for done, part in bill.purchased {
    invariant every at in 0..done { is_purchased_item(items[at], bill.purchased[at], bill) }
    invariant every at in 0..done { has_distinct_breaks(bill.purchased[at].prices) }

    items.push(purchased_item(part, stock, proof_only(bill)))
  }

  for done, assembly in bill.assemblies {
    invariant items.size == bill.purchased.size + done

    // Any mistake in the assemblies so far would have been refused.
    invariant every at in 0..done {
      every problem: Problem { not assembly_has_mistake(bill.assemblies[at], bill, problem) }
    }

    items.push(assembly_item(assembly, positions, centers, stock, proof_only(bill)))
  }

  items
}

spec fn has_centers(centers: Map<Text, WorkCenter>, listed: [WorkCenter]) -> Bool {
  (every center in listed { centers.has(center.name) })
    and every name, center in centers { center.name == name and listed.has(center) }
}

fn centers_by_name(bill: Bill) -> Map<Text, WorkCenter> fails Problem {
  claim if fails problem { has_mistake(bill, problem) }
  claim if succeeds { has_centers(result, bill.work_centers) }
  claim if succeeds {
    every name: Text { not has_mistake(bill, :duplicate_work_center(name)) }
  }

  var centers = Map<Text, WorkCenter>()
  for at, center in bill.work_centers {
    invariant every name: Text {
      bill.work_centers[..at].count(other => other.name == name)
        == if centers.has(name) { 1 } else { 0 }
    }

    if centers.has(center.name) { fail :duplicate_work_center(center.name) }
    centers[center.name] = center
  }

  centers
}

spec fn has_positions(positions: Map<Text, Size>, names: [Name]) -> Bool {
  (every at, name in names { positions.get(name) == at })
    and every name, at in positions { at < names.size and names[at] == name }
}

fn positions_by_name(bill: Bill) -> Map<Text, Size> fails Problem {
  claim if fails problem { has_mistake(bill, problem) }
  claim if succeeds { has_positions(result, part_names(bill)) }
  claim if succeeds {
    every name: Text { not has_mistake(bill, :duplicate_part(name)) }
  }

  names = bill.purchased.map(part => part.name) + bill.assemblies.map(assembly => assembly.name)
  var positions = Map<Text, Size>()
  for position, name in names {
    invariant has_positions(positions, names[..position])
    invariant every wanted: Text {
      names[..position].count(other => other == wanted) == if positions.has(wanted) { 1 } else { 0 }
    }

    if positions.has(name) { fail :duplicate_part(name) }
    positions[name] = position
  }

  positions
}

spec fn has_lots(stock: Map<Text, List<Lot>>, listed: [Lot]) -> Bool {
  every name: Text { (stock.get(name) else []) == lots_of(name, listed) }
}

fn lots_by_part(bill: Bill, positions: Map<Text, Size>) -> Map<Text, List<Lot>> fails Problem {
  proved require has_positions(positions, part_names(bill))
  claim if fails problem { has_mistake(bill, problem) }
  claim if succeeds { has_lots(result, bill.stock) }
  claim if succeeds {
    every lot in bill.stock {
      every problem: Problem { not lot_has_mistake(lot, bill, problem) }
    }
  }

  var stock = Map<Text, List<Lot>>()
  for lot in bill.stock {
    position = positions.get(lot.part) else fail :unknown_stocked_part(lot.part)
    is_purchased = position < bill.purchased.size
    if is_purchased and (lot.labor > 0 or lot.overhead > 0) {
      fail :purchased_lot_with_work(lot.part)
    }

    stock.get_or_insert(lot.part, []).push(lot)
  }

  stock
}

fn purchased_item(part: PurchasedPart, stock: Map<Text, List<Lot>>, bill: ProofOnly<Bill>) -> Item
    fails Problem {
  proved require has_lots(stock, bill.stock)
  claim if succeeds {
    is_purchased_item(result, part, bill) and has_distinct_breaks(part.prices)
  }

  claim if fails problem {
    problem is :duplicate_price_break(name, from)
      and name == part.name
      and breaks_from(part.prices, from) > 1
  }

  var quantities = Set<Int>()
  for at, offer in part.prices {
    invariant every from: Int {
      breaks_from(part.prices[..at], from) == if quantities.has(from) { 1 } else { 0 }
    }

    if quantities.has(offer.from) { fail :duplicate_price_break(part.name, offer.from) }
    quantities.add(offer.from)
  }

  Item {
    name: part.name,
    prices: part.prices,
    steps: [],
    inputs: [],
    lots: stock.get(part.name) else [],
    keep_surplus: part.keep_surplus,
  }
}

fn assembly_item(
  assembly: Assembly,
  positions: Map<Text, Size>,
  centers: Map<Text, WorkCenter>,
  stock: Map<Text, List<Lot>>,
  bill: ProofOnly<Bill>,
) -> Item fails Problem {
  proved require has_positions(positions, part_names(bill)), has_centers(centers, bill.work_centers)
  proved require has_lots(stock, bill.stock)
  claim if fails problem { assembly_has_mistake(assembly, bill, problem) }
  claim if succeeds { is_assembly_item(result, assembly, bill, part_names(bill)) }
  claim if succeeds {
    every problem: Problem { not assembly_has_mistake(assembly, bill, problem) }
  }

  Assembly { name, components, operations } = assembly

  // One that nobody has filled in yet would otherwise be quoted as free.
  if components.is_empty() and operations.is_empty() { fail :empty_assembly(name) }

  steps = operations.map(operation => {
    center = centers.get(operation.work_center)
      else fail Problem.unknown_work_center(name, operation.work_center)
    Step { operation, center }
  })

  named_steps = steps_by_name(operations)
  inputs = components.map(component => {
    item = positions.get(component.part) else fail Problem.unknown_component(name, component.part)
    Input { item, quantity: component.quantity, step: entry_step(name, component, named_steps) }
  })

  Item { name, prices: none, steps, inputs, lots: stock.get(name) else [] }
}

// The step that has a name, if only one does.
type NamedStep = only(Size) | several

spec fn has_steps(named_steps: Map<Text, NamedStep>, operations: [Operation]) -> Bool {
  every name: Text {
    count = operations.count(operation => operation.name == name)
    match named_steps.get(name) {
      none => count == 0
      some(:only(step)) => count == 1 and step < operations.size and operations[step].name == name
      some(:several) => count > 1
    }
  }
}

fn steps_by_name(operations: [Operation]) -> Map<Text, NamedStep> {
  claim has_steps(result, operations)

  var named_steps = Map<Text, NamedStep>()
  for step, operation in operations {
    named: NamedStep = if named_steps.has(operation.name) { :several } else { :only(step) }
    named_steps[operation.name] = named
  }

  named_steps
}

// Operations may share a name, as two inspections would, unless a component is added at that name.
fn entry_step(assembly: Str, component: Component, named_steps: Map<Text, NamedStep>) -> Size
    fails Problem {
  name = component.operation else return 0
  named = named_steps.get(name) else fail :unknown_operation(assembly, name)
  :only(step) = named else fail :ambiguous_operation(assembly, name)
  step
}
