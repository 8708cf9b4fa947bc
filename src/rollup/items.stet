// Looks up every name in a bill, and refuses a bill whose meaning is unclear.
import ./bills {
  Assembly, Bill, Component, Name, Operation, PriceBreaks, PurchasedPart, Quantity, WorkCenter,
  Yield,
}
import ./problems { Problem }

// A part of either kind. A purchased part has prices, and an assembly has steps and inputs.
pub data Item { name: Name, prices: PriceBreaks?, steps: List<Step>, inputs: List<Input> }
  where every input in inputs { input.step <= steps.size }

pub data Step { operation: Operation, center: WorkCenter }

// `quantity` of the item at position `item` goes into each unit that reaches `step`. In an assembly
// with no operations, step 0 stands for the finished units.
pub data Input { item: Size, quantity: Quantity, step: Size }

pub fn Item.yields(self) -> List<Yield> { @steps.map(step => step.operation.yield) }

// Returns the purchased parts and then the assemblies, in the bill's order.
pub fn resolve(bill: Bill) -> List<Item> fails Problem {
  var centers = Map<Text, WorkCenter>()
  for center in bill.work_centers {
    if centers.has(center.name) { fail :duplicate_work_center(center.name) }
    centers[center.name] = center
  }

  names = bill.purchased.map(part => part.name) + bill.assemblies.map(assembly => assembly.name)
  var positions = Map<Text, Size>()
  for position, name in names {
    if positions.has(name) { fail :duplicate_part(name) }
    positions[name] = position
  }

  bill.purchased.map(purchased_item)
    + bill.assemblies.map(assembly => assembly_item(assembly, positions, centers))
}

fn purchased_item(part: PurchasedPart) -> Item fails Problem {
  var quantities = Set<Int>()
  for offer in part.prices {
    if quantities.has(offer.from) { fail :duplicate_price_break(part.name, offer.from) }
    quantities.add(offer.from)
  }

  Item { name: part.name, prices: part.prices, steps: [], inputs: [] }
}

fn assembly_item(
  assembly: Assembly,
  positions: Map<Text, Size>,
  centers: Map<Text, WorkCenter>,
) -> Item fails Problem {
  Assembly { name, components, operations } = assembly

  // One that nobody has filled in yet would otherwise be quoted as free.
  if components.is_empty() and operations.is_empty() { fail :empty_assembly(name) }

  steps = operations.map(operation => {
    center = centers.get(operation.work_center)
      else fail Problem.unknown_work_center(name, operation.work_center)
    Step { operation, center }
  })

  inputs = components.map(component => {
    item = positions.get(component.part) else fail Problem.unknown_component(name, component.part)
    Input { item, quantity: component.quantity, step: entry_step(assembly, component) }
  })

  Item { name, prices: none, steps, inputs }
}

// Operations may share a name, as two inspections would, unless a component is added at that name.
fn entry_step(assembly: Assembly, component: Component) -> Size fails Problem {
  name = component.operation else return 0
  step = assembly.operations.find_where(operation => operation.name == name)
    else fail :unknown_operation(assembly.name, name)
  if assembly.operations[step + 1..].any(operation => operation.name == name) {
    fail :ambiguous_operation(assembly.name, name)
  }

  step
}
