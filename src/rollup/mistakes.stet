// Says, in the bill's own names, what each refusal means. Only claims use this: a bill is refused
// for a mistake only if it has that mistake, and is accepted only if it has none.
import ./bills { Assembly, Bill, Lot, Name, PriceBreak }
import ./problems { Problem }

pub spec fn part_names(bill: Bill) -> [Name] {
  bill.purchased.map(part => part.name) + bill.assemblies.map(assembly => assembly.name)
}

// Whether the bill has this mistake, whatever is ordered from it.
pub spec fn has_mistake(bill: Bill, problem: Problem) -> Bool {
  match problem {
    :duplicate_part(name) => part_names(bill).count(other => other == name) > 1
    :duplicate_work_center(name) => bill.work_centers.count(center => center.name == name) > 1
    :duplicate_price_break(name, from) => any part in bill.purchased {
      part.name == name and breaks_from(part.prices, from) > 1
    }
    :unknown_stocked_part(_) | :purchased_lot_with_work(_) => any lot in bill.stock {
      lot_has_mistake(lot, bill, problem)
    }
    :contains_itself(names) => is_loop(names, bill)
    else => any assembly in bill.assemblies { assembly_has_mistake(assembly, bill, problem) }
  }
}

// Whether `problem` is a mistake that the bill has, or a product that it doesn't have.
pub spec fn is_fair_refusal(problem: Problem, bill: Bill, product: Str) -> Bool {
  :unknown_product(name) = problem else return has_mistake(bill, problem)
  name == product and not part_names(bill).any(defined => defined == product)
}

// Whether the bill has no mistake, except perhaps a loop.
pub spec fn is_clear(bill: Bill) -> Bool {
  every problem: Problem {
    problem is :contains_itself(_) or not has_mistake(bill, problem)
  }
}

pub spec fn assembly_has_mistake(assembly: Assembly, bill: Bill, problem: Problem) -> Bool {
  Assembly { name, components, operations } = assembly
  match problem {
    :empty_assembly(named) => named == name and components.is_empty() and operations.is_empty()
    :unknown_component(named, part) => named == name
      and components.any(component => component.part == part)
      and not part_names(bill).any(defined => defined == part)
    :unknown_work_center(named, center) => named == name
      and operations.any(operation => operation.work_center == center)
      and not bill.work_centers.any(defined => defined.name == center)
    :unknown_operation(named, entry) => named == name
      and components.any(component => component.operation is some(at) and at == entry)
      and operations.count(operation => operation.name == entry) == 0
    :ambiguous_operation(named, entry) => named == name
      and components.any(component => component.operation is some(at) and at == entry)
      and operations.count(operation => operation.name == entry) > 1
    else => false
  }
}

pub spec fn lot_has_mistake(lot: Lot, bill: Bill, problem: Problem) -> Bool {
  match problem {
    :unknown_stocked_part(name) =>
      name == lot.part and not part_names(bill).any(defined => defined == name)
    :purchased_lot_with_work(name) => name == lot.part
      and bill.purchased.any(part => part.name == name)
      and (lot.labor > 0 or lot.overhead > 0)
    else => false
  }
}

pub spec fn breaks_from(prices: [PriceBreak], from: Int) -> Int {
  prices.count(offer => offer.from == from)
}

pub spec fn has_distinct_breaks(prices: [PriceBreak]) -> Bool {
  every from: Int { breaks_from(prices, from) <= 1 }
}

// Whether each of these assemblies lists the next as a component, and the last is the first.
pub spec fn is_loop(names: [Text], bill: Bill) -> Bool {
  names.size >= 2
    and names[0] == names[names.size - 1]
    and every at in 1..names.size { lists(bill, names[at - 1], names[at]) }
}

pub spec fn lists(bill: Bill, outer: Str, inner: Str) -> Bool {
  any assembly in bill.assemblies {
    assembly.name == outer and any component in assembly.components { component.part == inner }
  }
}
