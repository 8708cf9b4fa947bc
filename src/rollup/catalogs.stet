// Puts a product's parts in an order that one pass can work through, and refuses a bill with a
// loop.
import ./bills { Bill }
import ./items { Input, Item, are_items_of, is_item_of }
import ./mistakes { has_mistake, is_fair_refusal, part_names }
import ./nesting { has_nothing_extra, is_work_order, takes }
import ./problems { Problem }

// The product, and then all that goes into it. Every assembly comes before its components, so
// nothing in a Catalog contains itself.
pub data Catalog { items: List<Item> }
  where items.size > 0 and every position, item in items {
    every input in item.inputs { position < input.item < items.size }
  }

// Whether the catalog has the product and just what goes into it, each part once and exactly as
// the bill describes it.
pub spec fn is_catalog_of(catalog: Catalog, bill: Bill, product: Str) -> Bool {
  parts = catalog.items
  parts[0].name == product
    and parts.all_distinct(item => item.name)
    and (every item in parts { is_item_of(item, bill, parts.map(part => part.name)) })
    and is_all_needed(parts)
}

// Whether every part but the first goes into an earlier one.
spec fn is_all_needed(parts: [Item]) -> Bool {
  every at in 1..parts.size {
    any earlier in 0..at { takes(parts[earlier], at) }
  }
}

// The whole bill is checked, including the parts that this product doesn't use.
pub fn Catalog.of(bill: Bill, product: Str) -> Catalog fails Problem {
  claim if fails problem { is_fair_refusal(problem, bill, product) }
  claim if succeeds {
    every problem: Problem { not has_mistake(bill, problem) }
  }

  claim if succeeds { is_catalog_of(result, bill, product) }

  unordered = items.resolve(bill)
  sorted = nesting.assemblies_first(unordered, proof_only(bill))
  top = unordered.find_where(item => item.name == product) else fail :unknown_product(product)
  order = nesting.needed_for(top, sorted, unordered)
  catalog = Catalog { items: renumbered(unordered, order) }
  proof renumbering_keeps_the_bill(catalog.items, unordered, order, bill)
  proof renumbering_adds_nothing(catalog.items, unordered, order)
  catalog
}

// Whether `item` is `original`, with its inputs numbered by their positions in `order`.
spec fn is_renumbered(item: Item, original: Item, order: [u32]) -> Bool {
  item.name == original.name
    and item.prices == original.prices
    and item.steps == original.steps
    and item.lots == original.lots
    and item.keep_surplus == original.keep_surplus
    and item.inputs.size == original.inputs.size
    and every at, input in item.inputs {
      input.item < order.size
        and order[input.item] == original.inputs[at].item
        and input.quantity == original.inputs[at].quantity
        and input.step == original.inputs[at].step
    }
}

spec fn are_renumbered(parts: [Item], unordered: [Item], order: [u32]) -> Bool {
  parts.size == order.size and every at, node in order {
    node < unordered.size and is_renumbered(parts[at], unordered[node], order)
  }
}

// Returns the items at the positions in `order`, with their inputs renumbered to match.
fn renumbered(unordered: [Item], order: [u32]) -> List<Item> {
  proved require is_work_order(order, unordered)
  claim are_renumbered(result, unordered, order)
  claim every position, item in result {
    every input in item.inputs { position < input.item < result.size }
  }

  var positions = List<Size>.filled(unordered.size, 0)
  for position, node in order {
    invariant every at in 0..position { positions[order[at]] == at }

    positions[node] = position
  }

  order.map(node => with_positions(unordered[node], positions))
}

fn with_positions(original: Item, positions: [Size]) -> Item {
  proved require every input in original.inputs { input.item < positions.size }
  claim result.name == original.name
    and result.prices == original.prices
    and result.steps == original.steps
    and result.lots == original.lots
    and result.keep_surplus == original.keep_surplus
  claim result.inputs.size == original.inputs.size and every at, input in original.inputs {
    input.item < positions.size
      and result.inputs[at] == Input { ..input, item: positions[input.item] }
  }

  Item {
    ..original,
    inputs: original.inputs.map(input => Input { ..input, item: positions[input.item] }),
  }
}

proof fn renumbering_keeps_the_bill(parts: [Item], unordered: [Item], order: [u32], bill: Bill) {
  require are_items_of(unordered, bill),
    are_renumbered(parts, unordered, order),
    order.all_distinct(node => node)
  claim parts.all_distinct(item => item.name)
  claim every item in parts { is_item_of(item, bill, parts.map(part => part.name)) }

  prove every at, item in unordered { item.name == part_names(bill)[at] }
}

proof fn renumbering_adds_nothing(parts: [Item], unordered: [Item], order: [u32]) {
  require are_renumbered(parts, unordered, order), order.all_distinct(node => node), order.size > 0
  require has_nothing_extra(order, order[0], unordered)
  claim is_all_needed(parts)
}
