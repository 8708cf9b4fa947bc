// Puts a product's parts in an order that one pass can work through, and refuses a bill with a
// loop.
import ./bills { Bill }
import ./items { Item }
import ./mistakes { has_mistake, is_fair_refusal }
import ./nesting
import ./problems { Problem }

// The product, and then all that goes into it. Every assembly comes before its components, so
// nothing in a Catalog contains itself.
pub data Catalog { items: List<Item> }
  where items.size > 0 and every position, item in items {
    every input in item.inputs { position < input.item < items.size }
  }

// The whole bill is checked, including the parts that this product doesn't use.
pub fn Catalog.of(bill: Bill, product: Str) -> Catalog fails Problem {
  claim if fails problem { is_fair_refusal(problem, bill, product) }
  claim if succeeds {
    every problem: Problem { not has_mistake(bill, problem) }
  }

  unordered = items.resolve(bill)
  sorted = nesting.assemblies_first(unordered, proof_only(bill))
  top = unordered.find_where(item => item.name == product) else fail :unknown_product(product)
  order = nesting.needed_for(top, sorted, unordered)
  var positions = List<Size>.filled(unordered.size, 0)
  for position, node in order { positions[node] = position }

  var ordered = order.map(node => unordered[node])
  for edit item in ordered {
    for edit input in item.inputs { input.item = positions[input.item] }
  }

  Catalog { items: ordered }
}
