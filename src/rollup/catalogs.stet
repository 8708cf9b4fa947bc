// Puts a product's parts in an order that one pass can work through, and refuses a bill with a
// loop.
import graph
import ./bills { Bill }
import ./items { Item }
import ./problems { Problem }

// The product, and then all that goes into it. Every assembly comes before its components, so
// nothing in a Catalog contains itself.
pub data Catalog { items: List<Item> }
  where items.size > 0 and every position, item in items {
    every input in item.inputs { position < input.item < items.size }
  }

// The whole bill is checked, including the parts that this product doesn't use.
pub fn Catalog.of(bill: Bill, product: Str) -> Catalog fails Problem {
  unordered = items.resolve(bill)
  contents = graph.Graph.of_lists(unordered.map(item => item.inputs.map(input => Int(input.item))))
  components_first = contents.reverse_toposort() catch cycle {
    names = cycle.nodes.map(node => Text(unordered[node].name))
    fail :contains_itself(names + [names[0]])
  }

  top = unordered.find_where(item => item.name == product) else fail :unknown_product(product)
  is_needed = contents.reached([top])
  order = components_first.reversed().filter(node => is_needed[node])
  var positions = List<Size>.filled(unordered.size, 0)
  for position, node in order { positions[node] = position }

  var ordered = order.map(node => unordered[node])
  for edit item in ordered {
    for edit input in item.inputs { input.item = positions[input.item] }
  }

  Catalog { items: ordered }
}
