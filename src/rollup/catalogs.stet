// Puts a bill's parts in an order that one pass can work through, and refuses a bill with a loop.
import graph
import ./bills { Bill }
import ./items { Item }
import ./problems { Problem }

// Every assembly comes before all that goes into it, so nothing in a Catalog contains itself.
pub data Catalog { items: List<Item> }
  where every position, item in items {
    every input in item.inputs { position < input.item < items.size }
  }

pub fn Catalog.of(bill: Bill) -> Catalog fails Problem {
  unordered = items.resolve(bill)
  contents = graph.Graph.of_lists(unordered.map(item => item.inputs.map(input => Int(input.item))))
  components_first = contents.reverse_toposort() catch cycle {
    names = cycle.nodes.map(node => Text(unordered[node].name))
    fail :contains_itself(names + [names[0]])
  }

  order = components_first.reversed()
  var positions = List<Size>.filled(order.size, 0)
  for position, node in order { positions[node] = position }

  var ordered = order.map(node => unordered[node])
  for edit item in ordered {
    for edit input in item.inputs { input.item = positions[input.item] }
  }

  Catalog { items: ordered }
}

pub fn Catalog.position_of(self, name: Str) -> Size? {
  @items.find_where(item => item.name == name)
}
