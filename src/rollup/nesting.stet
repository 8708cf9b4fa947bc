// Works out which parts go into which, and refuses a bill with a loop. A part is known here by its
// position among the items.
import graph
import ./bills { Bill }
import ./items { Item, are_items_of }
import ./mistakes { is_loop, lists, part_names }
import ./problems { Problem }

// Whether `order` has no part twice, and each is followed, somewhere, by all of its components.
pub spec fn is_work_order(order: [u32], items: [Item]) -> Bool {
  order.all_distinct(node => node) and every at, node in order {
    node < items.size and every input in items[node].inputs {
      any later in at + 1..order.size { order[later] == input.item }
    }
  }
}

// Returns every part, with each assembly before its components.
pub fn assemblies_first(items: [Item], bill: ProofOnly<Bill>) -> List<u32> fails Problem {
  proved require are_items_of(items, bill)
  claim if succeeds {
    is_work_order(result, items) and has_every_part(result, items)
  }

  claim if fails problem { problem is :contains_itself(names) and is_loop(names, bill) }
  claim if succeeds {
    every names: List<Text> { not is_loop(names, bill) }
  }

  proof inputs_are_the_components(items, bill)
  order = sorted(items) catch cycle { fail :contains_itself(loop_names(cycle.nodes, items)) }
  prove every names: List<Text> { not is_loop(names, bill) } by {
    order_rules_out_loop(names, order, items, bill)
  }

  order
}

pub spec fn has_every_part(order: [u32], items: [Item]) -> Bool {
  every node in 0..items.size {
    any listed in order { listed == node }
  }
}

fn sorted(items: [Item]) -> List<u32> fails graph.Cycle {
  claim if succeeds {
    is_work_order(result, items) and has_every_part(result, items)
  }

  uses = all_uses(items)
  contents =
    graph.Graph.from_edges(items.size, uses) else panic("a bill has at most 2^30 parts and uses")
  order = contents.reverse_toposort()

  // The order has every part, and is no longer than that takes, so it has none twice.
  prove order.map(node => Int(node)).all_distinct(node => node) by {
    pigeonhole(range_list(0, items.size), node => node, order.map(node => Int(node)))
  }

  proof reversal_is_work_order(order, items)
  order.reversed()
}

fn all_uses(items: [Item]) -> List<(Int, Int)> {
  claim every outer, item in items {
    every input in item.inputs { result.has((outer, input.item)) }
  }

  var uses = List<(Int, Int)>()
  for outer, item in items {
    for input in item.inputs { uses.push((outer, input.item)) }
  }

  uses
}

// The graph library only tests that its cycles are real, so each link is checked here.
fn loop_names(cycle: [u32], items: [Item]) -> List<Text> {
  claim result.size >= 2 and result[0] == result[result.size - 1]
  claim every at in 1..result.size { is_link(result[at - 1], result[at], items) }

  first = cycle.first() else panic("a cycle has a part")
  path = cycle + [first]
  for at in 1..path.size {
    is_real =
      items.get(path[at - 1]) is some(outer) and outer.inputs.any(input => input.item == path[at])
    if not is_real { panic("each part in a cycle takes the next") }
  }

  path.map(node => Text(items[node].name))
}

// Whether the item named `outer` has the one named `inner` as an input.
spec fn is_link(outer: Str, inner: Str, items: [Item]) -> Bool {
  any item in items {
    item.name == outer
      and any input in item.inputs { input.item < items.size and items[input.item].name == inner }
  }
}

pub spec fn takes(item: Item, part: Int) -> Bool {
  any input in item.inputs { input.item == part }
}

// Whether each part in `order` but `top` goes into an earlier one.
pub spec fn has_nothing_extra(order: [u32], top: Int, items: [Item]) -> Bool {
  every at, node in order {
    node == top or any earlier in 0..at {
      order[earlier] < items.size and takes(items[order[earlier]], node)
    }
  }
}

// Returns `top` and all that goes into it, in the same order as in `order`.
pub fn needed_for(top: Size, order: [u32], items: [Item]) -> List<u32> {
  proved require top < items.size, is_work_order(order, items), has_every_part(order, items)
  claim result.size > 0 and result[0] == top
  claim is_work_order(result, items) and has_nothing_extra(result, top, items)

  var is_needed = List.filled(items.size, false), needed = List<u32>()
  is_needed[top] = true
  for done, node in order {
    invariant is_needed.size == items.size and is_needed[top]
    invariant every part in needed {
      part < items.size and any earlier in 0..done { order[earlier] == part }
    }

    invariant needed.all_distinct(part => part) and has_nothing_extra(needed, top, items)
    invariant every part in 0..items.size {
      if is_needed[part] {
        part == top or any outer in needed { takes(items[outer], part) }
      }
    }

    invariant if needed.is_empty() {
      any later in done..order.size { order[later] == top }
    }

    invariant every at, outer in needed {
      every input in items[outer].inputs {
        is_taken = any later in at + 1..needed.size { needed[later] == input.item }
        is_to_come = any later in done..order.size { order[later] == input.item }
        is_taken or (is_to_come and is_needed[input.item])
      }
    }

    if not is_needed[node] { continue }
    needed.push(node)
    mark_inputs(edit is_needed, items[node])
  }

  needed
}

fn mark_inputs(edit is_needed: [Bool], item: Item) {
  proved require every input in item.inputs { input.item < is_needed.size }
  claim every part, now in is_needed { now == ((old is_needed)[part] or takes(item, part)) }

  for input in item.inputs { is_needed[input.item] = true }
}

proof fn reversal_is_work_order(order: [u32], items: [Item]) {
  require order.all_distinct(node => node), has_every_part(order, items)
  require every at, node in order {
    node < items.size and every input in items[node].inputs {
      any earlier in 0..at { order[earlier] == input.item }
    }
  }

  claim is_work_order(order.reversed(), items) and has_every_part(order.reversed(), items)
}

proof fn inputs_are_the_components(items: [Item], bill: Bill) {
  require are_items_of(items, bill)
  claim every outer: Text {
    every inner: Text { is_link(outer, inner, items) == lists(bill, outer, inner) }
  }
}

// A part's place in the order. It rises along every link, so no path comes back to its start.
spec fn rank(name: Str, order: [u32], items: [Item]) -> Int {
  order.find_where(node => node < items.size and items[node].name == name) else order.size
}

proof fn link_goes_forward(outer: Str, inner: Str, order: [u32], items: [Item]) {
  require items.all_distinct(item => item.name),
    is_work_order(order, items),
    has_every_part(order, items)
  require is_link(outer, inner, items)
  claim rank(outer, order, items) < rank(inner, order, items)
}

proof fn order_rules_out_loop(names: [Text], order: [u32], items: [Item], bill: Bill) {
  require are_items_of(items, bill), is_work_order(order, items), has_every_part(order, items)
  claim not is_loop(names, bill)

  if is_loop(names, bill) {
    inputs_are_the_components(items, bill)
    prove every at in 1..names.size {
      rank(names[0], order, items) < rank(names[at], order, items)
    } by {
      link_goes_forward(names[at - 1], names[at], order, items)
    }
  }
}
