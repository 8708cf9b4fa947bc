// The lines of a breakdown, and which ones a Costing should have. breakdowns.stet is proved to
// write just those.
import ./bills { Count, Minutes, Operation, Quantity }
import ./costings { Costing }
import ./costs { Cost }
import ./items { is_assembly }
import ./plans { Draw, Job }

// `name` is a part's or an operation's, or "from stock". An assembly's `cost` is the sum of the
// lines that follow it at the next `depth`.
pub data Line { depth: Size, name: Text, kind: LineKind, cost: Cost }

// A run's `good` is the number started at the next operation, or the good units for the last. Both
// counts are rounded up, so they may be equal although the yield is below 1.
pub type LineKind =
  | assembly(needed: Quantity, started: Count)
  | shared_assembly(needed: Quantity)
  | purchased(needed: Quantity)
  | setup(minutes: Minutes)
  | run(minutes_each: Minutes, started: Count, good: Count)
  | from_stock(taken: Quantity)

// The lines that the part at `position` should have: its own, its stock's, its components', and
// then its operations'. Every figure in them is the Costing's.
pub spec fn lines_for(costing: Costing, position: Int, depth: Int) -> [Line] {
  require 0 <= depth <= position < costing.jobs.size
  decreases (costing.jobs.size - position, costing.jobs[position].draws.size + 1)

  [own_line(costing, position, depth)]
    + stock_lines(costing, position, depth)
    + component_lines(costing, position, depth, costing.jobs[position].draws.size)
    + operation_lines(costing, position, depth, costing.batches[position].work.size)
}

pub spec fn own_line(costing: Costing, position: Int, depth: Int) -> Line {
  require 0 <= depth <= position < costing.jobs.size

  item = costing.catalog.items[position]
  job = costing.jobs[position]
  kind: LineKind = if is_assembly(item) {
    :assembly(job.demand, job.flow[0])
  } else {
    :purchased(job.demand)
  }

  Line { depth, name: item.name, kind, cost: costing.batches[position].cost }
}

// One line for all the lots of an assembly, if they give any.
pub spec fn stock_lines(costing: Costing, position: Int, depth: Int) -> [Line] {
  require 0 <= depth <= position < costing.jobs.size

  taken = costing.jobs[position].taken
  if taken == 0 or not is_assembly(costing.catalog.items[position]) { return [] }
  cost = costing.batches[position].value_taken
  [Line { depth: depth + 1, name: "from stock", kind: :from_stock(taken), cost }]
}

// The lines for its first `count` components. A part with no other use is spelled out in place.
pub spec fn component_lines(costing: Costing, position: Int, depth: Int, count: Int) -> [Line] {
  require 0 <= depth <= position < costing.jobs.size,
    0 <= count <= costing.jobs[position].draws.size
  decreases (costing.jobs.size - position, count)

  if count == 0 { return [] }
  used = costing.jobs[position].draws[count - 1].item
  component_lines(costing, position, depth, count - 1)
    + if use_count(costing.jobs, used) == 1 {
      lines_for(costing, used, depth + 1)
    } else {
      [share_line(costing, position, depth, count - 1)]
    }
}

pub spec fn share_line(costing: Costing, position: Int, depth: Int, at: Int) -> Line {
  require 0 <= depth <= position < costing.jobs.size, 0 <= at < costing.jobs[position].draws.size

  draw = costing.jobs[position].draws[at]
  used = costing.catalog.items[draw.item]
  kind: LineKind = if is_assembly(used) {
    :shared_assembly(draw.quantity)
  } else {
    :purchased(draw.quantity)
  }

  Line { depth: depth + 1, name: used.name, kind, cost: costing.batches[position].shares[at] }
}

// The lines for its first `count` operations.
pub spec fn operation_lines(costing: Costing, position: Int, depth: Int, count: Int) -> [Line] {
  require 0 <= depth <= position < costing.jobs.size,
    0 <= count <= costing.batches[position].work.size

  if count == 0 { return [] }
  operation_lines(costing, position, depth, count - 1)
    + step_lines(costing, position, depth, count - 1)
}

pub spec fn step_lines(costing: Costing, position: Int, depth: Int, at: Int) -> [Line] {
  require 0 <= depth <= position < costing.jobs.size, 0 <= at < costing.batches[position].work.size

  Operation { name, setup_minutes, run_minutes, .. } =
    costing.catalog.items[position].steps[at].operation
  flow = costing.jobs[position].flow
  work = costing.batches[position].work[at]
  setup = Line { depth: depth + 1, name, kind: :setup(setup_minutes), cost: work.setup }
  run = Line {
    depth: depth + 1,
    name,
    kind: :run(run_minutes, flow[at], flow[at + 1]),
    cost: work.run,
  }

  if setup_minutes == 0 { [run] } else { [setup, run] }
}

pub spec fn use_count(jobs: [Job], item: Int) -> Int { jobs.sum(job => uses_in(job.draws, item)) }
pub spec fn uses_in(draws: [Draw], item: Int) -> Int { draws.count(draw => draw.item == item) }

// The breakdowns of the assemblies that have several uses, among the first `count` parts.
pub spec fn shared_lines(costing: Costing, count: Int) -> [[Line]] {
  require 0 <= count <= costing.jobs.size

  if count == 0 { return [] }
  last = count - 1
  is_shared = is_assembly(costing.catalog.items[last]) and use_count(costing.jobs, last) > 1
  shared_lines(costing, last) + if is_shared { [lines_for(costing, last, 0)] } else { [] }
}
