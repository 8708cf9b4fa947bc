// Proves that no line of a breakdown costs more than the product, even in a shared batch. That's
// why every line's Each fits whenever the cost of each does.
import ./costings { Costing }
import ./costs { all_cents, cents, Cost, Heading }
import ./outlines { Line, component_lines, lines_for, operation_lines, shared_lines }

pub spec fn none_costs_more(lines: [Line], most: Cost) -> Bool {
  every line in lines { all_cents(line.cost) <= all_cents(most) }
}

pub proof fn every_line_is_within_product(costing: Costing) {
  claim none_costs_more(lines_for(costing, 0, 0), costing.batches[0].cost)
  claim every lines in shared_lines(costing, costing.jobs.size) {
    none_costs_more(lines, costing.batches[0].cost)
  }

  part_is_within(costing, 0, 0)
  shared_ones_are_within(costing, costing.jobs.size)
}

proof fn shared_ones_are_within(costing: Costing, count: Int) {
  require 0 <= count <= costing.jobs.size
  claim every lines in shared_lines(costing, count) {
    none_costs_more(lines, costing.batches[0].cost)
  }

  if count > 0 {
    shared_ones_are_within(costing, count - 1)
    part_is_within(costing, count - 1, 0)
  }
}

proof fn part_is_within(costing: Costing, position: Int, depth: Int) {
  require 0 <= depth <= position < costing.jobs.size
  decreases (costing.jobs.size - position, costing.jobs[position].draws.size + 1)
  claim none_costs_more(lines_for(costing, position, depth), costing.batches[0].cost)

  pieces_are_within(costing, position)
  components_are_within(costing, position, depth, costing.jobs[position].draws.size)
  operations_are_within(costing, position, depth, costing.batches[position].work.size)
}

proof fn components_are_within(costing: Costing, position: Int, depth: Int, count: Int) {
  require 0 <= depth <= position < costing.jobs.size,
    0 <= count <= costing.jobs[position].draws.size
  decreases (costing.jobs.size - position, count)
  claim none_costs_more(component_lines(costing, position, depth, count), costing.batches[0].cost)

  if count > 0 {
    pieces_are_within(costing, position)
    components_are_within(costing, position, depth, count - 1)
    part_is_within(costing, costing.jobs[position].draws[count - 1].item, depth + 1)
  }
}

proof fn operations_are_within(costing: Costing, position: Int, depth: Int, count: Int) {
  require 0 <= depth <= position < costing.jobs.size,
    0 <= count <= costing.batches[position].work.size
  claim none_costs_more(operation_lines(costing, position, depth, count), costing.batches[0].cost)

  if count > 0 {
    pieces_are_within(costing, position)
    operations_are_within(costing, position, depth, count - 1)
  }
}

// A batch's cost is a sum of pieces, and none of them is negative.
proof fn pieces_are_within(costing: Costing, position: Int) {
  require 0 <= position < costing.jobs.size

  spec batch = costing.batches[position]
  spec most = all_cents(costing.batches[0].cost)

  claim all_cents(batch.value_taken) <= most
  claim every share in batch.shares { all_cents(share) <= most }
  claim every work in batch.work { all_cents(work.setup) + all_cents(work.run) <= most }

  prove every heading: Heading {
    cents(batch.value_taken, heading)
        + batch.shares.sum(share => cents(share, heading))
        + batch.work.sum(work => cents(work.setup, heading) + cents(work.run, heading))
      <= cents(batch.cost, heading)
  }

  prove every share in batch.shares {
    every heading: Heading { cents(share, heading) <= cents(batch.cost, heading) }
  }

  prove every work in batch.work {
    every heading: Heading {
      cents(work.setup, heading) + cents(work.run, heading) <= cents(batch.cost, heading)
    }
  }
}
