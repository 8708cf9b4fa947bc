// Proves that a breakdown adds up. `lines_add_up` only looks at the lines, as a reader would, so
// it doesn't share any mistake in how they're laid out.
import ./costings { Costing }
import ./costs { cents, Heading }
import ./items { is_assembly }
import ./outlines {
  Line, component_lines, lines_for, operation_lines, own_line, share_line, shared_lines, step_lines,
  stock_lines, use_count, uses_in,
}
import ./plans { Draw, Job, drawn, drawn_by }

// Whether each assembly's line is, in each column, the sum of the lines one level under it, and no
// other kind of line has any under it.
pub spec fn lines_add_up(lines: [Line]) -> Bool {
  every at, line in lines { is_sum_of_rest(line, lines[at + 1..]) }
}

spec fn is_sum_of_rest(line: Line, rest: [Line]) -> Bool {
  if line.kind is :assembly(_, _) {
    every heading: Heading {
      cents(line.cost, heading) == sum_under(line.depth, rest, heading)
    }
  } else {
    rest.is_empty() or rest[0].depth <= line.depth
  }
}

// Adds up the lines one level below `depth`, until the next that's no deeper than `depth`.
spec fn sum_under(depth: Int, rest: [Line], heading: Heading) -> Int {
  claim result >= 0

  next = rest.first() else return 0
  if next.depth <= depth { return 0 }
  amount_at(depth + 1, next, heading) + sum_under(depth, rest[1..], heading)
}

// The same for the three headings together.
pub spec fn cents_under(depth: Int, rest: [Line]) -> Int {
  sum_under(depth, rest, :material)
    + sum_under(depth, rest, :labor)
    + sum_under(depth, rest, :overhead)
}

spec fn amount_at(depth: Int, line: Line, heading: Heading) -> Int {
  if line.depth == depth { cents(line.cost, heading) } else { 0 }
}

spec fn sum_at(depth: Int, lines: [Line], heading: Heading) -> Int {
  lines.sum(line => amount_at(depth, line, heading))
}

// Whether `lines` is a run of whole breakdowns that each begin at `depth`, and add up.
spec fn is_section(lines: [Line], depth: Int) -> Bool {
  lines_add_up(lines)
    and (lines.is_empty() or lines[0].depth == depth)
    and every line in lines { line.depth >= depth }
}

pub proof fn every_breakdown_adds_up(costing: Costing) {
  claim lines_add_up(lines_for(costing, 0, 0))
  claim every lines in shared_lines(costing, costing.jobs.size) { lines_add_up(lines) }

  part_adds_up(costing, 0, 0)
  shared_ones_add_up(costing, costing.jobs.size)
}

proof fn shared_ones_add_up(costing: Costing, count: Int) {
  require 0 <= count <= costing.jobs.size
  claim every lines in shared_lines(costing, count) { lines_add_up(lines) }

  if count > 0 {
    shared_ones_add_up(costing, count - 1)
    part_adds_up(costing, count - 1, 0)
  }
}

proof fn part_adds_up(costing: Costing, position: Int, depth: Int) {
  require 0 <= depth <= position < costing.jobs.size
  decreases (costing.jobs.size - position, costing.jobs[position].draws.size + 1)
  claim is_section(lines_for(costing, position, depth), depth)
  claim every heading: Heading {
    sum_at(depth, lines_for(costing, position, depth), heading)
      == cents(costing.batches[position].cost, heading)
  }

  batch = costing.batches[position]
  uses = costing.jobs[position].draws.size
  steps = batch.work.size
  stock = stock_lines(costing, position, depth)
  components = component_lines(costing, position, depth, uses)
  operations = operation_lines(costing, position, depth, steps)
  stock_adds_up(costing, position, depth)
  components_add_up(costing, position, depth, uses)
  operations_add_up(costing, position, depth, steps)

  // Each of the three runs of lines adds up, so the first two do together.
  sections_join(stock, components, depth + 1)

  // And then so do all three.
  sections_join(stock + components, operations, depth + 1)
  prove if is_assembly(costing.catalog.items[position]) {
    every heading: Heading {
      sum_at(depth + 1, stock + components + operations, heading) == cents(batch.cost, heading)
    }
  }

  heading_a_section(own_line(costing, position, depth), stock + components + operations)
}

// An assembly that takes nothing from stock has no line for it, and is charged nothing for it.
proof fn stock_adds_up(costing: Costing, position: Int, depth: Int) {
  require 0 <= depth <= position < costing.jobs.size
  claim is_section(stock_lines(costing, position, depth), depth + 1)
  claim if is_assembly(costing.catalog.items[position]) {
    every heading: Heading {
      sum_at(depth + 1, stock_lines(costing, position, depth), heading)
        == cents(costing.batches[position].value_taken, heading)
    }
  }
}

proof fn components_add_up(costing: Costing, position: Int, depth: Int, count: Int) {
  require 0 <= depth <= position < costing.jobs.size,
    0 <= count <= costing.jobs[position].draws.size
  decreases (costing.jobs.size - position, count)
  claim is_section(component_lines(costing, position, depth, count), depth + 1)
  claim every heading: Heading {
    sum_at(depth + 1, component_lines(costing, position, depth, count), heading)
      == costing.batches[position].shares[..count].sum(share => cents(share, heading))
  }

  if count > 0 {
    used = costing.jobs[position].draws[count - 1].item
    earlier = component_lines(costing, position, depth, count - 1)
    components_add_up(costing, position, depth, count - 1)
    if use_count(costing.jobs, used) == 1 {
      part_adds_up(costing, used, depth + 1)
      only_use_pays_for_all(costing, position, count - 1)
      sections_join(earlier, lines_for(costing, used, depth + 1), depth + 1)
    } else {
      sections_join(earlier, [share_line(costing, position, depth, count - 1)], depth + 1)
    }
  }
}

proof fn operations_add_up(costing: Costing, position: Int, depth: Int, count: Int) {
  require 0 <= depth <= position < costing.jobs.size,
    0 <= count <= costing.batches[position].work.size
  claim is_section(operation_lines(costing, position, depth, count), depth + 1)
  claim every heading: Heading {
    sum_at(depth + 1, operation_lines(costing, position, depth, count), heading)
      == costing.batches[position].work[..count].sum(
        work => cents(work.setup, heading) + cents(work.run, heading)
      )
  }

  if count > 0 {
    operations_add_up(costing, position, depth, count - 1)
    step_adds_up(costing, position, depth, count - 1)
    sections_join(
      operation_lines(costing, position, depth, count - 1),
      step_lines(costing, position, depth, count - 1),
      depth + 1,
    )
  }
}

// A setup that takes no time has no line, and costs nothing.
proof fn step_adds_up(costing: Costing, position: Int, depth: Int, at: Int) {
  require 0 <= depth <= position < costing.jobs.size, 0 <= at < costing.batches[position].work.size
  claim is_section(step_lines(costing, position, depth, at), depth + 1)
  claim every heading: Heading {
    work = costing.batches[position].work[at]
    sum_at(depth + 1, step_lines(costing, position, depth, at), heading)
      == cents(work.setup, heading) + cents(work.run, heading)
  }
}

// This is why a part with one use can show its whole batch in place of its share.
proof fn only_use_pays_for_all(costing: Costing, position: Int, at: Int) {
  require 0 <= position < costing.jobs.size, 0 <= at < costing.jobs[position].draws.size
  require use_count(costing.jobs, costing.jobs[position].draws[at].item) == 1
  claim every heading: Heading {
    cents(costing.batches[position].shares[at], heading)
      == cents(costing.batches[costing.jobs[position].draws[at].item].cost, heading)
  }

  draw = costing.jobs[position].draws[at]
  only_use_takes_all(costing.jobs, position, at)
  prove draw.quantity == costing.jobs[draw.item].demand
}

proof fn only_use_takes_all(jobs: [Job], position: Int, at: Int) {
  require 0 <= position < jobs.size, 0 <= at < jobs[position].draws.size
  require use_count(jobs, jobs[position].draws[at].item) == 1
  claim drawn_by(jobs, jobs[position].draws[at].item) == jobs[position].draws[at].quantity.units

  draws = jobs[position].draws
  item = draws[at].item
  unused_is_not_drawn(draws.without(at), item)
}

proof fn unused_is_not_drawn(draws: [Draw], item: Int) {
  claim if uses_in(draws, item) == 0 { drawn(draws, item) == 0 }
}

proof fn sections_join(first: [Line], second: [Line], depth: Int) {
  require is_section(first, depth), is_section(second, depth)
  claim is_section(first + second, depth)

  // `second` begins no deeper than any line of `first`, so it adds nothing under them.
  prove every at, line in first { is_sum_of_rest(line, (first + second)[at + 1..]) } by {
    prove (first + second)[at + 1..] == first[at + 1..] + second
  }
}

proof fn heading_a_section(line: Line, below: [Line]) {
  require is_section(below, line.depth + 1)
  require if line.kind is :assembly(_, _) {
    every heading: Heading {
      sum_at(line.depth + 1, below, heading) == cents(line.cost, heading)
    }
  } else {
    below.is_empty()
  }

  claim is_section([line] + below, line.depth)
  claim every heading: Heading {
    sum_at(line.depth, [line] + below, heading) == cents(line.cost, heading)
  }

  all_lines_are_under(line.depth, below)
}

proof fn all_lines_are_under(depth: Int, below: [Line]) {
  require every line in below { line.depth > depth }
  claim every heading: Heading {
    sum_under(depth, below, heading) == sum_at(depth + 1, below, heading)
      and sum_at(depth, below, heading) == 0
  }
}
