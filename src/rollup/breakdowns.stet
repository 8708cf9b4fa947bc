// Lays out costed jobs as indented lines.
//
// An assembly with several uses is made in one batch, so its quantities belong to no single use.
// Each use gets one line for its share, and the batch has a breakdown of its own. That also keeps
// the output in proportion to the bill, where spelling it out at each use could double it at every
// level.
import ./costings { Costing }
import ./outlines {
  Line, LineKind, component_lines, lines_for, operation_lines, own_line, shared_lines, stock_lines,
  use_count, uses_in,
}
import ./plans { Draw }

// The name of the line for what an assembly takes from stock. The report puts a part of this name
// in quotes, so that it can't be taken for that line.
pub const from_stock_name = "from stock"

// `use_counts` says how many times each part is listed by an assembly that's made.
pub type Layout { pub readonly costing: read Costing, use_counts: List<Int> }
  claim @use_counts.size == @costing.jobs.size
  claim every item, count in @use_counts { count == use_count(@costing.jobs, item) }

// What's still to be written: a finished line, or a part along with all that's under it.
type Pending = line(Line) | part(position: Size, depth: Size)

spec fn is_in(next: Pending, costing: Costing) -> Bool {
  if next is :part(position, depth) { depth <= position < costing.jobs.size } else { true }
}

spec fn lines_of(next: Pending, costing: Costing) -> [Line] {
  match next {
    :line(line) => [line]
    :part(position, depth) => if is_in(next, costing) {
      lines_for(costing, position, depth)
    } else {
      []
    }
  }
}

spec fn all_lines_of(pending: [Pending], costing: Costing) -> [Line] {
  pending.flat_map(next => lines_of(next, costing))
}

// The lines that a stack stands for, from its top down.
spec fn still_to_write(stack: [Pending], costing: Costing) -> [Line] {
  next = stack.last() else return []
  lines_of(next, costing) + still_to_write(stack[..stack.size - 1], costing)
}

pub fn Layout.new(costing: Costing) -> Layout {
  claim result.costing == costing

  var use_counts = List.filled(costing.jobs.size, 0)
  for job in costing.jobs { count_uses(edit use_counts, job.draws) }

  Layout { costing, use_counts }
}

fn count_uses(edit use_counts: [Int], draws: [Draw]) {
  proved require every draw in draws { draw.item < use_counts.size }
  claim every item, count in use_counts { count == (old use_counts)[item] + uses_in(draws, item) }

  for draw in draws { use_counts[draw.item] += 1 }
}

pub fn Layout.product(self) -> List<Line> {
  claim result == lines_for(@costing, 0, 0)

  @breakdown(0)
}

// Returns a breakdown for each assembly that has several uses.
pub fn Layout.shared_assemblies(self) -> List<List<Line>> {
  claim result == shared_lines(@costing, @costing.jobs.size)

  var found = List<List<Line>>()
  for position, item in @costing.catalog.items {
    if item.is_assembly() and @use_counts[position] > 1 { found.push(@breakdown(position)) }
  }

  found
}

// This keeps its own stack, so that a bill can nest to any depth.
fn Layout.breakdown(self, top: Size) -> List<Line> {
  require top < @costing.jobs.size
  claim result == lines_for(@costing, top, 0)

  var lines = List<Line>(), stack: List<Pending> = [:part(top, 0)]
  while stack.pop() is some(next) {
    decreases lines_for(@costing, top, 0).size - lines.size
    invariant every waiting in stack { is_in(waiting, @costing) }
    invariant lines + still_to_write(stack, @costing) == lines_for(@costing, top, 0)

    match next {
      :line(line) => lines.push(line)
      :part(position, depth) => {
        lines.push(@part_line(position, depth))
        contents =
          @stock(position, depth) + @components(position, depth) + @operations(position, depth)
        prove [own_line(@costing, position, depth)] + all_lines_of(contents, @costing)
          == lines_for(@costing, position, depth)
        proof stacking_keeps_order(stack, contents, @costing)
        stack.append(contents.reversed())
      }
    }
  }

  lines
}

fn Layout.part_line(self, position: Size, depth: Size) -> Line {
  require depth <= position < @costing.jobs.size
  claim result == own_line(@costing, position, depth)

  item = @costing.catalog.items[position]
  job = @costing.jobs[position]
  kind: LineKind = if item.is_assembly() {
    :assembly(job.demand, job.started())
  } else {
    :purchased(job.demand)
  }

  Line { depth, name: item.name, kind, cost: @costing.batches[position].cost }
}

// Returns the line for what's taken from stock, if the part whose own line is at `depth` has one.
fn Layout.stock(self, position: Size, depth: Size) -> List<Pending> {
  require depth <= position < @costing.jobs.size
  claim every next in result { is_in(next, @costing) }
  claim all_lines_of(result, @costing) == stock_lines(@costing, position, depth)

  taken = @costing.jobs[position].taken
  if taken == 0 or not @costing.catalog.items[position].is_assembly() { return [] }
  cost = @costing.batches[position].value_taken
  [:line(Line { depth: depth + 1, name: from_stock_name, kind: :from_stock(taken), cost })]
}

// Returns the components of an assembly whose own line is at `depth`.
fn Layout.components(self, position: Size, depth: Size) -> List<Pending> {
  require depth <= position < @costing.jobs.size
  claim every next in result { is_in(next, @costing) }
  claim all_lines_of(result, @costing)
    == component_lines(@costing, position, depth, @costing.jobs[position].draws.size)

  var components = List<Pending>()
  for index, draw in @costing.jobs[position].draws {
    invariant every next in components { is_in(next, @costing) }
    invariant all_lines_of(components, @costing)
      == component_lines(@costing, position, depth, index)

    used = @costing.catalog.items[draw.item]
    if @use_counts[draw.item] == 1 {
      components.push(:part(draw.item, depth + 1))
    } else {
      kind: LineKind = if used.is_assembly() {
        :shared_assembly(draw.quantity)
      } else {
        :purchased(draw.quantity)
      }

      cost = @costing.batches[position].shares[index]
      components.push(:line(Line { depth: depth + 1, name: used.name, kind, cost }))
    }
  }

  components
}

// Returns the operations of an assembly whose own line is at `depth`.
fn Layout.operations(self, position: Size, depth: Size) -> List<Pending> {
  require depth <= position < @costing.jobs.size
  claim every next in result { is_in(next, @costing) }
  claim all_lines_of(result, @costing)
    == operation_lines(@costing, position, depth, @costing.batches[position].work.size)

  flow = @costing.jobs[position].flow
  var operations = List<Pending>()
  for index, work in @costing.batches[position].work {
    invariant every next in operations { is_in(next, @costing) }
    invariant all_lines_of(operations, @costing)
      == operation_lines(@costing, position, depth, index)

    step = @costing.catalog.items[position].steps[index]
    name = step.operation.name
    if step.operation.setup_minutes > 0 {
      setup = LineKind.setup(step.operation.setup_minutes)
      operations.push(:line(Line { depth: depth + 1, name, kind: setup, cost: work.setup }))
    }

    run = LineKind.run(step.operation.run_minutes, flow[index], flow[index + 1])
    operations.push(:line(Line { depth: depth + 1, name, kind: run, cost: work.run }))
  }

  operations
}

proof fn stacking_keeps_order(stack: [Pending], added: [Pending], costing: Costing) {
  decreases added.size
  claim still_to_write(stack + added.reversed(), costing)
    == all_lines_of(added, costing) + still_to_write(stack, costing)

  if added.size > 0 {
    stacking_keeps_order(stack, added[1..], costing)
    prove added == [added[0]] + added[1..]
  }
}
