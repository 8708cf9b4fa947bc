// Lays out costed jobs as indented lines.
//
// An assembly with several uses is made in one batch, so its quantities belong to no single use.
// Each use gets one line for its share, and the batch has a breakdown of its own. That also keeps
// the output in proportion to the bill, where spelling it out at each use could double it at every
// level.
import ./batches { Batch }
import ./bills { Count, Minutes, Quantity }
import ./costings { Costing }
import ./costs { Cost }
import ./items { Item }
import ./plans { Job }

// `name` is a part's or an operation's. An assembly's `cost` is the sum of the lines that follow it
// at the next `depth`.
pub data Line { depth: Size, name: Text, kind: LineKind, cost: Cost }

pub type LineKind =
  | assembly(needed: Quantity, started: Count)
  | shared_assembly(needed: Quantity)
  | purchased(needed: Quantity)
  | setup(minutes: Minutes)
  | run(minutes_each: Minutes, started: Count, good: Count)

// The three lists have an entry for each of the product's parts, in the same order.
pub type Layout { items: [Item], jobs: [Job], batches: [Batch], use_counts: List<Int> }

// What's still to be written: a finished line, or a part along with all that's under it.
type Pending = line(Line) | part(position: Size, depth: Size)

pub fn Layout.new(costing: Costing) -> Layout {
  var use_counts = List.filled(costing.jobs.size, 0)
  for job in costing.jobs {
    for draw in job.draws { use_counts[draw.item] += 1 }
  }

  Layout { items: costing.catalog.items, jobs: costing.jobs, batches: costing.batches, use_counts }
}

pub fn Layout.product(self) -> List<Line> { @breakdown(0) }

// Returns a breakdown for each assembly that has several uses.
pub fn Layout.shared_assemblies(self) -> List<List<Line>> {
  var found = List<List<Line>>()
  for position, item in @items {
    if item.prices is none and @use_counts[position] > 1 { found.push(@breakdown(position)) }
  }

  found
}

// This keeps its own stack, so that a bill can nest to any depth.
fn Layout.breakdown(self, top: Size) -> List<Line> {
  var lines = List<Line>(), stack: List<Pending> = [:part(top, 0)]
  while stack.pop() is some(next) {
    match next {
      :line(line) => lines.push(line)
      :part(position, depth) => {
        lines.push(@part_line(position, depth))
        stack.append(@contents(position, depth + 1).reversed())
      }
    }
  }

  lines
}

fn Layout.part_line(self, position: Size, depth: Size) -> Line {
  item = @items[position]
  job = @jobs[position]
  kind: LineKind = if item.prices is none {
    :assembly(job.demand, job.started())
  } else {
    :purchased(job.demand)
  }

  Line { depth, name: item.name, kind, cost: @batches[position].cost }
}

// Returns an assembly's components, and then its operations.
fn Layout.contents(self, position: Size, depth: Size) -> List<Pending> {
  job = @jobs[position]
  batch = @batches[position]
  var contents = List<Pending>()
  for index, draw in job.draws {
    part = @items[draw.item]
    if @use_counts[draw.item] == 1 {
      contents.push(:part(draw.item, depth))
    } else {
      kind: LineKind = if part.prices is none {
        :shared_assembly(draw.quantity)
      } else {
        :purchased(draw.quantity)
      }

      contents.push(:line(Line { depth, name: part.name, kind, cost: batch.shares[index] }))
    }
  }

  for index, step in @items[position].steps {
    name = step.operation.name
    work = batch.work[index]
    if step.operation.setup_minutes > 0 {
      setup = LineKind.setup(step.operation.setup_minutes)
      contents.push(:line(Line { depth, name, kind: setup, cost: work.setup }))
    }

    run = LineKind.run(step.operation.run_minutes, job.flow[index], job.flow[index + 1])
    contents.push(:line(Line { depth, name, kind: run, cost: work.run }))
  }

  contents
}
