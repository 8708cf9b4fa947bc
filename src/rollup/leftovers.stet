// Finds the assemblies whose last unit is only partly used. The order still pays for all of it.
import ./batches { Batch }
import ./bills { Count, Quantity }
import ./costings { Costing }
import ./costs { all_cents, Money }
import ./items { Item }
import ./plans { Job }

// `made` is the good units, and `left_over` of them isn't used. `value` is that part's share of
// what it cost to make them.
pub data Leftover { name: Text, made: Count, left_over: Quantity, value: Money }

// The millionths that are taken from stock or made, beyond all the part's uses.
spec fn unused(job: Job) -> Int {
  job.taken.units + job.flow[job.flow.size - 1] * 1_000_000 - job.demand.units
}

spec fn is_row_for(row: Leftover, item: Item, job: Job, batch: Batch) -> Bool {
  making = all_cents(batch.cost) - all_cents(batch.value_taken)
  row.name == item.name
    and row.made == job.flow[job.flow.size - 1]
    and row.left_over.units == unused(job)
    and costs.is_nearest_cent(row.value, making * unused(job), 100 * row.made * 1_000_000)
}

// The positions of the assemblies that have anything unused, among the first `count` parts.
spec fn listed(costing: Costing, count: Int) -> [Int] {
  require 0 <= count <= costing.jobs.size
  claim every at in result { 0 <= at < count }

  if count == 0 { return [] }
  last = count - 1
  is_listed = costing.catalog.items[last].prices is none and unused(costing.jobs[last]) != 0
  listed(costing, last) + if is_listed { [last] } else { [] }
}

spec fn are_rows_for(rows: [Leftover], costing: Costing, count: Int) -> Bool {
  require 0 <= count <= costing.jobs.size

  positions = listed(costing, count)
  rows.size == positions.size and every row, at in positions {
    is_row_for(rows[row], costing.catalog.items[at], costing.jobs[at], costing.batches[at])
  }
}

// Whether `found` has all that's made and not used, once and in order of name, and nothing else.
pub spec fn is_leftover_list(found: [Leftover], costing: Costing) -> Bool {
  opaque
  (any rows: List<Leftover> {
    are_rows_for(rows, costing, costing.jobs.size) and is_permutation(found, rows)
  }) and every at in 1..found.size { found[at - 1].name <= found[at].name }
}

pub fn made_not_used(costing: Costing) -> List<Leftover> {
  claim is_leftover_list(result, costing)

  var found = List<Leftover>()
  for position, item in costing.catalog.items {
    invariant are_rows_for(found, costing, position)

    job = costing.jobs[position]
    if item.prices is not none or job.shortfall().units % 1_000_000 == 0 { continue }
    found.push(leftover(item, job, costing.batches[position]))
  }

  found.sort_by(row => row.name[..])
  found
}

fn leftover(item: Item, job: Job, batch: Batch) -> Leftover {
  proved require 0 < unused(job) < 1_000_000, all_cents(batch.value_taken) <= all_cents(batch.cost)
  claim is_row_for(result, item, job, batch)

  // In millionths. Rounding up can take this past the largest Quantity.
  made = i128(job.good()) * 1_000_000
  left_over = Quantity.units(Int(made - job.shortfall().units))
  making = batch.cost.total() - batch.value_taken.total()
  cents = (2 * i128(making.units) * left_over.units + made) / (2 * made)
  Leftover { name: item.name, made: job.good(), left_over, value: Money.units(Int(cents)) }
}
