// Finds the assemblies whose last unit is only partly used. The order still pays for all of it.
import ./batches { Batch }
import ./bills { Count, Quantity, whole_unit }
import ./costings { Costing }
import ./costs { all_cents, Money }
import ./items { Item, is_assembly }
import ./listings { are_rows_for, is_listing }
import ./plans { Job }

// `made` is the good units, and `left_over` of them isn't used. `value` is that part's share of
// what it cost to make them.
pub data Leftover { name: Text, made: Count, left_over: Quantity, value: Money }

// The millionths that are taken from stock or made, beyond all the part's uses.
spec fn unused(job: Job) -> Int {
  job.taken.units + job.flow[job.flow.size - 1] * whole_unit - job.demand.units
}

spec fn is_listed(item: Item, job: Job, _batch: Batch) -> Bool {
  is_assembly(item) and unused(job) != 0
}

spec fn is_row_for(row: Leftover, item: Item, job: Job, batch: Batch) -> Bool {
  making = all_cents(batch.cost) - all_cents(batch.value_taken)
  row.name == item.name
    and row.made == job.flow[job.flow.size - 1]
    and row.left_over.units == unused(job)
    and costs.is_nearest_cent(row.value, making * unused(job), 100 * row.made * whole_unit)
}

// Whether `found` has all that's made and not used, once and in order of name, and nothing else.
pub spec fn is_leftover_list(found: [Leftover], costing: Costing) -> Bool {
  opaque
  is_listing(found, costing, is_listed, is_row_for, row => row.name)
}

pub fn made_not_used(costing: Costing) -> List<Leftover> {
  claim is_leftover_list(result, costing)

  var found = List<Leftover>()
  for position, item in costing.catalog.items {
    invariant are_rows_for(found, costing, position, is_listed, is_row_for)

    job = costing.jobs[position]
    if not item.is_assembly() or job.shortfall().units % whole_unit == 0 { continue }
    found.push(leftover(item, job, costing.batches[position]))
  }

  found.sort_by(row => row.name[..])
  found
}

fn leftover(item: Item, job: Job, batch: Batch) -> Leftover {
  proved require 0 < unused(job) < whole_unit, all_cents(batch.value_taken) <= all_cents(batch.cost)
  claim is_row_for(result, item, job, batch)

  // In millionths. Rounding up can take this past the largest Quantity.
  made = i128(job.good()) * whole_unit
  left_over = Quantity.units(Int(made - job.shortfall().units))
  making = batch.cost.total() - batch.value_taken.total()
  cents = (2 * i128(making.units) * left_over.units + made) / (2 * made)
  Leftover { name: item.name, made: job.good(), left_over, value: Money.units(Int(cents)) }
}
