// Finds the assemblies whose last unit is only partly used. The order still pays for all of it.
import ./batches { Batch }
import ./bills { Count, Quantity }
import ./costings { Costing }
import ./costs { Money }
import ./plans { Job }

// `made` is the good units, and `left_over` of them isn't used. `value` is that part's share of
// what it cost to make them.
pub data Leftover { name: Text, made: Count, left_over: Quantity, value: Money }

pub fn made_not_used(costing: Costing) -> List<Leftover> {
  var found = List<Leftover>()
  for position, item in costing.catalog.items {
    job = costing.jobs[position]
    if item.prices is not none or job.shortfall().units % 1_000_000 == 0 { continue }
    found.push(leftover(item.name, job, costing.batches[position]))
  }

  found.sort_by(row => row.name[..])
  found
}

fn leftover(name: Str, job: Job, batch: Batch) -> Leftover {
  // In millionths. Rounding up can take this past the largest Quantity.
  made = i128(job.good()) * 1_000_000
  left_over = Quantity.units(Int(made - job.shortfall().units))
  making = batch.cost.total() - batch.value_taken.total()
  cents = (2 * i128(making.units) * left_over.units + made) / (2 * made)
  Leftover { name, made: job.good(), left_over, value: Money.units(Int(cents)) }
}
