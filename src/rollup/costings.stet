// Runs both passes for an order, and keeps their figures together.
import ./batches { Batch, is_right_batch, spent }
import ./bills { OrderQuantity, whole_unit }
import ./catalogs { Catalog }
import ./costs { all_cents, cents, Heading }
import ./forward_pass { roll_up }
import ./items { Item }
import ./lots
import ./outlays { is_too_much_work }
import ./plans { Job, can_be_planned, has_safe_starts, is_right_job, is_right_plan }
import ./problems { Problem }
import ./shares { is_all_charged, pays_fair_shares }

// A job and a batch for each of the catalog's items, in the same order. Every Costing keeps rules 1
// to 4 of NOTES.md, so whatever is read from one is a proved figure.
pub type Costing {
  pub readonly catalog: Catalog,
  pub readonly quantity: OrderQuantity,
  pub readonly jobs: List<Job>,
  pub readonly batches: List<Batch>,
} where jobs.size == catalog.items.size, batches.size == jobs.size
  // Just enough of each part is taken, started or bought, for all of its uses together.
  claim is_right_plan(@jobs, @catalog, @quantity)
  // What's started delivers the good units, and is never more than rounding at each step would
  // take.
  claim every at, job in @jobs { has_safe_starts(job, @catalog.items[at]) }
  // Each job is charged for what it takes, buys and does, and for its share of each component.
  claim every at, batch in @batches {
    is_right_batch(batch, @catalog.items[at], @jobs[at])
      and pays_fair_shares(batch, @jobs[at], @batches, @jobs)
  }
  // Stock is never counted twice or passed over.
  claim every at, batch in @batches { is_stock_respected(@catalog.items[at], @jobs[at], batch) }
  // A part's uses add up to its whole charge, to the cent.
  claim is_all_charged(@jobs, @batches)
  // Every cent reaches the product once, under its own heading.
  claim every heading: Heading {
    cents(@batches[0].cost, heading) == @batches.sum(batch => spent(batch, heading))
  }
  // No part costs more than the product that it goes into.
  claim every batch in @batches { all_cents(batch.cost) <= all_cents(@batches[0].cost) }

// Whether no lot is overdrawn, nothing is made or bought unless the lots are all used up and
// still fall short, and the part's uses are all covered.
spec fn is_stock_respected(item: Item, job: Job, batch: Batch) -> Bool {
  opaque
  does_nothing = batch.purchase is none
    and batch.work.is_empty()
    and job.draws.is_empty()
    and every count in job.flow { count == 0 }

  new_units = batch.purchase?.quantity else job.flow[job.flow.size - 1]
  lots.can_give(item.lots, job.taken.units)
    and (does_nothing or lots.are_used_up(item.lots, job.taken.units))
    and (does_nothing or lots.held(item.lots) < job.demand.units)
    and job.taken.units + new_units * whole_unit >= job.demand.units
}

// Whether the right quantities, or the right times and costs, are too large to hold.
pub spec fn is_too_large(catalog: Catalog, quantity: Int) -> Bool {
  not can_be_planned(catalog, quantity) or any jobs: List<Job> {
    is_right_plan(jobs, catalog, quantity) and is_too_much_work(catalog, jobs)
  }
}

pub fn Costing.of(take catalog: Catalog, quantity: OrderQuantity) -> Costing fails Problem {
  claim if succeeds {
    result.catalog == old catalog and result.quantity == quantity
  }

  claim if fails problem {
    problem is :too_large(_) and is_too_large(old catalog, quantity)
  }

  jobs = plans.plan(catalog, quantity)
  prove every at, job in jobs { has_safe_starts(job, catalog.items[at]) } by {
    plans.right_job_is_safe(job, catalog.items[at])
  }

  costed = roll_up(catalog, jobs)
  prove every at, batch in costed { is_stock_respected(catalog.items[at], jobs[at], batch) } by {
    right_batch_respects_stock(catalog.items[at], jobs[at], batch)
  }

  Costing { catalog, quantity, jobs, batches: costed }
}

proof fn right_batch_respects_stock(item: Item, job: Job, batch: Batch) {
  require is_right_job(job, item), is_right_batch(batch, item, job)
  claim is_stock_respected(item, job, batch)

  lots.nothing_is_given_twice(item.lots, job.taken.units)
}
