// Runs both passes for an order, and keeps their figures together.
import ./batches {
  Batch, is_all_charged, is_right_batch, is_too_much_work, pays_fair_shares, roll_up, spent,
}
import ./bills { OrderQuantity }
import ./catalogs { Catalog }
import ./costs { cents, Heading }
import ./plans { Job, can_be_planned, has_safe_starts, is_right_plan }
import ./problems { Problem }

// A job and a batch for each of the catalog's items, in the same order. Every Costing keeps rules 1
// to 4 of NOTES.md, so whatever is read from one is a proved figure.
pub type Costing {
  pub readonly catalog: Catalog,
  pub readonly quantity: OrderQuantity,
  pub readonly jobs: List<Job>,
  pub readonly batches: List<Batch>,
} where jobs.size == catalog.items.size, batches.size == jobs.size
  // Just enough of each part is taken, started or bought, for all of its uses together.
  claim is_right_plan(@jobs, @catalog, @quantity)
  // What's started delivers the good units, and is never more than rounding at each step would
  // take.
  claim every at, job in @jobs { has_safe_starts(job, @catalog.items[at]) }
  // Each job is charged for what it takes, buys and does, and for its share of each component.
  claim every at, batch in @batches {
    is_right_batch(batch, @catalog.items[at], @jobs[at])
      and pays_fair_shares(batch, @jobs[at], @batches, @jobs)
  }
  // A part's uses add up to its own batch or purchase, to the cent.
  claim is_all_charged(@jobs, @batches)
  // Every cent reaches the product once, under its own heading.
  claim every heading: Heading {
    cents(@batches[0].cost, heading) == @batches.sum(batch => spent(batch, heading))
  }

// Whether the right quantities, or the right times and costs, are too large to hold.
pub spec fn is_too_large(catalog: Catalog, quantity: Int) -> Bool {
  not can_be_planned(catalog, quantity) or any jobs: List<Job> {
    is_right_plan(jobs, catalog, quantity) and is_too_much_work(catalog, jobs)
  }
}

pub fn Costing.of(take catalog: Catalog, quantity: OrderQuantity) -> Costing fails Problem {
  claim if succeeds {
    result.catalog == old catalog and result.quantity == quantity
  }

  claim if fails problem {
    problem is :too_large(_) and is_too_large(old catalog, quantity)
  }

  jobs = plans.plan(catalog, quantity)
  prove every at, job in jobs { has_safe_starts(job, catalog.items[at]) } by {
    plans.right_job_is_safe(job, catalog.items[at])
  }

  costed = roll_up(catalog, jobs)
  Costing { catalog, quantity, jobs, batches: costed }
}
