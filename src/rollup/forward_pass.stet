// The forward pass: from the purchased parts up to the product, adding up what each job costs.
import ./batches { Batch, cost_job, is_right_batch, is_workable, spent }
import ./catalogs { Catalog }
import ./costs { all_cents, cents, Cost, Heading }
import ./outlays { is_oversized, is_too_much_work, outlay_adds_up, total_outlay }
import ./plans { Job }
import ./pools { Pool }
import ./problems { Problem }
import ./shares { all_pooled, charged_to, is_all_charged, issue_all, pays_fair_shares, pooled }

// Returns a batch for each of the catalog's items, in the same order, so the product's is first.
pub fn roll_up(catalog: Catalog, jobs: [Job]) -> List<Batch> fails Problem {
  require jobs.size == catalog.items.size
  proved require plans.is_balanced(jobs)
  proved require every at, job in jobs { is_workable(job, catalog.items[at]) }
  claim if succeeds {
    result.size == jobs.size
      and every at, batch in result { is_right_batch(batch, catalog.items[at], jobs[at]) }
  }

  claim if succeeds {
    every at, batch in result { pays_fair_shares(batch, jobs[at], result, jobs) }
  }

  // Every cent that's spent anywhere reaches the product once, under its own heading.
  claim if succeeds {
    every heading: Heading {
      cents(result[0].cost, heading) == result.sum(batch => spent(batch, heading))
    }
  }

  claim if succeeds { is_all_charged(jobs, result) }
  claim if succeeds {
    every batch in result { all_cents(batch.cost) <= all_cents(result[0].cost) }
  }

  claim fails == is_too_much_work(catalog, jobs)
  claim if fails problem { problem is :too_large(_) }
  claim if succeeds { all_cents(result[0].cost) == total_outlay(catalog, jobs, 0) }

  var batches = List.filled(jobs.size, Batch {})
  var pools = jobs.map(job => Pool.new(Cost {}, job.demand))

  // An assembly's components come after it, so their pools are full when its turn comes.
  for position, job in reverse jobs {
    invariant batches.size == jobs.size and pools.size == jobs.size
    invariant every at in 0..position { batches[at] == Batch {} }
    invariant every at in position..jobs.size {
      is_right_batch(batches[at], catalog.items[at], jobs[at])
    }

    invariant every at in position..jobs.size {
      pays_fair_shares(batches[at], jobs[at], batches, jobs)
    }

    invariant every at, pool in pools {
      pool.cost == batches[at].cost
        and pool.quantity == jobs[at].demand
        and pool.left.units == pool.quantity.units - plans.drawn_by(jobs[position..], at)
    }

    invariant every heading: Heading {
      pooled(pools, heading) == batches.sum(batch => spent(batch, heading))
    }

    invariant every at, pool in pools {
      every heading: Heading {
        charged_to(jobs[position..], batches[position..], at, heading) + cents(pool.worth, heading)
          == cents(pool.cost, heading)
      }
    }

    invariant all_pooled(pools) == total_outlay(catalog, jobs, position)
    invariant every batch in batches { all_cents(batch.cost) <= all_pooled(pools) }
    invariant every at in position..jobs.size { not is_oversized(catalog.items[at], jobs[at]) }

    item = catalog.items[position]
    prove every at, pool in pools { plans.drawn(job.draws, at) <= pool.left.units } by {
      later_draws_are_covered(jobs, position, at)
    }

    shares = issue_all(edit pools, job.draws)
    proof sum_by_headings(shares)
    proof outlay_adds_up(catalog, jobs, position)
    prove all_pooled(pools) >= 0
    prove shares.sum(share => all_cents(share)) + all_pooled(pools)
      == total_outlay(catalog, jobs, position + 1)
    batch = cost_job(item, job, shares) else fail :too_large(item.name)
    spec others = pools
    pools[position] = Pool.new(batch.cost, job.demand)

    // That pool was empty, so the pools gain just this batch's cost.
    prove every heading: Heading {
      pooled(pools, heading) == pooled(others, heading) + cents(batch.cost, heading)
    }

    // The same goes for their total. The proof takes minutes without this step.
    prove all_pooled(pools) == all_pooled(others) + all_cents(batch.cost)
    batches[position] = batch
  }

  // Nothing draws on the product, and everything else is used up.
  prove plans.drawn_by(jobs, 0) == 0 by { nothing_draws_on_product(jobs) }
  prove every at in 1..pools.size { pools[at].left == 0 }
  prove every heading: Heading { pooled(pools, heading) == cents(pools[0].cost, heading) } by {
    only_first_is_left(pools, heading)
  }

  batches
}

proof fn nothing_draws_on_product(jobs: [Job]) {
  require every job in jobs {
    every draw in job.draws { draw.item > 0 }
  }

  claim plans.drawn_by(jobs, 0) == 0
}

proof fn later_draws_are_covered(jobs: [Job], position: Int, item: Int) {
  require plans.is_balanced(jobs), 0 <= position < jobs.size, 0 <= item < jobs.size
  claim plans.drawn(jobs[position].draws, item) + plans.drawn_by(jobs[position + 1..], item)
    <= jobs[item].demand.units

  prove plans.drawn_by(jobs[..position], item) >= 0
}

proof fn only_first_is_left(pools: [Pool], heading: Heading) {
  require pools.size > 0, pools[0].left == pools[0].quantity
  require every at in 1..pools.size { pools[at].left == 0 }
  claim pooled(pools, heading) == cents(pools[0].cost, heading)
}

proof fn sum_by_headings(shares: [Cost]) {
  claim shares.sum(share => all_cents(share))
    == shares.sum(share => cents(share, :material))
      + shares.sum(share => cents(share, :labor))
      + shares.sum(share => cents(share, :overhead))
}
