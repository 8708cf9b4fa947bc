// Charges each use of a part its share of that part's batch.
import ./batches { Batch }
import ./costs { cents, Cost, Heading }
import ./plans { Draw, Job }
import ./pools { is_fair_share, Pool }

// What these draws are charged for the item at position `item`.
spec fn charged(draws: [Draw], shares: [Cost], item: Int, heading: Heading) -> Int {
  decreases draws.size

  draw = draws.last() else return 0
  share = shares.last() else return 0
  charged(draws[..draws.size - 1], shares[..shares.size - 1], item, heading)
    + if draw.item == item { cents(share, heading) } else { 0 }
}

// The same for all the draws of these jobs.
pub spec fn charged_to(jobs: [Job], batches: [Batch], item: Int, heading: Heading) -> Int {
  decreases jobs.size

  job = jobs.first() else return 0
  batch = batches.first() else return 0
  charged(job.draws, batch.shares, item, heading)
    + charged_to(jobs[1..], batches[1..], item, heading)
}

// Takes each draw out of its part's pool, and returns what each one costs.
pub fn issue_all(edit pools: [Pool], draws: [Draw]) -> List<Cost> {
  proved require every draw in draws { draw.item < pools.size }
  proved require every at, pool in pools { plans.drawn(draws, at) <= pool.left.units }
  claim result.size == draws.size
  claim every at, pool in pools {
    before = (old pools)[at]
    pool.cost == before.cost
      and pool.quantity == before.quantity
      and pool.left.units == before.left.units - plans.drawn(draws, at)
  }

  claim every at, draw in draws {
    draw.item < pools.size
      and is_fair_share(result[at], pools[draw.item].cost, draw.quantity, pools[draw.item].quantity)
  }

  claim every heading: Heading {
    result.sum(share => cents(share, heading)) + pooled(pools, heading)
      == pooled(old pools, heading)
  }

  claim every at, pool in pools {
    every heading: Heading {
      charged(draws, result, at, heading) + cents(pool.worth, heading)
        == cents((old pools)[at].worth, heading)
    }
  }

  var shares = List<Cost>()
  for done, draw in draws {
    // Each pool has lost just the cost that's been charged.
    invariant shares.size == done and every at, pool in pools {
      every heading: Heading {
        charged(draws[..done], shares, at, heading) + cents(pool.worth, heading)
          == cents((old pools)[at].worth, heading)
      }
    }

    // It has also lost just the quantity that's been drawn.
    invariant pools.size == (old pools).size and every at, pool in pools {
      pool.left.units == (old pools)[at].left.units - plans.drawn(draws[..done], at)
    }

    shares.push(pools[draw.item].issue(draw.quantity))
  }

  shares
}

pub spec fn pooled(pools: [Pool], heading: Heading) -> Int {
  pools.sum(pool => cents(pool.worth, heading))
}

pub spec fn all_pooled(pools: [Pool]) -> Int {
  pooled(pools, :material) + pooled(pools, :labor) + pooled(pools, :overhead)
}

// Whether each of the job's draws is charged its share, by quantity, of the batch that it comes
// from.
pub spec fn pays_fair_shares(batch: Batch, job: Job, batches: [Batch], jobs: [Job]) -> Bool {
  batch.shares.size == job.draws.size
    and batches.size == jobs.size
    and every at, draw in job.draws {
      draw.item < jobs.size
        and is_fair_share(
          batch.shares[at],
          batches[draw.item].cost,
          draw.quantity,
          jobs[draw.item].demand,
        )
    }
}

// Whether the uses of each part are charged, between them, just what its batch cost.
pub spec fn is_all_charged(jobs: [Job], batches: [Batch]) -> Bool {
  every at in 1..batches.size {
    every heading: Heading {
      charged_to(jobs, batches, at, heading) == cents(batches[at].cost, heading)
    }
  }
}
