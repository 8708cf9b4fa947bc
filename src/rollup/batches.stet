// The forward pass: from the purchased parts up to the product, adding up what each job costs.
import ./bills { Count, Minutes }
import ./catalogs { Catalog }
import ./costs { all_cents, cents, cents_of_work, Cost, Heading, Money, most_cents }
import ./items { Item, Step }
import ./lots
import ./plans { Draw, Job, short_by }
import ./pools { is_fair_share, Pool }
import ./problems { Problem }
import ./purchases { Purchase }

// What a job costs. If any is made, it has `work` for each of the item's steps, and for each input,
// its share of that part's batch. `cost` is the sum of it all, less the value added to stock.
pub data Batch {
  value_taken: Cost = Cost {},
  purchase: Purchase? = none,
  value_added: Money = 0,
  work: List<Work> = [],
  shares: List<Cost> = [],
  cost: Cost = Cost {},
}

pub data Work { setup: Cost, run: Cost }

// What's charged for the job itself, leaving out its components.
pub spec fn spent(batch: Batch, heading: Heading) -> Int {
  paid(batch.purchase, batch.value_added, batch.work, heading) + cents(batch.value_taken, heading)
}

spec fn paid(purchase: Purchase?, value_added: Money, work: [Work], heading: Heading) -> Int {
  material = if heading is :material and purchase is some(bought) {
    bought.cost.units - value_added.units
  } else {
    0
  }

  material + work.sum(done => cents(done.setup, heading) + cents(done.run, heading))
}

pub spec fn is_right_work(work: Work, step: Step, started: Int) -> Bool {
  costs.is_cost_of_work(work.setup, step.operation.setup_minutes.units, step.center)
    and costs.is_cost_of_work(work.run, step.operation.run_minutes.units * started, step.center)
}

// With no shortfall, there isn't even a setup.
spec fn steps_done(item: Item, job: Job) -> Int {
  if short_by(job) > 0 { item.steps.size } else { 0 }
}

// Whether `batch` takes, buys and does just what `job` calls for, and its cost is the sum of its
// parts.
pub spec fn is_right_batch(batch: Batch, item: Item, job: Job) -> Bool {
  if batch.work.size != steps_done(item, job) or job.flow.size != item.steps.size + 1 {
    return false
  }

  takes_right = lots.is_value_of(batch.value_taken, item.lots, job.taken.units)
  buys_right = match (item.prices, batch.purchase) {
    (some(prices), some(purchase)) =>
      short_by(job) > 0 and purchases.is_right_purchase(purchase, prices, job.flow[item.steps.size])
    (some(_), none) => short_by(job) == 0
    (none, none) => true
    else => false
  }

  keeps_right = if item.keep_surplus and batch.purchase is some(purchase) {
    batch.value_added.units
      == purchase.cost.units
        - costs.cents_of_quantity(short_by(job), purchase.price_break.price.units)
  } else {
    batch.value_added == 0
  }

  works_right = every at, work in batch.work { is_right_work(work, item.steps[at], job.flow[at]) }
  sums_right = every heading: Heading {
    cents(batch.cost, heading)
      == spent(batch, heading) + batch.shares.sum(share => cents(share, heading))
  }

  takes_right and buys_right and keeps_right and works_right and sums_right
}

// What a step's setup and run come to, in cents, however much that is.
spec fn step_outlay(step: Step, started: Int) -> Int {
  claim if started >= 0 { result >= 0 }

  cents_of_work(step.operation.setup_minutes.units, step.center)
    + cents_of_work(step.operation.run_minutes.units * started, step.center)
}

// The same for a job's stock, its purchase and all of its steps.
spec fn outlay(item: Item, job: Job) -> Int {
  claim result >= 0

  if job.flow.size != item.steps.size + 1 { return 0 }
  lots.cents_to_take(item.lots, job.taken.units)
    + purchase_outlay(item, job)
    + work_outlay(item, job, steps_done(item, job))
}

spec fn purchase_outlay(item: Item, job: Job) -> Int {
  claim result >= 0

  prices = item.prices else return 0
  if short_by(job) == 0 { return 0 }
  good = job.flow[job.flow.size - 1]
  if item.keep_surplus {
    costs.cents_of_quantity(short_by(job), purchases.price_to_pay(prices, good))
  } else {
    purchases.cents_to_buy(prices, good)
  }
}

// What the first `count` steps come to.
spec fn work_outlay(item: Item, job: Job, count: Int) -> Int {
  require 0 <= count <= item.steps.size < job.flow.size
  claim result >= 0

  range_list(0, count).sum(at => step_outlay(item.steps[at], job.flow[at]))
}

// What the jobs from position `from` on come to.
pub spec fn total_outlay(catalog: Catalog, jobs: [Job], from: Int) -> Int {
  require 0 <= from <= jobs.size == catalog.items.size

  range_list(from, jobs.size).sum(at => outlay(catalog.items[at], jobs[at]))
}

spec fn has_too_long_a_run(item: Item, job: Job) -> Bool {
  short_by(job) > 0 and any at, step in item.steps {
    at < job.flow.size and step.operation.run_minutes.units * job.flow[at] > Int.max_value()
  }
}

// What the supplier is paid has to fit, even if the order is only charged for some of it.
spec fn has_too_dear_a_purchase(item: Item, job: Job) -> Bool {
  prices = item.prices else return false
  short_by(job) > 0 and purchases.cents_to_buy(prices, job.flow[job.flow.size - 1]) > most_cents
}

spec fn is_oversized(item: Item, job: Job) -> Bool {
  has_too_long_a_run(item, job) or has_too_dear_a_purchase(item, job)
}

// Whether the time of some run, or the cost of some purchase or of it all, is too large to hold.
pub spec fn is_too_much_work(catalog: Catalog, jobs: [Job]) -> Bool {
  jobs.size == catalog.items.size
    and (total_outlay(catalog, jobs, 0) > most_cents
      or any at, job in jobs { is_oversized(catalog.items[at], job) })
}

// Every unit that's started is paid for, which is how the good ones come to carry the scrap.
fn cost_step(step: Step, started: Count) -> Work? {
  claim if result is some(work) { is_right_work(work, step, started) }
  claim if result is some(work) {
    all_cents(work.setup) + all_cents(work.run) == step_outlay(step, started)
      and step.operation.run_minutes.units * started <= Int.max_value()
  }

  claim if result is none {
    step.operation.run_minutes.units * started > Int.max_value()
      or step_outlay(step, started) > most_cents
  }

  run_minutes = Minutes.units(try step.operation.run_minutes.units.checked_mul(started))
  Work {
    setup: try costs.of_work(step.operation.setup_minutes, step.center),
    run: try costs.of_work(run_minutes, step.center),
  }
}

// Whether `job` has a count for each step, and its good units cover its shortfall.
pub spec fn is_workable(job: Job, item: Item) -> Bool {
  job.flow.size == item.steps.size + 1 and short_by(job) <= job.flow[item.steps.size] * 1_000_000
}

// Returns none if the cost is too large to hold.
fn cost_job(item: Item, job: Job, take shares: List<Cost>) -> Batch? {
  proved require is_workable(job, item), shares.size == job.draws.size
  claim if result is some(batch) {
    is_right_batch(batch, item, job) and batch.shares == old shares
  }

  claim if job.demand == 0 and result is some(batch) { all_cents(batch.cost) == 0 }
  claim if is_oversized(item, job) {
    result is none
  } else {
    costs.is_exactly(result?.cost, outlay(item, job) + (old shares).sum(share => all_cents(share)))
  }

  prove shares.sum(share => all_cents(share)) >= 0
  value_taken = try lots.value_of(item.lots, job.taken)
  if job.shortfall() == 0 { return Batch { value_taken, cost: value_taken } }

  var purchase: Purchase? = none, value_added: Money = 0, work = List<Work>(), cost = value_taken
  if item.prices is some(prices) {
    bought = try purchases.buy(prices, job.good())
    purchase = bought
    if item.keep_surplus {
      value_added = purchases.surplus_value(bought, job.shortfall())
    }

    cost = try cost.plus(Cost { material: bought.cost - value_added })
  }

  for index, step in item.steps {
    invariant work.size == index
      and every at in 0..index { is_right_work(work[at], item.steps[at], job.flow[at]) }
    invariant all_cents(cost)
      == all_cents(value_taken) + purchase_outlay(item, job) + work_outlay(item, job, index)
    invariant every at in 0..index {
      item.steps[at].operation.run_minutes.units * job.flow[at] <= Int.max_value()
    }

    prove work_outlay(item, job, index + 1)
      == work_outlay(item, job, index) + step_outlay(step, job.flow[index])
    done = try cost_step(step, job.flow[index])
    cost = try cost.plus(done.setup)?.plus(done.run)
    work.push(done)
  }

  for at, share in shares {
    invariant every heading: Heading {
      cents(cost, heading)
        == paid(purchase, value_added, work, heading)
          + cents(value_taken, heading)
          + shares[..at].sum(other => cents(other, heading))
    }

    invariant all_cents(cost) == outlay(item, job) + shares[..at].sum(other => all_cents(other))

    cost = try cost.plus(share)
  }

  Batch { value_taken, purchase, value_added, work, shares, cost }
}

// What these draws are charged for the item at position `item`.
spec fn charged(draws: [Draw], shares: [Cost], item: Int, heading: Heading) -> Int {
  decreases draws.size

  draw = draws.last() else return 0
  share = shares.last() else return 0
  charged(draws[..draws.size - 1], shares[..shares.size - 1], item, heading)
    + if draw.item == item { cents(share, heading) } else { 0 }
}

// The same for all the draws of these jobs.
spec fn charged_to(jobs: [Job], batches: [Batch], item: Int, heading: Heading) -> Int {
  decreases jobs.size

  job = jobs.first() else return 0
  batch = batches.first() else return 0
  charged(job.draws, batch.shares, item, heading)
    + charged_to(jobs[1..], batches[1..], item, heading)
}

// Takes each draw out of its part's pool, and returns what each one costs.
fn issue_all(edit pools: [Pool], draws: [Draw]) -> List<Cost> {
  proved require every draw in draws { draw.item < pools.size }
  proved require every at, pool in pools { plans.drawn(draws, at) <= pool.left.units }
  claim result.size == draws.size
  claim every at, pool in pools {
    before = (old pools)[at]
    pool.cost == before.cost
      and pool.quantity == before.quantity
      and pool.left.units == before.left.units - plans.drawn(draws, at)
  }

  claim every at, draw in draws {
    draw.item < pools.size
      and is_fair_share(result[at], pools[draw.item].cost, draw.quantity, pools[draw.item].quantity)
  }

  claim every heading: Heading {
    result.sum(share => cents(share, heading)) + pooled(pools, heading)
      == pooled(old pools, heading)
  }

  claim every at, pool in pools {
    every heading: Heading {
      charged(draws, result, at, heading) + cents(pool.worth, heading)
        == cents((old pools)[at].worth, heading)
    }
  }

  var shares = List<Cost>()
  for done, draw in draws {
    // Each pool has lost just the cost that's been charged.
    invariant shares.size == done and every at, pool in pools {
      every heading: Heading {
        charged(draws[..done], shares, at, heading) + cents(pool.worth, heading)
          == cents((old pools)[at].worth, heading)
      }
    }

    // It has also lost just the quantity that's been drawn.
    invariant pools.size == (old pools).size and every at, pool in pools {
      pool.left.units == (old pools)[at].left.units - plans.drawn(draws[..done], at)
    }

    shares.push(pools[draw.item].issue(draw.quantity))
  }

  shares
}

spec fn pooled(pools: [Pool], heading: Heading) -> Int {
  pools.sum(pool => cents(pool.worth, heading))
}

spec fn all_pooled(pools: [Pool]) -> Int {
  pooled(pools, :material) + pooled(pools, :labor) + pooled(pools, :overhead)
}

// Whether each of the job's draws is charged its share, by quantity, of the batch that it comes
// from.
pub spec fn pays_fair_shares(batch: Batch, job: Job, batches: [Batch], jobs: [Job]) -> Bool {
  batch.shares.size == job.draws.size
    and batches.size == jobs.size
    and every at, draw in job.draws {
      draw.item < jobs.size
        and is_fair_share(
          batch.shares[at],
          batches[draw.item].cost,
          draw.quantity,
          jobs[draw.item].demand,
        )
    }
}

// Whether the uses of each part are charged, between them, just what its batch cost.
pub spec fn is_all_charged(jobs: [Job], batches: [Batch]) -> Bool {
  every at in 1..batches.size {
    every heading: Heading {
      charged_to(jobs, batches, at, heading) == cents(batches[at].cost, heading)
    }
  }
}

// Returns a batch for each of the catalog's items, in the same order, so the product's is first.
pub fn roll_up(catalog: Catalog, jobs: [Job]) -> List<Batch> fails Problem {
  require jobs.size == catalog.items.size
  proved require plans.is_balanced(jobs)
  proved require every at, job in jobs { is_workable(job, catalog.items[at]) }
  claim if succeeds {
    result.size == jobs.size
      and every at, batch in result { is_right_batch(batch, catalog.items[at], jobs[at]) }
  }

  claim if succeeds {
    every at, batch in result { pays_fair_shares(batch, jobs[at], result, jobs) }
  }

  // Every cent that's spent anywhere reaches the product once, under its own heading.
  claim if succeeds {
    every heading: Heading {
      cents(result[0].cost, heading) == result.sum(batch => spent(batch, heading))
    }
  }

  claim if succeeds { is_all_charged(jobs, result) }
  claim if succeeds {
    every batch in result { all_cents(batch.cost) <= all_cents(result[0].cost) }
  }

  claim fails == is_too_much_work(catalog, jobs)
  claim if fails problem { problem is :too_large(_) }
  claim if succeeds { all_cents(result[0].cost) == total_outlay(catalog, jobs, 0) }

  var batches = List.filled(jobs.size, Batch {})
  var pools = jobs.map(job => Pool.new(Cost {}, job.demand))

  // An assembly's components come after it, so their pools are full when its turn comes.
  for position, job in reverse jobs {
    invariant batches.size == jobs.size and pools.size == jobs.size
    invariant every at in 0..position { batches[at] == Batch {} }
    invariant every at in position..jobs.size {
      is_right_batch(batches[at], catalog.items[at], jobs[at])
    }

    invariant every at in position..jobs.size {
      pays_fair_shares(batches[at], jobs[at], batches, jobs)
    }

    invariant every at, pool in pools {
      pool.cost == batches[at].cost
        and pool.quantity == jobs[at].demand
        and pool.left.units == pool.quantity.units - plans.drawn_by(jobs[position..], at)
    }

    invariant every heading: Heading {
      pooled(pools, heading) == batches.sum(batch => spent(batch, heading))
    }

    invariant every at, pool in pools {
      every heading: Heading {
        charged_to(jobs[position..], batches[position..], at, heading) + cents(pool.worth, heading)
          == cents(pool.cost, heading)
      }
    }

    invariant all_pooled(pools) == total_outlay(catalog, jobs, position)
    invariant every batch in batches { all_cents(batch.cost) <= all_pooled(pools) }
    invariant every at in position..jobs.size { not is_oversized(catalog.items[at], jobs[at]) }

    item = catalog.items[position]
    prove every at, pool in pools { plans.drawn(job.draws, at) <= pool.left.units } by {
      later_draws_are_covered(jobs, position, at)
    }

    shares = issue_all(edit pools, job.draws)
    proof sum_by_headings(shares)
    proof outlay_adds_up(catalog, jobs, position)
    prove all_pooled(pools) >= 0
    prove shares.sum(share => all_cents(share)) + all_pooled(pools)
      == total_outlay(catalog, jobs, position + 1)
    batch = cost_job(item, job, shares) else fail :too_large(item.name)
    spec others = pools
    pools[position] = Pool.new(batch.cost, job.demand)

    // That pool was empty, so the pools gain just this batch's cost.
    prove every heading: Heading {
      pooled(pools, heading) == pooled(others, heading) + cents(batch.cost, heading)
    }

    // The same goes for their total. The proof takes minutes without this step.
    prove all_pooled(pools) == all_pooled(others) + all_cents(batch.cost)
    batches[position] = batch
  }

  // Nothing draws on the product, and everything else is used up.
  prove plans.drawn_by(jobs, 0) == 0 by { nothing_draws_on_product(jobs) }
  prove every at in 1..pools.size { pools[at].left == 0 }
  prove every heading: Heading { pooled(pools, heading) == cents(pools[0].cost, heading) } by {
    only_first_is_left(pools, heading)
  }

  batches
}

proof fn nothing_draws_on_product(jobs: [Job]) {
  require every job in jobs {
    every draw in job.draws { draw.item > 0 }
  }

  claim plans.drawn_by(jobs, 0) == 0
}

proof fn later_draws_are_covered(jobs: [Job], position: Int, item: Int) {
  require plans.is_balanced(jobs), 0 <= position < jobs.size, 0 <= item < jobs.size
  claim plans.drawn(jobs[position].draws, item) + plans.drawn_by(jobs[position + 1..], item)
    <= jobs[item].demand.units

  prove plans.drawn_by(jobs[..position], item) >= 0
}

proof fn only_first_is_left(pools: [Pool], heading: Heading) {
  require pools.size > 0, pools[0].left == pools[0].quantity
  require every at in 1..pools.size { pools[at].left == 0 }
  claim pooled(pools, heading) == cents(pools[0].cost, heading)
}

proof fn sum_by_headings(shares: [Cost]) {
  claim shares.sum(share => all_cents(share))
    == shares.sum(share => cents(share, :material))
      + shares.sum(share => cents(share, :labor))
      + shares.sum(share => cents(share, :overhead))
}

proof fn outlay_adds_up(catalog: Catalog, jobs: [Job], at: Int) {
  require 0 <= at < jobs.size == catalog.items.size
  claim total_outlay(catalog, jobs, at)
    == outlay(catalog.items[at], jobs[at]) + total_outlay(catalog, jobs, at + 1)
  claim total_outlay(catalog, jobs, at) <= total_outlay(catalog, jobs, 0)
}
