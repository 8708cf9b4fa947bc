// Works out what one job costs, given its shares of its components.
import ./bills { Count, Minutes, whole_unit }
import ./costs { all_cents, cents, Cost, Heading, Money, most_cents }
import ./items { Item, Step }
import ./lots
import ./outlays { is_oversized, outlay, purchase_outlay, step_outlay, work_outlay }
import ./plans { Job, short_by, steps_done }
import ./purchases { Purchase }

// What a job costs. If any is made, it has `work` for each of the item's steps, and for each input,
// its share of that part's batch. `cost` is the sum of it all, less the value added to stock.
pub data Batch {
  value_taken: Cost = Cost {},
  purchase: Purchase? = none,
  value_added: Money = 0,
  work: List<Work> = [],
  shares: List<Cost> = [],
  cost: Cost = Cost {},
}

pub data Work { setup: Cost, run: Cost }

// What's charged for the job itself, leaving out its components.
pub spec fn spent(batch: Batch, heading: Heading) -> Int {
  paid(batch.purchase, batch.value_added, batch.work, heading) + cents(batch.value_taken, heading)
}

spec fn paid(purchase: Purchase?, value_added: Money, work: [Work], heading: Heading) -> Int {
  material = if heading is :material and purchase is some(bought) {
    bought.cost.units - value_added.units
  } else {
    0
  }

  material + work.sum(done => cents(done.setup, heading) + cents(done.run, heading))
}

pub spec fn is_right_work(work: Work, step: Step, started: Int) -> Bool {
  costs.is_cost_of_work(work.setup, step.operation.setup_minutes.units, step.center)
    and costs.is_cost_of_work(work.run, step.operation.run_minutes.units * started, step.center)
}

// Whether `batch` takes, buys and does just what `job` calls for, and its cost is the sum of its
// parts.
pub spec fn is_right_batch(batch: Batch, item: Item, job: Job) -> Bool {
  if batch.work.size != steps_done(item, job) or job.flow.size != item.steps.size + 1 {
    return false
  }

  takes_right = lots.is_value_of(batch.value_taken, item.lots, job.taken.units)
  buys_right = match (item.prices, batch.purchase) {
    (some(prices), some(purchase)) =>
      short_by(job) > 0 and purchases.is_right_purchase(purchase, prices, job.flow[item.steps.size])
    (some(_), none) => short_by(job) == 0
    (none, none) => true
    else => false
  }

  keeps_right = if item.keep_surplus and batch.purchase is some(purchase) {
    batch.value_added.units
      == purchase.cost.units
        - costs.cents_of_quantity(short_by(job), purchase.price_break.price.units)
  } else {
    batch.value_added == 0
  }

  works_right = every at, work in batch.work { is_right_work(work, item.steps[at], job.flow[at]) }
  sums_right = every heading: Heading {
    cents(batch.cost, heading)
      == spent(batch, heading) + batch.shares.sum(share => cents(share, heading))
  }

  takes_right and buys_right and keeps_right and works_right and sums_right
}

// Every unit that's started is paid for, which is how the good ones come to carry the scrap.
fn cost_step(step: Step, started: Count) -> Work? {
  claim if result is some(work) { is_right_work(work, step, started) }
  claim if result is some(work) {
    all_cents(work.setup) + all_cents(work.run) == step_outlay(step, started)
      and step.operation.run_minutes.units * started <= Int.max_value()
  }

  claim if result is none {
    step.operation.run_minutes.units * started > Int.max_value()
      or step_outlay(step, started) > most_cents
  }

  run_minutes = Minutes.units(try step.operation.run_minutes.units.checked_mul(started))
  Work {
    setup: try costs.of_work(step.operation.setup_minutes, step.center),
    run: try costs.of_work(run_minutes, step.center),
  }
}

// Whether `job` has a count for each step, and its good units cover its shortfall.
pub spec fn is_workable(job: Job, item: Item) -> Bool {
  job.flow.size == item.steps.size + 1 and short_by(job) <= job.flow[item.steps.size] * whole_unit
}

// Returns none if the cost is too large to hold.
pub fn cost_job(item: Item, job: Job, take shares: List<Cost>) -> Batch? {
  proved require is_workable(job, item), shares.size == job.draws.size
  claim if result is some(batch) {
    is_right_batch(batch, item, job) and batch.shares == old shares
  }

  claim if job.demand == 0 and result is some(batch) { all_cents(batch.cost) == 0 }
  claim if is_oversized(item, job) {
    result is none
  } else {
    costs.is_exactly(result?.cost, outlay(item, job) + (old shares).sum(share => all_cents(share)))
  }

  prove shares.sum(share => all_cents(share)) >= 0
  value_taken = try lots.value_of(item.lots, job.taken)
  if job.shortfall() == 0 { return Batch { value_taken, cost: value_taken } }

  var purchase: Purchase? = none, value_added: Money = 0, work = List<Work>(), cost = value_taken
  if item.prices is some(prices) {
    bought = try purchases.buy(prices, job.good())
    purchase = bought
    if item.keep_surplus {
      value_added = purchases.surplus_value(bought, job.shortfall())
    }

    cost = try cost.plus(Cost { material: bought.cost - value_added })
  }

  for index, step in item.steps {
    invariant work.size == index
      and every at in 0..index { is_right_work(work[at], item.steps[at], job.flow[at]) }
    invariant all_cents(cost)
      == all_cents(value_taken) + purchase_outlay(item, job) + work_outlay(item, job, index)
    invariant every at in 0..index {
      item.steps[at].operation.run_minutes.units * job.flow[at] <= Int.max_value()
    }

    prove work_outlay(item, job, index + 1)
      == work_outlay(item, job, index) + step_outlay(step, job.flow[index])
    done = try cost_step(step, job.flow[index])
    cost = try cost.plus(done.setup)?.plus(done.run)
    work.push(done)
  }

  for at, share in shares {
    invariant every heading: Heading {
      cents(cost, heading)
        == paid(purchase, value_added, work, heading)
          + cents(value_taken, heading)
          + shares[..at].sum(other => cents(other, heading))
    }

    invariant all_cents(cost) == outlay(item, job) + shares[..at].sum(other => all_cents(other))

    cost = try cost.plus(share)
  }

  Batch { value_taken, purchase, value_added, work, shares, cost }
}
