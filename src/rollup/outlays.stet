// Says what an order's jobs come to, however much that is, and when that's too large to hold. Only
// claims use this.
import ./catalogs { Catalog }
import ./costs { cents_of_work, most_cents }
import ./items { Item, Step }
import ./lots
import ./plans { Job, short_by, steps_done }
import ./purchases

// What a step's setup and run come to, in cents, however much that is.
pub spec fn step_outlay(step: Step, started: Int) -> Int {
  claim if started >= 0 { result >= 0 }

  cents_of_work(step.operation.setup_minutes.units, step.center)
    + cents_of_work(step.operation.run_minutes.units * started, step.center)
}

// The same for a job's stock, its purchase and all of its steps.
pub spec fn outlay(item: Item, job: Job) -> Int {
  claim result >= 0

  if job.flow.size != item.steps.size + 1 { return 0 }
  lots.cents_to_take(item.lots, job.taken.units)
    + purchase_outlay(item, job)
    + work_outlay(item, job, steps_done(item, job))
}

pub spec fn purchase_outlay(item: Item, job: Job) -> Int {
  claim result >= 0

  prices = item.prices else return 0
  if short_by(job) == 0 { return 0 }
  good = job.flow[job.flow.size - 1]
  if item.keep_surplus {
    costs.cents_of_quantity(short_by(job), purchases.price_to_pay(prices, good))
  } else {
    purchases.cents_to_buy(prices, good)
  }
}

// What the first `count` steps come to.
pub spec fn work_outlay(item: Item, job: Job, count: Int) -> Int {
  require 0 <= count <= item.steps.size < job.flow.size
  claim result >= 0

  range_list(0, count).sum(at => step_outlay(item.steps[at], job.flow[at]))
}

// What the jobs from position `from` on come to.
pub spec fn total_outlay(catalog: Catalog, jobs: [Job], from: Int) -> Int {
  require 0 <= from <= jobs.size == catalog.items.size

  range_list(from, jobs.size).sum(at => outlay(catalog.items[at], jobs[at]))
}

spec fn has_too_long_a_run(item: Item, job: Job) -> Bool {
  short_by(job) > 0 and any at, step in item.steps {
    at < job.flow.size and step.operation.run_minutes.units * job.flow[at] > Int.max_value()
  }
}

// What the supplier is paid has to fit, even if the order is only charged for some of it.
spec fn has_too_dear_a_purchase(item: Item, job: Job) -> Bool {
  prices = item.prices else return false
  short_by(job) > 0 and purchases.cents_to_buy(prices, job.flow[job.flow.size - 1]) > most_cents
}

pub spec fn is_oversized(item: Item, job: Job) -> Bool {
  has_too_long_a_run(item, job) or has_too_dear_a_purchase(item, job)
}

// Whether the time of some run, or the cost of some purchase or of it all, is too large to hold.
pub spec fn is_too_much_work(catalog: Catalog, jobs: [Job]) -> Bool {
  jobs.size == catalog.items.size
    and (total_outlay(catalog, jobs, 0) > most_cents
      or any at, job in jobs { is_oversized(catalog.items[at], job) })
}

pub proof fn outlay_adds_up(catalog: Catalog, jobs: [Job], at: Int) {
  require 0 <= at < jobs.size == catalog.items.size
  claim total_outlay(catalog, jobs, at)
    == outlay(catalog.items[at], jobs[at]) + total_outlay(catalog, jobs, at + 1)
  claim total_outlay(catalog, jobs, at) <= total_outlay(catalog, jobs, 0)
}
