// The forward pass: from the purchased parts up to the product, adding up what each job costs.
import ./bills { Count, Minutes }
import ./catalogs { Catalog }
import ./costs { cents, Cost, Heading }
import ./items { Item, Step }
import ./plans { Draw, Job }
import ./problems { Problem }
import ./purchases { Purchase }
import ./stocks { Stock }

// What a job costs. It has `work` for each of the item's steps, and for each input, its share of
// that part's batch. `cost` is the sum of it all.
pub data Batch {
  purchase: Purchase? = none,
  work: List<Work> = [],
  shares: List<Cost> = [],
  cost: Cost = Cost {},
}

pub data Work { setup: Cost, run: Cost }

// What's paid out for the job itself, leaving out its components.
pub spec fn spent(batch: Batch, heading: Heading) -> Int {
  bought = if heading is :material and batch.purchase is some(purchase) {
    purchase.cost.units
  } else {
    0
  }

  bought + batch.work.sum(work => cents(work.setup, heading) + cents(work.run, heading))
}

pub spec fn is_right_work(work: Work, step: Step, started: Int) -> Bool {
  costs.is_cost_of_work(work.setup, step.operation.setup_minutes.units, step.center)
    and costs.is_cost_of_work(work.run, step.operation.run_minutes.units * started, step.center)
}

// Whether `batch` buys and does just what `job` calls for, and its cost is the sum of its parts.
pub spec fn is_right_batch(batch: Batch, item: Item, job: Job) -> Bool {
  if batch.work.size != item.steps.size or job.flow.size != item.steps.size + 1 { return false }

  buys_right = match (item.prices, batch.purchase) {
    (some(prices), some(purchase)) =>
      purchases.is_right_purchase(purchase, prices, job.flow[item.steps.size])
    (none, none) => true
    else => false
  }

  works_right = every at, step in item.steps { is_right_work(batch.work[at], step, job.flow[at]) }
  adds_up = every heading: Heading {
    cents(batch.cost, heading)
      == spent(batch, heading) + batch.shares.sum(share => cents(share, heading))
  }

  buys_right and works_right and adds_up
}

// Every unit that's started is paid for, which is how the good ones come to carry the scrap.
fn cost_step(step: Step, started: Count) -> Work? {
  claim if result is some(work) { is_right_work(work, step, started) }

  run_minutes = Minutes.units(try step.operation.run_minutes.units.checked_mul(started))
  Work {
    setup: try costs.of_work(step.operation.setup_minutes, step.center),
    run: try costs.of_work(run_minutes, step.center),
  }
}

// Returns none if the cost is too large to hold.
fn cost_job(item: Item, job: Job, take shares: List<Cost>) -> Batch? {
  require job.flow.size == item.steps.size + 1
  claim if result is some(batch) {
    is_right_batch(batch, item, job) and batch.shares == old shares
  }

  var purchase: Purchase? = none, work = List<Work>(), cost = Cost {}
  if item.prices is some(prices) {
    bought = try purchases.buy(prices, job.good())
    purchase = bought
    cost = Cost { material: bought.cost }
  }

  for index, step in item.steps {
    done = try cost_step(step, job.flow[index])
    cost = try cost.plus(done.setup)?.plus(done.run)
    work.push(done)
  }

  for share in shares { cost = try cost.plus(share) }

  Batch { purchase, work, shares, cost }
}

// Takes each draw out of its part's stock, and returns what each one costs.
fn issue_all(edit stocks: [Stock], draws: [Draw]) -> List<Cost> {
  var shares = List<Cost>()
  for draw in draws { shares.push(stocks[draw.item].issue(draw.quantity)) }
  shares
}

// Returns a batch for each of the catalog's items, in the same order, so the product's is first.
pub fn roll_up(catalog: Catalog, jobs: [Job]) -> List<Batch> fails Problem {
  require jobs.size == catalog.items.size
  claim if succeeds {
    result.size == jobs.size
      and every at, batch in result { is_right_batch(batch, catalog.items[at], jobs[at]) }
  }

  var batches = List.filled(jobs.size, Batch {})
  var stocks = jobs.map(job => Stock.new(Cost {}, job.demand))

  // An assembly's components come after it, so they're in stock when its turn comes.
  for position, job in reverse jobs {
    item = catalog.items[position]
    shares = issue_all(edit stocks, job.draws)
    batch = cost_job(item, job, shares) else fail :too_large(item.name)
    stocks[position] = Stock.new(batch.cost, job.demand)
    batches[position] = batch
  }

  batches
}
