// The backward pass: from the order, down through the assemblies, to how many of each part to start
// or buy. A part gets one job for all of its uses.
import ./bills { Count, OrderQuantity, Quantity }
import ./catalogs { Catalog }
import ./items { Item }
import ./problems { Problem }
import ./yields

// `demand` is the part's combined quantity. `flow` has the units started at each step, and then the
// good ones. There's a draw for each of the item's inputs.
pub data Job { demand: Quantity, flow: List<Count>, draws: List<Draw> }
  where demand > 0 and flow.size > 0

// What a job takes of the item at position `item`.
pub data Draw { item: Size, quantity: Quantity }

pub fn Job.started(self) -> Count { @flow[0] }
pub fn Job.good(self) -> Count { @flow[@flow.size - 1] }

// How much of an item these draws take, in millionths.
pub spec fn drawn(draws: [Draw], item: Int) -> Int {
  draws.sum(draw => if draw.item == item { draw.quantity.units } else { 0 })
}

pub spec fn drawn_by(jobs: [Job], item: Int) -> Int { jobs.sum(job => drawn(job.draws, item)) }

// Whether `job` makes its demand, rounded up to whole units, with no more than that takes.
pub spec fn is_right_job(job: Job, item: Item) -> Bool {
  if job.flow.size != item.steps.size + 1 or job.draws.size != item.inputs.size { return false }

  good = job.flow[item.steps.size]
  step_yields = item.steps.map(step => step.operation.yield)
  covers_demand = (good - 1) * 1_000_000 < job.demand.units <= good * 1_000_000
  starts_just_enough = every step in 0..item.steps.size {
    yields.is_just_enough(job.flow[step], step_yields[step..], good)
  }

  supplies_every_unit = every index, input in item.inputs {
    job.draws[index].item == input.item
      and job.draws[index].quantity.units == input.quantity.units * job.flow[input.step]
  }

  covers_demand and starts_just_enough and supplies_every_unit
}

// How much of an item the order itself asks for, in millionths.
pub spec fn ordered(item: Int, quantity: Int) -> Int {
  if item == 0 { quantity * 1_000_000 } else { 0 }
}

// Whether `jobs` has the right job for each item, each for the sum of all that's wanted of it.
pub spec fn is_right_plan(jobs: [Job], catalog: Catalog, quantity: Int) -> Bool {
  jobs.size == catalog.items.size and every at, job in jobs {
    is_right_job(job, catalog.items[at])
      and job.demand.units == ordered(at, quantity) + drawn_by(jobs, at)
  }
}

// Whether each job draws only on later ones, and the draws use up all of every job but the first.
pub spec fn is_balanced(jobs: [Job]) -> Bool {
  every at, job in jobs {
    (at == 0 or job.demand.units == drawn_by(jobs, at))
      and every draw in job.draws { at < draw.item < jobs.size }
  }
}

// Returns none if the result is too large to hold.
pub fn times(each_unit: Quantity, count: Count) -> Quantity? {
  Quantity.units(try each_unit.units.checked_mul(count))
}

fn plan_job(item: Item, demand: Quantity) -> Job? {
  claim if result is some(job) { job.demand == demand and is_right_job(job, item) }

  flow = try yields.flow(demand.to_int(:ceiling), item.yields())
  var draws = List<Draw>()
  for input in item.inputs {
    draws.push(Draw { item: input.item, quantity: try times(input.quantity, flow[input.step]) })
  }

  Job { demand, flow, draws }
}

fn add_draws(edit demands: [Quantity], draws: [Draw], catalog: Catalog) fails Problem {
  claim if succeeds {
    every at, demand in demands { demand.units == (old demands)[at].units + drawn(draws, at) }
  }

  for draw in draws {
    demands[draw.item] = demands[draw.item].checked_add(draw.quantity)
      else fail :too_large(catalog.items[draw.item].name)
  }
}

// Returns a job for each of the catalog's items, in the same order.
pub fn plan(catalog: Catalog, quantity: OrderQuantity) -> List<Job> fails Problem {
  claim if succeeds {
    is_right_plan(result, catalog, quantity) and is_balanced(result)
  }

  var demands = List<Quantity>.filled(catalog.items.size, 0), jobs = List<Job>()
  demands[0] = times(1, quantity) else fail :too_large(catalog.items[0].name)

  // All that uses an item comes before it, so its demand is complete when its turn comes.
  for position, item in catalog.items {
    invariant jobs.size == position and demands.size == catalog.items.size
    invariant every at, job in jobs {
      is_right_job(job, catalog.items[at]) and job.demand == demands[at]
    }

    invariant every at, demand in demands {
      demand.units == ordered(at, quantity) + drawn_by(jobs, at)
    }

    job = plan_job(item, demands[position]) else fail :too_large(item.name)
    add_draws(edit demands, job.draws, catalog)
    jobs.push(job)
  }

  jobs
}
