// The backward pass: from the order, down through the assemblies, to how many of each part to take
// from stock, start or buy. A part gets one job for all of its uses.
import ./bills { Count, OrderQuantity, Quantity, Yield, whole_unit }
import ./catalogs { Catalog }
import ./items { Item }
import ./lots
import ./problems { Problem }
import ./yields

// `demand` is the part's combined quantity, which is 0 if nothing that uses it is made. `taken` of
// that comes from stock. `flow` has the units started at each step, and then the good ones. If any
// are made, there's a draw for each of the item's inputs.
pub data Job { demand: Quantity, taken: Quantity, flow: List<Count>, draws: List<Draw> }
  where taken <= demand, flow.size > 0, taken < demand or draws.is_empty()

// What a job takes of the item at position `item`.
pub data Draw { item: Size, quantity: Quantity } where quantity > 0

pub fn Job.shortfall(self) -> Quantity { @demand - @taken }
pub fn Job.started(self) -> Count { @flow[0] }
pub fn Job.good(self) -> Count { @flow[@flow.size - 1] }

// What has to be made or bought, in millionths.
pub spec fn short_by(job: Job) -> Int { job.demand.units - job.taken.units }

// With no shortfall, there isn't even a setup.
pub spec fn steps_done(item: Item, job: Job) -> Int {
  if short_by(job) > 0 { item.steps.size } else { 0 }
}

// How much of an item these draws take, in millionths.
pub spec fn drawn(draws: [Draw], item: Int) -> Int {
  draws.sum(draw => if draw.item == item { draw.quantity.units } else { 0 })
}

pub spec fn drawn_by(jobs: [Job], item: Int) -> Int { jobs.sum(job => drawn(job.draws, item)) }

// Whether `job` takes all that it can from stock, makes the rest of its demand, rounded up to whole
// units, and starts just what that requires.
pub spec fn is_right_job(job: Job, item: Item) -> Bool {
  input_count = if short_by(job) > 0 { item.inputs.size } else { 0 }
  if job.flow.size != item.steps.size + 1 or job.draws.size != input_count { return false }

  good = job.flow[item.steps.size]
  step_yields = item.steps.map(step => step.operation.yield)
  uses_stock_first = job.taken.units == min(job.demand.units, lots.held(item.lots))
  covers_shortfall = (good - 1) * whole_unit < short_by(job) <= good * whole_unit
  starts_just_enough = every step in 0..item.steps.size {
    job.flow[step] == yields.to_start(good, step_yields[step..])
  }

  supplies_every_unit = every index, draw in job.draws {
    input = item.inputs[index]
    draw.item == input.item and draw.quantity.units == input.quantity.units * job.flow[input.step]
  }

  uses_stock_first and covers_shortfall and starts_just_enough and supplies_every_unit
}

// Whether no step starts too few, or too many, judged by the yields alone and not by the rule that
// works the numbers out.
pub spec fn has_safe_starts(job: Job, item: Item) -> Bool {
  opaque
  if job.flow.size != item.steps.size + 1 { return false }

  good = job.flow[item.steps.size]
  step_yields = item.steps.map(step => step.operation.yield)
  every step in 0..item.steps.size {
    yields.is_enough(job.flow[step], step_yields[step..], good)
      and yields.is_frugal(job.flow[step], step_yields[step..], good)
  }
}

// How much of an item the order itself asks for, in millionths.
pub spec fn ordered(item: Int, quantity: Int) -> Int {
  if item == 0 { quantity * whole_unit } else { 0 }
}

// Whether `jobs` has the right job for each item, each for the sum of all that's wanted of it.
pub spec fn is_right_plan(jobs: [Job], catalog: Catalog, quantity: Int) -> Bool {
  jobs.size == catalog.items.size and every at, job in jobs {
    is_right_job(job, catalog.items[at])
      and job.demand.units == ordered(at, quantity) + drawn_by(jobs, at)
  }
}

// Whether there's a right plan whose numbers all fit their types.
pub spec fn can_be_planned(catalog: Catalog, quantity: Int) -> Bool {
  any jobs: List<Job> { is_right_plan(jobs, catalog, quantity) }
}

// Whether each job draws only on later ones, and the draws use up all of every job but the first.
pub spec fn is_balanced(jobs: [Job]) -> Bool {
  every at, job in jobs {
    (at == 0 or job.demand.units == drawn_by(jobs, at))
      and every draw in job.draws { at < draw.item < jobs.size }
  }
}

// Returns none if the result is too large to hold.
pub fn times(each_unit: Quantity, count: Count) -> Quantity? {
  Quantity.units(try each_unit.units.checked_mul(count))
}

fn plan_job(item: Item, demand: Quantity) -> Job? {
  claim if result is some(job) { job.demand == demand and is_right_job(job, item) }
  claim if result is none {
    every job: Job { job.demand != demand or not is_right_job(job, item) }
  }

  taken = lots.available(item.lots, demand)
  shortfall = demand - taken
  flow = try yields.flow(shortfall.to_int(:ceiling), item.yields())
  prove every job: Job {
    if job.demand == demand and is_right_job(job, item) { job.flow == flow }
  }

  if shortfall == 0 { return Job { demand, taken, flow, draws: [] } }

  var draws = List<Draw>()
  for input in item.inputs {
    draws.push(Draw { item: input.item, quantity: try times(input.quantity, flow[input.step]) })
  }

  Job { demand, taken, flow, draws }
}

fn add_draws(edit demands: [Quantity], draws: [Draw], catalog: Catalog) fails Problem {
  proved require demands.size == catalog.items.size,
    every draw in draws { draw.item < demands.size }
  claim if succeeds {
    every at, demand in demands { demand.units == (old demands)[at].units + drawn(draws, at) }
  }

  claim if fails problem {
    problem is :too_large(_)
      and any at, demand in old demands { demand.units + drawn(draws, at) > Int.max_value() }
  }

  for done, draw in draws {
    invariant demands.size == (old demands).size and every at, demand in demands {
      demand.units == (old demands)[at].units + drawn(draws[..done], at)
    }

    demands[draw.item] = demands[draw.item].checked_add(draw.quantity)
      else fail :too_large(catalog.items[draw.item].name)
  }
}

// Returns a job for each of the catalog's items, in the same order.
pub fn plan(catalog: Catalog, quantity: OrderQuantity) -> List<Job> fails Problem {
  claim if succeeds {
    is_right_plan(result, catalog, quantity) and is_balanced(result)
  }

  // It's only refused if the right plan has a number that a Job can't hold.
  claim if fails problem {
    problem is :too_large(_) and not can_be_planned(catalog, quantity)
  }

  var demands = List<Quantity>.filled(catalog.items.size, 0), jobs = List<Job>()
  demands[0] = times(1, quantity) else fail :too_large(catalog.items[0].name)

  // All that uses an item comes before it, so its demand is complete when its turn comes.
  for position, item in catalog.items {
    invariant jobs.size == position and demands.size == catalog.items.size
    invariant every at, job in jobs {
      is_right_job(job, catalog.items[at]) and job.demand == demands[at]
    }

    invariant every at, demand in demands {
      demand.units == ordered(at, quantity) + drawn_by(jobs, at)
    }

    // Any right plan has this same job next, so it would be too large wherever this one is.
    prove every right: List<Job> {
      if is_right_plan(right, catalog, quantity) {
        right[position].demand == demands[position] and is_right_job(right[position], item)
      }
    } by {
      next_demand_is_forced(jobs, right, catalog, quantity)
    }

    job = plan_job(item, demands[position]) else fail :too_large(item.name)
    prove every right: List<Job> {
      if is_right_plan(right, catalog, quantity) {
        every at, demand in demands {
          demand.units + drawn(job.draws, at) <= right[at].demand.units
        }
      }
    } by {
      demands_only_grow(jobs, job, right, catalog, quantity)
    }

    add_draws(edit demands, job.draws, catalog)
    jobs.push(job)
  }

  jobs
}

// Whether `jobs` is right for as many of the catalog's items as it covers.
spec fn is_right_start(jobs: [Job], catalog: Catalog, quantity: Int) -> Bool {
  jobs.size <= catalog.items.size and every at, job in jobs {
    is_right_job(job, catalog.items[at])
      and job.demand.units == ordered(at, quantity) + drawn_by(jobs, at)
  }
}

pub proof fn right_job_is_safe(job: Job, item: Item) {
  require is_right_job(job, item)
  claim has_safe_starts(job, item)

  good = job.flow[item.steps.size]
  step_yields = item.steps.map(step => step.operation.yield)
  prove every step in 0..item.steps.size {
    yields.is_enough(job.flow[step], step_yields[step..], good)
      and yields.is_frugal(job.flow[step], step_yields[step..], good)
  } by {
    yields.start_is_enough_and_frugal(good, step_yields[step..])
  }
}

proof fn one_right_job(job: Job, other: Job, item: Item) {
  require is_right_job(job, item), is_right_job(other, item), job.demand == other.demand
  claim job == other
}

proof fn only_earlier_jobs_draw(jobs: [Job], catalog: Catalog, quantity: Int, at: Int) {
  require is_right_start(jobs, catalog, quantity), 0 <= at <= jobs.size
  claim drawn_by(jobs, at) == drawn_by(jobs[..at], at)

  prove every later in at..jobs.size { drawn(jobs[later].draws, at) == 0 }
}

// There's only one right plan, so any right start is the start of that.
proof fn one_right_plan(jobs: [Job], right: [Job], catalog: Catalog, quantity: Int, count: Int) {
  require is_right_start(jobs, catalog, quantity), is_right_plan(right, catalog, quantity)
  require 0 <= count <= jobs.size
  decreases count
  claim jobs[..count] == right[..count]

  if count > 0 {
    last = count - 1
    one_right_plan(jobs, right, catalog, quantity, last)
    only_earlier_jobs_draw(right, catalog, quantity, last)

    // Both have the same demand here, so they have the same job.
    one_right_job(jobs[last], right[last], catalog.items[last])
  }
}

proof fn next_demand_is_forced(jobs: [Job], right: [Job], catalog: Catalog, quantity: Int) {
  require is_right_start(jobs, catalog, quantity),
    is_right_plan(right, catalog, quantity),
    jobs.size < right.size
  claim right[jobs.size].demand.units == ordered(jobs.size, quantity) + drawn_by(jobs, jobs.size)

  one_right_plan(jobs, right, catalog, quantity, jobs.size)
  only_earlier_jobs_draw(right, catalog, quantity, jobs.size)
}

proof fn demands_only_grow(jobs: [Job], job: Job, right: [Job], catalog: Catalog, quantity: Int) {
  require is_right_start(jobs, catalog, quantity),
    is_right_plan(right, catalog, quantity),
    jobs.size < right.size
  require job.demand == right[jobs.size].demand, is_right_job(job, catalog.items[jobs.size])
  claim every at in 0..right.size {
    ordered(at, quantity) + drawn_by(jobs, at) + drawn(job.draws, at) <= right[at].demand.units
  }

  one_right_plan(jobs, right, catalog, quantity, jobs.size)
  one_right_job(job, right[jobs.size], catalog.items[jobs.size])
}
