// Says what an order does to the stock of each part.
import ./batches { Batch }
import ./bills { Quantity, whole_unit }
import ./costings { Costing }
import ./costs { Cost, Money }
import ./items { Item }
import ./listings { are_rows_for, is_listing }
import ./lots { held }
import ./plans { Job, short_by }
import ./problems { Problem }
import ./purchases

// `on_hand` is what all the part's lots hold before the order, and `left` is what's in stock after
// it. Only a purchase is ever added, so `value_added` is all material.
pub data StockedPart {
  name: Text,
  on_hand: Quantity,
  taken: Quantity,
  added: Quantity,
  left: Quantity,
  value_taken: Cost,
  value_added: Money,
}

spec fn is_listed(item: Item, job: Job, _batch: Batch) -> Bool {
  job.demand > 0 and (item.lots.size > 0 or item.keep_surplus)
}

// In millionths, however many that is.
spec fn surplus(item: Item, job: Job, batch: Batch) -> Int {
  purchase = batch.purchase else return 0
  if item.keep_surplus { purchase.quantity * whole_unit - short_by(job) } else { 0 }
}

spec fn is_row_for(part: StockedPart, item: Item, job: Job, batch: Batch) -> Bool {
  part.name == item.name
    and part.on_hand.units == held(item.lots)
    and part.taken == job.taken
    and part.added.units == surplus(item, job, batch)
    and part.left.units == part.on_hand.units - part.taken.units + part.added.units
    and part.value_taken == batch.value_taken
    and part.value_added == batch.value_added
}

// Whether `parts` has each part that's needed and has a lot or keeps its surplus, once and in order
// of name, and nothing else.
pub spec fn is_stock_list(parts: [StockedPart], costing: Costing) -> Bool {
  opaque
  is_listing(parts, costing, is_listed, is_row_for, part => part.name)
}

spec fn is_too_full(item: Item, job: Job, batch: Batch) -> Bool {
  held(item.lots) > Int.max_value() or surplus(item, job, batch) > Int.max_value()
}

// Whether that list would have a quantity that's too large to hold.
pub spec fn has_too_much_stock(costing: Costing) -> Bool {
  opaque
  any at, item in costing.catalog.items {
    (job, batch) = (costing.jobs[at], costing.batches[at])
    is_listed(item, job, batch) and is_too_full(item, job, batch)
  }
}

pub fn stocked_parts(costing: Costing) -> List<StockedPart> fails Problem {
  claim if succeeds { is_stock_list(result, costing) }
  claim if fails problem { problem is :too_large(_) and has_too_much_stock(costing) }

  var parts = List<StockedPart>()
  for position, item in costing.catalog.items {
    invariant are_rows_for(parts, costing, position, is_listed, is_row_for)

    job = costing.jobs[position]
    if job.demand == 0 or (item.lots.is_empty() and not item.keep_surplus) { continue }
    part = stocked_part(item, job, costing.batches[position]) else fail :too_large(item.name)
    parts.push(part)
  }

  parts.sort_by(part => part.name[..])
  parts
}

// Returns none if a quantity is too large to hold.
fn stocked_part(item: Item, job: Job, batch: Batch) -> StockedPart? {
  proved require plans.is_right_job(job, item), batches.is_right_batch(batch, item, job)
  claim if result is some(part) { is_row_for(part, item, job, batch) }
  claim (result is none) == is_too_full(item, job, batch)

  on_hand = try lots.on_hand(item.lots)
  added: Quantity = if item.keep_surplus and batch.purchase is some(purchase) {
    try purchases.surplus_quantity(purchase, job.shortfall())
  } else {
    0
  }

  StockedPart {
    name: item.name,
    on_hand,
    taken: job.taken,
    added,
    left: on_hand - job.taken + added,
    value_taken: batch.value_taken,
    value_added: batch.value_added,
  }
}
