// Takes a part from its lots, in the order that they're listed, and charges for what's taken.
import ./bills { Lot, Quantity, Rate }
import ./costs { all_cents, cents, Cost, Heading, Money }

// What these lots hold, in millionths.
pub spec fn held(lots: [Lot]) -> Int {
  claim result >= 0

  lots.sum(lot => lot.quantity.units)
}

// What one lot gives when `taken` comes from them all: as much as it can of what the earlier lots
// don't cover.
pub spec fn given(lots: [Lot], at: Int, taken: Int) -> Int {
  require 0 <= at < lots.size
  claim result >= 0

  min(max(taken - held(lots[..at]), 0), lots[at].quantity.units)
}

// Whether the lots give just `taken` between them, and none gives more than it holds.
pub spec fn can_give(lots: [Lot], taken: Int) -> Bool {
  given_by_first(lots, lots.size, taken) == taken
    and every at, lot in lots { given(lots, at, taken) <= lot.quantity.units }
}

spec fn given_by_first(lots: [Lot], count: Int, taken: Int) -> Int {
  require 0 <= count <= lots.size

  range_list(0, count).sum(at => given(lots, at, taken))
}

pub spec fn are_used_up(lots: [Lot], taken: Int) -> Bool {
  every at, lot in lots { given(lots, at, taken) == lot.quantity.units }
}

// What that many millionths of a lot cost under one heading, in cents, however much that is.
spec fn lot_cents(lot: Lot, quantity: Int, heading: Heading) -> Int {
  claim if quantity >= 0 { result >= 0 }

  rate = match heading {
    :material => lot.material
    :labor => lot.labor
    :overhead => lot.overhead
  }

  costs.cents_of_quantity(quantity, rate.units)
}

// What the first `count` lots charge for what they give.
spec fn charges(lots: [Lot], count: Int, taken: Int, heading: Heading) -> Int {
  require 0 <= count <= lots.size
  claim result >= 0
  claim if taken == 0 { result == 0 }

  range_list(0, count).sum(at => lot_cents(lots[at], given(lots, at, taken), heading))
}

// Whether `value` is what the lots charge for `taken`, under each heading.
pub spec fn is_value_of(value: Cost, lots: [Lot], taken: Int) -> Bool {
  every heading: Heading {
    cents(value, heading) == charges(lots, lots.size, taken, heading)
  }
}

// The three headings together, in cents, however much that is.
pub spec fn cents_to_take(lots: [Lot], taken: Int) -> Int {
  claim result >= 0

  charges(lots, lots.size, taken, :material)
    + charges(lots, lots.size, taken, :labor)
    + charges(lots, lots.size, taken, :overhead)
}

// Returns all that the lots hold, or none if that's too large for one quantity.
pub fn on_hand(lots: [Lot]) -> Quantity? {
  claim if result is some(total) { total.units == held(lots) } else { held(lots) > Int.max_value() }

  var total: Quantity = 0
  for lot in lots { total = try total.checked_add(lot.quantity) }

  total
}

// Returns as much of `wanted` as the lots hold.
pub fn available(lots: [Lot], wanted: Quantity) -> Quantity {
  claim result.units == min(wanted.units, held(lots))

  var missing = wanted
  for lot in lots { missing -= min(missing, lot.quantity) }

  wanted - missing
}

// Returns what the lots charge for `taken`, or none if that's too large to hold.
pub fn value_of(lots: [Lot], taken: Quantity) -> Cost? {
  claim if result is some(value) { is_value_of(value, lots, taken.units) }
  claim costs.is_exactly(result, cents_to_take(lots, taken.units))

  var value = Cost {}, missing = taken
  for at, lot in lots {
    invariant missing.units == max(taken.units - held(lots[..at]), 0)
    invariant every heading: Heading {
      cents(value, heading) == charges(lots, at, taken.units, heading)
    }

    quantity = min(missing, lot.quantity)
    value = try value.plus(try charge(lot, quantity))
    missing -= quantity
  }

  value
}

fn charge(lot: Lot, quantity: Quantity) -> Cost? {
  claim if result is some(cost) {
    every heading: Heading {
      cents(cost, heading) == lot_cents(lot, quantity.units, heading)
    }
  }

  Cost.of(
    try costs.of_quantity(quantity, lot.material),
    try costs.of_quantity(quantity, lot.labor),
    try costs.of_quantity(quantity, lot.overhead),
  )
}

pub proof fn nothing_is_given_twice(lots: [Lot], taken: Int) {
  require 0 <= taken <= held(lots)
  claim can_give(lots, taken)
  claim if taken == held(lots) { are_used_up(lots, taken) }

  first_lots_give_what_they_can(lots, lots.size, taken)
}

proof fn first_lots_give_what_they_can(lots: [Lot], count: Int, taken: Int) {
  require 0 <= count <= lots.size, taken >= 0
  decreases count
  claim given_by_first(lots, count, taken) == min(taken, held(lots[..count]))

  if count > 0 { first_lots_give_what_they_can(lots, count - 1, taken) }
}
