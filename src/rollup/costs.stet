// Money, kept apart as material, labor and overhead, and what work at a work center costs.
import ./bills { Minutes, Quantity, Rate, WorkCenter, rate_scale, whole_minute, whole_unit }

pub type Money = Decimal(2) where it >= 0

pub data Cost { material: Money = 0, labor: Money = 0, overhead: Money = 0 }
  where material.units + labor.units + overhead.units <= Int.max_value()

pub fn Cost.total(self) -> Money {
  claim result.units == @material.units + @labor.units + @overhead.units

  @material + @labor + @overhead
}

// Returns none if the total is too large to hold.
internal fn Cost.of(material: Money, labor: Money, overhead: Money) -> Cost? {
  _ = try material.checked_add(labor)?.checked_add(overhead)
  Cost { material, labor, overhead }
}

// Returns none if the sum is too large to hold.
pub fn Cost.plus(self, other: Cost) -> Cost? {
  claim (result is none) == (@total().units + other.total().units > Int.max_value())
  claim if result is some(sum) {
    every heading: Heading {
      cents(sum, heading) == cents(self, heading) + cents(other, heading)
    }
  }

  _ = try @total().checked_add(other.total())
  Cost {
    material: @material + other.material,
    labor: @labor + other.labor,
    overhead: @overhead + other.overhead,
  }
}

// With these, one claim can cover all three parts of a Cost.
pub type Heading = material | labor | overhead

pub spec fn cents(cost: Cost, heading: Heading) -> Int {
  match heading {
    :material => cost.material.units
    :labor => cost.labor.units
    :overhead => cost.overhead.units
  }
}

pub spec fn all_cents(cost: Cost) -> Int {
  cost.material.units + cost.labor.units + cost.overhead.units
}

// The most that a Cost can hold.
pub const most_cents = 9_223_372_036_854_775_807

// Whether `cost` comes to `total` cents, or is none because that's too much to hold.
pub spec fn is_exactly(cost: Cost?, total: Int) -> Bool {
  if cost is some(held) { all_cents(held) == total } else { total > most_cents }
}

// Whether `amount` is the fraction `numerator / denominator` of a whole unit of money, to the
// nearest cent. Half a cent goes up.
pub spec fn is_nearest_cent(amount: Money, numerator: Int, denominator: Int) -> Bool {
  -denominator < 2 * (amount.units * denominator - 100 * numerator) <= denominator
}

// That amount in cents, however large it is.
pub spec fn nearest_cents(numerator: Int, denominator: Int) -> Int {
  require denominator > 0
  claim if numerator >= 0 { result >= 0 }

  (200 * numerator + denominator).floor_div(2 * denominator)
}

// The labor and overhead together, in cents, for that many millionths of a minute.
pub spec fn cents_of_work(time: Int, center: WorkCenter) -> Int {
  claim if time >= 0 { result >= 0 }

  hour = 60 * whole_minute
  nearest_cents(time * center.labor_rate.units, hour * rate_scale)
    + nearest_cents(time * center.overhead_rate.units, hour * rate_scale)
}

// Whether `cost` is for that many millionths of a minute, at the center's hourly rates.
pub spec fn is_cost_of_work(cost: Cost, time: Int, center: WorkCenter) -> Bool {
  hour = 60 * whole_minute
  cost.material == 0
    and is_nearest_cent(cost.labor, time * center.labor_rate.units, hour * rate_scale)
    and is_nearest_cent(cost.overhead, time * center.overhead_rate.units, hour * rate_scale)
}

// Minutes and rates are both in millionths, so their product is in trillionths.
const minute_rate_units_per_cent = 60 * 10_000_000_000

// Returns what `minutes` of work cost at a work center, or none if that's too large to hold.
pub fn of_work(minutes: Minutes, center: WorkCenter) -> Cost? {
  claim if result is some(cost) { is_cost_of_work(cost, minutes.units, center) }
  claim is_exactly(result, cents_of_work(minutes.units, center))

  labor = try minutes.units.mul_div(center.labor_rate.units, minute_rate_units_per_cent, :half_up)
  overhead =
    try minutes.units.mul_div(center.overhead_rate.units, minute_rate_units_per_cent, :half_up)
  Cost.of(0, Money.units(labor), Money.units(overhead))
}

// What a quantity costs at a rate, in cents. Both are given in millionths.
pub spec fn cents_of_quantity(quantity: Int, rate: Int) -> Int {
  claim if quantity >= 0 and rate >= 0 { result >= 0 }

  nearest_cents(quantity * rate, whole_unit * rate_scale)
}

const quantity_rate_units_per_cent = 10_000_000_000

// Returns what `quantity` costs at `rate` for each unit, or none if that's too large to hold.
pub fn of_quantity(quantity: Quantity, rate: Rate) -> Money? {
  spec exact = cents_of_quantity(quantity.units, rate.units)

  claim if result is some(amount) { amount.units == exact } else { exact > most_cents }
  claim if result is some(amount) {
    is_nearest_cent(amount, quantity.units * rate.units, whole_unit * rate_scale)
  }

  Money.units(try quantity.units.mul_div(rate.units, quantity_rate_units_per_cent, :half_up))
}
