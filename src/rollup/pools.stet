// Shares out the cost of a batch among its uses, without losing or adding a cent.
import ./bills { Quantity }
import ./costs { all_cents, cents, Cost, Heading, Money }

// A batch of `quantity` that cost `cost`. What's `left` of it is still `worth` its part of that,
// rounded down. A use pays the fall in worth, so rounding errors never build up. A part that the
// order doesn't need has a pool with no quantity and no cost.
pub type Pool {
  pub readonly cost: Cost,
  pub readonly quantity: Quantity,
  pub readonly left: Quantity,
  pub readonly worth: Cost,
} where left <= quantity
  claim every heading: Heading {
    if @quantity > 0 {
      cents(@worth, heading) == cents(@cost, heading) * @left.units / @quantity.units
    } else {
      cents(@worth, heading) == 0 and cents(@cost, heading) == 0
    }
  }

pub fn Pool.new(cost: Cost, quantity: Quantity) -> Pool {
  proved require quantity > 0 or all_cents(cost) == 0

  Pool { cost, quantity, left: quantity, worth: cost }
}

// Whether each heading of `share` is less than a cent from `part / whole` of that of `cost`.
pub spec fn is_fair_share(share: Cost, cost: Cost, part: Quantity, whole: Quantity) -> Bool {
  every heading: Heading {
    error = cents(share, heading) * whole.units - cents(cost, heading) * part.units
    -whole.units < error < whole.units
  }
}

// Takes out `wanted`, and returns its share of the cost.
pub fn Pool.issue(edit self, wanted: Quantity) -> Cost {
  require 0 < wanted <= @left
  claim @left == old @left - wanted and @cost == old @cost and @quantity == old @quantity
  claim is_fair_share(result, @cost, wanted, @quantity)
  claim every heading: Heading {
    cents(result, heading) + cents(@worth, heading) == cents(old @worth, heading)
  }

  before = @worth
  @left -= wanted
  @worth = Cost {
    material: portion(@cost.material, @left, @quantity),
    labor: portion(@cost.labor, @left, @quantity),
    overhead: portion(@cost.overhead, @left, @quantity),
  }

  Cost {
    material: before.material - @worth.material,
    labor: before.labor - @worth.labor,
    overhead: before.overhead - @worth.overhead,
  }
}

fn portion(amount: Money, part: Quantity, whole: Quantity) -> Money {
  proved require part <= whole, whole > 0
  claim result <= amount and result.units == amount.units * part.units / whole.units

  Money.units(Int(i128(amount.units) * part.units / whole.units))
}
