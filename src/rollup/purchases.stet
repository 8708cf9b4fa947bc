// Buys a part at the supplier's price breaks.
import ./bills { Count, PriceBreak, PriceBreaks, Quantity, rate_scale, whole_unit }
import ./costs { Money }
import ./mistakes { breaks_from, has_distinct_breaks }

pub data Purchase { quantity: Count, price_break: PriceBreak, cost: Money }

// Whether `purchase` is the way to get `needed` units at these prices.
pub spec fn is_right_purchase(purchase: Purchase, prices: [PriceBreak], needed: Int) -> Bool {
  Purchase { quantity, price_break, cost } = purchase
  is_enough = quantity >= needed
  extra_is_forced = quantity == needed or every other in prices { quantity <= other.from }
  break_is_earned = prices.has(price_break) and price_break.from <= quantity
  break_is_highest = every other in prices {
    other.from <= price_break.from or other.from > quantity
  }

  is_enough
    and extra_is_forced
    and break_is_earned
    and break_is_highest
    and costs.is_nearest_cent(cost, quantity * price_break.price.units, rate_scale)
}

// What it costs to get `needed` units, in cents, however much that is.
pub spec fn cents_to_buy(prices: [PriceBreak], needed: Int) -> Int {
  claim result >= 0

  costs.nearest_cents(units_to_buy(prices, needed) * price_to_pay(prices, needed), rate_scale)
}

spec fn units_to_buy(prices: [PriceBreak], needed: Int) -> Int {
  claim result >= 0

  smallest = prices.min_by(offer => offer.from) else return 0
  if needed < smallest.from { smallest.from } else { needed }
}

// The price of each of them, in millionths.
pub spec fn price_to_pay(prices: [PriceBreak], needed: Int) -> Int {
  claim result >= 0

  quantity = units_to_buy(prices, needed)
  earned = prices.filter(offer => offer.from <= quantity).max_by(offer => offer.from) else return 0
  earned.price.units
}

// What exactly a break's `from` costs, in cents, however much that is.
spec fn cents_at(offer: PriceBreak) -> Int {
  costs.nearest_cents(offer.from * offer.price.units, rate_scale)
}

pub spec fn has_cheaper_break(bought: Purchase, prices: [PriceBreak]) -> Bool {
  any offer in prices {
    offer.from > bought.price_break.from and cents_at(offer) < bought.cost.units
  }
}

// Whether `best` is exactly the `from` of the higher break that costs least, or the smallest on a
// tie.
pub spec fn is_best_break(best: Purchase, bought: Purchase, prices: [PriceBreak]) -> Bool {
  prices.has(best.price_break)
    and best.quantity == best.price_break.from
    and best.quantity > bought.quantity
    and best.cost.units == cents_at(best.price_break)
    and every offer in prices {
      offer.from <= bought.price_break.from
        or cents_at(offer) > best.cost.units
        or (cents_at(offer) == best.cost.units and offer.from >= best.quantity)
    }
}

const rate_units_per_cent = 10_000

// Buys `needed` units, or the supplier's minimum if that's more. Returns none if the cost is too
// large to hold.
pub fn buy(prices: PriceBreaks, needed: Count) -> Purchase? {
  claim if result is some(purchase) { is_right_purchase(purchase, prices, needed) }
  claim if result is some(purchase) { purchase.cost.units == cents_to_buy(prices, needed) }
  claim if result is some(purchase) {
    purchase.price_break.price.units == price_to_pay(prices, needed)
  }

  claim (result is none) == (cents_to_buy(prices, needed) > costs.most_cents)

  smallest = prices.min_by(offer => offer.from) else never
  quantity = max(needed, smallest.from)
  price_break =
    prices.filter(offer => offer.from <= quantity).max_by(offer => offer.from) else never
  cents = try quantity.mul_div(price_break.price.units, rate_units_per_cent, :half_up)
  Purchase { quantity, price_break, cost: Money.units(cents) }
}

// Returns the higher break that costs least, or the smallest on a tie, if it costs less than what's
// `bought`.
pub fn cheaper_than(bought: Purchase, prices: [PriceBreak]) -> Purchase? {
  proved require every offer in prices {
    (offer.from > bought.price_break.from) == (offer.from > bought.quantity)
  }

  claim (result is not none) == has_cheaper_break(bought, prices)
  claim if result is some(best) {
    is_best_break(best, bought, prices) and best.cost < bought.cost
  }

  var best = bought
  for done, offer in prices {
    invariant if has_cheaper_break(bought, prices[..done]) {
      is_best_break(best, bought, prices[..done]) and best.cost < bought.cost
    } else {
      best == bought
    }

    if offer.from <= bought.quantity { continue }

    // A cost that's too large to hold is no saving.
    cents = offer.from.mul_div(offer.price.units, rate_units_per_cent, :half_up) else continue
    cost = Money.units(cents)
    if cost < best.cost or (cost == best.cost and offer.from < best.quantity) {
      best = Purchase { quantity: offer.from, price_break: offer, cost }
    }
  }

  if best.cost < bought.cost { best } else { none }
}

// Returns what's left of a purchase once the order has `used` some, or none if that's too large to
// hold.
pub fn surplus_quantity(purchase: Purchase, used: Quantity) -> Quantity? {
  spec exact = purchase.quantity * whole_unit - used.units

  proved require exact >= 0
  claim if result is some(left) { left.units == exact } else { exact > Int.max_value() }

  Quantity.units(try Int.of(i128(purchase.quantity) * whole_unit - used.units))
}

// Returns what's left of a purchase's cost, once the order has paid for the part that it `used`.
pub fn surplus_value(purchase: Purchase, used: Quantity) -> Money {
  spec price = purchase.price_break.price.units

  proved require used.units <= purchase.quantity * whole_unit
  proved require costs.is_nearest_cent(purchase.cost, purchase.quantity * price, rate_scale)
  claim result.units == purchase.cost.units - costs.cents_of_quantity(used.units, price)

  purchase.cost - (costs.of_quantity(used, purchase.price_break.price) else never)
}

// Within one break, more never costs less. So only each higher break's `from` has to be tried.
pub proof fn larger_costs_no_less(
  bought: Purchase,
  larger: Purchase,
  prices: [PriceBreak],
  needed: Int,
) {
  require has_distinct_breaks(prices), is_right_purchase(bought, prices, needed)
  require larger.quantity > bought.quantity, is_right_purchase(larger, prices, larger.quantity)
  claim if larger.price_break.from > bought.price_break.from {
    larger.cost.units >= cents_at(larger.price_break)
  } else {
    larger.cost >= bought.cost
  }

  prove breaks_from(prices, bought.price_break.from) <= 1
}
