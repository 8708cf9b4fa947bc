// Works backward from the good units that are wanted to the whole units that have to be started.
import ./bills { Count, Yield, full_yield, whole_unit }

// The millionths of a unit that the first of a run of operations requires, for `good` units to
// leave the last.
spec fn requirement(good: Int, yields: [Yield]) -> Int {
  claim if good == 0 { result == 0 }

  first = yields.first() else return good * whole_unit
  (requirement(good, yields[1..]) * full_yield).ceil_div(first.units)
}

// The whole units to start at the first of a run of operations.
pub spec fn to_start(good: Int, yields: [Yield]) -> Int {
  requirement(good, yields).ceil_div(whole_unit)
}

// Whether `started`, multiplied exactly by all of the yields, is at least `good`.
pub spec fn is_enough(started: Int, yields: [Yield], good: Int) -> Bool {
  started * product_of_units(yields) >= good * power_of_full_yield(yields.size)
}

spec fn product_of_units(yields: [Yield]) -> Int {
  claim result > 0

  first = yields.first() else return 1
  first.units * product_of_units(yields[1..])
}

spec fn power_of_full_yield(exponent: Int) -> Int {
  if exponent <= 0 { 1 } else { full_yield * power_of_full_yield(exponent - 1) }
}

// Whether `started` is no more than it would take if only whole good units left each operation.
pub spec fn is_frugal(started: Int, yields: [Yield], good: Int) -> Bool {
  every count: Int {
    if whole_units_left(count, yields) >= good { started <= count }
  }
}

spec fn whole_units_left(started: Int, yields: [Yield]) -> Int {
  first = yields.first() else return started
  whole_units_left((started * first.units).floor_div(full_yield), yields[1..])
}

// Returns the units to start at each operation, followed by the `good` units that leave the last.
// It returns none if they're too many to count.
pub fn flow(good: Count, yields: [Yield]) -> List<Count>? {
  claim if result is none {
    any step in 0..yields.size { to_start(good, yields[step..]) > Int.max_value() }
  }

  claim if result is some(units) {
    every count in units { count >= good }
  }

  claim if result is some(units) {
    units.size == yields.size + 1
      and units[yields.size] == good
      and every step in 0..yields.size { units[step] == to_start(good, yields[step..]) }
  }

  var units = List<Count>.filled(yields.size + 1, good)

  // This isn't a Quantity, since a million times more units can be started than one of those holds.
  var required = i128(good) * whole_unit
  for step in reverse 0..yields.size {
    invariant required == requirement(good, yields[step..])
    invariant good * whole_unit <= required <= Int.max_value() * whole_unit

    required = divide_up(required * full_yield, yields[step].units)
    prove divide_up(required, whole_unit) == to_start(good, yields[step..])
    units[step] = try Int.of(divide_up(required, whole_unit))
  }

  units
}

fn divide_up(amount: i128, divisor: Int) -> i128 {
  require amount >= 0, divisor > 0

  -(-amount).floor_div(divisor)
}

// The rule never leaves an order short, and never starts more than rounding at each operation does.
pub proof fn start_is_enough_and_frugal(good: Int, yields: [Yield]) {
  claim is_enough(to_start(good, yields), yields, good)
  claim is_frugal(to_start(good, yields), yields, good)

  requirement_is_enough(good, yields)
  prove every count: Int {
    if whole_units_left(count, yields) >= good { to_start(good, yields) <= count }
  } by {
    requirement_is_frugal(good, yields, count)
  }
}

proof fn requirement_is_enough(good: Int, yields: [Yield]) {
  decreases yields.size
  claim is_enough(requirement(good, yields), yields, good * whole_unit)

  if yields.size > 0 {
    rest = yields[1..]
    requirement_is_enough(good, rest)

    // Since it's rounded up, what's left of each requirement covers the next.
    prove requirement(good, yields) * yields[0].units >= requirement(good, rest) * full_yield
  }
}

proof fn requirement_is_frugal(good: Int, yields: [Yield], count: Int) {
  require whole_units_left(count, yields) >= good
  decreases yields.size
  claim requirement(good, yields) <= count * whole_unit

  if yields.size > 0 {
    requirement_is_frugal(good, yields[1..], (count * yields[0].units).floor_div(full_yield))
  }
}
