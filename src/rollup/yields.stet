// Works backward from the good units that are wanted to the whole units that have to be started.
import ./bills { Count, Yield }

const full_yield = 1_000_000  // A yield of 1, in a Yield's units.
const whole_unit = 1_000_000  // A requirement is counted in millionths of a unit.

// The millionths of a unit that the first of a run of operations requires, for `good` units to
// leave the last.
spec fn requirement(good: Int, yields: [Yield]) -> Int {
  first = yields.first() else return good * 1_000_000
  (requirement(good, yields[1..]) * 1_000_000).ceil_div(first.units)
}

// The whole units to start at the first of a run of operations.
pub spec fn to_start(good: Int, yields: [Yield]) -> Int {
  requirement(good, yields).ceil_div(1_000_000)
}

// Returns the units to start at each operation, followed by the `good` units that leave the last.
// It returns none if they're too many to count.
pub fn flow(good: Count, yields: [Yield]) -> List<Count>? {
  claim if result is none {
    any step in 0..yields.size { to_start(good, yields[step..]) > Int.max_value() }
  }

  claim if result is some(units) {
    every count in units { count >= good }
  }

  claim if result is some(units) {
    units.size == yields.size + 1
      and units[yields.size] == good
      and every step in 0..yields.size { units[step] == to_start(good, yields[step..]) }
  }

  var units = List<Count>.filled(yields.size + 1, good)

  // This isn't a Quantity, since a million times more units can be started than one of those holds.
  var required = i128(good) * whole_unit
  for step in reverse 0..yields.size {
    invariant required == requirement(good, yields[step..])
    invariant good * whole_unit <= required <= Int.max_value() * whole_unit
    invariant every later in step..yields.size { units[later] == to_start(good, yields[later..]) }

    required = divide_up(required * full_yield, yields[step].units)
    units[step] = try Int.of(divide_up(required, whole_unit))
  }

  units
}

fn divide_up(amount: i128, divisor: Int) -> i128 { (amount + divisor - 1) / divisor }
