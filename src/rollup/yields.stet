// Works backward from the good units that are wanted to the whole units that have to be started.
import ./bills { Count, Yield }

const full_yield = 1_000_000  // A yield of 1, in a Yield's units.

// The good units that come out of an operation. Part of a unit is no use, so this rounds down.
pub spec fn good_from(started: Int, yield: Yield) -> Int {
  (started * yield.units).floor_div(1_000_000)
}

// The good units that come out of a run of operations.
pub spec fn delivered(started: Int, yields: [Yield]) -> Int {
  first = yields.first() else return started
  delivered(good_from(started, first), yields[1..])
}

// Whether `started` delivers `good`, and no smaller number does.
pub spec fn is_just_enough(started: Int, yields: [Yield], good: Int) -> Bool {
  every count: Int { (delivered(count, yields) >= good) == (count >= started) }
}

// Returns the fewest units that give `good` good ones, or none if that's too many to count.
fn units_to_start(good: Count, yield: Yield) -> Count? {
  claim (result is none) == (good_from(Int.max_value(), yield) < good)
  claim if result is some(started) {
    every count: Int { (good_from(count, yield) >= good) == (count >= started) }
  }

  try good.mul_div(full_yield, yield.units, :ceiling)
}

// Returns the units to start at each operation, followed by the `good` units that leave the last.
// It returns none if they're too many to count.
pub fn flow(good: Count, yields: [Yield]) -> List<Count>? {
  claim if result is none {
    any step in 0..yields.size { delivered(Int.max_value(), yields[step..]) < good }
  }

  claim if result is some(units) {
    every count in units { count >= good }
  }

  claim if result is some(units) {
    units.size == yields.size + 1
      and units[yields.size] == good
      and every step in 0..yields.size { is_just_enough(units[step], yields[step..], good) }
  }

  var units = List<Count>.filled(yields.size + 1, good)
  for step in reverse 0..yields.size {
    invariant every later in step..=yields.size {
      is_just_enough(units[later], yields[later..], good)
    }

    prove if good_from(Int.max_value(), yields[step]) < units[step + 1] {
      delivered(Int.max_value(), yields[step..]) < good
    }

    units[step] = try units_to_start(units[step + 1], yields[step])
  }

  units
}
