// Draws random bills, for random_estimates.tests and random_reports.tests.
import random
import ./rollup {
  Assembly, Bill, Component, Lot, Minutes, Operation, PriceBreak, PurchasedPart, Quantity, Rate,
  WorkCenter, Yield,
}

const million = 1_000_000

// How many of "part 0" are ordered.
pub type Order = Int where 1 <= it <= 40

// Parts 0 to 4 are assemblies, and 5 to 7 are purchased. Each uses only higher numbers, so there's
// no loop, and with so few of them most parts are shared.
fn random_bill(seed: u64) -> Bill {
  var rng = random.new(seed), bill = Bill {}
  for number in 0..2 {
    bill.work_centers.push(WorkCenter {
      name: "center {number}",
      labor_rate: Rate.units(rng.below(90 * million)),
      overhead_rate: Rate.units(rng.below(90 * million)),
    })
  }

  for number in 0..5 { bill.assemblies.push(random_assembly(edit rng, number)) }
  for number in 5..8 {
    var starts = [1, 5, 20, 100, 1000]
    rng.shuffle(edit starts)
    prices = starts[..1 + rng.below(4)].map(from => PriceBreak {
      from,
      price: Rate.units(rng.below(9 * million)),
    })

    bill.purchased.push(PurchasedPart { name: "part {number}", prices })
  }

  rng.shuffle(edit bill.assemblies)
  bill
}

// Every test tries its bill both without stock and with it.
pub fn each_bill(seed: u64) -> Bill { each(random_bill(seed), stocked_bill(seed)) }

// The lots vary widely in size, so that some run out and some cover a whole assembly.
fn stocked_bill(seed: u64) -> Bill {
  var rng = random.new(~seed), bill = random_bill(seed)
  for edit part in bill.purchased { part.keep_surplus = rng.below(2) == 0 }
  for _ in 0..rng.below(12) {
    number = rng.below(8)
    work_limit = if number < 5 { 9 * million } else { 1 }
    quarters = [4, 40, 400][rng.below(if number == 0 { 2 } else { 3 })]
    bill.stock.push(Lot {
      part: "part {number}",
      quantity: Quantity.units((1 + rng.below(quarters)) * 250_000 + rng.below(2)),
      material: Rate.units(rng.below(9 * million)),
      labor: Rate.units(rng.below(work_limit)),
      overhead: Rate.units(rng.below(work_limit)),
    })
  }

  bill
}

fn random_assembly(edit rng: random.Rng, number: Int) -> Assembly {
  var assembly = Assembly { name: "part {number}" }
  for step in 0..rng.below(4) {
    assembly.operations.push(Operation {
      name: "step {step}",
      work_center: "center {rng.below(2)}",
      setup_minutes: Minutes.units(rng.below(3) * 12_500_000),
      run_minutes: Minutes.units(rng.below(5 * million)),
      yield: Yield.units(million - rng.below(8) * 50_000),
    })
  }

  for _ in 0..1 + rng.below(3) {
    step = rng.below(assembly.operations.size + 1)
    assembly.components.push(Component {
      part: "part {number + 1 + rng.below(7 - number)}",
      quantity: Quantity.units((1 + rng.below(12)) * 250_000),
      operation: assembly.operations.get(step)?.name,
    })
  }

  assembly
}

// The breaks are close together and cost about a cent each, so that many tie, or nearly do.
pub fn with_close_breaks(take bill: Bill, seed: u64) -> Bill {
  var rng = random.new(seed), changed = bill
  for edit part in changed.purchased {
    var starts = List.filled_by(40, from => from)
    rng.shuffle(edit starts)
    part.prices = starts[..1 + rng.below(12)].map(from => PriceBreak {
      from,
      price: Rate.units(rng.below(12) * 1250),
    })
  }

  changed
}
