// Short ways to write the bills that tests use, and to get their reports.
import ./bills {
  Assembly, Bill, Component, Count, Lot, Minutes, Name, Operation, OrderQuantity, PriceBreak,
  PurchasedPart, Quantity, Rate, WorkCenter, Yield,
}
import ./rollup

// The report for an order, at the bill's own rates.
pub fn quote(source: Bill, product: Str, quantity: OrderQuantity, with_each: Bool = false) -> Text {
  rollup.report(rollup.estimate(source, product, quantity), with_each)
}

// The work center where every `operation` is done. Its rates are for an hour.
pub fn bench_at(labor: Rate, overhead: Rate) -> WorkCenter {
  WorkCenter { name: "bench", labor_rate: labor, overhead_rate: overhead }
}

// A minute here costs 1.00 in labor and 0.50 in overhead.
pub const default_bench = bench_at(labor: 60, overhead: 30)

pub fn bill(
  purchased: List<PurchasedPart>,
  assemblies: List<Assembly>,
  stock: List<Lot> = [],
  bench: WorkCenter = default_bench,
) -> Bill {
  Bill { work_centers: [bench], purchased, assemblies, stock }
}

pub fn part(name: Name, price: Rate) -> PurchasedPart { priced(name, [(1, price)]) }

// Each break is its `from` and its price.
pub fn priced(name: Name, breaks: [(Count, Rate)], keep_surplus: Bool = false) -> PurchasedPart {
  prices = breaks.map(((from, price)) => PriceBreak { from, price })
  PurchasedPart { name, prices, keep_surplus }
}

pub fn assembly(
  name: Name,
  components: List<Component>,
  operations: List<Operation> = [],
) -> Assembly {
  Assembly { name, components, operations }
}

pub fn component(name: Name, quantity: Quantity = 1, at: Name? = none) -> Component {
  Component { part: name, quantity, operation: at }
}

pub fn operation(name: Name, setup: Minutes = 0, run: Minutes = 0, yield: Yield = 1) -> Operation {
  Operation { name, work_center: "bench", setup_minutes: setup, run_minutes: run, yield }
}

pub fn lot(
  name: Name,
  quantity: Quantity,
  material: Rate,
  labor: Rate = 0,
  overhead: Rate = 0,
) -> Lot {
  Lot { part: name, quantity, material, labor, overhead }
}
