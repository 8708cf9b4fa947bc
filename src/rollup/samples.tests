// Short ways to write the bills that tests use.
import ./bills {
  Assembly, Bill, Component, Count, Lot, Minutes, Name, Operation, PriceBreak, PurchasedPart,
  Quantity, Rate, WorkCenter, Yield,
}

// A minute here costs 1.00 in labor and 0.50 in overhead.
pub const bench = WorkCenter { name: "bench", labor_rate: 60, overhead_rate: 30 }

pub fn bill(
  purchased: List<PurchasedPart>,
  assemblies: List<Assembly>,
  stock: List<Lot> = [],
) -> Bill {
  Bill { work_centers: [bench], purchased, assemblies, stock }
}

pub fn part(name: Name, price: Rate) -> PurchasedPart {
  PurchasedPart { name, prices: [PriceBreak { from: 1, price }] }
}

// Each break is its `from` and its price.
pub fn priced(name: Name, breaks: [(Count, Rate)]) -> PurchasedPart {
  PurchasedPart { name, prices: breaks.map(((from, price)) => PriceBreak { from, price }) }
}

pub fn assembly(
  name: Name,
  components: List<Component>,
  operations: List<Operation> = [],
) -> Assembly {
  Assembly { name, components, operations }
}

pub fn component(name: Name, quantity: Quantity = 1, at: Name? = none) -> Component {
  Component { part: name, quantity, operation: at }
}

pub fn operation(name: Name, setup: Minutes = 0, run: Minutes = 0, yield: Yield = 1) -> Operation {
  Operation { name, work_center: "bench", setup_minutes: setup, run_minutes: run, yield }
}

pub fn lot(
  name: Name,
  quantity: Quantity,
  material: Rate,
  labor: Rate = 0,
  overhead: Rate = 0,
) -> Lot {
  Lot { part: name, quantity, material, labor, overhead }
}
