// Runs both passes for an order, and gathers the answer.
import ./batches { Batch }
import ./bills { Bill, OrderQuantity, Quantity }
import ./breakdowns { Layout, Line }
import ./catalogs { Catalog }
import ./costs { Cost }
import ./plans { Job }
import ./problems { Problem }
import ./purchases { Purchase }

pub type UnitCost = Decimal(4)

pub data Estimate {
  product: Text,
  quantity: OrderQuantity,
  cost: Cost,
  unit_cost: UnitCost,  // This is rounded up, so a price set at it covers the batch.
  breakdown: List<Line>,  // The first line is the product's.
  shared_assemblies: List<List<Line>>,  // a breakdown for each assembly that has several uses
  purchased_parts: List<PartToBuy>,  // in order of name
}

// `needed` is the part's combined quantity.
pub data PartToBuy { name: Text, needed: Quantity, purchase: Purchase }

internal fn Estimate.of(bill: Bill, product: Str, quantity: OrderQuantity) -> Estimate
    fails Problem {
  claim if succeeds {
    result.unit_cost.units * quantity >= result.cost.total().units * 100
  }

  catalog = Catalog.of(bill, product)
  jobs = plans.plan(catalog, quantity)
  costed = batches.roll_up(catalog, jobs)
  cost = costed[0].cost
  unit_cost = cost.total().units.mul_div(100, quantity, :ceiling) else fail :too_large(product)
  layout = Layout.new(catalog, jobs, costed)
  Estimate {
    product,
    quantity,
    cost,
    unit_cost: UnitCost.units(unit_cost),
    breakdown: layout.product(),
    shared_assemblies: layout.shared_assemblies(),
    purchased_parts: parts_to_buy(catalog, jobs, costed),
  }
}

fn parts_to_buy(catalog: Catalog, jobs: [Job], costed: [Batch]) -> List<PartToBuy> {
  var parts = List<PartToBuy>()
  for position, batch in costed {
    purchase = batch.purchase else continue
    name = catalog.items[position].name
    parts.push(PartToBuy { name, needed: jobs[position].demand, purchase })
  }

  parts.sort_by(part => part.name[..])
  parts
}
