// Costs an order, and gathers the answer.
import ./bills { Bill, OrderQuantity }
import ./breakdowns { Layout }
import ./catalogs { Catalog, is_catalog_of }
import ./costings { Costing }
import ./costs { all_cents, Cost }
import ./leftovers { Leftover, is_leftover_list, made_not_used }
import ./line_bounds { none_costs_more }
import ./outlines { Line, lines_for, shared_lines }
import ./problems { Problem }
import ./savings { CheaperBuy, cheaper_buys, hides_no_saving, is_savings_list }
import ./shelves { StockedPart, has_too_much_stock, is_stock_list, stocked_parts }
import ./shopping { PartToBuy, is_shopping_list, parts_to_buy }
import ./totals
import ./unit_costs { EachRow, UnitCost, all_fit, is_rounded_up, per_unit }

pub data Estimate {
  product: Text,
  quantity: OrderQuantity,
  cost: Cost,
  unit_cost: UnitCost,  // This is rounded up, so a price set at it covers the batch.
  breakdown: List<Line>,  // The first line is the product's.
  shared_assemblies: List<List<Line>>,  // a breakdown for each assembly that has several uses
  purchased_parts: List<PartToBuy>,  // in order of name
  stocked_parts: List<StockedPart> = [],  // in order of name
  cheaper_to_buy: List<CheaperBuy> = [],  // in order of name
  made_not_used: List<Leftover> = [],  // in order of name
}

// Returns what one of this estimate's lines adds to the cost of one unit of the product. Every line
// is rounded up by itself, so those under an assembly can come to a little more than its own.
pub fn Estimate.unit_cost_of(self, line: Line) -> UnitCost {
  claim is_rounded_up(result, line.cost, @quantity)

  unit_costs.of_line(line, @quantity)
}

// Returns the Each of every line in this estimate's `breakdown`, or in one of its
// `shared_assemblies`, along with the roundings that make the column add up.
pub fn Estimate.each_column(self, lines: [Line]) -> List<EachRow> {
  claim unit_costs.is_column_for(result, lines, @quantity)
  claim if totals.lines_add_up(lines) { unit_costs.eaches_add_up(result) }

  unit_costs.each_column(lines, @quantity) else panic("an estimate's lines add up")
}

// Whether the estimate has the figures of a Costing of this very order.
pub spec fn is_right_estimate(found: Estimate, bill: Bill, product: Str, quantity: Int) -> Bool {
  any costing: Costing {
    is_for_order(costing, bill, product, quantity) and shows(found, costing)
  }
}

spec fn is_for_order(costing: Costing, bill: Bill, product: Str, quantity: Int) -> Bool {
  opaque
  is_catalog_of(costing.catalog, bill, product) and costing.quantity == quantity
}

spec fn shows(found: Estimate, costing: Costing) -> Bool {
  opaque
  found.product == costing.catalog.items[0].name
    and found.quantity == costing.quantity
    and found.cost == costing.batches[0].cost
    and found.unit_cost.units == right_unit_cost(costing)
    and found.breakdown == lines_for(costing, 0, 0)
    and found.shared_assemblies == shared_lines(costing, costing.jobs.size)
    and is_shopping_list(found.purchased_parts, costing)
    and is_stock_list(found.stocked_parts, costing)
    and is_savings_list(found.cheaper_to_buy, costing)
    and hides_no_saving(found.cheaper_to_buy, costing)
    and is_leftover_list(found.made_not_used, costing)
}

// The cost of each, in hundredths of a cent, however much that is.
spec fn right_unit_cost(costing: Costing) -> Int {
  (all_cents(costing.batches[0].cost) * 100).ceil_div(costing.quantity)
}

// Whether the breakdown begins with the product's whole cost, and it and each shared one add up.
pub spec fn breakdowns_add_up(found: Estimate) -> Bool {
  found.breakdown.size > 0
    and found.breakdown[0].cost == found.cost
    and totals.lines_add_up(found.breakdown)
    and every lines in found.shared_assemblies { totals.lines_add_up(lines) }
}

// Whether no line, in the breakdown or in a shared one, costs more than the product.
pub spec fn has_no_dearer_line(found: Estimate) -> Bool {
  none_costs_more(found.breakdown, found.cost)
    and every lines in found.shared_assemblies { none_costs_more(lines, found.cost) }
}

// Whether every line's Each can be held, so that `unit_cost_of` has an answer for it.
pub spec fn every_each_fits(found: Estimate) -> Bool {
  all_fit(found.breakdown, found.quantity)
    and every lines in found.shared_assemblies { all_fit(lines, found.quantity) }
}

// Whether the order has a quantity, a time or a cost that's too large to hold.
pub spec fn is_too_large(bill: Bill, product: Str, quantity: Int) -> Bool {
  (any catalog: Catalog {
    is_catalog_of(catalog, bill, product) and costings.is_too_large(catalog, quantity)
  })
    or any costing: Costing {
      is_for_order(costing, bill, product, quantity) and is_too_large_to_show(costing)
    }
}

spec fn is_too_large_to_show(costing: Costing) -> Bool {
  right_unit_cost(costing) > Int.max_value() or has_too_much_stock(costing)
}

internal fn Estimate.of(bill: Bill, product: Str, quantity: OrderQuantity) -> Estimate
    fails Problem {
  gather(Costing.of(Catalog.of(bill, product), quantity))
}

fn gather(costing: Costing) -> Estimate fails Problem {
  claim if succeeds { shows(result, costing) and breakdowns_add_up(result) }
  claim if succeeds { has_no_dearer_line(result) and every_each_fits(result) }
  claim if fails problem { problem is :too_large(_) and is_too_large_to_show(costing) }

  // If the stock and the cost of each are both too large, it's the stocked part that's named.
  stock = stocked_parts(costing)
  product = costing.catalog.items[0].name
  cost = costing.batches[0].cost
  unit_cost = per_unit(cost, costing.quantity) else fail :too_large(product)
  proof totals.every_breakdown_adds_up(costing)
  proof line_bounds.every_line_is_within_product(costing)
  layout = Layout.new(costing)
  Estimate {
    product,
    quantity: costing.quantity,
    cost,
    unit_cost,
    breakdown: layout.product(),
    shared_assemblies: layout.shared_assemblies(),
    purchased_parts: parts_to_buy(costing),
    stocked_parts: stock,
    cheaper_to_buy: cheaper_buys(costing),
    made_not_used: made_not_used(costing),
  }
}
