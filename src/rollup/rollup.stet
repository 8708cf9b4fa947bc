// Works out what a batch of a manufactured product costs, through its nested assemblies.
//
//     bill = rollup.Bill.from_json(source)
//     estimate = rollup.estimate(bill, "stool", 100)
//     total = estimate.cost.total()

pub module

import ./bills
import ./costs
import ./estimates
import ./leftovers
import ./mistakes
import ./outlines
import ./problems
import ./purchases
import ./reports
import ./savings
import ./shelves
import ./shopping
import ./unit_costs

// Returns what it costs to deliver `quantity` good units of `product`, which can be any part in the
// bill. Each part comes first from the bill's stock, and the rest is made or bought in one batch.
pub fn estimate(bill: Bill, product: Str, quantity: OrderQuantity) -> Estimate fails Problem {
  // The answer has the proved figures for this bill and this order.
  claim if succeeds { estimates.is_right_estimate(result, bill, product, quantity) }

  // In material, labor and overhead, an assembly's line is the sum of the lines under it.
  claim if succeeds { estimates.breakdowns_add_up(result) }

  // So is its Each, counting any rounding.
  claim if succeeds {
    unit_costs.eaches_add_up(result.each_column(result.breakdown))
  }

  claim if succeeds {
    every lines in result.shared_assemblies { unit_costs.eaches_add_up(result.each_column(lines)) }
  }

  // The product's Each is the cost of each.
  claim if succeeds { result.unit_cost_of(result.breakdown[0]) == result.unit_cost }

  // No line costs more than the product, so none has an Each that's too large to hold.
  claim if succeeds {
    estimates.has_no_dearer_line(result) and estimates.every_each_fits(result)
  }

  // A bill with a loop or any other mistake is never costed.
  claim if succeeds {
    every problem: Problem { not mistakes.has_mistake(bill, problem) }
  }

  // The reason for a refusal is true, so a sound order that fits is never refused.
  claim if fails problem {
    if problem is :too_large(_) {
      estimates.is_too_large(bill, product, quantity)
    } else {
      mistakes.is_fair_refusal(problem, bill, product)
    }
  }

  // No bill, however it's looped or nested, keeps a caller waiting forever.
  claim terminates

  Estimate.of(bill, product, quantity)
}

// Returns the estimate as plain-text tables, and leaves out any that's empty.
// `with_each` gives the breakdown a last column, Each, which is `found.each_column(lines)`.
pub fn report(found: Estimate, with_each: Bool = false) -> Text { reports.report(found, with_each) }

// What goes in.
pub type Bill = bills.Bill
pub type WorkCenter = bills.WorkCenter
pub type PurchasedPart = bills.PurchasedPart
pub type PriceBreak = bills.PriceBreak
pub type PriceBreaks = bills.PriceBreaks
pub type Assembly = bills.Assembly
pub type Component = bills.Component
pub type Operation = bills.Operation
pub type Lot = bills.Lot
pub type Name = bills.Name
pub type Count = bills.Count
pub type Quantity = bills.Quantity
pub type OrderQuantity = bills.OrderQuantity
pub type Rate = bills.Rate
pub type Minutes = bills.Minutes
pub type Yield = bills.Yield

// What comes out.
pub type Estimate = estimates.Estimate
pub type PartToBuy = shopping.PartToBuy
pub type Purchase = purchases.Purchase
pub type StockedPart = shelves.StockedPart
pub type CheaperBuy = savings.CheaperBuy
pub type Leftover = leftovers.Leftover
pub type Line = outlines.Line
pub type LineKind = outlines.LineKind
pub type Cost = costs.Cost
pub type Money = costs.Money
pub type UnitCost = unit_costs.UnitCost
pub type EachRow = unit_costs.EachRow
pub type Problem = problems.Problem
