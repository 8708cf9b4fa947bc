// Finds the parts that would cost less if more of them were bought. The order is still costed
// without that.
import ./costings { Costing }
import ./costs { Money }
import ./mistakes { has_distinct_breaks }
import ./purchases { Purchase, has_cheaper_break, is_best_break, is_right_purchase }

// `purchase` is exactly a higher break's `from`. It costs `saving` less than the supplier is paid.
pub data CheaperBuy { name: Text, purchase: Purchase, saving: Money }

spec fn is_listed(costing: Costing, at: Int) -> Bool {
  require 0 <= at < costing.jobs.size

  prices = costing.catalog.items[at].prices else return false
  bought = costing.batches[at].purchase else return false
  has_cheaper_break(bought, prices)
}

spec fn is_row_for(row: CheaperBuy, costing: Costing, at: Int) -> Bool {
  require 0 <= at < costing.jobs.size

  prices = costing.catalog.items[at].prices else return false
  bought = costing.batches[at].purchase else return false
  row.name == costing.catalog.items[at].name
    and is_best_break(row.purchase, bought, prices)
    and row.saving.units == bought.cost.units - row.purchase.cost.units
}

// The positions of the parts that are listed, among the first `count`.
spec fn listed(costing: Costing, count: Int) -> [Int] {
  require 0 <= count <= costing.jobs.size
  claim every at in result { 0 <= at < count }
  claim every at in 0..count {
    if is_listed(costing, at) { result.has(at) }
  }

  if count == 0 { return [] }
  last = count - 1
  listed(costing, last) + if is_listed(costing, last) { [last] } else { [] }
}

spec fn are_rows_for(rows: [CheaperBuy], costing: Costing, count: Int) -> Bool {
  require 0 <= count <= costing.jobs.size

  positions = listed(costing, count)
  rows.size == positions.size and every row, at in positions { is_row_for(rows[row], costing, at) }
}

// Whether `buys` has each part with a cheaper break, once and in order of name, and nothing else.
pub spec fn is_savings_list(buys: [CheaperBuy], costing: Costing) -> Bool {
  opaque
  (any rows: List<CheaperBuy> {
    are_rows_for(rows, costing, costing.jobs.size) and is_permutation(buys, rows)
  }) and every at in 1..buys.size { buys[at - 1].name <= buys[at].name }
}

// Whether, for any larger quantity at all that would cost less, `buys` has one that's as cheap. A
// bill with two prices from one quantity is never costed.
pub spec fn hides_no_saving(buys: [CheaperBuy], costing: Costing) -> Bool {
  opaque
  every at in 0..costing.jobs.size {
    every larger: Purchase { is_mentioned(larger, buys, costing, at) }
  }
}

spec fn is_mentioned(larger: Purchase, buys: [CheaperBuy], costing: Costing, at: Int) -> Bool {
  require 0 <= at < costing.jobs.size

  item = costing.catalog.items[at]
  prices = item.prices else return true
  bought = costing.batches[at].purchase else return true
  saves = larger.quantity > bought.quantity and larger.cost < bought.cost
  if saves and has_distinct_breaks(prices) and is_right_purchase(larger, prices, larger.quantity) {
    any buy in buys { buy.name == item.name and buy.purchase.cost <= larger.cost }
  } else {
    true
  }
}

pub fn cheaper_buys(costing: Costing) -> List<CheaperBuy> {
  claim is_savings_list(result, costing)
  claim hides_no_saving(result, costing)

  var buys = List<CheaperBuy>()
  for position, item in costing.catalog.items {
    invariant are_rows_for(buys, costing, position)

    prices = item.prices else continue
    bought = costing.batches[position].purchase else continue
    purchase = purchases.cheaper_than(bought, prices) else continue
    buys.push(CheaperBuy { name: item.name, purchase, saving: bought.cost - purchase.cost })
  }

  spec rows = buys
  buys.sort_by(buy => buy.name[..])
  prove every at in 0..costing.jobs.size {
    every larger: Purchase { is_mentioned(larger, buys, costing, at) }
  } by {
    best_break_is_best_quantity(larger, buys, rows, costing, at)
  }

  buys
}

proof fn best_break_is_best_quantity(
  larger: Purchase,
  buys: [CheaperBuy],
  rows: [CheaperBuy],
  costing: Costing,
  at: Int,
) {
  require 0 <= at < costing.jobs.size
  require are_rows_for(rows, costing, costing.jobs.size), is_permutation(buys, rows)
  claim is_mentioned(larger, buys, costing, at)

  prices = costing.catalog.items[at].prices else return
  bought = costing.batches[at].purchase else return
  if larger.quantity > bought.quantity
      and larger.cost < bought.cost
      and has_distinct_breaks(prices)
      and is_right_purchase(larger, prices, larger.quantity) {
    purchases.larger_costs_no_less(bought, larger, prices, costing.jobs[at].good())
    prove is_listed(costing, at)
    prove any row in rows { is_row_for(row, costing, at) }
  }
}
