// Finds the parts that would cost less if more of them were bought. The order is still costed
// without that.
import ./batches { Batch }
import ./costings { Costing }
import ./costs { Money }
import ./items { Item }
import ./listings { are_rows_for, is_listing }
import ./mistakes { has_distinct_breaks }
import ./plans { Job }
import ./purchases { Purchase, has_cheaper_break, is_best_break, is_right_purchase }

// `purchase` is exactly a higher break's `from`. It costs `saving` less than the supplier is paid.
pub data CheaperBuy { name: Text, purchase: Purchase, saving: Money }

spec fn is_listed(item: Item, _job: Job, batch: Batch) -> Bool {
  prices = item.prices else return false
  bought = batch.purchase else return false
  has_cheaper_break(bought, prices)
}

spec fn is_row_for(row: CheaperBuy, item: Item, _job: Job, batch: Batch) -> Bool {
  prices = item.prices else return false
  bought = batch.purchase else return false
  row.name == item.name
    and is_best_break(row.purchase, bought, prices)
    and row.saving.units == bought.cost.units - row.purchase.cost.units
}

// Whether `buys` has each part with a cheaper break, once and in order of name, and nothing else.
pub spec fn is_savings_list(buys: [CheaperBuy], costing: Costing) -> Bool {
  opaque
  is_listing(buys, costing, is_listed, is_row_for, buy => buy.name)
}

// Whether, for any larger quantity at all that would cost less, `buys` has one that's as cheap. A
// bill with two prices from one quantity is never costed.
pub spec fn hides_no_saving(buys: [CheaperBuy], costing: Costing) -> Bool {
  opaque
  every at in 0..costing.jobs.size {
    every larger: Purchase { is_mentioned(larger, buys, costing, at) }
  }
}

spec fn is_mentioned(larger: Purchase, buys: [CheaperBuy], costing: Costing, at: Int) -> Bool {
  require 0 <= at < costing.jobs.size

  item = costing.catalog.items[at]
  prices = item.prices else return true
  bought = costing.batches[at].purchase else return true
  saves = larger.quantity > bought.quantity and larger.cost < bought.cost
  if saves and has_distinct_breaks(prices) and is_right_purchase(larger, prices, larger.quantity) {
    any buy in buys { buy.name == item.name and buy.purchase.cost <= larger.cost }
  } else {
    true
  }
}

pub fn cheaper_buys(costing: Costing) -> List<CheaperBuy> {
  claim is_savings_list(result, costing)
  claim hides_no_saving(result, costing)

  var buys = List<CheaperBuy>()
  for position, item in costing.catalog.items {
    invariant are_rows_for(buys, costing, position, is_listed, is_row_for)

    prices = item.prices else continue
    bought = costing.batches[position].purchase else continue
    purchase = purchases.cheaper_than(bought, prices) else continue
    buys.push(CheaperBuy { name: item.name, purchase, saving: bought.cost - purchase.cost })
  }

  spec rows = buys
  buys.sort_by(buy => buy.name[..])
  prove every at in 0..costing.jobs.size {
    every larger: Purchase { is_mentioned(larger, buys, costing, at) }
  } by {
    best_break_is_best_quantity(larger, buys, rows, costing, at)
  }

  buys
}

proof fn best_break_is_best_quantity(
  larger: Purchase,
  buys: [CheaperBuy],
  rows: [CheaperBuy],
  costing: Costing,
  at: Int,
) {
  require 0 <= at < costing.jobs.size
  require are_rows_for(rows, costing, costing.jobs.size, is_listed, is_row_for),
    is_permutation(buys, rows)
  claim is_mentioned(larger, buys, costing, at)

  (item, job, batch) = (costing.catalog.items[at], costing.jobs[at], costing.batches[at])
  prices = item.prices else return
  bought = batch.purchase else return
  if larger.quantity > bought.quantity
      and larger.cost < bought.cost
      and has_distinct_breaks(prices)
      and is_right_purchase(larger, prices, larger.quantity) {
    purchases.larger_costs_no_less(bought, larger, prices, job.good())
    prove is_listed(item, job, batch)
    prove any row in rows { is_row_for(row, item, job, batch) }
  }
}
