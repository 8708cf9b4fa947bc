// Lists what an order buys.
import ./batches { Batch }
import ./bills { Quantity }
import ./costings { Costing }
import ./items { Item }
import ./listings { are_rows_for, is_listing }
import ./plans { Job, short_by }
import ./purchases { Purchase }

// `needed` is the part's shortfall: its combined quantity, less what's taken from stock.
pub data PartToBuy { name: Text, needed: Quantity, purchase: Purchase }

spec fn is_listed(_item: Item, _job: Job, batch: Batch) -> Bool { batch.purchase is not none }

spec fn is_row_for(part: PartToBuy, item: Item, job: Job, batch: Batch) -> Bool {
  part.name == item.name and part.needed.units == short_by(job) and batch.purchase == part.purchase
}

// Whether `parts` has each purchase once, in order of name, and nothing else.
pub spec fn is_shopping_list(parts: [PartToBuy], costing: Costing) -> Bool {
  opaque
  is_listing(parts, costing, is_listed, is_row_for, part => part.name)
}

pub fn parts_to_buy(costing: Costing) -> List<PartToBuy> {
  claim is_shopping_list(result, costing)

  var parts = List<PartToBuy>()
  for position, batch in costing.batches {
    invariant are_rows_for(parts, costing, position, is_listed, is_row_for)

    purchase = batch.purchase else continue
    name = costing.catalog.items[position].name
    parts.push(PartToBuy { name, needed: costing.jobs[position].shortfall(), purchase })
  }

  parts.sort_by(part => part.name[..])
  parts
}
