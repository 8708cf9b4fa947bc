// Finds the parts that would cost less if more of them were bought. The order is still costed
// without that.
import ./costings { Costing }
import ./costs { Money }
import ./purchases { Purchase }

// `purchase` is exactly a higher break's `from`. It costs `saving` less than the supplier is paid.
pub data CheaperBuy { name: Text, purchase: Purchase, saving: Money }

pub fn cheaper_buys(costing: Costing) -> List<CheaperBuy> {
  var buys = List<CheaperBuy>()
  for position, item in costing.catalog.items {
    prices = item.prices else continue
    bought = costing.batches[position].purchase else continue
    purchase = purchases.cheaper_than(bought, prices) else continue
    buys.push(CheaperBuy { name: item.name, purchase, saving: bought.cost - purchase.cost })
  }

  buys.sort_by(buy => buy.name[..])
  buys
}
