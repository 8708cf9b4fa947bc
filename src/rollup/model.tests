// A slow, plain model of the rules in README.md and NOTES.md, for a bill from random_bills.tests.
// It works on the bill by name, and calls none of the library's costing.
import ./line_helpers { sum }
import ./rollup {
  Assembly, Bill, CheaperBuy, Cost, Leftover, Line, Money, Purchase, PurchasedPart, Quantity,
  StockedPart,
}

const million = 1_000_000

// An order for "part 0".
pub data Model { bill: Bill, quantity: Int }

// The millionths of a part that the order needs, over all of its uses.
pub fn Model.demand(self, name: Str) -> Int {
  var millionths = if name == "part 0" { @quantity * million } else { 0 }
  for assembly in @bill.assemblies {
    for component in assembly.components {
      if component.part != name { continue }
      step = assembly.operations.find_where(operation => component.operation == operation.name)
      millionths += component.quantity.units * @started(assembly, step else 0)
    }
  }

  millionths
}

fn Model.on_hand(self, name: Str) -> Int {
  @bill.stock.filter(lot => lot.part == name).sum(lot => lot.quantity.units)
}

pub fn Model.shortfall(self, name: Str) -> Int { max(@demand(name) - @on_hand(name), 0) }

// The whole units to make or buy.
fn Model.needed(self, name: Str) -> Int { @shortfall(name).ceil_div(million) }

pub fn Model.started(self, assembly: Assembly, step: Int) -> Int {
  var millionths = @needed(assembly.name) * million
  for operation in reverse assembly.operations[step..] {
    millionths = millionths.mul_div(million, operation.yield.units, :ceiling)
      else panic("a random bill's quantities are small")
  }

  millionths.ceil_div(million)
}

pub fn Model.value_taken(self, name: Str) -> Cost {
  var wanted = @demand(name), material: Money = 0, labor: Money = 0, overhead: Money = 0
  for lot in @bill.stock {
    if lot.part != name { continue }
    taken = min(wanted, lot.quantity.units)
    wanted -= taken
    material += to_cents(i128(taken) * lot.material.units, million * million)
    labor += to_cents(i128(taken) * lot.labor.units, million * million)
    overhead += to_cents(i128(taken) * lot.overhead.units, million * million)
  }

  Cost { material, labor, overhead }
}

// The supplier is `paid` for `count` units, and the order is `charged` for some or all of them.
pub data Bought { count: Int = 0, paid: Money = 0, charged: Money = 0 }

pub fn Model.bought(self, part: PurchasedPart) -> Bought {
  needed = @needed(part.name)
  if needed == 0 { return Bought {} }
  prices = part.prices.sorted_by(offer => offer.from)
  offer = prices.last_where(offer => offer.from <= needed) else prices[0]
  count = max(needed, offer.from)
  paid = to_cents(i128(count) * offer.price.units, million)
  used = to_cents(i128(@shortfall(part.name)) * offer.price.units, million * million)
  Bought { count, paid, charged: if part.keep_surplus { used } else { paid } }
}

// Adds up all that the order is charged, with no thought for which assembly it's for.
pub fn Model.cost(self) -> Cost {
  var material: Money = 0, labor: Money = 0, overhead: Money = 0
  for number in 0..8 {
    taken = @value_taken("part {number}")
    material += taken.material
    labor += taken.labor
    overhead += taken.overhead
  }

  for part in @bill.purchased { material += @bought(part).charged }

  for assembly in @bill.assemblies {
    if @needed(assembly.name) == 0 { continue }
    for step, operation in assembly.operations {
      center = @bill.work_centers.first_where(center => center.name == operation.work_center)
        else panic("every center is defined")
      run_time = operation.run_minutes.units * @started(assembly, step)
      for time in [operation.setup_minutes.units, run_time] {
        labor += to_cents(i128(time) * center.labor_rate.units, 60 * million * million)
        overhead += to_cents(i128(time) * center.overhead_rate.units, 60 * million * million)
      }
    }
  }

  Cost { material, labor, overhead }
}

pub fn Model.stocked_part(self, name: Str) -> StockedPart? {
  kept = @bill.purchased.first_where(part => part.name == name and part.keep_surplus)
  if @demand(name) == 0 or (@on_hand(name) == 0 and kept is none) { return none }

  bought = if kept is some(part) { @bought(part) } else { Bought {} }
  taken = @demand(name) - @shortfall(name)
  added = if kept is none { 0 } else { bought.count * million - @shortfall(name) }
  StockedPart {
    name,
    on_hand: Quantity.units(@on_hand(name)),
    taken: Quantity.units(taken),
    added: Quantity.units(added),
    left: Quantity.units(@on_hand(name) - taken + added),
    value_taken: @value_taken(name),
    value_added: bought.paid - bought.charged,
  }
}

// This looks for no break, but tries each larger purchase, up to 1,000.
pub fn Model.cheaper_buy(self, part: PurchasedPart) -> CheaperBuy? {
  bought = @bought(part)
  prices = part.prices.sorted_by(offer => offer.from)
  var best: CheaperBuy? = none, least = bought.paid
  for count in bought.count + 1..=1000 {
    price_break = prices.last_where(offer => offer.from <= count) else continue
    cost = to_cents(i128(count) * price_break.price.units, million)
    if cost >= least { continue }

    least = cost
    purchase = Purchase { quantity: count, price_break, cost }
    best = CheaperBuy { name: part.name, purchase, saving: bought.paid - cost }
  }

  best
}

// An assembly's whole cost is read from its line, which random_estimates.tests checks.
pub fn Model.leftover(self, name: Str, lines: [Line]) -> Leftover? {
  made = @needed(name) * million
  left = made - @shortfall(name)
  if left == 0 { return none }

  whole = sum(lines.filter(line => line.name == name and line.kind is :assembly(_, _)))
  cents = whole.total().units - @value_taken(name).total().units
  value = to_cents(i128(cents) * left, i128(made) * 100)
  Leftover { name, made: @needed(name), left_over: Quantity.units(left), value }
}

// What a line adds to one unit of an order for `quantity`, in ten-thousandths.
pub fn each_for(line: Line, quantity: Int) -> Int {
  Cost { material, labor, overhead } = line.cost
  ((material + labor + overhead).units * 100 + quantity - 1) / quantity
}

fn to_cents(numerator: i128, denominator: i128) -> Money {
  Money.units(Int((200 * numerator + denominator) / (2 * denominator)))
}
