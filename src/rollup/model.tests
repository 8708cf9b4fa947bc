// Compares the library with a slow, plain model on random bills. The model works on the bill by
// name, and calls none of the library's code.
import ./line_helpers { all_lines, lines_under, sum }
import ./random_bills { Order, each_bill, with_close_breaks }
import ./read_back { Row, millionths, printed_tables, read_row }
import ./rollup {
  Assembly, Bill, Cost, Line, Money, Purchase, PurchasedPart, Quantity, StockedPart,
}

const million = 1_000_000

// An order for "part 0".
type Model { bill: Bill, quantity: Int }

// The millionths of a part that the order needs, over all of its uses.
fn Model.demand(self, name: Str) -> Int {
  var millionths = if name == "part 0" { @quantity * million } else { 0 }
  for assembly in @bill.assemblies {
    for component in assembly.components {
      if component.part != name { continue }
      step = assembly.operations.find_where(operation => component.operation == operation.name)
      millionths += component.quantity.units * @started(assembly, step else 0)
    }
  }

  millionths
}

fn Model.on_hand(self, name: Str) -> Int {
  @bill.stock.filter(lot => lot.part == name).sum(lot => lot.quantity.units)
}

fn Model.shortfall(self, name: Str) -> Int { max(@demand(name) - @on_hand(name), 0) }

// The whole units to make or buy.
fn Model.needed(self, name: Str) -> Int { @shortfall(name).ceil_div(million) }

fn Model.value_taken(self, name: Str) -> Cost {
  var wanted = @demand(name), material: Money = 0, labor: Money = 0, overhead: Money = 0
  for lot in @bill.stock {
    if lot.part != name { continue }
    taken = min(wanted, lot.quantity.units)
    wanted -= taken
    material += to_cents(i128(taken) * lot.material.units, million * million)
    labor += to_cents(i128(taken) * lot.labor.units, million * million)
    overhead += to_cents(i128(taken) * lot.overhead.units, million * million)
  }

  Cost { material, labor, overhead }
}

fn Model.started(self, assembly: Assembly, step: Int) -> Int {
  var millionths = @needed(assembly.name) * million
  for operation in reverse assembly.operations[step..] {
    millionths = millionths.mul_div(million, operation.yield.units, :ceiling)
      else panic("a random bill's quantities are small")
  }

  millionths.ceil_div(million)
}

fn to_cents(numerator: i128, denominator: i128) -> Money {
  Money.units(Int((200 * numerator + denominator) / (2 * denominator)))
}

// The supplier is `paid` for `count` units, and the order is `charged` for some or all of them.
data Bought { count: Int = 0, paid: Money = 0, charged: Money = 0 }

fn Model.bought(self, part: PurchasedPart) -> Bought {
  needed = @needed(part.name)
  if needed == 0 { return Bought {} }
  prices = part.prices.sorted_by(offer => offer.from)
  offer = prices.last_where(offer => offer.from <= needed) else prices[0]
  count = max(needed, offer.from)
  paid = to_cents(i128(count) * offer.price.units, million)
  used = to_cents(i128(@shortfall(part.name)) * offer.price.units, million * million)
  Bought { count, paid, charged: if part.keep_surplus { used } else { paid } }
}

// Adds up all that the order is charged, with no thought for which assembly it's
// for.
fn Model.cost(self) -> Cost {
  var material: Money = 0, labor: Money = 0, overhead: Money = 0
  for number in 0..8 {
    taken = @value_taken("part {number}")
    material += taken.material
    labor += taken.labor
    overhead += taken.overhead
  }

  for part in @bill.purchased { material += @bought(part).charged }

  for assembly in @bill.assemblies {
    if @needed(assembly.name) == 0 { continue }
    for step, operation in assembly.operations {
      center = @bill.work_centers.first_where(center => center.name == operation.work_center)
        else panic("every center is defined")
      run_time = operation.run_minutes.units * @started(assembly, step)
      for time in [operation.setup_minutes.units, run_time] {
        labor += to_cents(i128(time) * center.labor_rate.units, 60 * million * million)
        overhead += to_cents(i128(time) * center.overhead_rate.units, 60 * million * million)
      }
    }
  }

  Cost { material, labor, overhead }
}

test "costs and quantities match the model" (seed: u64, quantity: Order) {
  model = Model { bill: each_bill(seed), quantity }
  estimate = rollup.estimate(model.bill, "part 0", quantity)
  expect estimate.cost == model.cost()

  for assembly in model.bill.assemblies {
    shown = all_lines(estimate).filter_map(line => {
      if line.name == assembly.name and line.kind is :assembly(_, started) { started } else { none }
    })

    expect shown == [model.started(assembly, 0)].filter(_ => model.demand(assembly.name) > 0)
  }

  expect estimate.purchased_parts.map(part => (part.name, part.needed.units))
    == model.bill.purchased
      .map(part => (Text(part.name), model.shortfall(part.name)))
      .filter(((_, needed)) => needed > 0)
}

fn Model.stocked_part(self, name: Str) -> StockedPart? {
  kept = @bill.purchased.first_where(part => part.name == name and part.keep_surplus)
  if @demand(name) == 0 or (@on_hand(name) == 0 and kept is none) { return none }

  bought = if kept is some(part) { @bought(part) } else { Bought {} }
  taken = @demand(name) - @shortfall(name)
  added = if kept is none { 0 } else { bought.count * million - @shortfall(name) }
  StockedPart {
    name,
    on_hand: Quantity.units(@on_hand(name)),
    taken: Quantity.units(taken),
    added: Quantity.units(added),
    left: Quantity.units(@on_hand(name) - taken + added),
    value_taken: @value_taken(name),
    value_added: bought.paid - bought.charged,
  }
}

test "the stock matches the model" (seed: u64, quantity: Order) {
  model = Model { bill: each_bill(seed), quantity }
  names = List.filled_by(8, number => "part {number}")
  expect rollup.estimate(model.bill, "part 0", quantity).stocked_parts
    == names.filter_map(name => model.stocked_part(name))
}

test "the cost is the purchases and work, plus the value taken, less the value added" (
  seed: u64,
  quantity: Order,
) {
  estimate = rollup.estimate(each_bill(seed), "part 0", quantity)
  stock = estimate.stocked_parts
  paid = estimate.purchased_parts.sum(part => part.purchase.cost)
  work = sum(all_lines(estimate).filter(line => line.kind is :setup(_) | :run(_, _, _)))
  expect estimate.cost == Cost {
    material: paid
      + stock.sum(part => part.value_taken.material)
      - stock.sum(part => part.value_added),
    labor: work.labor + stock.sum(part => part.value_taken.labor),
    overhead: work.overhead + stock.sum(part => part.value_taken.overhead),
  }
}

test "each assembly's line is the sum of the lines under it" (seed: u64, quantity: Order) {
  estimate = rollup.estimate(each_bill(seed), "part 0", quantity)
  expect estimate.breakdown[0].cost == estimate.cost

  lines = all_lines(estimate)
  for at, line in lines {
    below = lines_under(lines, at, other => other.depth)
    if line.kind is :assembly(_, _) {
      expect line.cost == sum(below.filter(other => other.depth == line.depth + 1))
    } else {
      expect below.is_empty()
    }
  }
}

test "a part's uses add up to its batch or its purchase" (seed: u64, quantity: Order) {
  model = Model { bill: each_bill(seed), quantity }
  estimate = rollup.estimate(model.bill, "part 0", quantity)
  uses = all_lines(estimate).filter(line => line.depth > 0)
  for lines in estimate.shared_assemblies {
    expect sum(uses.filter(line => line.name == lines[0].name)) == lines[0].cost
  }

  for part in model.bill.purchased {
    bought = model.bought(part)
    listed = estimate.purchased_parts.filter(other => other.name == part.name)
    expect listed.sum(other => other.purchase.cost) == bought.paid
    expect sum(uses.filter(line => line.name == part.name))
      == Cost { material: model.value_taken(part.name).material + bought.charged }
  }
}

// What a line adds to one unit of an order for `quantity`, in ten-thousandths.
fn each_for(line: Line, quantity: Int) -> Int {
  Cost { material, labor, overhead } = line.cost
  ((material + labor + overhead).units * 100 + quantity - 1) / quantity
}

test "each line's unit cost is its total over the quantity ordered" (seed: u64, quantity: Order) {
  estimate = rollup.estimate(each_bill(seed), "part 0", quantity)
  expect estimate.unit_cost_of(estimate.breakdown[0]) == estimate.unit_cost
  for line in all_lines(estimate) {
    expect estimate.unit_cost_of(line).units == each_for(line, quantity)
  }
}

fn row_for(line: Line) -> Row {
  (note, counts): (Text, List<Int>) = match line.kind {
    :assembly(needed, started) => ("", [needed.units, started * million])
    :shared_assembly(needed) => (" (shared)", [needed.units])
    :purchased(needed) => ("", [needed.units])
    :from_stock(taken) => ("", [taken.units])
    :setup(minutes) => (": setup, # min", [minutes.units])
    :run(each_unit, started, good) =>
      (": # min each", [each_unit.units, good * million, started * million])
  }

  Cost { material, labor, overhead } = line.cost
  amounts =
    [material, labor, overhead, material + labor + overhead].map(amount => amount.units * 10_000)
  Row { indent: 2 * line.depth, label: line.name + note, numbers: counts + amounts }
}

test "the report prints every line and every row of its tables, with the exact figures" (
  seed: u64,
  quantity: Order,
) {
  estimate = rollup.estimate(each_bill(seed), "part 0", quantity)
  purchases = estimate.purchased_parts.map(part => {
    Purchase { quantity: bought, price_break, cost } = part.purchase
    numbers: List<Int> = [
      part.needed.units,
      bought * million,
      price_break.from * million,
      price_break.price.units,
      cost.units * 10_000,
    ]
    Row { indent: 0, label: part.name, numbers }
  })

  stock = estimate.stocked_parts.map(part => {
    quantities = [part.on_hand, part.taken, part.added, part.left].map(amount => amount.units)
    values = [part.value_taken.total(), part.value_added].map(amount => amount.units * 10_000)
    Row { indent: 0, label: part.name, numbers: quantities + values }
  })

  savings = estimate.cheaper_to_buy.map(buy => {
    Purchase { quantity: count, price_break, cost } = buy.purchase
    amounts = [cost, buy.saving].map(amount => amount.units * 10_000)
    Row {
      indent: 0,
      label: buy.name,
      numbers: [count * million, price_break.price.units] + amounts,
    }
  })

  leftovers = estimate.made_not_used.map(row => Row {
    indent: 0,
    label: row.name,
    numbers: [row.made * million, row.left_over.units, row.value.units * 10_000],
  })

  totals: List<Row> = [
    Row {
      indent: 0,
      label: "Cost of #",
      numbers: [quantity * million, estimate.cost.total().units * 10_000],
    },
    Row { indent: 0, label: "Cost of each", numbers: [estimate.unit_cost.units * 100] },
  ]

  report = rollup.report(estimate)
  rows = report.lines().filter(row => not row.is_blank()).map(row => read_row(row))
  expect rows.filter(row => not row.numbers.is_empty())
    == all_lines(estimate).map(row_for) + purchases + stock + savings + leftovers + totals
  expect report.count("Shared batch, included above:") == estimate.shared_assemblies.size
}

fn is_rounding(row: Str) -> Bool { row.words().first() == "rounding" }

test "asking for Each adds it to every line, and changes nothing else but for the roundings" (
  seed: u64,
  quantity: Order,
) {
  estimate = rollup.estimate(each_bill(seed), "part 0", quantity)
  var plain = rollup.report(estimate).lines().map(row => Text(row))
  rows = rollup.report(estimate, with_each: true).lines()
  wide = rows.filter(row => not is_rounding(row))
  expect wide.size == plain.size

  // "rounding" may be the widest name, though never beside the heading of a shared batch.
  width = plain[0].cut_text("  Needed").0.size
  widest = rows.filter(is_rounding).map(row => read_row(row).indent + "rounding".size).max() else 0
  for edit row in plain[..=estimate.breakdown.size] {
    row.insert(width, " ".repeat(max(widest - width, 0)))
  }

  var added = List<Text>()
  for at, row in wide {
    expect row.starts_with(plain[at])
    if row == plain[at] { continue }
    expect row.size == wide[0].size
    added.push(row[plain[at].size..].trim_start())
  }

  expect added[0] == "Each"
  expect added[1..].filter_map(cell => millionths(cell))
    == all_lines(estimate).map(line => each_for(line, quantity) * 100)
  expect added.size == 1 + all_lines(estimate).size
  expect wide.last()?.words().last() == added[1]  // the Cost of each
}

test "as printed, every money column adds up, and a rounding is only what's needed for that" (
  seed: u64,
  quantity: Order,
) {
  (with_each, columns) = each((false, 4), (true, 5))
  report = rollup.report(rollup.estimate(each_bill(seed), "part 0", quantity), with_each)
  for rows in printed_tables(report, "Item ") + printed_tables(report, "Shared batch") {
    for at, row in rows {
      below = lines_under(rows, at, other => other.indent)
      if below.is_empty() { continue }

      under = below.filter(other => other.indent == row.indent + 2)
      for column in 1..=columns {
        expect row.amount(column) == under.sum(other => other.amount(column))
      }

      // It comes last, and takes back less than 0.0001 for each of the other lines.
      if under.find_where(other => other.label == "rounding") is some(others) {
        expect with_each and others == under.size - 1 and below.last() == under[others]
        expect under[others].numbers is [difference] and -100 * others < difference < 0
      }
    }
  }
}

// This looks for no break, but tries each larger purchase, up to 1,000.
fn Model.cheaper_row(self, part: PurchasedPart) -> Row? {
  bought = @bought(part)
  prices = part.prices.sorted_by(offer => offer.from)
  var row: Row? = none, least = bought.paid
  for count in bought.count + 1..=1000 {
    price = (prices.last_where(offer => offer.from <= count) else continue).price
    cost = to_cents(i128(count) * price.units, million)
    if cost >= least { continue }

    least = cost
    amounts = [cost, bought.paid - cost].map(amount => amount.units * 10_000)
    row = Row { indent: 0, label: part.name, numbers: [count * million, price.units] + amounts }
  }

  row
}

test "the report gives the cheapest larger purchase of each part, if any costs less" (
  seed: u64,
  quantity: Order,
) {
  bill = each_bill(seed)
  model = Model { bill: each(bill, with_close_breaks(bill, seed)), quantity }
  report = rollup.report(rollup.estimate(model.bill, "part 0", quantity))
  expect printed_tables(report, "Cheaper to buy").join([])
    == model.bill.purchased.filter_map(part => model.cheaper_row(part))
}

// An assembly's whole cost is read from its line, which the tests above check.
fn Model.leftover_row(self, name: Str, lines: [Line]) -> Row? {
  made = @needed(name) * million
  left = made - @shortfall(name)
  if left == 0 { return none }

  whole = sum(lines.filter(line => line.name == name and line.kind is :assembly(_, _)))
  cents = whole.total().units - @value_taken(name).total().units
  value = to_cents(i128(cents) * left, i128(made) * 100)
  Row { indent: 0, label: name, numbers: [made, left, value.units * 10_000] }
}

test "the report shows all that's made and not used, and its value" (seed: u64, quantity: Order) {
  model = Model { bill: each_bill(seed), quantity }
  estimate = rollup.estimate(model.bill, "part 0", quantity)
  names = List.filled_by(5, number => "part {number}")
  expect printed_tables(rollup.report(estimate), "Made, not used").join([])
    == names.filter_map(name => model.leftover_row(name, all_lines(estimate)))
}
