// Reads back the reports for random bills, and compares them with the estimate and with the model.
import ./line_helpers { all_lines, lines_under }
import ./model { Model, each_for }
import ./random_bills { Order, each_bill, with_close_breaks }
import ./read_back { Row, millionths, printed_tables, read_row }
import ./rollup { CheaperBuy, Cost, Leftover, Line, PartToBuy, Purchase, StockedPart }

const million = 1_000_000

fn line_row(line: Line) -> Row {
  (note, counts): (Text, List<Int>) = match line.kind {
    :assembly(needed, started) => ("", [needed.units, started * million])
    :shared_assembly(needed) => (" (shared)", [needed.units])
    :purchased(needed) => ("", [needed.units])
    :from_stock(taken) => ("", [taken.units])
    :setup(minutes) => (": setup, # min", [minutes.units])
    :run(each_unit, started, good) =>
      (": # min each", [each_unit.units, good * million, started * million])
  }

  Cost { material, labor, overhead } = line.cost
  amounts =
    [material, labor, overhead, material + labor + overhead].map(amount => amount.units * 10_000)
  Row { indent: 2 * line.depth, label: line.name + note, numbers: counts + amounts }
}

fn purchase_row(part: PartToBuy) -> Row {
  Purchase { quantity, price_break, cost } = part.purchase
  numbers: List<Int> = [
    part.needed.units,
    quantity * million,
    price_break.from * million,
    price_break.price.units,
    cost.units * 10_000,
  ]
  Row { indent: 0, label: part.name, numbers }
}

fn stock_row(part: StockedPart) -> Row {
  quantities = [part.on_hand, part.taken, part.added, part.left].map(amount => amount.units)
  values = [part.value_taken.total(), part.value_added].map(amount => amount.units * 10_000)
  Row { indent: 0, label: part.name, numbers: quantities + values }
}

fn saving_row(buy: CheaperBuy) -> Row {
  Purchase { quantity, price_break, cost } = buy.purchase
  amounts = [cost, buy.saving].map(amount => amount.units * 10_000)
  Row {
    indent: 0,
    label: buy.name,
    numbers: [quantity * million, price_break.price.units] + amounts,
  }
}

fn leftover_row(leftover: Leftover) -> Row {
  Leftover { name, made, left_over, value } = leftover
  Row { indent: 0, label: name, numbers: [made * million, left_over.units, value.units * 10_000] }
}

test "the report prints every line and every row of its tables, with the exact figures" (
  seed: u64,
  quantity: Order,
) {
  estimate = rollup.estimate(each_bill(seed), "part 0", quantity)
  purchases = estimate.purchased_parts.map(purchase_row)
  stock = estimate.stocked_parts.map(stock_row)
  savings = estimate.cheaper_to_buy.map(saving_row)
  leftovers = estimate.made_not_used.map(leftover_row)
  totals: List<Row> = [
    Row {
      indent: 0,
      label: "Cost of #",
      numbers: [quantity * million, estimate.cost.total().units * 10_000],
    },
    Row { indent: 0, label: "Cost of each", numbers: [estimate.unit_cost.units * 100] },
  ]

  report = rollup.report(estimate)
  rows = report.lines().filter(row => not row.is_blank()).map(row => read_row(row))
  expect rows.filter(row => not row.numbers.is_empty())
    == all_lines(estimate).map(line_row) + purchases + stock + savings + leftovers + totals
  expect report.count("Shared batch, included above:") == estimate.shared_assemblies.size
}

fn is_rounding(row: Str) -> Bool { row.words().first() == "rounding" }

test "asking for Each adds it to every line, and changes nothing else but for the roundings" (
  seed: u64,
  quantity: Order,
) {
  estimate = rollup.estimate(each_bill(seed), "part 0", quantity)
  var plain = rollup.report(estimate).lines().map(row => Text(row))
  rows = rollup.report(estimate, with_each: true).lines()
  wide = rows.filter(row => not is_rounding(row))
  expect wide.size == plain.size

  // "rounding" may be the widest name, though never beside the heading of a shared batch.
  width = plain[0].cut_text("  Needed").0.size
  widest = rows.filter(is_rounding).map(row => read_row(row).indent + "rounding".size).max() else 0
  for edit row in plain[..=estimate.breakdown.size] {
    row.insert(width, " ".repeat(max(widest - width, 0)))
  }

  var added = List<Text>()
  for at, row in wide {
    expect row.starts_with(plain[at])
    if row == plain[at] { continue }
    expect row.size == wide[0].size
    added.push(row[plain[at].size..].trim_start())
  }

  expect added[0] == "Each"
  expect added[1..].filter_map(cell => millionths(cell))
    == all_lines(estimate).map(line => each_for(line, quantity) * 100)
  expect added.size == 1 + all_lines(estimate).size
  expect wide.last()?.words().last() == added[1]  // the Cost of each
}

test "as printed, every money column adds up, and a rounding is only what's needed for that" (
  seed: u64,
  quantity: Order,
) {
  (with_each, columns) = each((false, 4), (true, 5))
  report = rollup.report(rollup.estimate(each_bill(seed), "part 0", quantity), with_each)
  for rows in printed_tables(report, "Item ") + printed_tables(report, "Shared batch") {
    for at, row in rows {
      below = lines_under(rows, at, other => other.indent)
      if below.is_empty() { continue }

      under = below.filter(other => other.indent == row.indent + 2)
      for column in 1..=columns {
        expect row.amount(column) == under.sum(other => other.amount(column))
      }

      // It comes last, and takes back less than 0.0001 for each of the other lines.
      if under.find_where(other => other.label == "rounding") is some(others) {
        expect with_each and others == under.size - 1 and below.last() == under[others]
        expect under[others].numbers is [difference] and -100 * others < difference < 0
      }
    }
  }
}

test "the report gives the cheapest larger purchase of each part, if any costs less" (
  seed: u64,
  quantity: Order,
) {
  bill = each_bill(seed)
  model = Model { bill: each(bill, with_close_breaks(bill, seed)), quantity }
  report = rollup.report(rollup.estimate(model.bill, "part 0", quantity))
  expect printed_tables(report, "Cheaper to buy").join([])
    == model.bill.purchased.filter_map(part => model.cheaper_buy(part)).map(saving_row)
}

test "the report shows all that's made and not used, and its value" (seed: u64, quantity: Order) {
  model = Model { bill: each_bill(seed), quantity }
  estimate = rollup.estimate(model.bill, "part 0", quantity)
  names = List.filled_by(5, number => "part {number}")
  expect printed_tables(rollup.report(estimate), "Made, not used").join([])
    == names.filter_map(name => model.leftover(name, all_lines(estimate))).map(leftover_row)
}
