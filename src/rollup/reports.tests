import ./bills { Assembly, Name }
import ./samples { assembly, bench_at, bill, component, operation, part }

test "a report has the breakdown, each shared batch, the purchases and the cost" {
  cart = assembly("cart", [component("axle"), component("hub")], [operation("fit", run: 1.5)])
  axle = assembly("axle", [component("hub", 2), component("pin")])
  hub = assembly("hub", [component("rod", 0.25)], [operation("turn", setup: 30, yield: 0.9)])
  source = bill([part("rod", 12.5), part("pin", 0.015)], [cart, axle, hub])
  expect report(Estimate.of(source, "cart", 1000)) == """
    Item                           Needed  Started   Material     Labor  Overhead      Total
    cart                            1,000    1,000  10,440.00  1,530.00    765.00  12,735.00
      axle                          1,000    1,000   6,965.00     20.00     10.00   6,995.00
        hub (shared)                2,000            6,950.00     20.00     10.00   6,980.00
        pin                         1,000               15.00      0.00      0.00      15.00
      hub (shared)                  1,000            3,475.00     10.00      5.00   3,490.00
      fit: 1.5 min each             1,000    1,000       0.00  1,500.00    750.00   2,250.00

    Shared batch, included above:
    hub                             3,000    3,334  10,425.00     30.00     15.00  10,470.00
      rod                           833.5           10,425.00      0.00      0.00  10,425.00
      turn: setup, 30 min                                0.00     30.00     15.00      45.00
      turn: 0 min each              3,000    3,334       0.00      0.00      0.00       0.00

    Purchased part  Needed  Bought  Break  Price       Cost
    pin              1,000   1,000     1+  0.015      15.00
    rod              833.5     834     1+  12.50  10,425.00

    Cost of 1,000  12,735.00
    Cost of each     12.7350

    """
}

test "there's no table of purchases if nothing is bought" {
  source = bill([], [assembly("repair", [], [operation("weld", run: 10)])])
  expect not report(Estimate.of(source, "repair", 1)).contains("Purchased")
}

test "a name can't add a line or send the terminal a command" {
  name = "rod\n\u{1b}[2J"
  text = report(Estimate.of(bill([part(name, 1)], []), name, 1))
  expect text.lines().size == 8 and not text.contains("\u{1b}")
}

test "a part number that's padded with spaces stays at its own level" {
  top = assembly("top", [component("leg"), component("  1042")])
  leg = assembly("leg", [component("rod")])
  source = bill([part("rod", 5), part("  1042", 7)], [top, leg])
  expect report(Estimate.of(source, "top", 1)) == """
    Item        Needed  Started  Material  Labor  Overhead  Total
    top              1        1     12.00   0.00      0.00  12.00
      leg            1        1      5.00   0.00      0.00   5.00
        rod          1               5.00   0.00      0.00   5.00
      "  1042"       1               7.00   0.00      0.00   7.00

    Purchased part  Needed  Bought  Break  Price  Cost
    "  1042"             1       1     1+   7.00  7.00
    rod                  1       1     1+   5.00  5.00

    Cost of 1       12.00
    Cost of each  12.0000

    """
}

// Spaces of several widths, invisible marks, two blank signs, a lone accent and control characters.
const unseen: List<Text> = [
  " ",
  "\u{a0}",
  "\u{3000}",
  "\u{200b}",
  "\u{200e}",
  "\u{feff}",
  "\u{3164}",
  "\u{2800}",
  "\u{301}",
  "\t",
  "\n",
]

// The columns that a reader sees as empty at the start of a row.
fn margin(row: Str) -> Int {
  var columns = 0
  for c in row.chars {
    width = unicode.char_width(c)
    is_blank = c.is_space() or c == '\u{2800}' or unicode.is_default_ignorable(c)
    if width > 0 and not is_blank { break }
    columns += width
  }

  columns
}

test "a row's margin shows its level, whatever its name" (picks: List<u8>, rest: Name) {
  start = picks.map(pick => unseen[Int(pick) % unseen.size]).join("")
  (top, hub, rod): (Name, Name, Name) = ("{start}{rest}1", "{start}{rest}2", "{start}{rest}3")
  turn = operation("{start}{rest}4", setup: 1)
  assemblies: List<Assembly> = [
    assembly(top, [component(hub), component(hub)]),
    assembly(hub, [component(rod)], [turn]),
  ]

  rows = report(Estimate.of(bill([part(rod, 1)], assemblies), top, 1)).lines()
  expect rows[1..4].map(row => margin(row)) == [0, 2, 2]  // the product, and two uses of the hub
  expect rows[6..10].map(row => margin(row)) == [0, 2, 2, 2]  // the hub, rod, setup and run
  expect margin(rows[12]) == 0  // the purchase
}

test "a padded name is quoted in the table of stock too" {
  source = bill([part(" 7", 1)], [], [samples.lot(" 7", 2, 1)])
  expect report(Estimate.of(source, " 7", 1)).lines()[3..5] == [
    `Stock  On hand  Taken  Added  Left  Value taken  Value added`,
    `" 7"         2      1      0     1         1.00         0.00`,
  ]
}

test "parts that would look like each other, or like the report's own lines, are quoted" {
  purchased = [
    part("bolt", 0.12),
    part("bolt ", 0.5),
    part("from stock", 1),
    part("rounding", 2),
    part("\u{2800}nut", 0.25),
  ]

  kit = assembly("kit", purchased.map(used => component(used.name)))
  source = bill(purchased, [kit], [samples.lot("kit", 1, 2)])
  expect report(Estimate.of(source, "kit", 3)) == """
    Item            Needed  Started  Material  Labor  Overhead  Total
    kit                  3        2      9.74   0.00      0.00   9.74
      from stock         1               2.00   0.00      0.00   2.00
      bolt               2               0.24   0.00      0.00   0.24
      "bolt "            2               1.00   0.00      0.00   1.00
      "from stock"       2               2.00   0.00      0.00   2.00
      "rounding"         2               4.00   0.00      0.00   4.00
      "\u{2800}nut"             2               0.50   0.00      0.00   0.50

    Purchased part  Needed  Bought  Break  Price  Cost
    bolt                 2       2     1+   0.12  0.24
    "bolt "              2       2     1+   0.50  1.00
    "from stock"         2       2     1+   1.00  2.00
    "rounding"           2       2     1+   2.00  4.00
    "\u{2800}nut"               2       2     1+   0.25  0.50

    Stock  On hand  Taken  Added  Left  Value taken  Value added
    kit          1      1      0     0         2.00         0.00

    Cost of 3       9.74
    Cost of each  3.2467

    """
}

test "an operation's name is only quoted for how it begins" {
  names: List<Name> = ["fit ", "from stock", "rounding", "\u{2800}fit"]
  top = assembly("top", [], names.map(name => operation(name)))
  rows = report(Estimate.of(bill([], [top]), "top", 1)).lines()
  expect rows[2..6].map(row => row.cut(':').0)
    == ["  fit ", "  from stock", "  rounding", "  \"\u{2800}fit\""]
}

test "a name that only resembles one of the report's own lines isn't quoted" {
  operations = [
    operation("rounding", run: 5),
    operation("check", run: 1),
    operation("check", run: 2),
  ]
  gauge = assembly("gauge", [component("Rounding")], operations)
  source = bill([part("Rounding", 2)], [gauge], bench: bench_at(labor: 24, overhead: 12))
  expect report(Estimate.of(source, "gauge", 2)) == """
    Item                    Needed  Started  Material  Labor  Overhead  Total
    gauge                        2        2      4.00   6.40      3.20  13.60
      Rounding                   2               4.00   0.00      0.00   4.00
      rounding: 5 min each       2        2      0.00   4.00      2.00   6.00
      check: 1 min each          2        2      0.00   0.80      0.40   1.20
      check: 2 min each          2        2      0.00   1.60      0.80   2.40

    Purchased part  Needed  Bought  Break  Price  Cost
    Rounding             2       2     1+   2.00  4.00

    Cost of 2      13.60
    Cost of each  6.8000

    """
}

// The part that a reader takes a row to be about, or none if it looks like one of the report's own
// lines. Blanks around a name only show between quotes.
fn part_seen(row: Str) -> Text? {
  cell = row[..row.find_in(ascii_set("-0123456789")) else row.size].trim().trim_suffix(" (shared)")
  if cell.starts_with("\"") { return cell.trim_prefix("\"").trim_suffix("\"") }

  seen = cell.replace("\u{2800}", " ").trim()
  if seen == "from stock" or seen == "rounding" { none } else { seen }
}

test "in every table, a reader can tell just which part a row is about" {
  name: Name =
    each("", " ", "\u{2800}") + each("bolt", "from stock", "rounding") + each("", " ", "  ")

  // A purchase is in the breakdown and three tables. An assembly is there thrice, and in two.
  (bought, made, count): (Name, Name, Int) = each((name, "mix", 4), ("resin", name, 5))
  source = bill(
    [samples.priced(bought, [(1, 10), (2, 1)])],
    [
      assembly("top", [component(made, 0.1), component(made, 0.1)]),
      assembly(made, [component(bought)]),
    ],
    [samples.lot(bought, 0.5, 1), samples.lot(made, 0.1, 1)],
  )

  rows = report(Estimate.of(source, "top", 3), with_each: true).lines()
  expect rows.count(row => part_seen(row) == name) == count
}

test "a price has at least its cents" {
  expect [price(0), price(1200), price(0.5), price(0.000125)]
    == ["0.00", "1,200.00", "0.50", "0.000125"]
}
