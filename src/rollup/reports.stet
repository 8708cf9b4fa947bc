// Writes an estimate as plain-text tables.
import unicode { Align }
import ./bills { Rate }
import ./estimates { Estimate }
import ./leftovers { Leftover }
import ./outlines { Line }
import ./savings { CheaperBuy }
import ./shelves { StockedPart }
import ./shopping { PartToBuy }

pub fn report(estimate: Estimate, with_each: Bool = false) -> Text {
  sections = [
    breakdown_table(estimate, with_each),
    purchase_table(estimate.purchased_parts),
    stock_table(estimate.stocked_parts),
    savings_table(estimate.cheaper_to_buy),
    leftover_table(estimate.made_not_used),
    summary(estimate),
  ]
  sections.filter(section => not section.is_empty()).join("\n")
}

// The shared assemblies go in the same table as the product, so that their columns line up.
fn breakdown_table(estimate: Estimate, with_each: Bool) -> Text {
  var rows: List<List<Text>> = [
    ["Item", "Needed", "Started", "Material", "Labor", "Overhead", "Total"],
  ]
  if with_each { rows[0].push("Each") }

  rows.append(breakdown_rows(estimate, estimate.breakdown, with_each))
  for lines in estimate.shared_assemblies {
    rows.push([])
    rows.push(["Shared batch, included above:"])
    rows.append(breakdown_rows(estimate, lines, with_each))
  }

  aligned(rows)
}

fn breakdown_rows(estimate: Estimate, lines: [Line], with_each: Bool) -> List<List<Text>> {
  if not with_each { return lines.map(line => line_cells(line)) }

  estimate.each_column(lines).map(row => {
    cells: List<Text> = match row.line {
      some(line) => line_cells(line)
      none => ["  ".repeat(row.depth) + "rounding", "", "", "", "", "", ""]
    }

    cells + [row.each.text().with_commas()]
  })
}

fn line_cells(line: Line) -> List<Text> {
  Line { depth, name, kind, cost } = line
  (note, needed, started): (Text, Text, Text) = match kind {
    :assembly(needed, started) => ("", number(needed), started.with_commas())
    :shared_assembly(needed) => (" (shared)", number(needed), "")
    :purchased(needed) | :from_stock(needed) => ("", number(needed), "")
    :setup(minutes) => (": setup, {number(minutes)} min", "", "")
    :run(minutes, started, good) =>
      (": {number(minutes)} min each", good.with_commas(), started.with_commas())
  }

  shown = if kind is :from_stock(_) | :setup(_) | :run(_, _, _) {
    label(name)
  } else {
    part_label(name)
  }

  amounts = [cost.material, cost.labor, cost.overhead, cost.total()]
  ["  ".repeat(depth) + shown + note, needed, started]
    + amounts.map(amount => amount.text().with_commas())
}

fn purchase_table(parts: [PartToBuy]) -> Text {
  if parts.is_empty() { return "" }

  var rows: List<List<Text>> = [["Purchased part", "Needed", "Bought", "Break", "Price", "Cost"]]
  for part in parts {
    purchase = part.purchase
    rows.push([
      part_label(part.name),
      number(part.needed),
      purchase.quantity.with_commas(),
      "{purchase.price_break.from.with_commas()}+",
      price(purchase.price_break.price),
      purchase.cost.text().with_commas(),
    ])
  }

  aligned(rows)
}

fn stock_table(parts: [StockedPart]) -> Text {
  if parts.is_empty() { return "" }

  var rows: List<List<Text>> = [
    ["Stock", "On hand", "Taken", "Added", "Left", "Value taken", "Value added"],
  ]
  for part in parts {
    rows.push([
      part_label(part.name),
      number(part.on_hand),
      number(part.taken),
      number(part.added),
      number(part.left),
      part.value_taken.total().text().with_commas(),
      part.value_added.text().with_commas(),
    ])
  }

  aligned(rows)
}

fn savings_table(buys: [CheaperBuy]) -> Text {
  if buys.is_empty() { return "" }

  var rows: List<List<Text>> = [["Cheaper to buy", "Buy", "Price", "Cost", "Saving"]]
  for buy in buys {
    rows.push([
      part_label(buy.name),
      buy.purchase.quantity.with_commas(),
      price(buy.purchase.price_break.price),
      buy.purchase.cost.text().with_commas(),
      buy.saving.text().with_commas(),
    ])
  }

  aligned(rows)
}

fn leftover_table(leftovers: [Leftover]) -> Text {
  if leftovers.is_empty() { return "" }

  var rows: List<List<Text>> = [["Made, not used", "Made", "Left over", "Value"]]
  for leftover in leftovers {
    rows.push([
      part_label(leftover.name),
      leftover.made.with_commas(),
      number(leftover.left_over),
      leftover.value.text().with_commas(),
    ])
  }

  aligned(rows)
}

fn summary(estimate: Estimate) -> Text {
  aligned([
    ["Cost of {estimate.quantity.with_commas()}", estimate.cost.total().text().with_commas()],
    ["Cost of each", estimate.unit_cost.text().with_commas()],
  ])
}

// The first column has names, and the rest have numbers.
fn aligned(rows: [List<Text>]) -> Text {
  require rows.size > 0

  unicode.format_table(rows, List.filled_by(rows[0].size, column => alignment(column)))
}

fn alignment(column: Int) -> Align {
  if column == 0 { :left } else { :right }
}

// A name that begins with a space, or anything else that doesn't show, is put in quotes. It would
// otherwise look indented, and so seem to belong to the line above.
fn label(name: Str) -> Text {
  if name.chars.first() is some(first) and is_visible(first) { name } else { "\"{name}\"" }
}

// A part's name is also put in quotes if it would look like another's, or like one of the report's
// own lines.
fn part_label(name: Str) -> Text {
  if name.ends_with(" ") or name is "from stock" | "rounding" { "\"{name}\"" } else { label(name) }
}

const blank_braille: Char = '\u{2800}'

fn is_visible(c: Char) -> Bool {
  unicode.char_width(c) > 0
    and not c.is_space()
    and not unicode.is_default_ignorable(c)
    and c != blank_braille
}

fn number<D: Decimal>(value: D) -> Text { value.text().without_trailing_zeros().with_commas() }

// Shows the cents, and any fraction of a cent.
fn price(rate: Rate) -> Text {
  (whole, fraction) = number(rate).cut('.')
  "{whole}.{(fraction else "").pad_end(2, '0')}"
}
