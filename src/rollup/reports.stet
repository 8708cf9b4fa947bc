// Writes an estimate as plain-text tables.
import unicode { Align }
import ./bills { Rate }
import ./breakdowns { from_stock_name }
import ./estimates { Estimate }
import ./leftovers { Leftover }
import ./outlines { Line }
import ./savings { CheaperBuy }
import ./shelves { StockedPart }
import ./shopping { PartToBuy }

const breakdown_headings: List<Text> = [
  "Item", "Needed", "Started", "Material", "Labor", "Overhead", "Total",
]

// A part of this name is put in quotes, so that it can't be taken for a rounding.
const rounding_name = "rounding"

pub fn report(estimate: Estimate, with_each: Bool = false) -> Text {
  sections = [
    breakdown_table(estimate, with_each),
    purchase_table(estimate.purchased_parts),
    stock_table(estimate.stocked_parts),
    savings_table(estimate.cheaper_to_buy),
    leftover_table(estimate.made_not_used),
    summary(estimate),
  ]
  sections.filter(section => not section.is_empty()).join("\n")
}

// The shared assemblies go in the same table as the product, so that their columns line up.
fn breakdown_table(estimate: Estimate, with_each: Bool) -> Text {
  var rows: List<List<Text>> = [breakdown_headings]
  if with_each { rows[0].push("Each") }

  rows.append(breakdown_rows(estimate, estimate.breakdown, with_each))
  for lines in estimate.shared_assemblies {
    rows.push([])
    rows.push(["Shared batch, included above:"])
    rows.append(breakdown_rows(estimate, lines, with_each))
  }

  aligned(rows)
}

fn breakdown_rows(estimate: Estimate, lines: [Line], with_each: Bool) -> List<List<Text>> {
  if not with_each { return lines.map(line => line_cells(line)) }

  estimate.each_column(lines).map(row => {
    cells = if row.line is some(line) { line_cells(line) } else { rounding_cells(row.depth) }
    cells + [money(row.each)]
  })
}

fn line_cells(line: Line) -> List<Text> {
  Line { depth, name, kind, cost } = line
  (item, needed, started): (Text, Text, Text) = match kind {
    :assembly(needed, started) => (part_label(name), number(needed), started.with_commas())
    :shared_assembly(needed) => (part_label(name) + " (shared)", number(needed), "")
    :purchased(needed) => (part_label(name), number(needed), "")
    :from_stock(taken) => (label(name), number(taken), "")
    :setup(minutes) => (label(name) + ": setup, {number(minutes)} min", "", "")
    :run(minutes, started, good) =>
      (label(name) + ": {number(minutes)} min each", good.with_commas(), started.with_commas())
  }

  amounts = [cost.material, cost.labor, cost.overhead, cost.total()]
  [indented(item, depth), needed, started] + amounts.map(amount => money(amount))
}

// A rounding has no figure but its Each.
fn rounding_cells(depth: Int) -> List<Text> {
  var cells: List<Text> = [indented(rounding_name, depth)]
  cells.grow_to(breakdown_headings.size, "")
  cells
}

fn indented(item: Str, depth: Int) -> Text { "  ".repeat(depth) + item }

fn purchase_table(parts: [PartToBuy]) -> Text {
  table_of(parts, ["Purchased part", "Needed", "Bought", "Break", "Price", "Cost"], part => [
    part_label(part.name),
    number(part.needed),
    part.purchase.quantity.with_commas(),
    "{part.purchase.price_break.from.with_commas()}+",
    price(part.purchase.price_break.price),
    money(part.purchase.cost),
  ])
}

fn stock_table(parts: [StockedPart]) -> Text {
  headings = ["Stock", "On hand", "Taken", "Added", "Left", "Value taken", "Value added"]
  table_of(parts, headings, part => [
    part_label(part.name),
    number(part.on_hand),
    number(part.taken),
    number(part.added),
    number(part.left),
    money(part.value_taken.total()),
    money(part.value_added),
  ])
}

fn savings_table(buys: [CheaperBuy]) -> Text {
  table_of(buys, ["Cheaper to buy", "Buy", "Price", "Cost", "Saving"], buy => [
    part_label(buy.name),
    buy.purchase.quantity.with_commas(),
    price(buy.purchase.price_break.price),
    money(buy.purchase.cost),
    money(buy.saving),
  ])
}

fn leftover_table(leftovers: [Leftover]) -> Text {
  table_of(leftovers, ["Made, not used", "Made", "Left over", "Value"], leftover => [
    part_label(leftover.name),
    leftover.made.with_commas(),
    number(leftover.left_over),
    money(leftover.value),
  ])
}

// A table with a row for each part, or nothing if there are no parts.
fn table_of<Part>(parts: [Part], headings: [Str], cells: fn(Part) -> List<Text>) -> Text {
  if parts.is_empty() { return "" }

  var rows: List<List<Text>> = [headings.map(heading => Text(heading))]
  for part in parts { rows.push(cells(part)) }

  aligned(rows)
}

fn summary(estimate: Estimate) -> Text {
  aligned([
    ["Cost of {estimate.quantity.with_commas()}", money(estimate.cost.total())],
    ["Cost of each", money(estimate.unit_cost)],
  ])
}

// The first column has names, and the rest have numbers.
fn aligned(rows: [List<Text>]) -> Text {
  require rows.size > 0

  unicode.format_table(rows, List.filled_by(rows[0].size, column => alignment(column)))
}

fn alignment(column: Int) -> Align {
  if column == 0 { :left } else { :right }
}

// A name that begins with a space, or anything else that doesn't show, is put in quotes. It would
// otherwise look indented, and so seem to belong to the line above.
fn label(name: Str) -> Text {
  if name.chars.first() is some(first) and is_visible(first) { name } else { "\"{name}\"" }
}

// A part's name is also put in quotes if it would look like another's, or like one of the report's
// own lines.
fn part_label(name: Str) -> Text {
  is_misleading = name.ends_with(" ") or name == from_stock_name or name == rounding_name
  if is_misleading { "\"{name}\"" } else { label(name) }
}

const blank_braille: Char = '\u{2800}'

fn is_visible(c: Char) -> Bool {
  unicode.char_width(c) > 0
    and not c.is_space()
    and not unicode.is_default_ignorable(c)
    and c != blank_braille
}

fn number<D: Decimal>(value: D) -> Text { value.text().without_trailing_zeros().with_commas() }

// Shows all of its places.
fn money<D: Decimal>(amount: D) -> Text { amount.text().with_commas() }

// Shows the cents, and any fraction of a cent.
fn price(rate: Rate) -> Text {
  (whole, fraction) = number(rate).cut('.')
  "{whole}.{(fraction else "").pad_end(2, '0')}"
}
