// The cost of one unit, and the Each column, which shows what every line adds to it.
//
// A line's Each is rounded up by itself, so those under an assembly can come to more than its own.
// A last row under it then takes the difference back.
import ./bills { OrderQuantity }
import ./costs { all_cents, Cost }
import ./outlines { Line }
import ./totals { cents_under }

pub type UnitCost = Decimal(4)

// Whether `each` is the least price of four places at which `quantity` units cover `cost`.
pub spec fn is_rounded_up(each: UnitCost, cost: Cost, quantity: Int) -> Bool {
  (each.units - 1) * quantity < all_cents(cost) * 100 <= each.units * quantity
}

// Rounds up. Returns none if the result is too large to hold.
pub fn per_unit(cost: Cost, quantity: OrderQuantity) -> UnitCost? {
  claim (result is none) == (all_cents(cost) * 100 > Int.max_value() * quantity)

  UnitCost.units(try cost.total().units.mul_div(100, quantity, :ceiling))
}

// Whether each of these lines has an Each that can be held.
pub spec fn all_fit(lines: [Line], quantity: OrderQuantity) -> Bool {
  every line in lines { per_unit(line.cost, quantity) is not none }
}

// Returns the Each of a line from an order for `quantity`.
pub fn of_line(line: Line, quantity: OrderQuantity) -> UnitCost {
  claim is_rounded_up(result, line.cost, quantity)

  per_unit(line.cost, quantity) else panic("no line costs more than its estimate's product")
}

// A row with no `line` is a rounding. It ends the rows under the last assembly that's one level up.
pub data EachRow { depth: Int, line: Line?, each: UnitCost }

// Whether the rows are just these lines, each with its own Each, and roundings in their places.
pub spec fn is_column_for(rows: [EachRow], lines: [Line], quantity: Int) -> Bool {
  rows.filter_map(row => row.line) == lines
    and (every row in rows { has_right_figure(row, quantity) })
    and has_roundings_last(rows)
}

spec fn has_right_figure(row: EachRow, quantity: Int) -> Bool {
  line = row.line else return row.depth > 0 and row.each < 0
  row.depth == line.depth and is_rounded_up(row.each, line.cost, quantity)
}

// Whether every rounding follows other rows at its level, and ends them.
spec fn has_roundings_last(rows: [EachRow]) -> Bool {
  every at, row in rows {
    if row.line is none {
      at > 0
        and rows[at - 1].depth >= row.depth
        and (at + 1 == rows.size or rows[at + 1].depth < row.depth)
    }
  }
}

// Whether each assembly's Each is the sum of the rows one level under it.
pub spec fn eaches_add_up(rows: [EachRow]) -> Bool {
  every at, row in rows {
    if is_assembly_row(row) { row.each.units == each_under(row.depth, rows[at + 1..]) }
  }
}

spec fn is_assembly_row(row: EachRow) -> Bool {
  row.line is some(line) and line.kind is :assembly(_, _)
}

// Adds up the rows one level below `depth`, until the next that's no deeper than `depth`.
spec fn each_under(depth: Int, rest: [EachRow]) -> Int {
  next = rest.first() else return 0
  if next.depth <= depth { return 0 }
  each_under(depth, rest[1..]) + if next.depth == depth + 1 { next.each.units } else { 0 }
}

// An assembly that may have more lines under it. `balance` is its Each, less theirs so far.
data Open { depth: Size, balance: UnitCost }

// Returns none if a rounding is too large to hold, which takes lines that don't add up.
pub fn each_column(lines: [Line], quantity: OrderQuantity) -> List<EachRow>? {
  spec is_sound = totals.lines_add_up(lines)

  claim if result is some(rows) { is_column_for(rows, lines, quantity) }
  claim if is_sound { result is some(rows) and eaches_add_up(rows) }

  var rows = List<EachRow>(), open = List<Open>()
  for done, line in lines {
    invariant is_column_for(rows, lines[..done], quantity) and is_stack_for(open, rows)
    invariant rows.is_empty() or rows[rows.size - 1].line is not none
    invariant if is_sound {
      has_balances(open, rows) and has_all_above(open, rows, past_every_line)
    }

    invariant if is_sound {
      every assembly in open { is_near(assembly, lines[done..], quantity, done) }
    }

    close_from(line.depth, edit open, edit rows, proof_only(quantity))
    spec before = open
    each = of_line(line, quantity)
    if edit open.last() is some(parent) and parent.depth + 1 == line.depth {
      proof balance_stays_small(parent, lines[done..], each, quantity, done)
      parent.balance = try parent.balance.checked_sub(each)
    }

    if line.kind is :assembly(_, _) { open.push(Open { depth: line.depth, balance: each }) }
    row = EachRow { depth: line.depth, line, each }
    prove is_after(open, before, line, each)
    proof line_keeps_balances(before, open, rows, row)
    proof line_keeps_near(before, open, lines, done, each, quantity)
    rows.push(row)
  }

  close_from(0, edit open, edit rows, proof_only(quantity))
  rows
}

// Ends each open assembly that's at `depth` or deeper, with a rounding if it needs one.
fn close_from(
  depth: Size,
  edit open: List<Open>,
  edit rows: List<EachRow>,
  quantity: ProofOnly<Int>,
) {
  spec is_sound = has_balances(old open, old rows)
    and has_all_above(old open, old rows, depth)
    and every assembly in old open { assembly.depth < depth or assembly.balance <= 0 }

  proved require is_stack_for(open, rows), has_roundings_last(rows)
  proved require rows.is_empty() or rows[rows.size - 1].line is not none
  proved require every row in rows { has_right_figure(row, quantity) }
  claim open.size <= (old open).size and open == (old open)[..open.size]
  claim every assembly in open { assembly.depth < depth }
  claim is_column_for(rows, (old rows).filter_map(row => row.line), quantity)
    and is_stack_for(open, rows)
  claim rows.is_empty() or rows[rows.size - 1].line is not none or rows[rows.size - 1].depth > depth
  claim if is_sound {
    has_balances(open, rows) and has_all_above(open, rows, depth)
  }

  while open.last() is some(last) and last.depth >= depth {
    invariant open.size <= (old open).size and open == (old open)[..open.size]

    if last.balance < 0 {
      row = EachRow { depth: last.depth + 1, line: none, each: last.balance }
      proof rounding_keeps_balances(open, rows, row, depth)
      rows.push(row)
    }

    _ = open.pop()
  }
}

// Whether the open assemblies are nested, and a rounding for any of them would be in its place.
spec fn is_stack_for(open: [Open], rows: [EachRow]) -> Bool {
  last = rows.last() else return open.is_empty()
  (every at, inner in open {
    every outer in 0..at { open[outer].depth < inner.depth }
  })
    and every assembly in open {
      (assembly.balance >= 0 or assembly.depth < last.depth)
        and (last.line is not none or assembly.depth + 1 < last.depth)
    }
}

// Whether all the rows after this one are under it.
spec fn is_open(rows: [EachRow], at: Int) -> Bool {
  require 0 <= at < rows.size

  every later in rows[at + 1..] { later.depth > rows[at].depth }
}

spec fn balance_at(open: [Open], depth: Int) -> Int {
  open.sum(assembly => if assembly.depth == depth { assembly.balance.units } else { 0 })
}

// Whether each assembly's Each is the sum of the rows under it, and of its balance if it's open.
spec fn has_balances(open: [Open], rows: [EachRow]) -> Bool {
  every at, row in rows {
    if is_assembly_row(row) {
      row.each.units - each_under(row.depth, rows[at + 1..])
        == if is_open(rows, at) { balance_at(open, row.depth) } else { 0 }
    }
  }
}

// A line's depth is a Size, so every line is above this.
const past_every_line = Size.largest() + 1

// Whether `open` has each assembly that's still open, and isn't as deep as `depth`.
spec fn has_all_above(open: [Open], rows: [EachRow], depth: Int) -> Bool {
  every at, row in rows {
    if is_assembly_row(row) and row.depth < depth and is_open(rows, at) {
      any assembly in open { assembly.depth == row.depth }
    }
  }
}

// Whether the balance is the exact Each of the lines still to come under it, but for the rounding
// up of its own line and of no more than `count` others.
spec fn is_near(assembly: Open, rest: [Line], quantity: Int, count: Int) -> Bool {
  (assembly.balance.units - 1) * quantity
    < 100 * cents_under(assembly.depth, rest)
    <= (assembly.balance.units + count) * quantity
}

// Whether `open` is what `before` becomes when a line is added.
spec fn is_after(open: [Open], before: [Open], line: Line, each: UnitCost) -> Bool {
  added: [Open] = if line.kind is :assembly(_, _) {
    [Open { depth: line.depth, balance: each }]
  } else {
    []
  }

  open.size == before.size + added.size
    and open[before.size..] == added
    and every at, assembly in before {
      assembly.depth < line.depth
        and open[at].depth == assembly.depth
        and open[at].balance.units
          == assembly.balance.units - if assembly.depth + 1 == line.depth { each.units } else { 0 }
    }
}

proof fn line_keeps_balances(before: [Open], open: [Open], rows: [EachRow], row: EachRow) {
  require row.line is some(line)
    and row.depth == line.depth
    and is_after(open, before, line, row.each)
  require is_stack_for(before, rows), row.each >= 0
  claim is_stack_for(open, rows + [row])
  claim if has_balances(before, rows) and has_all_above(before, rows, row.depth) {
    has_balances(open, rows + [row]) and has_all_above(open, rows + [row], past_every_line)
  }

  adding_a_row(rows, row)
}

proof fn line_keeps_near(
  before: [Open],
  open: [Open],
  lines: [Line],
  done: Int,
  each: UnitCost,
  quantity: Int,
) {
  require 0 <= done < lines.size, quantity > 0
  require is_after(open, before, lines[done], each), is_rounded_up(each, lines[done].cost, quantity)
  claim if totals.lines_add_up(lines)
      and before.all(other => is_near(other, lines[done..], quantity, done)) {
    every assembly in open { is_near(assembly, lines[done + 1..], quantity, done + 1) }
  }
}

// This is why a rounding always fits, even where the sum of the lines wouldn't.
proof fn balance_stays_small(
  parent: Open,
  rest: [Line],
  each: UnitCost,
  quantity: Int,
  count: Int,
) {
  require rest.size > 0, rest[0].depth == parent.depth + 1, quantity > 0
  require is_rounded_up(each, rest[0].cost, quantity)
  claim if is_near(parent, rest, quantity, count) {
    parent.balance.units - each.units >= -count - 1
  }
}

proof fn rounding_keeps_balances(open: [Open], rows: [EachRow], row: EachRow, depth: Int) {
  require open.last() is some(last)
    and last.depth >= depth
    and row.depth == last.depth + 1
    and row.each == last.balance
  require row.line is none, is_stack_for(open, rows)
  claim if has_balances(open, rows) and has_all_above(open, rows, depth) {
    outer = open[..open.size - 1]
    has_balances(outer, rows + [row]) and has_all_above(outer, rows + [row], depth)
  }

  adding_a_row(rows, row)
}

// A new row only counts toward an assembly that's still open.
proof fn adding_a_row(rows: [EachRow], next: EachRow) {
  claim every at, row in rows {
    is_open(rows + [next], at) == (is_open(rows, at) and next.depth > row.depth)
      and each_under(row.depth, (rows + [next])[at + 1..])
        == each_under(row.depth, rows[at + 1..])
          + if is_open(rows, at) and next.depth == row.depth + 1 { next.each.units } else { 0 }
  } by {
    one_more_under(row.depth, rows[at + 1..], next)
  }
}

proof fn one_more_under(depth: Int, rest: [EachRow], next: EachRow) {
  decreases rest.size
  claim each_under(depth, rest + [next])
    == each_under(depth, rest)
      + if next.depth == depth + 1 and (every row in rest { row.depth > depth }) {
        next.each.units
      } else {
        0
      }

  if rest.size > 0 { one_more_under(depth, rest[1..], next) }
}
