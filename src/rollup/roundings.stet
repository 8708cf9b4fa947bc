// Makes the Each column add up. Every line's Each is rounded up by itself, so those under an
// assembly can come to more than its own. A last row under it then takes the difference back.
import ./estimates { Estimate, UnitCost }
import ./outlines { Line }

// A row with no `line` is a rounding. It ends the rows under the last assembly that's one level up.
pub data EachRow { depth: Int, line: Line?, each: UnitCost }

// An assembly that may have more lines under it. `balance` is its Each, less theirs so far.
data Open { depth: Size, balance: UnitCost }

pub fn each_column(estimate: Estimate, lines: [Line]) -> List<EachRow> {
  var rows = List<EachRow>(), open = List<Open>()
  for line in lines {
    close_from(line.depth, edit open, edit rows)
    each = estimate.unit_cost_of(line)
    if edit open.last() is some(parent) and parent.depth + 1 == line.depth {
      parent.balance = parent.balance.checked_sub(each) else panic("a breakdown adds up")
    }

    if line.kind is :assembly(_, _) { open.push(Open { depth: line.depth, balance: each }) }
    rows.push(EachRow { depth: line.depth, line, each })
  }

  close_from(0, edit open, edit rows)
  rows
}

// Ends each open assembly that's at `depth` or deeper, with a rounding if it needs one.
fn close_from(depth: Size, edit open: List<Open>, edit rows: List<EachRow>) {
  while open.last() is some(last) and last.depth >= depth {
    if last.balance < 0 {
      rows.push(EachRow { depth: last.depth + 1, line: none, each: last.balance })
    }

    _ = open.pop()
  }
}
