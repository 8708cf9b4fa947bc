// Ways to look through a breakdown's lines, whether they're an estimate's or a report's.
import ./rollup { Cost, Estimate, Line }

// The product's breakdown, and then each shared batch's.
pub fn all_lines(estimate: Estimate) -> List<Line> {
  estimate.breakdown + estimate.shared_assemblies.flat_map(lines => lines)
}

pub fn sum(lines: [Line]) -> Cost {
  Cost {
    material: lines.sum(line => line.cost.material),
    labor: lines.sum(line => line.cost.labor),
    overhead: lines.sum(line => line.cost.overhead),
  }
}

// The lines under the one at `at`, at any level. They end at the next that's no deeper than it.
pub fn lines_under<T: Copy>(lines: [T], at: Int, depth: fn(T) -> Int) -> List<T> {
  rest = lines[at + 1..]
  rest[..rest.find_where(other => depth(other) <= depth(lines[at])) else rest.size]
}
