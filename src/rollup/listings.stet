// Says what it means to list some of an order's parts, in order of name. Only claims use this.
//
// Each list gives two terms of its own. `is_listed` says whether a part should have a row, and
// `is_row_for` says whether a row is the right one for it.
import ./batches { Batch }
import ./costings { Costing }
import ./items { Item }
import ./plans { Job }

// Whether `found` has a row for each listed part, once and in order of name, and nothing else.
pub spec fn is_listing<Row>(
  found: [Row],
  costing: Costing,
  is_listed: fn(Item, Job, Batch) -> Bool,
  is_row_for: fn(Row, Item, Job, Batch) -> Bool,
  name: fn(Row) -> Str,
) -> Bool {
  (any rows: List<Row> {
    are_rows_for(rows, costing, costing.jobs.size, is_listed, is_row_for)
      and is_permutation(found, rows)
  }) and every at in 1..found.size { name(found[at - 1]) <= name(found[at]) }
}

// The same for just the first `count` parts, and before the rows are sorted.
pub spec fn are_rows_for<Row>(
  rows: [Row],
  costing: Costing,
  count: Int,
  is_listed: fn(Item, Job, Batch) -> Bool,
  is_row_for: fn(Row, Item, Job, Batch) -> Bool,
) -> Bool {
  require 0 <= count <= costing.jobs.size

  positions = listed(costing, count, is_listed)
  rows.size == positions.size and every row, at in positions {
    is_row_for(rows[row], costing.catalog.items[at], costing.jobs[at], costing.batches[at])
  }
}

// The positions of the parts that are listed, among the first `count`.
spec fn listed(costing: Costing, count: Int, is_listed: fn(Item, Job, Batch) -> Bool) -> [Int] {
  require 0 <= count <= costing.jobs.size
  claim every at in result { 0 <= at < count }
  claim every at in 0..count {
    if is_listed(costing.catalog.items[at], costing.jobs[at], costing.batches[at]) {
      result.has(at)
    }
  }

  if count == 0 { return [] }
  last = count - 1
  has_row = is_listed(costing.catalog.items[last], costing.jobs[last], costing.batches[last])
  listed(costing, last, is_listed) + if has_row { [last] } else { [] }
}
