const lathe = WorkCenter { name: "lathe", labor_rate: 30, overhead_rate: 45.5 }

test "labor and overhead are each charged by the hour" {
  expect of_work(90, lathe) == Cost { labor: 45, overhead: 68.25 }
  expect of_work(0, lathe) == Cost {}
}

test "half a cent rounds up" {
  expect of_work(0.01, lathe)?.labor == 0.01
  expect of_work(0.009999, lathe)?.labor == 0
}

test "costs are added under their own headings" {
  sum = Cost { material: 1, labor: 2, overhead: 3 }.plus(Cost { material: 0.1, overhead: 0.3 })
  expect sum == Cost { material: 1.1, labor: 2, overhead: 3.3 }
  expect sum?.total() == 6.4
}

test "a cost that's too large to hold is refused, even if each heading fits" {
  most = Money.units(Int.max_value())
  expect Cost { material: most }.plus(Cost {}) == Cost { material: most }
  expect Cost { material: most }.plus(Cost { labor: 0.01 }) is none

  dear = WorkCenter { name: "dear", labor_rate: 1_000_000_000, overhead_rate: 1_000_000_000 }
  expect of_work(1_000_000_000, dear) is not none
  expect of_work(3_000_000_000, dear) is none
}
