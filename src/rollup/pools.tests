test "uses share each heading by quantity" {
  var pool = Pool.new(Cost { material: 10, labor: 4, overhead: 2 }, 2)
  expect pool.issue(0.5) == Cost { material: 2.5, labor: 1, overhead: 0.5 }
  expect pool.issue(1.5) == Cost { material: 7.5, labor: 3, overhead: 1.5 }
}

test "an odd cent is paid once" {
  var pool = Pool.new(Cost { labor: 1 }, 3)
  expect [pool.issue(1).labor, pool.issue(1).labor, pool.issue(1).labor] == [0.34, 0.33, 0.33]
  expect pool.worth == Cost {}
}

test "the largest cost and quantity can be shared" {
  most = Quantity.units(Int.max_value())
  var pool = Pool.new(Cost { material: Money.units(Int.max_value()) }, most)
  expect pool.issue(0.000001) == Cost { material: 0.01 }
}
