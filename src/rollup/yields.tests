test "with no operations, what's wanted is what's started" { expect flow(7, []) == [7] }

test "nothing extra is started when the yield divides exactly" {
  expect flow(95, [0.95]) == [100, 95]
  expect flow(96, [0.95]) == [102, 96]
  expect flow(7, [0.07, 1]) == [100, 7, 7]
}

// The combined yield of 0.81 would suggest 13. But 13 leave 11 after the first, and then only 9.
test "each operation deals in whole units" { expect flow(10, [0.9, 0.9]) == [14, 12, 10] }

test "a quantity that's too large to count is refused" {
  expect flow(1, [0.000001, 0.000001, 0.000001]) is not none
  expect flow(10, [0.000001, 0.000001, 0.000001]) is none
}
