test "with no operations, what's wanted is what's started" { expect flow(7, []) == [7] }

test "nothing extra is started when the yield divides exactly" {
  expect flow(95, [0.95]) == [100, 95]
  expect flow(96, [0.95]) == [102, 96]
  expect flow(7, [0.07, 1]) == [100, 7, 7]
}

test "the requirement is carried back, and not the whole number that's started" {
  expect flow(3, [0.75, 0.8]) == [5, 4, 3]
  expect flow(10, [0.9, 0.9]) == [13, 12, 10]
  expect flow(10, List<Yield>.filled(6, 0.99)) == [11, 11, 11, 11, 11, 11, 10]
}

test "a requirement is rounded up at the sixth place" {
  // 1 / 0.999999 is just over 1.000001, so 1.000002 is carried back. That's twice 0.500001.
  expect flow(1, [0.500001, 0.999999]) == [2, 2, 1]

  // 1 / 0.3 is carried back as 3.333334, and then as 4.444446, which is over five times 0.888889.
  // With any more places, five would do.
  expect flow(1, [0.888889, 0.75, 0.3]) == [6, 5, 4, 1]
}

test "a quantity that's too large to count is refused" {
  expect flow(1, [0.000001, 0.000001, 0.000001]) is not none
  expect flow(10, [0.000001, 0.000001, 0.000001]) is none
  expect flow(1, List<Yield>.filled(100, 0.000001)) is none

  most = Int.max_value()
  expect flow(most, [1, 1]) == [most, most, most]
  expect flow(most, [each(0.999999, 0.000001), 1]) is none
}
