import ./samples

const dowels: List<Lot> = [
  samples.lot("dowel", 10, 2.2),
  samples.lot("dowel", 30, 1.8),
  samples.lot("dowel", 5, 1),
]

test "lots give just what's wanted, until they run out" {
  expect available(dowels, 22.5) == 22.5
  expect available(dowels, each(45, 45.000001, 100)) == 45
  expect available([], 3) == 0 and available(dowels, 0) == 0
}

test "lots are used in the order listed, whichever is cheapest" {
  expect value_of(dowels, 10) == Cost { material: 22 }
  expect value_of(dowels, 22.5) == Cost { material: 44.5 }
  expect value_of(dowels, 45) == Cost { material: 81 }
}

test "each lot is rounded by itself under each heading, and half a cent goes up" {
  wheel = samples.lot("wheel", 1, 6.005, 1.004, 0.004999)
  expect value_of([wheel, wheel], 2) == Cost { material: 12.02, labor: 2 }
}

test "only what's taken has to fit" {
  hoard = samples.lot("gem", 9_000_000_000_000, 9_000_000_000_000)
  expect available([hoard, hoard], 2) == 2
  expect value_of([hoard, hoard], 2) == Cost { material: 18_000_000_000_000 }
  expect value_of([hoard], 1_000_000) is none
}
