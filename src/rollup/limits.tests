// Tries each limit in NOTES.md from both sides: the last order that fits gets the right answer, and
// the next is refused. The numbers are written out, so that they can't follow a change in the code.
import ./rollup {
  Bill, Cost, Count, Minutes, Operation, PriceBreak, PurchasedPart, Quantity, Rate, estimate,
}
import ./samples { assembly, bill, component, lot, operation, part }

test "an order can be as large as a combined quantity" {
  rods = bill([part("rod", 1)], [])
  expect estimate(rods, "rod", 9_223_372_036_854).cost == Cost { material: 9_223_372_036_854 }
  expect estimate(rods, "rod", 9_223_372_036_855) fails :too_large("rod")
}

fn with_rods(uses: [Quantity]) -> Bill {
  bill([part("rod", 1)], [assembly("top", uses.map(quantity => component("rod", quantity)))])
}

test "one use can take the largest quantity" {
  expect estimate(with_rods([1_317_624_576_693.539401]), "top", 7).purchased_parts[0].needed
    == 9_223_372_036_854.775807
  expect estimate(with_rods([1_317_624_576_693.539402]), "top", 7) fails :too_large("top")
}

test "several uses can add up to the largest quantity" {
  found = estimate(with_rods([9_223_372_036_854, 0.775807]), "top", 1)
  expect found.purchased_parts[0].needed == 9_223_372_036_854.775807
  expect found.cost == Cost { material: 9_223_372_036_855 }
  expect estimate(with_rods([9_223_372_036_854, 0.775808]), "top", 1) fails :too_large("rod")
}

test "the largest quantity can leave part of a unit over, though more than that is made" {
  top = assembly("top", [component("mix", 9_223_372_036_854.775807)])
  mix = assembly("mix", [component("resin", 0.5)])
  found = estimate(bill([part("resin", 20)], [top, mix]), "top", 1)
  expect found.made_not_used
    == [rollup.Leftover { name: "mix", made: 9_223_372_036_855, left_over: 0.224193, value: 2.24 }]
}

test "more units can be started than a quantity could hold" {
  sift = operation("sift", yield: 0.000001)
  dust = bill([], [assembly("dust", [], [sift, sift])])
  expect estimate(dust, "dust", 9_223_372).breakdown[0].kind
    == :assembly(9_223_372, 9_223_372_000_000_000_000)
  expect estimate(dust, "dust", 9_223_373) fails :too_large("dust")
}

test "a requirement keeps its six places up to the most units that can be started" {
  operations: List<Operation> = [operation("sift", yield: 0.000001), operation("dry", yield: 0.9)]
  dust = bill([], [assembly("dust", [], operations)])
  expect estimate(dust, "dust", 8_301_034_833_169).breakdown[0].kind
    == :assembly(8_301_034_833_169, 9_223_372_036_854_444_445)
  expect estimate(dust, "dust", 8_301_034_833_170) fails :too_large("dust")
}

fn with_run(run: Minutes) -> Bill {
  bill([], [assembly("top", [], [operation("fit", run: run, yield: 0.9)])])
}

// Six good units take seven starts.
test "a run can take the most minutes, counting the units that are scrapped" {
  expect estimate(with_run(1_317_624_576_693.539401), "top", 6).cost
    == Cost { labor: 9_223_372_036_854.78, overhead: 4_611_686_018_427.39 }
  expect estimate(with_run(1_317_624_576_693.539402), "top", 6) fails :too_large("top")
}

test "a setup's minutes don't count toward its run's limit" {
  most: Minutes = 9_223_372_036_854.775807
  slow = bill([], [assembly("top", [], [operation("fit", setup: most, run: most)])])
  expect estimate(slow, "top", 1).cost
    == Cost { labor: 18_446_744_073_709.56, overhead: 9_223_372_036_854.78 }
}

test "one purchase can cost the largest amount" {
  expect estimate(bill([part("gem", 141_972_949_369.51)], []), "gem", 649_657).cost
    == Cost { material: 92_233_720_368_547_758.07 }
  expect estimate(bill([part("gem", 141_972_949_369.510001)], []), "gem", 649_657) fails :too_large(
    "gem"
  )
}

// The whole order takes one box, and a setup that costs 1.00 in labor and 0.50 in overhead.
fn crowns(gems_each: Quantity, box_price: Rate) -> Bill {
  parts = [component("gem", gems_each), component("box", 0.000001)]
  bill(
    [part("gem", 1_000_000_000), part("box", box_price)],
    [assembly("crown", parts, [operation("set", setup: 1)])],
  )
}

test "a batch can cost the largest amount, under all three headings together" {
  expect estimate(crowns(92_233.72, 368_547_756.57), "crown", 1000).cost
    == Cost { material: 92_233_720_368_547_756.57, labor: 1, overhead: 0.5 }
  expect estimate(crowns(92_233.72, 368_547_756.58), "crown", 1000) fails :too_large("crown")
}

test "one unit can cost a hundredth of the largest amount" {
  expect estimate(crowns(922_337, 203_685_476.08), "crown", 1).unit_cost == 922_337_203_685_477.58
  expect estimate(crowns(922_337, 203_685_476.09), "crown", 1) fails :too_large("crown")

  largest = estimate(crowns(922_337.2, 368_547_756.57), "crown", 100)
  expect largest.unit_cost == 922_337_203_685_477.5807
  expect rollup.report(largest).contains("92,233,720,368,547,758.07")
}

test "a line can add the most that one unit can cost" {
  found = estimate(crowns(922_337.2, 368_547_756.57), "crown", 100)
  expect found.breakdown.map(line => found.unit_cost_of(line))
    == [922_337_203_685_477.5807, 922_337_200_000_000, 3_685_477.5657, 0.015, 0]
  expect rollup.report(found, with_each: true).lines()[1].ends_with("  922,337,203,685,477.5807")
}

test "the lines under an assembly can come to more than the most that one unit can cost" {
  parts = [component("gem", 922_337), component("box", 0.000001), component("tag", 0.000001)]
  purchased = [part("gem", 1_000_000_000), part("box", 20_164_862_280.47), part("tag", 0.01)]
  found = estimate(bill(purchased, [assembly("crown", parts)]), "crown", 99)
  expect found.each_column(found.breakdown).map(row => row.each)
    == [922_337_203_685_477.5807, 922_337_000_000_000, 203_685_477.5806, 0.0002, -0.0001]
}

test "a part that the order doesn't need can't make it too large" {
  expect estimate(crowns(9_000_000_000_000, 2), "box", 1000).cost == Cost { material: 2000 }
}

fn with_rods_on_hand(extra: Quantity) -> Bill {
  Bill { ..with_rods([1]), stock: [lot("rod", 9_223_372_036_854, 1_000_000), lot("rod", extra, 1)] }
}

test "a part's lots can add up to the largest quantity, whatever they're worth" {
  expect estimate(with_rods_on_hand(0.775807), "top", 1).stocked_parts[0].on_hand
    == 9_223_372_036_854.775807
  expect estimate(with_rods_on_hand(0.775808), "top", 1) fails :too_large("rod")
}

test "if a part's lots and the cost of each are both too large, it's the part that's named" {
  most: Quantity = 9_223_372_036_854
  stock = [lot("box", most, 1), lot("box", most, 1)]
  expect estimate(crowns(922_338, 1), "crown", 1) fails :too_large("crown")
  expect estimate(Bill { ..crowns(922_338, 1), stock }, "crown", 1) fails :too_large("box")
}

fn with_kept_rods(used: Quantity, minimum: Count, price: Rate) -> Bill {
  rod = PurchasedPart {
    name: "rod",
    prices: [PriceBreak { from: minimum, price }],
    keep_surplus: true,
  }

  Bill { ..with_rods([used]), purchased: [rod] }
}

test "the largest quantity can be added, from a purchase that's larger still" {
  rods = estimate(with_kept_rods(0.224193, 9_223_372_036_855, 1), "top", 1).stocked_parts[0]
  expect rods.added == 9_223_372_036_854.775807 and rods.left == rods.added
  expect estimate(with_kept_rods(0.224192, 9_223_372_036_855, 1), "top", 1) fails :too_large("rod")
}

test "what the supplier is paid has to fit, even if the surplus is kept" {
  found = estimate(with_kept_rods(1, 649_657, 141_972_949_369.51), "top", 1)
  expect found.cost == Cost { material: 141_972_949_369.51 }
  expect found.stocked_parts[0].value_added == 92_233_578_395_598_388.56
  expect estimate(with_kept_rods(1, 649_657, 141_972_949_369.510001), "top", 1) fails :too_large(
    "rod"
  )
}

test "a higher break has no limit, whether it saves or costs too much to hold" {
  most = 9_223_372_036_854_775_807
  rod = samples.priced("rod", [(1, 2), (most - 1, 1), (most, 0)])
  [buy] = estimate(bill([rod], []), "rod", 1).cheaper_to_buy else panic("one part is bought")
  expect buy.purchase.quantity == most and buy.saving == 2
}

test "the value added doesn't count toward the batch's limit" {
  stocked = Bill { ..with_kept_rods(2, 649_657, 141_972_949_369.51), stock: [lot("rod", 1, 5)] }
  expect estimate(stocked, "top", 1).cost == Cost { material: 141_972_949_374.51 }
}

test "the value taken can be the largest amount, under all three headings together" {
  var stocked = Bill { ..with_rods([1]), stock: [lot("top", 649_657, 141_972_949_367.51, 1, 1)] }
  expect estimate(stocked, "top", 649_657).cost.total() == 92_233_720_368_547_758.07

  stocked.stock[0].overhead = 1.000001
  expect estimate(stocked, "top", 649_657) fails :too_large("top")
}

test "nothing under an assembly that isn't made can make the order too large" {
  most: Quantity = 9_223_372_036_854
  top = assembly(
    "top",
    [component("gem", most)],
    [operation("set", run: 9_223_372_036_854, yield: 0.000001)],
  )
  stock = [lot("top", 5, 1), lot("gem", most, 1), lot("gem", most, 1)]
  source = bill([part("gem", 1_000_000_000)], [top], stock)
  expect estimate(source, "top", 5).cost == Cost { material: 5 }
  expect estimate(source, "top", 6) fails :too_large("top")
}
