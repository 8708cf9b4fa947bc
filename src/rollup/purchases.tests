// These are out of order on purpose.
const bolt_prices: PriceBreaks = [
  PriceBreak { from: 100, price: 0.2 },
  PriceBreak { from: 1000, price: 0.125 },
  PriceBreak { from: 10, price: 0.3 },
]

test "a break begins at its own quantity, and prices every unit" {
  expect buy(bolt_prices, 99)?.cost == 29.7
  expect buy(bolt_prices, 100)?.cost == 20
  expect buy(bolt_prices, 1000)?.cost == 125
}

test "nothing extra is bought to reach a break" { expect buy(bolt_prices, 999)?.quantity == 999 }

test "the smallest break is a minimum order" {
  expect buy(bolt_prices, 3)
    == Purchase { quantity: 10, price_break: PriceBreak { from: 10, price: 0.3 }, cost: 3 }
}

test "a purchase is rounded once, and not for each unit" {
  expect buy(bolt_prices, 1001)?.cost == 125.13
}

test "a higher break applies even if it's dearer" {
  expect buy([PriceBreak { from: 1, price: 1 }, PriceBreak { from: 5, price: 2 }], 5)?.cost == 10
}

test "a cost that's too large to hold is refused" {
  expect buy(bolt_prices, Int.max_value()) is none
}

test "the order's part of a purchase is rounded, and the surplus gets the rest" {
  tape = buy([PriceBreak { from: 1, price: 3.35 }], 1) else panic("it fits")
  expect surplus_value(tape, 0.5) == 1.67
  expect surplus_value(tape, 1) == 0 and surplus_value(tape, 0.000001) == 3.35
}
