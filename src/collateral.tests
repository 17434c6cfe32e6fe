test cash_per_share {
  5000, 102, 100              => 5100
  5000.000001, 102, 100       => 5200
  18_725, 105, 25             => 19_675
  18_725, 102.5, 0.01         => 19_193.13
  18_725, 0, 100              => 0
  0, 102, 100                 => 0
  0.000001, 0.01, 0.000001    => 0.000001
  9_000_000_000_000, 105, 100 => none
}

const highest: Price = Price.units(Int.max_value())

test "the cash may be the highest price, but may not be rounded up past it" {
  expect cash_per_share(highest, 100, 0.000001) == highest
  expect cash_per_share(highest, 100, 0.000002) is none
  expect cash_per_share(1, 100, highest) == highest
}

test "the highest price and margin don't overflow" {
  step: Step = each(0.000001, highest)
  expect cash_per_share(highest, Margin.units(Int.max_value()), step) is none
}
