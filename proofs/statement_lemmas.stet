// What the rules about a statement in proved.stet rest on.
part of proved

proof fn accrue_one_day(loan: Loan, day: Period, carry_in: Carry) {
  require epoch_day(day.end) == epoch_day(day.start) + 1

  product = loan.parts_per_tick() * day_ticks(loan.day_count, day.start)
  claim if fits_128_bits(product) {
    accrue(loan, day, carry_in) returns accrued
      and accrued.total == (carry_in.parts + product) / parts_per_unit
      and accrued.carry.parts == (carry_in.parts + product) % parts_per_unit
  }

  time.epoch_day_round_trip(day.start)
  prove parts_earned(loan, day) == product
}

proof fn each_product_fits(lines: [Line], at: Size) {
  require at < lines.size, products_fit(lines)

  claim fits_128_bits(lines[at].fee_product()) and fits_128_bits(lines[at].rebate_product())

  // The other days can only add to each sum.
  sum_without(lines, at, line => line.fee_product().abs())
  sum_without(lines, at, line => line.rebate_product().abs())
}
