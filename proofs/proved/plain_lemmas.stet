// The lemmas behind proved.stet's rules on splitting and comparing plain accruals.
part of proved

// Both rules on splitting use this. If one called the other instead, that one would then be proved
// only for the calendar that it was passed.
proof fn a_period_splits(
  loan: Loan,
  period: Period,
  middle: Date,
  carry_in: Carry,
  calendar: readonly fn(Date) -> Bool,
) {
  require period.start <= middle <= period.end

  claim if accrue_on(loan, period, carry_in, calendar) returns whole {
    early = accrue_on(loan, Period { ..period, end: middle }, carry_in, calendar)
    late = accrue_on(loan, Period { ..period, start: middle }, early.carry, calendar)
    make_up_the_whole(early, late, whole)
  }

  both_pieces_fit(loan, period, middle, calendar)
  if accrue_on(loan, period, carry_in, calendar) returns whole {
    early = accrue_on(loan, Period { ..period, end: middle }, carry_in, calendar)
    late = accrue_on(loan, Period { ..period, start: middle }, early.carry, calendar)
    bookings_join(early.bookings, late.bookings, loan, carry_in)
    same_days_book_the_same(early.bookings + late.bookings, whole.bookings, loan, carry_in)
  }
}

proof fn both_pieces_fit(
  loan: Loan,
  period: Period,
  middle: Date,
  calendar: readonly fn(Date) -> Bool,
) {
  require period.start <= middle <= period.end

  all_ticks = loan.ticks_between(epoch_day(period.start), epoch_day(period.end), calendar)
  early_ticks = loan.ticks_between(epoch_day(period.start), epoch_day(middle), calendar)
  late_ticks = loan.ticks_between(epoch_day(middle), epoch_day(period.end), calendar)
  claim early_ticks + late_ticks == all_ticks
  claim if fits_128_bits(loan.parts_per_tick() * all_ticks) {
    fits_128_bits(loan.parts_per_tick() * early_ticks)
      and fits_128_bits(loan.parts_per_tick() * late_ticks)
  }

  less_time_fits(loan.parts_per_tick(), early_ticks, all_ticks)

  // The late piece fits for the same reason.
  less_time_fits(loan.parts_per_tick(), late_ticks, all_ticks)
}

proof fn bookings_join(early: [Booking], late: [Booking], loan: Loan, carry_in: Carry) {
  require is_booked_day_by_day(early, loan, carry_in)
  require is_booked_day_by_day(late, loan, carry_after(early, carry_in))

  claim is_booked_day_by_day(early + late, loan, carry_in)
}

proof fn same_days_book_the_same(a: [Booking], b: [Booking], loan: Loan, carry_in: Carry) {
  require a.size == b.size
  require every at in 0..a.size {
    a[at].date == b[at].date and a[at].is_accruing == b[at].is_accruing
  }

  require is_booked_day_by_day(a, loan, carry_in), is_booked_day_by_day(b, loan, carry_in)

  claim a == b

  prove every at in 0..a.size { a[at] == b[at] }
}
