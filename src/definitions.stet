// The terms that the package's claims are written in. Their arithmetic is exact.
part of accrual

pub spec fn Loan.parts_per_tick(self) -> Int { @quantity * @price.units * @rate.units }

// The share of a year from one day number up to another.
pub spec fn ticks_between(convention: DayCount, first: Int, end: Int) -> Int {
  range_list(first, end).sum(day => day_ticks(convention, date_of_epoch_day(day)))
}

// There's one booking for each day of the period, in order.
pub spec fn has_each_day(bookings: [Booking], period: Period) -> Bool {
  first = epoch_day(period.start)
  bookings.size == epoch_day(period.end) - first
    and every at, booking in bookings { booking.date == date_of_epoch_day(first + at) }
}

// Each booking follows from its own day and the carry before it, and from nothing else.
pub spec fn is_booked_day_by_day(bookings: [Booking], loan: Loan, carry_in: Carry) -> Bool {
  every at, booking in bookings {
    carried = if at == 0 { carry_in } else { bookings[at - 1].carry }
    due = carried.parts + loan.parts_per_tick() * day_ticks(loan.day_count, booking.date)
    booking.amount == due / parts_per_unit and booking.carry.parts == due % parts_per_unit
  }
}

pub spec fn carry_after(bookings: [Booking], carry_in: Carry) -> Carry {
  if bookings.last() is some(last) { last.carry } else { carry_in }
}
