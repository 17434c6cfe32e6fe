// The terms that the claims of `accrue` and `accrue_on` are written in. Their arithmetic is exact.
part of accrual

pub spec fn Loan.parts_per_tick(self) -> Int { @quantity * @price.units * @rate.units }

// The share of a year that accrues from one day number up to another.
pub spec fn Loan.ticks_between<E>(
  self,
  first: Int,
  end: Int,
  calendar: fn(Date) -> Bool fails E,
) -> Int {
  range_list(first, end).sum(day => {
    date = date_of_epoch_day(day)
    if calendar(date) returns true { day_ticks(@day_count, date) } else { 0 }
  })
}

// The calendar doesn't fail on any day of the period.
pub spec fn answers_each_day<E>(calendar: fn(Date) -> Bool fails E, period: Period) -> Bool {
  every day in epoch_day(period.start)..epoch_day(period.end) {
    calendar(date_of_epoch_day(day)) returns _
  }
}

pub spec fn follows_calendar<E>(bookings: [Booking], calendar: fn(Date) -> Bool fails E) -> Bool {
  every booking in bookings { booking.is_accruing == (calendar(booking.date) returns true) }
}

// There's one booking for each day of the period, in order.
pub spec fn has_each_day(bookings: [Booking], period: Period) -> Bool {
  first = epoch_day(period.start)
  bookings.size == epoch_day(period.end) - first
    and every at, booking in bookings { booking.date == date_of_epoch_day(first + at) }
}

// Each booking follows from its own day and the carry before it, and from nothing else.
pub spec fn is_booked_day_by_day(bookings: [Booking], loan: Loan, carry_in: Carry) -> Bool {
  every at, booking in bookings {
    carried = if at == 0 { carry_in } else { bookings[at - 1].carry }
    ticks = if booking.is_accruing { day_ticks(loan.day_count, booking.date) } else { 0 }
    due = carried.parts + loan.parts_per_tick() * ticks
    booking.amount == due / parts_per_unit and booking.carry.parts == due % parts_per_unit
  }
}

pub spec fn carry_after(bookings: [Booking], carry_in: Carry) -> Carry {
  if bookings.last() is some(last) { last.carry } else { carry_in }
}
