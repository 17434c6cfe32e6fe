// Stand-ins for an importer's own types, which some of the proofs need.
part of proved

// A record that holds a carry.
pub data SavedCarry is Json { carry: Carry }

pub data CalendarFailure { code: Int }

// A generic function is only proved for the types that it's called with, so this call has
// accrue_on's claims proved for a calendar that can fail.
pub fn accrue_on_failing_calendar(
  loan: Loan,
  period: Period,
  carry_in: Carry,
  calendar: readonly fn(Date) -> Bool fails CalendarFailure,
) -> Accrual fails accrual.Refusal | CalendarFailure {
  accrue_on(loan, period, carry_in, calendar)
}

// The same, for a statement.
pub fn statement_with_failing_calendar(
  opening: Position,
  changes: [Change],
  period: Period,
  calendar: readonly fn(Date) -> Bool fails CalendarFailure,
) -> accrual.Statement fails accrual.StatementRefusal | CalendarFailure {
  statement(opening, changes, period, calendar)
}
