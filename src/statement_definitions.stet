// The terms that a statement's claims are written in. Their arithmetic is exact.
part of accrual

pub spec fn posts_only_when_open(line: Line) -> Bool {
  if line.is_business_day {
    line.fee.waiting == 0 and line.rebate.waiting == 0
  } else {
    line.fee.posted == 0 and line.rebate.posted == 0
  }
}

// For each leg, what was waiting plus the total accrued is what's posted plus what's left waiting.
pub spec fn accounts_for_every_unit(drawn: Statement, opening: Position) -> Bool {
  opening.fee.waiting + drawn.fee_total
      == drawn.lines.sum(line => line.fee.posted) + drawn.closing.fee.waiting
    and opening.rebate.waiting + drawn.rebate_total
      == drawn.lines.sum(line => line.rebate.posted) + drawn.closing.rebate.waiting
}
