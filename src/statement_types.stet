// What `statement` returns, and why it may refuse.
part of accrual

// One leg's day, in minor units: what it accrued and carried out, what it posted, and what's still
// waiting afterward. `month_to_date` adds up the amounts of this calendar month, through this day.
// If the opening position doesn't know it, it's none until the next 1st.
pub data Entry { amount: Int, carry: Carry, posted: Int, waiting: Int, month_to_date: Int? }

// One day, with the terms that were in force.
pub data Line {
  date: Date,
  is_business_day: Bool,
  terms: Terms,
  cash_per_share: Price,
  fee: Entry,
  rebate: Entry,
}

// The totals are what was accrued, whether it's posted or not. The net is the fee less the rebate.
pub type Statement {
  pub readonly lines: List<Line>,
  pub readonly fee_total: Int,
  pub readonly rebate_total: Int,
  pub readonly net: Int,
  pub readonly closing: Position,
}
  // The daily amounts add up to the totals.
  claim @lines.sum(line => line.fee.amount) == @fee_total
  claim @lines.sum(line => line.rebate.amount) == @rebate_total
  claim @net == @fee_total - @rebate_total

  // Nothing is posted on a closed day, or waits past a business day.
  claim every line in @lines { posts_only_when_open(line) }

// A change is named by its index in the list that was given, counting from 0. `wrong_start` has the
// date on which the period should start.
pub type StatementRefusal =
  | ends_before_start
  | outside_period(Size)
  | returns_too_many(Size)
  | too_large
  | wrong_start(Date)

pub StatementRefusal is Shown {
  fn text(self) -> Text {
    match self {
      :ends_before_start => "the period ends before it starts"
      :outside_period(index) => "the change at index {index} is dated outside the period"
      :returns_too_many(index) => "the change at index {index} returns more shares than are out"
      :too_large => "a product, a quantity or an amount of money is too large"
      :wrong_start(date) => "the period should start on {date}, where the last one ended"
    }
  }
}
