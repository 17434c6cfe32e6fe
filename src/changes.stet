// The marks, re-rates and returns that change a loan's terms.
part of accrual

// A change counts from the start of its date, whether that's a business day or not.
pub data Change { date: Date, action: Action }

pub type Action =
  | set_price(Price)
  | set_fee_rate(BasisPoints)
  | set_rebate_rate(BasisPoints)
  | lend_shares(Quantity)
  | return_shares(Quantity)

// For each day of the period, returns the indexes of its changes, in the order listed.
fn indexes_by_day(changes: [Change], period: Period) -> List<List<Size>> fails StatementRefusal {
  require period.start <= period.end
  claim if succeeds {
    result.size == epoch_day(period.end) - epoch_day(period.start)
  }

  claim if succeeds {
    every indexes in result {
      every index in indexes { index < changes.size }
    }
  }

  first = period.start.day_number()
  var by_day = List.filled(period.end.day_number() - first, List<Size>())
  for index, change in changes {
    invariant by_day.size == epoch_day(period.end) - first
    invariant every indexes in by_day {
      indexes.size <= index and every listed in indexes { listed < index }
    }

    if not (period.start <= change.date < period.end) { fail :outside_period(index) }
    by_day[change.date.day_number() - first].push(index)
  }

  by_day
}

// Returns the terms after the changes at these indexes, which apply one by one.
fn Terms.after(self, changes: [Change], indexes: [Size]) -> Terms fails StatementRefusal {
  proved require every index in indexes { index < changes.size }

  var terms = self
  for index in indexes {
    match changes[index].action {
      :set_price(price) => terms.price = price
      :set_fee_rate(rate) => terms.fee_rate = rate
      :set_rebate_rate(rate) => terms.rebate_rate = rate
      :lend_shares(shares) => {
        terms.quantity = terms.quantity.checked_add(shares) else fail :too_large
      }
      :return_shares(shares) => {
        if shares > terms.quantity { fail :returns_too_many(index) }
        terms.quantity -= shares
      }
    }
  }

  terms
}
