// The lemmas that a statement's own claims rest on.
part of accrual

// These are the indexes of the date's changes, in the order listed.
spec fn are_indexes_on(indexes: [Size], changes: [Change], date: Date) -> Bool {
  indexes.size == changes_on(changes, date).size and every turn, index in indexes {
    index < changes.size
      and changes[index].date == date
      and changes_on(changes[..index], date).size == turn
  }
}

proof fn one_more_change(changes: [Change], index: Size, date: Date) {
  require index < changes.size

  claim changes_on(changes[..index + 1], date)
    == changes_on(changes[..index], date)
      + if changes[index].date == date { [changes[index]] } else { [] }
}

proof fn earlier_changes_come_first(changes: [Change], index: Size, date: Date) {
  require index < changes.size, changes[index].date == date

  earlier = changes_on(changes[..index], date)
  claim earlier.size < changes_on(changes, date).size
  claim changes_on(changes, date)[..earlier.size] == earlier
  claim changes_on(changes, date)[earlier.size] == changes[index]

  one_more_change(changes, index, date)
  filter_join(changes[..index + 1], changes[index + 1..], change => change.date == date)
}

proof fn one_more_day(date: Date, opening: Position, changes: [Change], next: Date) {
  require epoch_day(next) == epoch_day(date) + 1
  decreases changes.size

  claim quantity_before(next, opening, changes)
    == quantity_before(date, opening, changes) + changes_on(changes, date).sum(shares_added)

  if changes.last() is some(last) {
    one_more_day(date, opening, changes[..changes.size - 1], next)
    one_more_change(changes, changes.size - 1, date)
    time.epoch_day_round_trip(date)
    time.epoch_day_round_trip(last.date)
    prove (last.date < next) == (last.date < date or last.date == date)
  }
}

proof fn one_more_line(
  lines: [Line],
  line: Line,
  opening: Position,
  changes: [Change],
  start: Date,
) {
  require is_drawn_day_by_day(lines, opening, changes, start)
  require line.date == date_of_epoch_day(epoch_day(start) + lines.size)
  require line.follows(position_after(lines, lines.size, opening), changes)

  claim is_drawn_day_by_day(lines + [line], opening, changes, start)
}
