// A damaged carry mustn't be read as some other amount. std doesn't claim what its parser refuses,
// so these compare Carry.read with a plain reader that has integers of any size.
import accrual { Carry, parts_per_unit }
import big { Integer }

// Digits after an optional sign, if they fit in an i128.
fn whole_number(text: Str) -> Integer? {
  digits = text.strip_prefix("-") else text.strip_prefix("+") else text
  if digits.is_empty() { return none }

  var number = Integer.from_int(0)
  for digit in digits.bytes {
    number = number.mul_int(10).add(Integer.from_int(try digit.to_digit(10)))
  }

  if text.starts_with("-") { number = number.mul_int(-1) }
  _ = try number.to_i128()
  number
}

fn plain_parts(text: Str) -> i128? {
  (above, below) = text.cut('/')
  numerator = try whole_number(above)
  denominator = try whole_number(below else "1")
  if numerator.abs().compare(denominator) >= 0 { return none }

  division = try numerator.mul(Integer.from_i128(parts_per_unit)).div_rem_truncated(denominator)
  if division.remainder != Integer.from_int(0) { return none }
  division.quotient.to_i128()
}

test "every short text is read as its fraction, or refused" {
  var texts: List<Text> = [""]
  for _ in 0..5 {
    texts = texts.flat_map(text => "014+-/. e".char_list().map(next => "{text}{next}"))
    expect texts.filter(text => Carry.read(text)?.parts != plain_parts(text)) == []
  }
}

// Small numbers, and those beside each size at which a reader could wrap or give up.
fn edge_numbers() -> List<Text> {
  two = Integer.from_int(2)
  edges =
    [0, 63, 64, 125, 126, 127, 128].map(bits => two.pow(bits)) + [Integer.from_i128(parts_per_unit)]
  edges
    .flat_map(edge => [-1, 0, 1, 4].map(step => edge.add(Integer.from_int(step))))
    .flat_map(number => ["{number}", "-{number}", "000{number}"])
}

test "a fraction of huge numbers is read exactly, or refused" {
  numbers = edge_numbers()
  texts = numbers + numbers.flat_map(above => numbers.map(below => "{above}/{below}"))
  expect texts.filter(text => Carry.read(text)?.parts != plain_parts(text)) == []
}

test "a saved carry with a stray character is read as what it now says, or refused" (
  parts: i128,
  at: Size,
  stray: Char,
) {
  saved = "{Carry.of(parts % parts_per_unit, parts_per_unit) else panic("that's exact")}"
  cut = at % (saved.size + 1)
  text = "{saved[..cut]}{stray}{saved[cut..]}"
  expect Carry.read(text)?.parts == plain_parts(text)
}
