// A back office's loans come from files, so these read them as an importer would.
import accrual { BasisPoints, Carry, DayCount, Loan, MinorUnits, Price, Quantity }
import csv

fn read_price(text: Str) -> Price? { Price.of(try MinorUnits.read(text)) }

test "a number is read exactly, or not at all" {
  expect read_price("18725.000001") == Price.units(18_725_000_001)
  expect read_price("18725.0000001") is none
  expect read_price("-1") is none
  expect BasisPoints.read("-37.0625") == BasisPoints.units(-370_625)
  expect BasisPoints.read("37.00001") is none
}

data Row is csv.Csv {
  quantity: Quantity,
  price: Price,
  rate: BasisPoints,
  day_count: DayCount,
  carry: Carry,
}

const header = "quantity,price,rate,day_count,carry\n"

test "a loan and its carry can be read from CSV" {
  rows = csv.decode<Row>("{header}25000,18725.5,-37.5,thirty_360,-7/9\n", ',')
  carry = Carry.of(-7, 9) else panic("that's exact")
  expect rows
    == [Row { quantity: 25_000, price: 18_725.5, rate: -37.5, day_count: :thirty_360, carry }]
}

test "a row with a number out of range is rejected" {
  row = each("-1,1,1,actual_360,0", "1,-1,1,actual_360,0", "1,1,1,actual_360,3/2")
  expect csv.decode<Row>("{header}{row}\n", ',') fails _
}
