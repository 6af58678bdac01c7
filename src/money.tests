test "an amount has no decimals or exactly two" {
  expect parse("450") == 45_000
  expect parse("65.50") == 6_550
  expect parse("0.07") == 7
  expect parse("{each("0", "0.00", "000")}") == 0
  expect parse("00000000000000000000000012.30") == 1_230
  expect parse(each("", ".", ".50", "5.", "5.5", "5.500", "5.5.", "1.00.00", "5,50")) is none
}

test "an amount is only digits" {
  expect parse(each("-5", "+5", "-0", "5.-1", "5.+1", "1,000", "1 000", "1_000", "5. 1")) is none
  expect parse(each("€5", "5 EUR", "1e3", "0x10", "٥", "5.é")) is none
}

test "the largest amount is 9999999.99" {
  expect parse("9999999.99") == 999_999_999
  expect parse(each("10000000", "10000000.00", "{Int.max_value()}", "9".repeat(40))) is none
}

test "an amount is written with two decimals and no separators" {
  expect [0, 5, 50, 123_456_700].map(cents => show(cents)) == ["0.00", "0.05", "0.50", "1234567.00"]
}

test "an amount reads back as it's written" (amount: Amount) {
  expect parse(show(amount)) == amount
}

test "a change has a sign, unless there's none" {
  expect [-105, -5, 0, 5].map(cents => show_change(cents)) == ["-1.05", "-0.05", "0.00", "+0.05"]
}
