test "a length is whole pages, eighths or both" {
  expect parse("2") == 16
  expect parse("3/8") == 3
  expect parse("2 3/8") == 19
  expect parse("19/8") == 19
  expect parse("0") == 0
}

test "anything else isn't a length" {
  expect parse(each("", "1/2", "2.5", "-1", "+1", "1 8/8", "1 2", "/8", "1/8 1", "1 1/8 1/8"))
    is none
}

test "a length that's too large to count is refused" {
  expect parse("1152921504606846975 7/8") == Int.max_value()
  expect parse("1152921504606846976") is none
  expect parse("9223372036854775808/8") is none
}

test "eighths aren't reduced" {
  expect [0, 4, 8, 22].map(length => show(length)) == ["0", "4/8", "1", "2 6/8"]
}

test "a length reads back as it was written" (length: Eighths) {
  expect parse(show(length)) == length
}
