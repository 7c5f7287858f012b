test "a range includes both its ends, and ranges may come in any order" {
  blocks = parse("9,3-5,4") else panic("it's well formed")
  expect List.filled_by(12, n => n).filter(n => blocks.has(n)) == [3, 4, 5, 9]
}

test "a malformed range is refused" {
  expect parse(each("", "5-3", "1-", "-1", "1,,2", "1-2-3", "a", "100000000")) is none
}
