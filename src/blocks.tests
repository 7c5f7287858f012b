test "a range includes both its ends, and ranges may come in any order" {
  blocks = parse("9,3-5,4") else panic("it's well formed")
  expect List.filled_by(12, n => n).filter(n => blocks.has(n)) == [3, 4, 5, 9]
}

test "a malformed range is refused" {
  expect parse(each("", "5-3", "1-", "-1", "1,,2", "1-2-3", "a", "100000000")) is none
}

type Small = Int where 0 <= it <= 12

fn blocks_of(pairs: [(Small, Small)]) -> Blocks {
  parse(pairs.map(((a, b)) => "{min(a, b)}-{max(a, b)}").join(",")) else panic("it's well formed")
}

test "merging ranges neither adds a block nor loses one" (
  one: (Small, Small),
  more: List<(Small, Small)>,
  inner: (Small, Small),
) {
  pairs = more + [one]
  blocks = blocks_of(pairs)
  for n in 0..=13 {
    expect blocks.has(n) == pairs.any(((a, b)) => a <= n <= b or b <= n <= a)
  }

  wanted = blocks_of([inner])
  expect blocks.covers(wanted)
    == List.filled_by(13, n => n).all(n => blocks.has(n) or not wanted.has(n))
}
