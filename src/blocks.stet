// Sets of block numbers, which a table writes as in "1-20,25".

pub const max_number = 99_999_999  // The most that kanji can write with units up to 万.

pub type Number = Int where 0 <= it <= max_number

pub data Range { first: Number, last: Number } where first <= last

// The ranges are in order, with a gap between each and the next.
pub data Blocks { ranges: List<Range> }

pub fn Blocks.has(self, block: Int) -> Bool {
  @ranges.any(range => range.first <= block <= range.last)
}

pub fn Blocks.covers(self, other: Blocks) -> Bool {
  other.ranges.all(
    inner => @ranges.any(outer => outer.first <= inner.first and inner.last <= outer.last)
  )
}

pub fn parse(text: Str) -> Blocks? {
  var ranges = List<Range>()
  for part in text.split(',') { ranges.push(try parse_range(part)) }
  Blocks { ranges: merged(ranges) }
}

fn merged(ranges: [Range]) -> List<Range> {
  var apart = List<Range>()
  for range in ranges.sorted_by(it => it.first) {
    if apart.last() is some(previous) and range.first <= previous.last + 1 {
      apart[apart.size - 1] = Range { first: previous.first, last: max(previous.last, range.last) }
    } else {
      apart.push(range)
    }
  }

  apart
}

fn parse_range(text: Str) -> Range? {
  (start, end) = text.cut('-')
  first = try parse_number(start)
  last = try parse_number(end else start)
  if first <= last { Range { first, last } } else { none }
}

fn parse_number(text: Str) -> Number? { Number.of(try text.parse_digits(10)) }
