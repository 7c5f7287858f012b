// Sets of block numbers, which a table writes as in "1-20,25".

pub const max_number = 99_999_999  // The most that kanji can write with units up to 万.

pub type Number = Int where 0 <= it <= max_number

pub data Range { first: Number, last: Number } where first <= last

// The ranges are in order, with a gap between each and the next.
pub data Blocks { ranges: List<Range> }

pub fn Blocks.has(self, block: Int) -> Bool {
  @ranges.any(range => range.first <= block <= range.last)
}

pub spec fn Blocks.includes(self, other: Blocks) -> Bool {
  every block: Int {
    if other.has(block) { @has(block) }
  }
}

pub fn Blocks.covers(self, other: Blocks) -> Bool {
  claim if result { @includes(other) }

  other.ranges.all(
    inner => @ranges.any(outer => outer.first <= inner.first and inner.last <= outer.last)
  )
}

// Whether one range, such as "1-20" or "25", has the block.
pub spec fn spans(range: [u8], block: Int) -> Bool {
  (start, end) = range.cut('-')
  value_of_digits(start, 10) <= block <= value_of_digits(end else start, 10)
}

pub spec fn lists(ranges: [u8], block: Int) -> Bool {
  any range in ranges.parts(',') { spans(range, block) }
}

pub fn parse(text: Str) -> Blocks? {
  claim if result is some(parsed) {
    every block: Int { parsed.has(block) == lists(text, block) }
  }

  var ranges = List<Range>()
  for part in text.split(',') { ranges.push(try parse_range(part)) }
  Blocks { ranges: merged(ranges) }
}

spec fn is_within(ranges: [Range], block: Int) -> Bool {
  any range in ranges { range.first <= block <= range.last }
}

fn merged(ranges: [Range]) -> List<Range> {
  claim every block: Int { is_within(result, block) == is_within(ranges, block) }

  var apart = List<Range>()
  sorted = ranges.sorted_by(it => it.first)
  for at, range in sorted {
    invariant every block: Int { is_within(apart, block) == is_within(sorted[..at], block) }
    invariant every done in apart {
      every next in sorted[at..] { done.first <= next.first }
    }

    if apart.last() is some(previous) and range.first <= previous.last + 1 {
      apart[apart.size - 1] = Range { first: previous.first, last: max(previous.last, range.last) }
    } else {
      apart.push(range)
    }
  }

  apart
}

fn parse_range(text: Str) -> Range? {
  claim if result is some(range) {
    every block: Int { (range.first <= block <= range.last) == spans(text, block) }
  }

  (start, end) = text.cut('-')
  first = try parse_number(start)
  last = try parse_number(end else start)
  if first <= last { Range { first, last } } else { none }
}

pub fn parse_number(text: Str) -> Number? { Number.of(try text.parse_digits(10)) }
