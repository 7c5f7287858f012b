// Finds the dots and spaces that were typed for dashes, as in 本町1・2・3 and 本町1 2 3. The
// numbers are read from a copy that has dashes there, so both spellings have the same readings.
// Their answers can still differ. 五日市5-3-101 is accepted and 五日市5 3・101 isn't, since
// doubts.stet looks at what was really typed around a lot's branch.
import ./characters { first_is, is_dash, is_dot, last_is, skip_separator, trim_start }
import ./numeral
import ./markers

// A character that counts as a dash. Its position is in bytes from the address's end, so it's the
// same whichever name the address is taken to begin with.
pub data Mark { from_end: Size, is_dot: Bool }

// Returns the mark that begins the text, if that follows a 丁目's number whose 丁目 is left out.
pub fn after_chome(text: Str) -> Mark? { (cut_dot(text) else try cut_spaces(text)).0 }

// Returns whether the text begins with a dot that a number follows.
pub fn begins_with_dot(text: Str) -> Bool { cut_dot(text) is not none }

// Finds the marks after the block and the house, in what follows a district's name.
pub fn find(text: Str) -> List<Mark> {
  from_block = if cut_dot(text) is some((_, after)) { after } else { text }
  var rest = after_number(from_block) else return []
  var marks = List<Mark>()
  if trim_start(rest).strip_prefix("番") is some(after) {
    rest = after.trim_prefix("地")
  } else if (cut_dot(rest) else cut_spaces_before_house(rest)) is some((mark, after)) {
    marks.push(mark)
    rest = after
  }

  rest = after_number(rest) else return marks
  if cut_dot(rest) is some((mark, _)) { marks.push(mark) }
  marks
}

fn after_number(text: Str) -> Str? {
  (run, rest) = numeral.split_first(skip_separator(text))
  if run.is_empty() { none } else { rest }
}

// Returns the dot that begins the text, and the text from the number that has to follow it.
fn cut_dot(text: Str) -> (Mark, Str)? {
  var rest = trim_start(text)
  mark = Mark { from_end: rest.size, is_dot: true }
  if not is_dot(try rest.next_char()) { return none }
  after = trim_start(rest)
  if first_is(after, numeral.is_numeral) { (mark, after) } else { none }
}

// Like `cut_dot`, but for spaces. The number has to stand alone, as that of 2F or 三井ビル doesn't.
fn cut_spaces(text: Str) -> (Mark, Str)? {
  if not first_is(text, c => c.is_space()) { return none }
  after = trim_start(text)
  (run, rest) = numeral.split_first(after)
  stands_alone = rest.is_empty() or first_is(rest, c => c.is_space() or is_dash(c) or is_dot(c))
  if run.is_empty() or not stands_alone { return none }
  (Mark { from_end: text.size, is_dot: false }, after)
}

// After spaces alone, a number such as 101 or 012 may be an apartment.
fn cut_spaces_before_house(text: Str) -> (Mark, Str)? {
  (mark, after) = try cut_spaces(text)
  house = try numeral.digits(numeral.split_first(after).0)
  if house.size < markers.usual_apartment_digits { (mark, after) } else { none }
}

// Puts a dash for the spaces at this position, if they part two numbers and `after_chome` passes
// them over, as it does in 栄町2 101番地.
pub fn write_for_spaces(text: Str, from_end: Int) -> Text? {
  rest = text.last_bytes(from_end)
  before = text.trim_suffix(rest)
  parts_numbers = first_is(rest, c => c.is_space())
    and last_is(before, numeral.is_numeral)
    and numeral.starts_with_numeral(trim_start(rest))
  if parts_numbers and after_chome(rest) is none { "{before}-{trim_start(rest)}" } else { none }
}

// Puts a dash in the place of each mark.
pub fn write(text: Str, marks: [Mark]) -> Text {
  var written = "", rest = text
  loop {
    is_marked = marks.any(it => it.from_end == rest.size)
    c = rest.next_char() else return written
    written.push_char(if is_marked { '-' } else { c })
  }
}
