// Finds the dots and spaces that were typed for dashes, as in 本町1・2・3 and 本町1 2 3. The
// numbers are read from a copy that has dashes there, so both spellings get the same answer.
import ./characters { first_is, is_dot, skip_separator, trim_start }
import ./numeral

// A character that counts as a dash. Its position is in bytes from the address's end, so it's the
// same whichever name the address is taken to begin with.
pub data Mark { from_end: Size }

// Returns the mark that begins the text, if that follows a 丁目's number whose 丁目 is left out.
pub fn after_chome(text: Str) -> Mark? { (try cut_dot(text)).0 }

// Finds the marks after the block and the house, in what follows a district's name.
pub fn find(text: Str) -> List<Mark> {
  var marks = List<Mark>()
  var rest =
    after_number(if cut_dot(text) is some((_, after)) { after } else { text }) else return marks
  if trim_start(rest).strip_prefix("番") is some(after) {
    rest = after.trim_prefix("地")
  } else if cut_dot(rest) is some((mark, after)) {
    marks.push(mark)
    rest = after
  }

  rest = after_number(rest) else return marks
  if cut_dot(rest) is some((mark, _)) { marks.push(mark) }
  marks
}

fn after_number(text: Str) -> Str? {
  (run, rest) = numeral.split_first(skip_separator(text))
  if run.is_empty() { none } else { rest }
}

// Returns the dot that begins the text, and the text from the number that has to follow it.
fn cut_dot(text: Str) -> (Mark, Str)? {
  var rest = trim_start(text)
  mark = Mark { from_end: rest.size }
  if not is_dot(try rest.next_char()) { return none }
  after = trim_start(rest)
  if first_is(after, numeral.is_numeral) { (mark, after) } else { none }
}

// Puts a dash in the place of each mark.
pub fn write(text: Str, marks: [Mark]) -> Text {
  var written = "", rest = text
  loop {
    is_marked = marks.any(it => it.from_end == rest.size)
    c = rest.next_char() else return written
    written.push_char(if is_marked { '-' } else { c })
  }
}
