// Finds the number that 号室 marks as an apartment, wherever it stands, and deals with the brackets
// and words around it.
import unicode
import ./characters { is_particle, is_word_letter, last_is, trim_end, trim_gap_end, trim_gap_start }
import ./numeral

// Splits the text just after the first 号室 that follows a number. Returns none if there isn't one.
pub fn cut(text: Str) -> (Str, Str)? {
  var rest = text
  loop {
    (before, after) = rest.cut_text("号室")
    rest = try after
    if last_is(trim_end(before), numeral.is_numeral) { return (text.trim_suffix(rest), rest) }
  }
}

// If a kanji follows that 号室, the 室 may begin a name, as in 5号室町ビル. This cuts the text
// before it.
pub fn cut_before_name(text: Str) -> (Str, Text)? {
  (home, words) = try cut(text)
  if characters.first_is(words, characters.is_any_kanji) {
    (home.trim_suffix("室"), "室{words}")
  } else {
    none
  }
}

// Cuts the text after its apartment, without the round brackets that are around just the apartment,
// or around it and all that comes before it.
pub fn split(typed: Str) -> (Text, Text)? {
  var text: Text = typed
  loop {
    (home, words) = try cut(text)
    text = without_inner_pair(home, words)
      else without_outer_pair(home, words)
      else return (home, trim_gap_start(words))
  }
}

// Drops the brackets from "桜荘(101号室)". The space keeps a name's last numeral from the number.
fn without_inner_pair(home: Str, words: Str) -> Text? {
  (name, _) = numeral.split_last(trim_end(home.trim_suffix("号室")))
  var before = trim_gap_end(name), after = trim_gap_start(words)
  is_pair = before.next_back() is some('(' | '（') and after.next_char() is some(')' | '）')
  if is_pair { "{before} {home.trim_prefix(name)}{after}" } else { none }
}

// Drops the brackets from "(桜荘101号室)", but none from "(東館)桜荘101号室(山田様方)".
fn without_outer_pair(home: Str, words: Str) -> Text? {
  var opened = characters.skip_separator(home)
  if opened.next_char() is not some('(' | '（') { return none }
  text = opened + words
  (inside, after) = try cut_at_closing(text)
  if inside.size >= opened.size { " {inside} {after}" } else { none }
}

// Returns what's on each side of the first round bracket that closes without having opened.
fn cut_at_closing(text: Str) -> (Str, Str)? {
  var depth = 0
  for (at, c) in unicode.char_indices(text) {
    if c is '(' | '（' { depth += 1 } else if c is ')' | '）' { depth -= 1 }
    if depth < 0 { return (text[..at], text[at + c.utf8_size()..]) }
  }

  none
}

// Joins what was on each side of an apartment, keeping any brackets against what they enclose.
// Returns none if they'd enclose nothing, or if there's something other than words, as の2 is.
pub fn join(building: Str, words: Str) -> Text? {
  (name, opening) = unicode.split_suffix_where(building, is_opening)
  (closing, rest) = unicode.split_prefix_where(words, is_closing)
  if not opening.is_empty() and not closing.is_empty() { return none }

  added = trim_gap_start(rest)
  is_words = added.is_empty() or added.chars.any(c => is_word_letter(c) and not is_particle(c))
  if is_words { "{trim_gap_end(name)}{closing} {opening}{added}" } else { none }
}

pub fn is_opening(c: Char) -> Bool { unicode.category(c) is :open_punctuation or c is '<' | '＜' }

fn is_closing(c: Char) -> Bool { unicode.category(c) is :close_punctuation or c is '>' | '＞' }

expect cut("A号室 二〇一 号室 102号室") == ("A号室 二〇一 号室", " 102号室")
expect cut(each("A号室", "101号", "号室101")) is none
