// The spaces, dashes, character widths and voicing marks that people type interchangeably.
import unicode
import ./numeral

// Returns the spaces that begin the text, what's between, and the spaces that end it.
pub fn split_spaces(text: Str) -> (Str, Str, Str) {
  claim text == result.0 + result.1 + result.2

  (before, rest) = unicode.split_prefix_where(text, c => c.is_space())
  (middle, after) = unicode.split_suffix_where(rest, c => c.is_space())
  (before, middle, after)
}

pub fn trim(text: Str) -> Str { split_spaces(text).1 }

pub fn trim_start(text: Str) -> Str {
  claim text.ends_with(result)

  unicode.split_prefix_where(text, c => c.is_space()).1
}

pub fn trim_end(text: Str) -> Str { unicode.split_suffix_where(text, c => c.is_space()).0 }

pub fn first_is(text: Str, matches: fn(Char) -> Bool) -> Bool {
  var rest = text
  rest.next_char() is some(c) and matches(c)
}

pub fn last_is(text: Str, matches: fn(Char) -> Bool) -> Bool {
  var rest = text
  rest.next_back() is some(c) and matches(c)
}

// This includes the long vowel mark ー, which a Japanese keyboard's dash key gives.
pub fn is_dash(c: Char) -> Bool {
  c is '-' | '－' | '\u{2010}'..='\u{2015}' | '−' | '─' | 'ー' | 'ｰ'
}

pub fn is_dot(c: Char) -> Bool { c is '・' | '･' | '.' | '．' }

pub fn is_punctuation(c: Char) -> Bool {
  c is '・' | '･' | '、' | '､' | ',' | '，' | '/' | '\u{ff0f}'
}

// A gap is a run of these between a building's name and its apartment. It belongs to neither.
pub fn is_gap(c: Char) -> Bool {
  c.is_space() or is_dash(c) or is_punctuation(c) or c is '#' | '＃'
}

pub fn trim_gap_start(text: Str) -> Str { unicode.split_prefix_where(text, is_gap).1 }

// Drops the end of "ハイツ-" or "桜荘 #", but not the long vowel from "タワー".
pub fn trim_gap_end(text: Str) -> Str {
  (name, gap) = unicode.split_suffix_where(text, is_gap)
  has_long_vowel = last_is(name, is_kana) and first_is(gap, c => c is 'ー' | 'ｰ')
  if has_long_vowel { text.first_chars(name.char_count() + 1) } else { name }
}

fn is_kana(c: Char) -> Bool { c is 'ぁ'..='ヺ' | 'ヽ' | 'ヾ' | 'ｦ'..='ｯ' | 'ｱ'..='ﾟ' }

pub fn is_particle(c: Char) -> Bool { c is 'の' | 'ノ' | 'ﾉ' | '之' }

// A town gives its own kanji (外字) codes for private use.
pub fn is_private_kanji(c: Char) -> Bool { unicode.category(c) is :private_use }

pub fn is_any_kanji(c: Char) -> Bool { unicode.script(c) is :han or is_private_kanji(c) }

pub fn is_latin_letter(c: Char) -> Bool { unicode.is_letter(c) and unicode.script(c) is :latin }

pub fn is_word_letter(c: Char) -> Bool {
  (unicode.is_letter(c) or is_private_kanji(c)) and not is_dash(c) and not numeral.is_numeral(c)
}

// A の that's alone, or that links to a number, is no word.
pub fn starts_with_word(text: Str) -> Bool {
  is_link = after_link(text) is not none or text.chars.all(is_particle)
  first_is(text, is_word_letter) and not is_link
}

// A link joins the numbers of an address. It's a dash, or a の that a numeral follows. Returns what
// follows the link and the spaces around it, or none if the text doesn't begin with one.
pub fn after_link(text: Str) -> Str? {
  claim if result is some(after) { text.ends_with(after) }

  var rest = trim_start(text)
  first = try rest.next_char()
  after = trim_start(rest)
  is_link = is_dash(first) or (is_particle(first) and numeral.starts_with_numeral(after))
  if is_link { after } else { none }
}

pub fn skip_separator(text: Str) -> Str { after_link(text) else trim_start(text) }

// Makes ASCII narrow and katakana wide. NFKC of the whole text would go too far, and turn the Ⅱ in
// a name into II.
pub fn fold_width(text: Str) -> Text {
  var folded = "", rest = text
  while not rest.is_empty() {
    (kept, after_kept) = unicode.split_prefix_where(rest, c => not has_odd_width(c))
    (odd, after_odd) = unicode.split_prefix_where(after_kept, has_odd_width)
    folded.add(kept)
    folded.add(unicode.nfkc(odd))
    rest = after_odd
  }

  folded
}

fn has_odd_width(c: Char) -> Bool { c is '\u{ff01}'..='\u{ff9f}' }

// Makes one character of each kana and separate voicing mark that have one, as カ゛ has ガ. NFC of
// the whole text would go too far, and replace a kanji's variant form.
pub fn join_voicing(text: Str) -> Text {
  var joined = "", rest = text
  loop {
    var (before, after) = unicode.split_prefix_where(rest, c => combining_mark(c) is none)
    voiced = voiced_across(before, after)
    mark = after.next_char() else return joined + before
    if voiced is not none { _ = before.next_back() }
    joined.add(before)
    joined.push_char(voiced else mark)
    rest = after
  }
}

// Returns the voiced kana that's made by a kana which ends one text and a mark which begins the
// next.
pub fn voiced_across(before: Str, after: Str) -> Char? {
  var start = before, end = after
  mark = try combining_mark(try end.next_char())
  kana = try start.next_back()
  if is_kana(kana) and unicode.nfkc("{kana}{mark}").char_list() is [voiced] { voiced } else { none }
}

// Unlike the other voicing marks, these aren't part of a kana's grapheme, and NFKC doesn't join
// them.
pub fn is_wide_mark(c: Char) -> Bool { c is '゛' | '゜' }

table combining_mark(c: Char) -> Char? {
  '\u{3099}' or '゛' or 'ﾞ' => '\u{3099}'
  '\u{309a}' or '゜' or 'ﾟ' => '\u{309a}'
  else                      => none
}

expect join_voicing("゛カ゛゛ｶ゛ハﾟア゛カ ゛\u{fa19}") == "゛ガ゛ガパア゛カ ゛\u{fa19}"
expect fold_width("ｶﾞｰﾃﾞﾝⅡ三号棟Ｂ－１") == "ガーデンⅡ三号棟B-1"
expect after_link(each("-4", " ー 4", "の4")) == "4"
expect after_link("のぞみ荘") is none
