// Numbers in each style that addresses use: 123, １２３, 一二三, 百二十三 and 百弐拾参.
import unicode
import ./blocks { Number }

pub const max_digits = 8

type Digit = Int where 0 <= it <= 9

fn arabic_digit(c: Char) -> Digit? {
  match c {
    '0'..='9' => Int(c) - Int('0')
    '０'..='９' => Int(c) - Int('０')
    else => none
  }
}

// The circle ○ isn't a kanji, but people type it for 〇.
table kanji_digit(c: Char) -> Digit? {
  '〇' or '○' or '零'  => 0
  '一' or '壱' or '壹' => 1
  '二' or '弐' or '貳' => 2
  '三' or '参' or '參' => 3
  '四'                 => 4
  '五' or '伍'         => 5
  '六'                 => 6
  '七'                 => 7
  '八'                 => 8
  '九'                 => 9
  else                 => none
}

type Scale = Int where 10 <= it <= 1_000

// 廿 and 卅 are tens that have their digit built in.
data Unit { scale: Scale, digit: Digit? = none }

table unit_of(c: Char) -> Unit? {
  '十' or '拾' => Unit { scale: 10 }
  '廿'         => Unit { scale: 10, digit: 2 }
  '卅'         => Unit { scale: 10, digit: 3 }
  '百' or '佰' => Unit { scale: 100 }
  '千' or '阡' => Unit { scale: 1_000 }
  else         => none
}

fn is_myriad(c: Char) -> Bool { c is '万' | '萬' }

pub fn is_arabic(c: Char) -> Bool { arabic_digit(c) is not none }

pub fn is_kanji(c: Char) -> Bool {
  kanji_digit(c) is not none or unit_of(c) is not none or is_myriad(c)
}

pub fn is_numeral(c: Char) -> Bool { is_arabic(c) or is_kanji(c) }

pub fn starts_with_numeral(text: Str) -> Bool { text.first_chars(1).chars.any(is_numeral) }

pub fn starts_with_arabic(text: Str) -> Bool { text.first_chars(1).chars.any(is_arabic) }

// Returns the run of numerals that begins the text, and the rest. A run is all Arabic or all kanji,
// so the one in "4三井ビル" is just the 4.
pub fn split_first(text: Str) -> (Str, Str) {
  claim text == result.0 + result.1

  if starts_with_arabic(text) {
    unicode.split_prefix_where(text, is_arabic)
  } else {
    unicode.split_prefix_where(text, is_kanji)
  }
}

// Returns the text before the run of numerals that ends it, and that run.
pub fn split_last(text: Str) -> (Str, Str) {
  (rest, run) = unicode.split_suffix_where(text, is_arabic)
  if run.is_empty() { unicode.split_suffix_where(text, is_kanji) } else { (rest, run) }
}

// Returns none unless the whole text is one well-formed numeral.
pub fn value(text: Str) -> Number? { Number.of(try (try digits(text)).to_int()) }

// Rewrites a numeral in narrow digits. It keeps leading zeros, which an apartment may really have.
pub fn digits(text: Str) -> Text? {
  (run, rest) = split_first(text)
  if run.is_empty() or not rest.is_empty() { return none }

  chars = run.char_list()
  places = chars.filter_map(c => arabic_digit(c) else kanji_digit(c))
  if places.size < chars.size { return "{try counted_value(chars)}" }
  if places.size > max_digits { return none }
  places.map(digit => "{digit}").join("")
}

// Reads a numeral that has units, such as 一万二千三十.
fn counted_value(chars: [Char]) -> Int? {
  at = chars.find_where(is_myriad) else return group_value(chars)
  myriads = try group_value(chars[..at])
  if myriads == 0 { return none }
  myriads * 10_000 + (try group_value(chars[at + 1..]))
}

// Reads one side of a 万. Its units have to get smaller, and each takes at most one digit.
fn group_value(chars: [Char]) -> Int? {
  var total = 0, last_scale = 10_000
  var pending: Digit? = none
  for c in chars {
    if kanji_digit(c) is some(digit) {
      if digit == 0 or pending is not none { return none }
      pending = digit
    } else {
      unit = try unit_of(c)
      has_two_digits = unit.digit is not none and pending is not none
      if unit.scale >= last_scale or has_two_digits { return none }
      total += unit.scale * (unit.digit else pending else 1)
      last_scale = unit.scale
      pending = none
    }
  }

  total + (pending else 0)
}

const plain_kanji = "〇一二三四五六七八九十百千万"
const formal_kanji = "零壱弐参四五六七八九拾百千萬"

// Returns 二一, 二十一 and 弐拾壱, for 21.
pub fn in_kanji(number: Number) -> List<Text> {
  plain = plain_kanji.char_list()
  positional = "{number}".bytes.map(digit => "{plain[digit - '0']}").join("")
  if number == 0 { return [positional] }
  [positional, with_units(number, plain), with_units(number, formal_kanji.char_list())]
}

// `kanji` has the ten digits, and then the units.
fn with_units(number: Number, kanji: [Char]) -> Text {
  claim terminates
  decreases number

  for index, scale in reverse [10, 100, 1_000, 10_000] {
    count = number / scale
    if count == 0 { continue }
    multiple: Text = if count == 1 and scale < 10_000 { "" } else { with_units(count, kanji) }
    return "{multiple}{kanji[10 + index]}{with_units(number % scale, kanji)}"
  }

  if number == 0 { "" } else { "{kanji[number]}" }
}
