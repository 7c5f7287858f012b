// What a number's shape, and a marker such as 階, 室 or 号 after it, show about its purpose. In
// each function, `run` is the number's numerals, and `after` is all that follows them.
import ./characters { first_is, trim_start }
import ./numeral

// A number without 号室 passes for an apartment if it's this long, as 101 is.
pub const usual_apartment_digits = 3

// Returns whether the text after a number shows that it's no block's or house's, as 階 does.
pub fn belongs_to_dwelling(run: Str, after: Str) -> Bool {
  after_room_marker(run, after) is not none or starts_with_part_of_building(after)
}

pub fn starts_with_part_of_building(text: Str) -> Bool {
  after_floor_marker(text) is not none
    or ["棟", "番館", "番街"].any(word => text.starts_with(word))
    or ["号棟", "号館"].any(word => trim_start(text).starts_with(word))
}

pub fn is_floor_marker(text: Str) -> Bool { after_floor_marker(text) == "" }

// Returns what follows the 階 or F that begins the text. The F of FUJIビル is no marker.
fn after_floor_marker(text: Str) -> Str? {
  var rest = text
  match try rest.next_char() {
    '階' => rest
    'F' | 'Ｆ' | 'f' | 'ｆ' if not first_is(rest, characters.is_latin_letter) => rest
    else => none
  }
}

// Returns whether a number and the 号 after it may be part of a word, as in 1号倉庫 or 246号線ビル.
pub fn may_be_part_of_word(run: Str, after: Str) -> Bool {
  word = after.strip_prefix("号") else return false
  if looks_like_apartment(run) { return first_is(word, c => c is '線' | '店' | '地') }

  characters.starts_with_word(word) and not first_is(word, c => c is '室' | '号')
}

pub fn after_apartment_marker(run: Str, after: Str) -> Str? {
  after_room_marker(run, after) else trim_start(after).strip_prefix("号")
}

// Returns what follows a number's 号室 or 室, which only an apartment has. The 室 of a word, such
// as 室町 or 三室, is no marker.
pub fn after_room_marker(run: Str, after: Str) -> Str? {
  if trim_start(after).strip_prefix("号室") is some(rest) { return rest }
  rest = try trim_start(after).strip_prefix("室")
  is_in_word = could_spell_word(run) or first_is(rest, c => not characters.is_gap(c))
  if is_in_word { none } else { rest }
}

pub fn looks_like_apartment(run: Str) -> Bool {
  numeral.digits(run) is some(digits) and digits.size >= usual_apartment_digits
}

// Kanji such as 一二三 or 八千 are names too, but none has a 〇.
pub fn could_spell_word(run: Str) -> Bool {
  not run.is_empty() and run.chars.all(c => numeral.is_kanji(c) and numeral.value("{c}") != 0)
}
