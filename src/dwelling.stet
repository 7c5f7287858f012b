// Reads the end of an address, after its house number, as a building's name and an apartment.
// Buildings aren't listed anywhere, so where a numeral could be either, both readings are returned.
import unicode
import ./characters {
  after_link, first_is, is_word_letter, last_is, trim_end, trim_gap_end, trim_gap_start, trim_start,
}
import ./namesakes
import ./numeral
import ./room
import ./town { Town }

pub const max_building_chars = 200

// A number without 号室 passes for an apartment if it's this long, as 101 is.
pub const usual_apartment_digits = 3

// The most numerals that a name is thought to begin or end with, as 八十八 has.
pub const max_numerals_in_name = 3

// A number that 号室 follows is an apartment, and never part of a building's name.
pub type Building = Text where room.cut(it) is none

pub data Dwelling { building: Building? = none, apartment: Text? = none, is_certain: Bool = true }

// Returns every reading of the text, or nothing if it's unreadable.
pub fn read(town: Town, text: Str) -> List<Dwelling> {
  (home, words) = room.split(text) else return read_home(town, text, "")
  read_home(town, home, words).flat_map(reading => with_words(reading, words))
}

// Reads a text in which nothing follows a number's 号室. The words are what did follow it.
fn read_home(town: Town, text: Str, words: Str) -> List<Dwelling> {
  if text.is_empty() { return [Dwelling {}] }
  body = characters.skip_separator(text)
  (run, rest) = numeral.split_first(body)
  if run.is_empty() or starts_with_part_of_building(rest) {
    return read_keeping_names(town, body, words)
  }

  if after_apartment_marker(run, rest) is some(name) {
    readings = read_apartment_first(run, name, not is_listed(town, run, rest + words))
    if may_begin_name(run, rest) {
      return in_doubt(readings + read_keeping_names(town, body, words))
    }

    return readings
  }

  // The 3 in "5番地 3-桜荘" is linked like a house number, and is too short to pass for an
  // apartment.
  if after_link(rest) is not none and not looks_like_apartment(run) { return [] }
  if rest.is_empty() or first_is(rest, characters.is_gap) {
    may_be_word = (not rest.is_empty() and after_link(text) is none and could_spell_word(run))
      or is_listed(town, run, rest)
    return read_apartment_first(run, rest, looks_like_apartment(run) and not may_be_word)
  }

  // "-101コーポ桜" has the same shape as "-21世紀ビル".
  if after_link(text) is not none {
    return in_doubt(read_apartment_first(run, rest, false) + read_keeping_names(town, body, words))
  }

  read_keeping_names(town, body, words)
}

// Returns whether the text after a number shows that it's no block's or house's, as 階 does.
pub fn claims_number(run: Str, after: Str) -> Bool {
  after_room_marker(run, after) is not none or starts_with_part_of_building(after)
}

fn starts_with_part_of_building(text: Str) -> Bool {
  after_floor_marker(text) is not none
    or ["棟", "番館", "番街"].any(word => text.starts_with(word))
    or ["号棟", "号館"].any(word => trim_start(text).starts_with(word))
}

pub fn is_floor_marker(text: Str) -> Bool { after_floor_marker(text) == "" }

// Returns what follows the 階 or F that begins the text. The F of FUJIビル is no marker.
fn after_floor_marker(text: Str) -> Str? {
  var rest = text
  match try rest.next_char() {
    '階' => rest
    'F' | 'Ｆ' | 'f' | 'ｆ' if not first_is(rest, characters.is_latin_letter) => rest
    else => none
  }
}

// Returns whether a number and the 号 after it may be part of a word, as in 1号倉庫 or 246号線ビル.
pub fn may_begin_name(run: Str, after: Str) -> Bool {
  word = after.strip_prefix("号") else return false
  if looks_like_apartment(run) { return first_is(word, c => c is '線' | '店' | '地') }
  is_word(word) and not first_is(word, c => c is '室' | '号')
}

// Returns whether the text begins with a dash and a word, as "-B棟" and "-一番館" do. "-101" and
// "-(二〇一号室)" have a number there.
pub fn begins_with_dash_and_word(text: Str) -> Bool {
  var after = trim_start(text)
  if not characters.is_dash(after.next_char() else return false) { return false }
  (_, body) = unicode.split_prefix_where(after, c => characters.is_gap(c) or c is '(' | '（')
  (run, rest) = numeral.split_first(body)
  if run.is_empty() { return true }
  if numeral.starts_with_arabic(run) { return false }
  starts_with_part_of_building(rest)
    or (first_is(rest, is_word_letter) and after_apartment_marker(run, rest) is none)
}

fn after_apartment_marker(run: Str, after: Str) -> Str? {
  after_room_marker(run, after) else trim_start(after).strip_prefix("号")
}

// Returns what follows a number's 号室 or 室, which only an apartment has. The 室 of a word, such
// as 室町 or 三室, is no marker.
pub fn after_room_marker(run: Str, after: Str) -> Str? {
  if trim_start(after).strip_prefix("号室") is some(rest) { return rest }
  rest = try trim_start(after).strip_prefix("室")
  is_in_word = could_spell_word(run) or first_is(rest, c => not characters.is_gap(c))
  if is_in_word { none } else { rest }
}

pub fn looks_like_apartment(run: Str) -> Bool {
  numeral.digits(run) is some(digits) and digits.size >= usual_apartment_digits
}

// Kanji such as 一二三 or 八千 are names too, but none has a 〇.
fn could_spell_word(run: Str) -> Bool {
  not run.is_empty() and run.chars.all(c => numeral.is_kanji(c) and numeral.value("{c}") != 0)
}

fn in_doubt(readings: [Dwelling]) -> List<Dwelling> {
  readings.map(reading => Dwelling { ..reading, is_certain: false })
}

// Reads "101", or "101 コーポ桜".
fn read_apartment_first(run: Str, name: Str, is_certain: Bool) -> List<Dwelling> {
  apartment = numeral.digits(run) else return []
  with_name(Dwelling { apartment, is_certain }, name)
}

// Adds what followed the apartment, as 山田様方 may, to the building's name.
fn with_words(home: Dwelling, words: Str) -> List<Dwelling> {
  if words.is_empty() { return [home] }
  building = home.building else return with_name(home, words)
  with_name(home, room.join(building, words) else return [])
}

// Gives an apartment its building, unless the name has an apartment of its own.
fn with_name(home: Dwelling, name: Str) -> List<Dwelling> {
  if name.is_empty() { return [home] }
  read_name_first(trim_gap_end(trim_gap_start(name)))
    .filter(reading => reading.apartment is none)
    .map(reading => Dwelling { ..home, building: reading.building })
}

// Returns whether a listed name begins among these numerals.
fn is_listed(town: Town, run: Str, after: Str) -> Bool {
  not namesakes.overlaps(town, "", run, after).is_empty()
}

// Like `read_name_first`, but an apartment that takes a listed name's numeral is in doubt, and the
// readings that leave that name whole are added.
fn read_keeping_names(town: Town, text: Str, words: Str) -> List<Dwelling> {
  var readings = read_name_first(text)
  if readings is [only] and only.apartment is none and only.is_certain { return readings }
  (name, run, marker) = split_last_number(text)
  if run.is_empty() { return readings }
  overlaps = namesakes.overlaps(town, name, run, marker + words)
  if overlaps.is_empty() { return readings }

  for kept in overlaps {
    if run.strip_prefix(kept) is some(number) {
      readings.append(name_and_apartment(name + kept, number))
    }

    if name + kept == text { readings.append(name_alone(text)) }
  }

  in_doubt(readings)
}

// Cuts "コーポ桜101号室" on each side of its 101. The last two parts may be empty.
fn split_last_number(text: Str) -> (Str, Str, Str) {
  unmarked = text.strip_suffix("号室") else text.strip_suffix("号") else text.strip_suffix("室")
  to_number = trim_end(unmarked else text)
  (name, run) = numeral.split_last(to_number)
  (name, run, trim_end(text.trim_prefix(to_number)))
}

// Reads "コーポ桜", or "コーポ桜101号室".
fn read_name_first(text: Str) -> List<Dwelling> {
  (name, run, marker) = split_last_number(text)
  if run.is_empty() { return name_alone(text) }

  match role_of(run, name, is_marked: not marker.is_empty()) {
    :part_of_name => name_alone(text)
    :apartment => name_and_apartment(name, run)
    :unclear => {
      var readings = name_and_apartment(name, run)
      for count in 1..=max_numerals_in_name {
        kept = run.first_chars(count)
        number = run.trim_prefix(kept)
        if numeral.value(number.first_chars(1)) != 0 {
          readings.append(name_and_apartment(name + kept, number))
        }
      }

      if marker.is_empty() { readings.append(name_alone(text)) }
      in_doubt(readings)
    }
  }
}

type Role = part_of_name | apartment | unclear

// Judges the numerals that follow a building's name. They're marked if 号室 or 号 follows them.
fn role_of(run: Str, name: Str, is_marked: Bool) -> Role {
  // "三番町3番4号" is more likely a second address than a building.
  if name.ends_with("番") or name.ends_with("番地") { return :unclear }

  is_arabic = numeral.starts_with_arabic(run)
  if trim_gap_end(name) != name {
    if is_marked { return :apartment }

    // Punctuation is common inside names, as in メゾン・21.
    if last_is(name, characters.is_punctuation) and not looks_like_apartment(run) {
      return :unclear
    }

    return if could_spell_word(run) { :unclear } else { :apartment }
  }

  if may_end_longer_number(run, name) { return :unclear }
  if name.ends_with("第") {
    return if is_marked or looks_like_apartment(run) { :unclear } else { :part_of_name }
  }

  // A longer number may have swallowed the end of the name, as in ハイツ丸八二〇一.
  longest = if is_arabic { usual_apartment_digits + 1 } else { usual_apartment_digits }
  if numeral.digits(run) is some(digits) and digits.size > longest { return :unclear }

  if is_marked or (looks_like_apartment(run) and not could_spell_word(run)) { return :apartment }
  if not is_arabic and run.char_count() == 1 { :part_of_name } else { :unclear }
}

// Returns whether the run may be just the end of a number that changes its style, as 1〇1 does.
fn may_end_longer_number(run: Str, name: Str) -> Bool {
  before = unicode.split_suffix_where(name, numeral.is_numeral).1
  if before.is_empty() { return false }

  // A name may well end in one kanji, as in コーポ第三5号室.
  follows_name = before.char_count() == 1 and could_spell_word(before)
  begins_as_number = numeral.value(run.first_chars(1)) is some(1..=9)
  not (begins_as_number and (follows_name or looks_like_apartment(run)))
}

fn name_alone(name: Str) -> List<Dwelling> {
  building = building_name(name) else return []
  [Dwelling { building }]
}

fn name_and_apartment(name: Str, run: Str) -> List<Dwelling> {
  building = building_name(trim_gap_end(name)) else return []
  apartment = numeral.digits(run) else return []
  [Dwelling { building, apartment }]
}

// Returns the name in standard widths, with its voicing marks joined and its numerals as typed.
fn building_name(typed: Str) -> Building? {
  name = unicode.words(characters.fold_width(characters.join_voicing(typed))).join(" ")
  is_name = name.char_count() <= max_building_chars
    and not name.chars.any(c => c.is_unsafe_to_print() or unicode.category(c) is :format)
    and begins_as_name(name)
  if is_name { Building.of(name) } else { none }
}

// This keeps the leftovers of a misread address, such as "丁目3番" or ".4", from passing for a
// name.
fn begins_as_name(text: Str) -> Bool {
  if first_is(text, opens_any_name) { return true }
  (_, after_signs) = unicode.split_prefix_where(text, may_open_name)
  (numerals, rest) =
    unicode.split_prefix_where(after_signs, c => numeral.is_numeral(c) or c is 'Ⅰ'..='ⅿ')
  if rest.starts_with("番地") or after_link(rest) is not none { return false }
  if after_room_marker(numerals, rest) is not none { return false }
  if rest.starts_with("号") {
    return not numerals.is_empty()
      and (starts_with_part_of_building(rest) or may_begin_name(numerals, rest))
  }

  if rest.strip_prefix("丁目") is some(after) { return not numerals.is_empty() and is_word(after) }
  if rest.strip_prefix("番") is some(after) { return is_word(after) }
  is_word(rest) or first_is(rest, opens_any_name)
}

fn opens_any_name(c: Char) -> Bool { c is '(' | '「' | '㈱' | '㈲' }

// A name has to follow these, so that "&4" isn't one.
fn may_open_name(c: Char) -> Bool { room.is_opening(c) or c is '“' | '"' | '@' | '&' | '☆' | '★' }

fn is_word(text: Str) -> Bool {
  is_link = after_link(text) is not none or text.chars.all(characters.is_particle)
  first_is(text, is_word_letter) and not is_link
}
