// Reads the end of an address, after its house number, as a building's name and an apartment.
// Buildings aren't listed anywhere, so where a numeral could be either, both readings are returned.
import unicode
import ./characters {
  after_link, first_is, starts_with_word, last_is, trim_end, trim_gap_end, trim_gap_start,
  trim_start,
}
import ./namesakes
import ./numeral
import ./room
import ./town { Town }
import ./markers

pub const max_building_chars = 200

// The most numerals that a name is thought to begin or end with, as 八十八 has.
pub const max_numerals_in_name = 3

// A number that 号室 follows is an apartment, and never part of a building's name.
pub type Building = Text where room.cut(it) is none

pub data Dwelling { building: Building? = none, apartment: Text? = none, is_certain: Bool = true }

// Returns every reading of the text, or nothing if it's unreadable.
pub fn read(town: Town, text: Str) -> List<Dwelling> {
  (home, words) = room.split(text) else return read_home(town, text, "")
  read_home(town, home, words).flat_map(reading => with_words(reading, words))
}

// Reads a text in which nothing follows a number's 号室. The words are what did follow it.
fn read_home(town: Town, text: Str, words: Str) -> List<Dwelling> {
  if text.is_empty() { return [Dwelling {}] }
  body = characters.skip_separator(text)
  (run, rest) = numeral.split_first(body)
  if run.is_empty() or markers.starts_with_part_of_building(rest) {
    return read_name_first(town, body, words)
  }

  if markers.after_apartment_marker(run, rest) is some(name) {
    readings = read_apartment_first(run, name, not namesakes.begins_among(town, run, rest + words))
    if markers.may_be_part_of_word(run, rest) {
      return in_doubt(readings + read_name_first(town, body, words))
    }

    return readings
  }

  // The 3 in "5番地 3-桜荘" is linked like a house number, and is too short to pass for an
  // apartment.
  if after_link(rest) is not none and not markers.looks_like_apartment(run) { return [] }
  if rest.is_empty() or first_is(rest, characters.is_gap) {
    may_be_word = (not rest.is_empty()
        and after_link(text) is none
        and markers.could_spell_word(run))
      or namesakes.begins_among(town, run, rest)
    return read_apartment_first(run, rest, markers.looks_like_apartment(run) and not may_be_word)
  }

  // "-101コーポ桜" has the same shape as "-21世紀ビル".
  if after_link(text) is not none {
    return in_doubt(read_apartment_first(run, rest, false) + read_name_first(town, body, words))
  }

  read_name_first(town, body, words)
}

fn in_doubt(readings: [Dwelling]) -> List<Dwelling> {
  readings.map(reading => Dwelling { ..reading, is_certain: false })
}

// Reads "101", or "101 コーポ桜".
fn read_apartment_first(run: Str, name: Str, is_certain: Bool) -> List<Dwelling> {
  apartment = numeral.digits(run) else return []
  with_name(Dwelling { apartment, is_certain }, name)
}

// Adds what followed the apartment, as 山田様方 may, to the building's name.
fn with_words(home: Dwelling, words: Str) -> List<Dwelling> {
  if words.is_empty() { return [home] }
  building = home.building else return with_name(home, words)
  with_name(home, room.join(building, words) else return [])
}

// Gives an apartment its building, unless the name ends in what could only be another apartment.
// It's taken whole or not at all, so no listed name can lose a numeral, and none is looked for.
fn with_name(home: Dwelling, typed: Str) -> List<Dwelling> {
  if typed.is_empty() { return [home] }
  name = trim_gap_end(trim_gap_start(typed))
  if not last_number(name).may_stay_in_name() { return [] }
  building = building_name(name) else return []
  [Dwelling { ..home, building }]
}

// Reads "コーポ桜", or "コーポ桜101号室". An apartment that would take a numeral from a listed name
// is in doubt, and the readings that leave that name whole are offered too.
fn read_name_first(town: Town, text: Str, words: Str) -> List<Dwelling> {
  last = last_number(text)
  role = last.role()
  if role is :part_of_name and building_name(text) is some(building) {
    return [Dwelling { building }]
  }

  overlaps = namesakes.overlaps(town, last.name, last.run, last.marker + words)
  if role is :apartment and overlaps.is_empty() { return last.read_as_apartment() }

  by_shape: List<Dwelling> = match role {
    :part_of_name => []  // It was refused as a name above.
    :apartment => last.read_as_apartment()
    :unclear => last.read_each_way()
  }

  in_doubt(by_shape + overlaps.flat_map(kept => last.read_keeping(kept)))
}

// A text such as "コーポ桜101号室", cut on each side of its 101. The run and the marker may be
// empty.
data LastNumber { text: Str, name: Str, run: Str, marker: Str }

fn last_number(text: Str) -> LastNumber {
  unmarked = text.strip_suffix("号室") else text.strip_suffix("号") else text.strip_suffix("室")
  to_number = trim_end(unmarked else text)
  (name, run) = numeral.split_last(to_number)
  LastNumber { text, name, run, marker: trim_end(text.trim_prefix(to_number)) }
}

fn LastNumber.read_as_apartment(self) -> List<Dwelling> { name_and_apartment(@name, @run) }

// Gives the name none of the numerals, then the first few, and then all of them.
fn LastNumber.read_each_way(self) -> List<Dwelling> {
  var readings = @read_as_apartment()
  for count in 1..=max_numerals_in_name {
    kept = @run.first_chars(count)
    number = @run.trim_prefix(kept)
    if numeral.value(number.first_chars(1)) != 0 {
      readings.append(name_and_apartment(@name + kept, number))
    }
  }

  if @marker.is_empty() { readings.append(name_alone(@text)) }
  readings
}

// Gives the name `kept`, which is the end of a listed name, from where the run begins.
fn LastNumber.read_keeping(self, kept: Str) -> List<Dwelling> {
  if @name + kept == @text { return name_alone(@text) }
  name_and_apartment(@name + kept, @run.strip_prefix(kept) else return [])
}

type Role = part_of_name | apartment | unclear

fn LastNumber.role(self) -> Role {
  if @run.is_empty() { :part_of_name } else { role_of(@run, @name, not @marker.is_empty()) }
}

fn LastNumber.may_stay_in_name(self) -> Bool {
  match @role() {
    :part_of_name => true
    :apartment => false
    :unclear => @marker.is_empty()
  }
}

// Judges the numerals that follow a building's name. They're marked if 号室, 号 or 室 follows them.
fn role_of(run: Str, name: Str, is_marked: Bool) -> Role {
  // "三番町3番4号" is more likely a second address than a building.
  if name.ends_with("番") or name.ends_with("番地") { return :unclear }

  is_arabic = numeral.starts_with_arabic(run)
  if trim_gap_end(name) != name {
    if is_marked { return :apartment }

    // Punctuation is common inside names, as in メゾン・21.
    if last_is(name, characters.is_punctuation) and not markers.looks_like_apartment(run) {
      return :unclear
    }

    return if markers.could_spell_word(run) { :unclear } else { :apartment }
  }

  if may_end_longer_number(run, name) { return :unclear }
  if name.ends_with("第") {
    return if is_marked or markers.looks_like_apartment(run) { :unclear } else { :part_of_name }
  }

  // A longer number may have swallowed the end of the name, as in ハイツ丸八二〇一.
  longest = if is_arabic {
    markers.usual_apartment_digits + 1
  } else {
    markers.usual_apartment_digits
  }

  if numeral.digits(run) is some(digits) and digits.size > longest { return :unclear }

  if is_marked or (markers.looks_like_apartment(run) and not markers.could_spell_word(run)) {
    return :apartment
  }

  if not is_arabic and run.char_count() == 1 { :part_of_name } else { :unclear }
}

// Returns whether the run may be just the end of a number that changes its style, as 1〇1 does.
fn may_end_longer_number(run: Str, name: Str) -> Bool {
  before = unicode.split_suffix_where(name, numeral.is_numeral).1
  if before.is_empty() { return false }

  // A name may well end in one kanji, as in コーポ第三5号室.
  follows_name = before.char_count() == 1 and markers.could_spell_word(before)
  begins_as_number = numeral.value(run.first_chars(1)) is some(1..=9)
  not (begins_as_number and (follows_name or markers.looks_like_apartment(run)))
}

fn name_alone(name: Str) -> List<Dwelling> {
  building = building_name(name) else return []
  [Dwelling { building }]
}

fn name_and_apartment(name: Str, run: Str) -> List<Dwelling> {
  building = building_name(trim_gap_end(name)) else return []
  apartment = numeral.digits(run) else return []
  [Dwelling { building, apartment }]
}

// Returns the name in standard widths, with its voicing marks joined and its numerals as typed.
fn building_name(typed: Str) -> Building? {
  name = unicode.words(characters.fold_width(characters.join_voicing(typed))).join(" ")
  is_name = name.char_count() <= max_building_chars
    and not name.chars.any(c => c.is_unsafe_to_print() or unicode.category(c) is :format)
    and passes_for_building(name)
  if is_name { Building.of(name) } else { none }
}

// This keeps the leftovers of a misread address, such as "丁目3番" or ".4", from passing for a
// name.
fn passes_for_building(text: Str) -> Bool {
  if first_is(text, allows_anything_after) { return true }
  (_, after_signs) = unicode.split_prefix_where(text, is_leading_sign)
  (numerals, rest) =
    unicode.split_prefix_where(after_signs, c => numeral.is_numeral(c) or c is 'Ⅰ'..='ⅿ')
  if rest.starts_with("番地") or after_link(rest) is not none { return false }
  if markers.after_room_marker(numerals, rest) is not none { return false }
  if rest.starts_with("号") {
    return not numerals.is_empty()
      and (markers.starts_with_part_of_building(rest)
        or markers.may_be_part_of_word(numerals, rest))
  }

  if rest.strip_prefix("丁目") is some(after) {
    return not numerals.is_empty() and starts_with_word(after)
  }

  if rest.strip_prefix("番") is some(after) { return starts_with_word(after) }
  starts_with_word(rest) or first_is(rest, allows_anything_after)
}

// These vouch for whatever follows, which is how a clerk enters a name such as 「7-ELEVEN」.
fn allows_anything_after(c: Char) -> Bool { c is '(' | '「' | '㈱' | '㈲' }

// A name has to follow these, so that "&4" isn't one.
fn is_leading_sign(c: Char) -> Bool { room.is_opening(c) or c is '“' | '"' | '@' | '&' | '☆' | '★' }
