// Finds the listed names that an address may begin with. This comes before any number is read.
import unicode
import ./characters { after_link, first_is, join_voicing, last_is, trim_start }
import ./dashes { Mark }
import ./listing
import ./names
import ./numeral
import ./town { Town }

// A typed name can be longer than the listed one, since 千 may be typed as 1000.
const max_typed_name_chars = 4 * listing.max_name_chars

const max_similar_names = 20

// Whether a match can be relied on. Most doubts come from a longer name that the address spells
// out, whose end this match would misread.
pub type Fit =
  | whole
  | may_be_another_town  // a district straight after a prefecture or a county
  | may_cut_longer_name  // 十余 in 十余三十番地 or 十余3番9, where 十余三 or 十余三番 is listed
  | inside_longer_name   // 本町 in 本町三番町

pub data Match {
  name: Text,  // as it's listed
  typed_town: Str,
  typed_name: Str,
  rest: Str,
  marks: List<Mark>,  // in the rest
  fit: Fit = :whole,
}

pub spec fn Match.text(self) -> [u8] { @typed_town + @typed_name + @rest }

// Whether all of the name was typed, in any spelling. 本町2-3 doesn't spell out 本町二丁目, and nor
// does 本町3番地 spell out 本町三番.
pub fn Match.is_spelled_out(self) -> Bool {
  is_shortened = @name.ends_with("丁目") and not @typed_name.ends_with("目")
  splits_lot_marker = @typed_name.ends_with("番") and @rest.starts_with("地")
  trim_start(@typed_name) == @name or not (is_shortened or splits_lot_marker)
}

// Whether what's left to be read as numbers has the end of another name that was spelled out.
pub spec fn Match.cuts_into_any(self, matches: [Match]) -> Bool {
  any longer in matches { longer.rest.size < @rest.size and longer.is_spelled_out() }
}

pub fn find(town: Town, address: Str) -> List<Match> {
  claim every it in result { it.text() == address }
  claim every it in result {
    if it.fit is :whole { not it.cuts_into_any(result) }
  }

  var spelled = List<Match>()
  starts = after_town_names(town, address)
  for text in starts {
    invariant every it in spelled { it.text() == address }

    spelled.append(matches_at(town, address.trim_suffix(text), text))
  }

  after_town = starts[starts.size - 1]
  found = spelled.filter(it => not joins_numbers(spelled, it, after_town))

  // A name that may be another town's is kept only as the rival of a former name in the same place.
  ours = found.filter(it => not may_be_another_town(town, it))
  found.filter(it => ours.any(other => other.typed_town == it.typed_town)).map(it => {
    fit = fit_among(found, it, after_town)
    is_only_rival = fit is not :inside_longer_name and not ours.has(it)
    Match {
      ..it,
      fit: if is_only_rival { :may_be_another_town } else { fit },
      marks: marks_among(found, it),
    }
  })
}

// Whether the name was matched across a space that counts as a dash. 本町十 2-3 is no address in
// 本町十二丁目 if 本町十丁目 is listed. Rule 1 protects a name that's spelled out.
fn joins_numbers(matches: [Match], place: Match, after_town: Str) -> Bool {
  spans_mark = matches.any(other => {
    other.marks.any(it => not it.is_dot and it.from_end > place.rest.size)
      and fit_among(matches, other, after_town) is :whole
  })

  spans_mark and not place.is_spelled_out()
}

// A dot that's a dash after one name is a dash after each name that competes for the same numbers.
// Otherwise 十余三・1・2 would be settled as 十余三丁目, where 十余三-1-2 may be in 十余三 too.
// Spaces aren't shared, since those of 本町2 101 count before a block but not before a branch.
fn marks_among(matches: [Match], place: Match) -> List<Mark> {
  var marks = place.marks
  for other in matches {
    for mark in other.marks {
      if mark.is_dot and not marks.has(mark) and differ_by_numerals(place.rest, other.rest) {
        marks.push(mark)
      }
    }
  }

  marks
}

fn differ_by_numerals(one: Str, other: Str) -> Bool {
  extra = one.strip_suffix(other) else other.trim_suffix(one)
  extra.chars.all(c => numeral.is_numeral(c) or c.is_space())
}

// What directly follows a prefecture or a county is a municipality, even if a district here has the
// same name. It's this town's only if it's a former name, as a village that was merged in has.
fn may_be_another_town(town: Town, place: Match) -> Bool {
  not place.typed_town.is_empty()
    and town.name_parts.last() is some(own_name)
    and not names.key(place.typed_town).ends_with(names.key(own_name))
    and town.district(place.name) is not none
}

fn fit_among(matches: [Match], place: Match, after_town: Str) -> Fit {
  claim if result is :whole { not place.cuts_into_any(matches) }
  claim if result is :inside_longer_name {
    any longer in matches { longer.rest.size < place.rest.size }
  }

  // A digit that ends the town's name is a number, as it is after any name.
  cuts_town_name = place.rest.strip_suffix(after_town) is some(cut)
    and cut.chars.any(numeral.is_numeral)
    and not trim_start(cut).chars.all(numeral.is_arabic)
  var fit: Fit = if cuts_town_name { :may_cut_longer_name } else { :whole }
  for longer in matches {
    if longer.rest.size >= place.rest.size { continue }
    overlap = place.rest.trim_suffix(longer.rest)
    is_inside_town_name = overlap.size > longer.typed_name.size
    if is_inside_town_name { return :inside_longer_name }

    // A numeral may still be a block if it ends the longer name, or isn't typed as it's listed.
    has_listed_numerals = names.numerals_in(longer.name).ends_with(names.numerals_in(overlap))
    if has_listed_numerals and not trim_start(overlap).chars.all(numeral.is_numeral) {
      return :inside_longer_name
    }

    if has_listed_numerals or longer.is_spelled_out() { fit = :may_cut_longer_name }
  }

  fit
}

// Returns each place where the district may begin. Any part of the town's name may be left out, and
// a district's name may itself begin with the town's.
fn after_town_names(town: Town, address: Str) -> List<Str> {
  claim every text in result { address.ends_with(text) }

  var starts: List<Str> = [address]
  var rest = address
  for name in town.name_parts {
    invariant address.ends_with(rest) and every text in starts { address.ends_with(text) }

    rest = after_name(trim_start(rest), name) else continue
    starts.push(rest)
  }

  starts
}

// Returns what follows the name, if the text begins with any spelling of it.
fn after_name(text: Str, name: Str) -> Str? {
  claim if result is some(rest) { text.ends_with(rest) }

  if text.strip_prefix(name) is some(rest) { return rest }
  wanted = names.key(name)
  for typed in beginnings(text) {
    key = names.key(typed)
    if key == wanted { return text.trim_prefix(typed) }
    if not last_is(key, numeral.is_numeral) and not wanted.starts_with(key) { break }
  }

  none
}

// Returns each beginning of the text that could be a name, shortest first.
fn beginnings(text: Str) -> List<Str> {
  claim every start in result { text.starts_with(start) }

  var found = List<Str>(), size = 0
  for letter in unicode.graphemes(text.first_chars(max_typed_name_chars)) {
    // No name ends between a kana and the mark that voices it.
    if first_is(letter, characters.is_wide_mark)
        and characters.voiced_across(text.first_bytes(size), letter) is not none {
      _ = found.pop()
    }

    size += letter.size
    if letter.chars.any(c => not c.is_space()) { found.push(text.first_bytes(size)) }
  }

  found
}

fn matches_at(town: Town, typed_town: Str, text: Str) -> List<Match> {
  claim every it in result { it.text() == typed_town + text }

  var found = List<Match>()
  for typed_name in beginnings(text) {
    invariant every it in found { it.text() == typed_town + text }

    rest = text.trim_prefix(typed_name)
    key = names.key(typed_name)

    // A digit after a name is a number, so 十余3 never stands for 十余三.
    if not last_is(typed_name, numeral.is_arabic) {
      for name in meant_names(town, names_spelled(town, typed_name, key), trim_start(typed_name)) {
        found.push(Match { name, typed_town, typed_name, rest, marks: dashes.find(rest) })
      }
    }

    if last_is(key, numeral.is_numeral) {
      // 本町2-3-4 is short for 本町二丁目3-4.
      link = dashes.after_chome(rest)
      if link is none and after_link(rest) is none { continue }
      for name in names_spelled(town, "{typed_name}丁目", "{key}丁目") {
        var marks = dashes.find(rest)
        if link is some(mark) { marks.push(mark) }
        found.push(Match { name, typed_town, typed_name, rest, marks })
      }
    } else if names_beginning(town, typed_name, key, limit: 1).is_empty() {
      break
    }
  }

  found
}

// Returns the listed names that the text spells. `key` is that text's.
fn names_spelled(town: Town, typed: Str, key: Str) -> List<Text> {
  listed = town.names_with_key(key)
  if not key.contains("丁目") { return listed }
  in_kanji = names.kanji_chome_keys(typed).flat_map(other => town.names_with_key(other))
  listed + in_kanji.filter(name => names.matches_when_cut(name, typed))
}

// Returns listed names that the text may be the start of. `key` is that text's.
fn names_beginning(town: Town, typed: Str, key: Str, limit: Int) -> List<Text> {
  var listed = town.names_with_key_prefix(key, limit)
  if not listed.is_empty() { return listed }
  for other in names.kanji_chome_keys(typed) {
    listed.append(town.names_with_key_prefix(other, limit - listed.size))
  }

  listed
}

// Of the names that share a key, spelling tells only districts apart. It never chooses between a
// district and a former name, since that's for the block to settle.
fn meant_names(town: Town, take listed: List<Text>, typed: Str) -> List<Text> {
  if listed.size <= 1 { return listed }
  districts = listed.filter(name => town.district(name) is not none)
  former = listed.filter(name => not districts.has(name))
  (closest_spellings(districts, typed) + former).sorted_by(name => name != typed)
}

// Chooses among districts that share a key, such as 三道 and 参道.
fn closest_spellings(listed: [Text], typed: Str) -> List<Text> {
  same = listed.filter(name => join_voicing(name) == join_voicing(typed))
  if not same.is_empty() { return same }
  alike = listed.filter(name => names.numerals_in(name) == names.numerals_in(typed))
  if alike.is_empty() { listed } else { alike }
}

// Returns the listed names that begin most like the address, if they share two characters or more.
pub fn similar_names(town: Town, address: Str) -> List<Text> {
  for text in reverse after_town_names(town, address) {
    var closest = List<Text>()
    for typed in beginnings(text) {
      key = names.key(typed)
      if last_is(key, numeral.is_numeral) or names.bare_key(typed).char_count() < 2 { continue }
      listed = names_beginning(town, typed, key, max_similar_names)
      if listed.is_empty() { break }
      closest = listed
    }

    if not closest.is_empty() { return closest }
  }

  []
}
