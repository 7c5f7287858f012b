// Finds the listed names that an address may begin with. This comes before any number is read.
import unicode
import ./characters { after_link, last_is, trim_start }
import ./listing
import ./names
import ./numeral
import ./town { Town }

// A typed name can be longer than the listed one, since 千 may be typed as 1000.
const max_typed_name_chars = 4 * listing.max_name_chars

const max_similar_names = 20

// Whether the address spells out a longer listed name, whose end this match would misread.
pub type Fit =
  | whole
  | cuts_last_numeral   // 十余 in 十余三十番地, where 十余三 is listed too
  | inside_longer_name  // 本町 in 本町三番町

pub data Match {
  name: Text,  // as it's listed
  typed_town: Str,
  typed_name: Str,
  rest: Str,
  is_spelled_out: Bool,  // It's typed in full, and with the listed numerals.
  fit: Fit = :whole,
}

pub fn find(town: Town, address: Str) -> List<Match> {
  var found = List<Match>()
  for text in after_town_names(town, address) {
    found.append(matches_at(town, address.trim_suffix(text), text))
  }

  mark_fits(edit found)
  found.filter(it => not may_be_another_town(town, it))
}

// What directly follows a prefecture or a county is a municipality, even if a district here has the
// same name. It's this town's only if it's a former name, as a village that was merged in has.
fn may_be_another_town(town: Town, place: Match) -> Bool {
  not place.typed_town.is_empty()
    and town.name_parts.last() is some(own_name)
    and not names.key(place.typed_town).ends_with(names.key(own_name))
    and town.district(place.name) is not none
}

fn mark_fits(edit found: List<Match>) {
  longest =
    found.filter(it => it.is_spelled_out).map(it => it.rest).min_by(rest => rest.size) else return
  for edit it in found { it.fit = fit_of(it.rest, longest) }
}

fn fit_of(rest: Str, after_longest: Str) -> Fit {
  if rest.size <= after_longest.size { return :whole }
  overlap = rest.trim_suffix(after_longest)
  if trim_start(overlap).chars.all(numeral.is_numeral) {
    :cuts_last_numeral
  } else {
    :inside_longer_name
  }
}

// Returns each place where the district may begin. Any part of the town's name may be left out, and
// a district's name may itself begin with the town's.
fn after_town_names(town: Town, address: Str) -> List<Str> {
  var starts: List<Str> = [address]
  var rest = address
  for name in town.name_parts {
    typed = trim_start(rest).first_chars(name.char_count())
    if typed == name or names.key(typed) == names.key(name) {
      rest = trim_start(rest).trim_prefix(typed)
      starts.push(rest)
    }
  }

  starts
}

// Returns each beginning of the text that could be a name, shortest first.
fn beginnings(text: Str) -> List<Str> {
  var found = List<Str>(), size = 0
  for letter in unicode.graphemes(text.first_chars(max_typed_name_chars)) {
    size += letter.size
    if not trim_start(letter).is_empty() { found.push(text.first_bytes(size)) }
  }

  found
}

fn matches_at(town: Town, typed_town: Str, text: Str) -> List<Match> {
  var found = List<Match>()
  for typed_name in beginnings(text) {
    rest = text.trim_prefix(typed_name)
    key = names.key(typed_name)

    // A digit after a name is a number, so 十余3 never stands for 十余三.
    if not last_is(typed_name, numeral.is_arabic) {
      for name in closest_spellings(town.names_with_key(key), trim_start(typed_name)) {
        is_spelled_out = names.have_same_numerals(typed_name, name)
        found.push(Match { name, typed_town, typed_name, rest, is_spelled_out })
      }
    }

    if last_is(key, numeral.is_numeral) {
      // 本町2-3-4 is short for 本町二丁目3-4.
      if after_link(rest) is none { continue }
      for name in town.names_with_key("{key}丁目") {
        found.push(Match { name, typed_town, typed_name, rest, is_spelled_out: false })
      }
    } else if town.names_with_key_prefix(key, limit: 1).is_empty() {
      break
    }
  }

  found
}

// Chooses among listed names that share a key, such as 三道 and 参道.
fn closest_spellings(listed: [Text], typed: Str) -> List<Text> {
  if listed.has(typed) { return [typed] }
  alike = listed.filter(name => names.have_same_numerals(typed, name))
  if alike.is_empty() { listed } else { alike }
}

// Returns the listed names that begin most like the address, if they share two characters or more.
pub fn similar_names(town: Town, address: Str) -> List<Text> {
  for text in reverse after_town_names(town, address) {
    var closest = List<Text>()
    for typed in beginnings(text) {
      key = names.key(typed)
      if last_is(key, numeral.is_numeral) or names.bare_key(typed).char_count() < 2 { continue }
      listed = town.names_with_key_prefix(key, max_similar_names)
      if listed.is_empty() { break }
      closest = listed
    }

    if not closest.is_empty() { return closest }
  }

  []
}
