// Finds the listed names in a building's name whose numerals could pass for an apartment's, as the
// 三 of 十余三 could in コーポ十余三一号室.
import unicode
import ./characters { join_voicing, last_is }
import ./listing
import ./names
import ./numeral
import ./town { Town }

// The longest name, with a voicing mark or a variation selector after each character.
const max_typed_chars = 2 * listing.max_name_chars

// Finds each listed name that has some of the run's numerals, typed as they're listed and with no
// spaces. Returns the part of each from where the run begins, such as that 三.
//
// The run has to end as an apartment's number does. So `after` is empty, or begins with 号, 室 or
// one of the spaces and marks of `characters.is_gap`. Otherwise a name may be missed.
pub fn overlaps(town: Town, before: Str, run: Str, after: Str) -> List<Text> {
  // No name leaves an apartment of a longer run.
  if run.char_count() > max_typed_chars { return [] }
  if may_overlap(town, run, after) { search(town, before, run, after) } else { [] }
}

// Returns whether a listed name begins among these numerals. `after` is as for `overlaps`.
pub fn begins_among(town: Town, run: Str, after: Str) -> Bool {
  not overlaps(town, "", run, after).is_empty()
}

// This spares most addresses the search, which is slow. Rule 1 rests on its being true whenever the
// search would find a name.
//
// A name that has some of the run's numerals either ends in the run, as 十余三 does, or goes on
// into `after`, as 三室 does. Either way, one of its numerals is in the run, and is followed in the
// name by nothing, or by 号, 室 or a gap. Such a numeral is called exposed, and the town keeps an
// index of them. The search matches numerals only as they're listed, so it finds nothing in a run
// that has no exposed numeral. The 三 of 三番町 isn't exposed, since no `after` begins with 番.
fn may_overlap(town: Town, run: Str, after: Str) -> Bool {
  // The name would have to end in a digit, and a table with such a name is refused.
  if after.is_empty() and numeral.starts_with_arabic(run) { return false }
  names.numerals_in(run).chars.any(c => town.exposes(c))
}

fn search(town: Town, before: Str, run: Str, after: Str) -> List<Text> {
  lead = join_voicing(last_word(before))
  text = lead + run + join_voicing(first_word(after))
  var found = List<Text>()
  for (start, _) in unicode.char_indices(lead + run) {
    for (at, c) in unicode.char_indices(text[start..].first_chars(max_typed_chars)) {
      if numeral.is_arabic(c) { continue }
      end = start + at + c.utf8_size()
      typed = text[start..end]
      key = names.key(typed)
      if not last_is(key, numeral.is_numeral) and town.names_with_key_prefix(key, 1).is_empty() {
        break
      }

      if end > lead.size
          and town.names_with_key(key)
            .any(it => names.numerals_in(it) == names.numerals_in(typed)) {
        found.push_unique(text[lead.size..end])
      }
    }
  }

  found
}

fn first_word(text: Str) -> Str {
  unicode.split_prefix_where(text.first_chars(max_typed_chars), c => not c.is_space()).0
}

fn last_word(text: Str) -> Str {
  word = unicode.split_suffix_where(text, c => not c.is_space()).1
  word.trim_prefix(word.first_chars(word.char_count() - max_typed_chars))
}
