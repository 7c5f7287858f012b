// Rewrites one address: it reads it in every way that the town's table allows, and then decides.
import unicode
import ./address { Address }
import ./changes
import ./numbers { Numbers }
import ./places { Match }
import ./town { Area, Town }
import ./verdict { Reading, Review, Verdict }

pub fn rewrite(town: Town, line: Str) -> Verdict {
  typed = unicode.trim(line)
  matches = places.find(town, typed)
  readings = matches.flat_map(place => readings_at(town, line, place))
  if verdict.accepted_reading(typed, readings) is some(reading) { return :accepted(reading) }
  :review(verdict.review_of(readings) else suggest_districts(town, typed, matches))
}

// With no reading to offer, the candidates are the districts that may have been meant.
fn suggest_districts(town: Town, typed: Str, matches: [Match]) -> Review {
  matched = matches.filter(it => it.fit is :whole).map(it => it.name)
  areas = (matched + places.similar_names(town, typed)).flat_map(name => town.areas(name))
  Review {
    reason: if matches.is_empty() { :unknown_place } else { :unreadable_numbers },
    candidates: Set.of(areas.map(area => town.full_name() + area.district)).keys(),
  }
}

fn readings_at(town: Town, line: Str, place: Match) -> List<Reading> {
  areas = town.areas(place.name)
  numbers.read(place.rest)
    .flat_map(found => areas.map(area => reading_in(town, line, place, area, found)))
}

fn reading_in(town: Town, line: Str, place: Match, area: Area, found: Numbers) -> Reading {
  typed = address.typed_parts(place, found)
  standard = address.standard_parts(town.full_name(), area.district, area.numbering, found)
  Reading {
    address: Address(standard, found),
    changes: changes.between(line, typed, standard, is_renamed: area.district != place.name),
    fit: place.fit,
    is_block_listed: area.blocks.has(found.block.value),
    lacks_house: area.numbering is :blocks and found.house is none,
    is_certain: found.is_certain,
  }
}
