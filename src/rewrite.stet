// Rewrites one address: it reads it in every way that the town's table allows, and then decides.
import unicode
import ./address { Address }
import ./changes
import ./numbers { Numbers }
import ./places { Match }
import ./town { Area, Town }
import ./verdict { Reading, Review, Verdict }

pub fn rewrite(town: Town, line: Str) -> Verdict {
  typed = unicode.trim(line)
  matches = places.find(town, typed)
  if matches.is_empty() {
    return :review(Review { reason: :unknown_place, candidates: [] })
  }

  verdict.decide(typed, matches.flat_map(place => readings_at(town, line, place)))
}

fn readings_at(town: Town, line: Str, place: Match) -> List<Reading> {
  areas = town.areas(place.name)
  numbers.read(place.rest)
    .flat_map(found => areas.map(area => reading_in(town, line, place, area, found)))
}

fn reading_in(town: Town, line: Str, place: Match, area: Area, found: Numbers) -> Reading {
  typed = address.typed_parts(place, found)
  standard = address.standard_parts(town.full_name(), area.district, area.numbering, found)
  Reading {
    address: Address(standard, found),
    changes: changes.between(line, typed, standard, is_renamed: area.district != place.name),
    fit: place.fit,
    is_block_listed: area.blocks.has(found.block.value),
    lacks_house: area.numbering is :blocks and found.house is none,
    is_certain: found.is_certain,
  }
}
