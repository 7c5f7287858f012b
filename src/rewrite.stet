// Rewrites one address: it reads it in every way that the town's table allows, and then decides.
import unicode
import ./address { Address }
import ./changes
import ./numbers
import ./places { Match }
import ./town { Town }
import ./verdict { Reading, Review, Verdict }

pub fn rewrite(town: Town, line: Str) -> Verdict {
  typed = unicode.trim(line)
  matches = places.find(town, typed)
  if matches.is_empty() {
    return :review(Review { reason: :unknown_place, candidates: [] })
  }

  verdict.decide(typed, matches.flat_map(place => readings_at(town, line, place)))
}

fn readings_at(town: Town, line: Str, place: Match) -> List<Reading> {
  district = town.district(place.name) else panic("a match's name is listed")
  numbers.read(place.rest).map(found => {
    parts = address.standard_parts(town.full_name(), place.name, district.numbering, found)
    Reading {
      address: Address(parts, found),
      changes: changes.between(line, address.typed_parts(place, found), parts),
      fit: place.fit,
      is_block_listed: district.blocks.has(found.block.value),
      lacks_house: district.numbering is :blocks and found.house is none,
      is_certain: found.is_certain,
    }
  })
}
