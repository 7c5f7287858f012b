// Rewrites one address: it reads it in every way that the town's table allows, and then decides.
import unicode
import ./address { Address }
import ./changes
import ./numbers { Numbers }
import ./places { Match }
import ./town { Area, Town }
import ./verdict { Reading, Review, Verdict }

pub fn rewrite(town: Town, line: Str) -> Verdict {
  typed = unicode.trim(line)
  judge(town, line, typed, places.find(town, typed))
}

fn judge(town: Town, line: Str, typed: Str, matches: [Match]) -> Verdict {
  // **Former names.** An address is rewritten only if, of all the districts that its name may mean,
  // no other has its block.
  claim if result is :accepted(chosen) and chosen.address.standard != typed {
    every place in matches {
      every found in numbers.read(place.rest) {
        every area in town.areas(place.name) {
          if place.fit is not :inside_longer_name and area.blocks.has(found.block.value) {
            area.district == chosen.address.district
          }
        }
      }
    }
  }

  // **Real addresses.** What's accepted is in a district and a block that its name covers.
  claim if result is :accepted(chosen) {
    any place in matches { is_covered(chosen.address, town.areas(place.name)) }
  }

  readings = all_readings(town, line, matches)
  if verdict.accepted_reading(typed, readings) is some(reading) { return :accepted(reading) }
  :review(verdict.review_of(readings) else suggest_districts(town, typed, matches))
}

spec fn is_covered(located: Address, areas: [Area]) -> Bool {
  any area in areas {
    area.district == located.district and area.blocks.has(located.block)
  }
}

spec fn offers(readings: [Reading], place: Match, area: Area) -> Bool {
  any it in readings {
    it.is_block_listed and it.fit == place.fit and it.address.district == area.district
  }
}

// Every area that has one of these blocks is among the readings.
spec fn offers_all(readings: [Reading], place: Match, areas: [Area], options: [Numbers]) -> Bool {
  every found in options {
    every area in areas {
      if area.blocks.has(found.block.value) { offers(readings, place, area) }
    }
  }
}

// With no reading to offer, the candidates are the districts that may have been meant.
fn suggest_districts(town: Town, typed: Str, matches: [Match]) -> Review {
  matched = matches.filter(it => it.fit is :whole).map(it => it.name)
  areas = (matched + places.similar_names(town, typed)).flat_map(name => town.areas(name))
  Review {
    reason: if matches.is_empty() { :unknown_place } else { :unreadable_numbers },
    candidates: Set.of(areas.map(area => town.full_name() + area.district)).keys(),
  }
}

fn all_readings(town: Town, line: Str, matches: [Match]) -> List<Reading> {
  claim every place in matches {
    offers_all(result, place, town.areas(place.name), numbers.read(place.rest))
  }

  claim every it in result {
    if it.is_block_listed {
      any place in matches { is_covered(it.address, town.areas(place.name)) }
    }
  }

  matches.flat_map(
    place => readings_at(town, line, place, town.areas(place.name), numbers.read(place.rest))
  )
}

fn readings_at(
  town: Town,
  line: Str,
  place: Match,
  areas: [Area],
  options: [Numbers],
) -> List<Reading> {
  claim offers_all(result, place, areas, options)
  claim every it in result {
    if it.is_block_listed { is_covered(it.address, areas) }
  }

  options.flat_map(found => areas.map(area => reading_in(town, line, place, area, found)))
}

fn reading_in(town: Town, line: Str, place: Match, area: Area, found: Numbers) -> Reading {
  claim result.address.district == area.district and result.address.block == found.block.value
  claim result.is_block_listed
    == any range in area.blocks.ranges { range.first <= result.address.block <= range.last }
  claim result.fit == place.fit and result.is_certain == found.is_certain

  typed = address.typed_parts(place, found)
  standard = address.standard_parts(town.full_name(), area.district, area.numbering, found)
  Reading {
    address: Address(standard, found),
    changes: changes.between(line, typed, standard, is_renamed: area.district != place.name),
    fit: place.fit,
    is_block_listed: area.blocks.has(found.block.value),
    lacks_house: area.numbering is :blocks and found.house is none,
    is_certain: found.is_certain,
  }
}
