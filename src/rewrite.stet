// Rewrites one address: it reads it in every way that the town's table allows, and then decides.
import ./address { Address }
import ./blocks { Number }
import ./changes
import ./characters { trim }
import ./meanings { Meaning }
import ./numbers { Numbers }
import ./places { Match }
import ./town { Area, Town }
import ./verdict { Reading, Review, Verdict }

part proofs/rewrite

pub fn rewrite(town: Town, line: Str) -> Verdict {
  // **Numerals in names.** The numbers of a rewritten address all come from after the end of each
  // listed name that it was found to have, in any spelling.
  claim if result is :accepted(chosen) and chosen.address.standard != trim(line) {
    any place in places.find(town, trim(line)) {
      not place.cuts_into_any(places.find(town, trim(line)))
        and any found in numbers.read(place.rest) { chosen.address.has_numbers(found) }
    }
  }

  // **Real addresses.** What's accepted is in a district and a block that the town has.
  claim if town.is_consistent() and result is :accepted(chosen) {
    town.has_block(chosen.address.district, chosen.address.block)
      and any place in places.find(town, trim(line)) {
        town.may_mean(place.name, chosen.address.district, chosen.address.block)
      }
  }

  claim if result is :accepted(chosen) {
    town.numbering(chosen.address.district) is some(numbering)
      and chosen.address.is_written_in(town.full_name(), numbering)
  }

  // **Former names.** No address is rewritten while the table gives its name and its block to
  // another district too.
  claim if town.is_consistent()
      and result is :accepted(chosen)
      and chosen.address.standard != trim(line) {
    every place in places.find(town, trim(line)) {
      every found in numbers.read(place.rest) {
        every district: Text {
          if place.fit is not :inside_longer_name
              and town.may_mean(place.name, district, found.block.value) {
            district == chosen.address.district
          }
        }
      }
    }
  }

  // **Settled by its block.** A plain address is accepted if just one district has its name and its
  // block.
  claim if town.is_consistent()
      and places.find(town, trim(line)) is [place]
      and place.fit is :whole
      and numbers.read(place.rest) is [found]
      and found.house is not none {
    every district: Text {
      if is_settled(town, place.name, found.block.value, district)
          and town.numbering(district) is some(numbering)
          and found.is_certain_in(numbering) {
        result is :accepted(chosen)
          and chosen.address.district == district
          and chosen.address.block == found.block.value
      }
    }
  }

  // **Changes.** Every difference from what was typed is reported, as the kind that it is.
  claim if result is :accepted(chosen) {
    any place in places.find(town, trim(line)) {
      reports_changes(chosen, town.full_name(), line, place.name)
    }
  }

  typed = trim(line)
  matches = places.find(town, typed)
  outcome = judge(town, line, typed, matches)

  // `judge` has made each of these calls, so their claims hold.
  prove every place in matches { town.areas(place.name) returns _ }
  proof if matches is [place] and numbers.read(place.rest) is [found] and town.is_consistent() {
    settled_block_has_only_holder(town, place.name, town.areas(place.name), found.block.value)
  }

  outcome
}

spec fn reports_changes(it: Reading, town_name: Str, line: Str, name: Str) -> Bool {
  opaque
  changes.account_for(it.changes, line, it.address.standard)
    and (if it.address.standard == line and line == trim(line) { it.changes.is_empty() })
    and every change in it.changes {
      change.is_labeled(town_name, it.address, is_renamed: name != it.address.district)
    }
}

spec fn is_settled(town: Town, name: Str, block: Int, district: Str) -> Bool {
  opaque
  town.may_mean(name, district, block) and every other: Text {
    if town.may_mean(name, other, block) { other == district }
  }
}

fn judge(town: Town, line: Str, typed: Str, matches: [Match]) -> Verdict {
  // **Former names.** An address is rewritten only if, of all the districts that its name may mean,
  // no other has its block.
  claim if result is :accepted(chosen) and chosen.address.standard != typed {
    every place in matches {
      every found in numbers.read(place.rest) {
        every area in town.areas(place.name) {
          if place.fit is not :inside_longer_name and area.blocks.has(found.block.value) {
            area.district == chosen.address.district
          }
        }
      }
    }
  }

  // **Real addresses.** What's accepted is in a district and a block that its name covers.
  claim if result is :accepted(chosen) {
    any place in matches { is_covered(chosen.address, town.areas(place.name)) }
  }

  claim if matches is [place]
      and place.fit is :whole
      and numbers.read(place.rest) is [found]
      and found.house is not none {
    every area in town.areas(place.name) {
      if is_only_holder(area, town.areas(place.name), found.block.value)
          and found.is_certain_in(area.numbering) {
        result is :accepted(chosen)
          and chosen.address.district == area.district
          and chosen.address.block == found.block.value
      }
    }
  }

  readings = all_readings(town, line, matches)
  proof if matches is [place] and numbers.read(place.rest) is [found] {
    only_holder_has_no_rival(
      town.full_name(),
      place,
      meanings_of(town, place, found),
      found,
      readings,
    )
  }

  if verdict.accepted_reading(typed, readings) is some(reading) { return :accepted(reading) }
  :review(
    verdict.review_of(town.full_name(), readings) else suggest_districts(town, typed, matches)
  )
}

spec fn is_only_holder(area: Area, areas: [Area], block: Int) -> Bool {
  opaque
  area.blocks.has(block) and every other in areas {
    if other.blocks.has(block) { other.district == area.district }
  }
}

spec fn is_only_listed(meaning: Meaning, meant: [Meaning]) -> Bool {
  opaque
  meaning.is_listed and meaning.has_one_site() and every other in meant {
    if other.is_listed { other == meaning }
  }
}

spec fn is_covered(located: Address, areas: [Area]) -> Bool {
  any area in areas {
    area.district == located.district and area.blocks.has(located.block)
  }
}

spec fn is_reading_of(
  it: Reading,
  town_name: Str,
  place: Match,
  meaning: Meaning,
  found: Numbers,
) -> Bool {
  it.meaning == meaning
    and it.address.is_at(meaning.site())
    and it.address.has_dwelling(found.dwelling.value)
    and it.address.is_written_in(town_name, meaning.site().numbering)
    and it.fit == place.fit
    and it.is_certain == found.is_certain_in(meaning.origin.numbering)
}

// With no reading to offer, the candidates are the districts that may have been meant.
fn suggest_districts(town: Town, typed: Str, matches: [Match]) -> Review {
  matched = matches.filter(it => it.fit is :whole).map(it => it.name)
  districts = (matched + places.similar_names(town, typed)).flat_map(
    name => town.areas(name).map(it => it.district) + town.renumbering.districts(name)
  )
  Review {
    reason: if matches.is_empty() { :unknown_place } else { :unreadable_numbers },
    candidates: Set.of(districts.map(district => town.full_name() + district)).keys(),
  }
}

fn all_readings(town: Town, line: Str, matches: [Match]) -> List<Reading> {
  claim every place in matches {
    every found in numbers.read(place.rest) {
      every meaning in meanings_of(town, place, found) {
        any it in result { is_reading_of(it, town.full_name(), place, meaning, found) }
      }
    }
  }

  claim every it in result {
    any place in matches {
      any found in numbers.read(place.rest) {
        any meaning in meanings_of(town, place, found) {
          is_reading_of(it, town.full_name(), place, meaning, found)
        }
      }
    }
  }

  claim if every place in matches { place.text() == trim(line) } {
    every it in result {
      any place in matches { reports_changes(it, town.full_name(), line, place.name) }
    }
  }

  matches.flat_map(place => readings_at(town, line, place, numbers.read(place.rest)))
}

fn readings_at(town: Town, line: Str, place: Match, options: [Numbers]) -> List<Reading> {
  claim every found in options {
    every meaning in meanings_of(town, place, found) {
      any it in result { is_reading_of(it, town.full_name(), place, meaning, found) }
    }
  }

  claim every it in result {
    any found in options {
      any meaning in meanings_of(town, place, found) {
        is_reading_of(it, town.full_name(), place, meaning, found)
      }
    }
  }

  claim if place.text() == trim(line) and every found in options { found.text() == place.rest } {
    every it in result { reports_changes(it, town.full_name(), line, place.name) }
  }

  options.flat_map(found => {
    meanings_of(town, place, found).map(meaning => reading_in(town, line, place, meaning, found))
  })
}

fn meanings_of(town: Town, place: Match, found: Numbers) -> List<Meaning> {
  meanings.of(town, place.name, found.block.value, found.house?.value)
}

fn reading_in(town: Town, line: Str, place: Match, meaning: Meaning, found: Numbers) -> Reading {
  claim is_reading_of(result, town.full_name(), place, meaning, found)
  claim if place.text() == trim(line) and found.text() == place.rest {
    reports_changes(result, town.full_name(), line, place.name)
  }

  site = meaning.site()
  standard = address.standard_parts(town.full_name(), site, found.dwelling.value)
  located = Address(standard, site, found.dwelling.value)

  // A standard form may have been cut into other parts, if a former name begins with the town's.
  typed = if located.standard == trim(line) { standard } else { address.typed_parts(place, found) }

  Reading {
    address: located,
    changes: if meaning.fate is :renumbered(_) {
      changes.between(line, typed.with_site_joined(), standard.with_site_joined(), :renumbered)
    } else {
      changes.between(
        line,
        typed,
        standard,
        if site.district == place.name { :district } else { :former_name },
      )
    },
    fit: place.fit,
    meaning,
    is_certain: found.is_certain_in(meaning.origin.numbering),
  }
}
