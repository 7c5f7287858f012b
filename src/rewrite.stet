// Rewrites one address: it reads it in every way that the town's table allows, and then decides.
import unicode
import ./address { Address, Site }
import ./blocks { Number }
import ./changes
import ./characters { first_is, join_voicing, trim, trim_start }
import ./dashes
import ./listing { Numbering }
import ./markers
import ./meanings {
  has_one_line, is_old_lot_in, is_unaffected, leads_to_old_lot, Meaning, renumbers,
}
import ./numbers { Numbers, Span }
import ./numeral
import ./places { Match }
import ./room
import ./town { Area, Town }
import ./verdict { Reading, Review, Verdict }

part doubts, proofs/rewrite

pub fn rewrite(town: Town, line: Str) -> Verdict {
  // **Numerals in names.** The numbers of a rewritten address all come from after the end of each
  // listed name that it was found to have, in any spelling.
  // **Renumbering.** They stay as they were typed, in a district that the name may mean, or else
  // become the one new address that the table gives to exactly those numbers.
  claim if town.is_consistent() and result is :accepted(chosen) {
    any place in places.find(town, trim(line)) {
      (chosen.address.standard == trim(line)
          or not place.cuts_into_any(places.find(town, trim(line))))
        and any found in numbers.read(town, place.rest, place.marks) {
          follows_from(town, chosen, place.name, found)
        }
    }
  }

  // **Real addresses.** What's accepted is in a district and a block that the town has.
  // **Old lots.** It's never a lot that the table renumbers.
  claim if town.is_consistent() and result is :accepted(chosen) {
    town.has_block(chosen.address.district, chosen.address.block)
      and not is_old_lot_in(
        town, chosen.address.district, chosen.address.block, chosen.address.house,
      )
  }

  claim if town.is_consistent() and result is :accepted(chosen) {
    town.numbering(chosen.address.district) is some(numbering)
      and chosen.address.is_written_in(town.full_name(), numbering)
  }

  // **Matching lines.** An address that matches a RENUMBER line is accepted as nothing but that
  // line's new address, unless it's laid out as a standard form.
  claim if result is :accepted(chosen)
      and chosen.address.standard != trim(line)
      and chosen.address.standard != join_voicing(trim(line)) {
    every place in places.find(town, trim(line)) {
      every found in numbers.read(town, place.rest, place.marks) {
        every site in town.renumbering.lines(place.name, found.block.value, found.house?.value) {
          if place.fit is not :inside_longer_name { chosen.address.is_at(site) }
        }
      }
    }
  }

  // **Carried-over blocks.** So is one that matches a line of a district of blocks that it may be
  // in.
  claim if town.is_consistent()
      and result is :accepted(chosen)
      and chosen.address.standard != trim(line)
      and chosen.address.standard != join_voicing(trim(line)) {
    every place in places.find(town, trim(line)) {
      every found in numbers.read(town, place.rest, place.marks) {
        if place.fit is not :inside_longer_name {
          obeys_block_lines(town, place.name, found, chosen.address)
        }
      }
    }
  }

  // **Former names.** No address is rewritten while the table gives its name and its block to
  // another district too, where RENUMBER lines don't say otherwise.
  claim if town.is_consistent()
      and result is :accepted(chosen)
      and chosen.address.standard != trim(line) {
    every place in places.find(town, trim(line)) {
      every found in numbers.read(town, place.rest, place.marks) {
        every district: Text {
          if place.fit is not :inside_longer_name
              and may_stay_in(town, place.name, found, district) {
            district == chosen.address.district
          }
        }
      }
    }
  }

  // **Settled by its block.** A plain address is accepted if just one district has its name and its
  // block, and no RENUMBER line applies.
  claim if town.is_consistent()
      and places.find(town, trim(line)) is [place]
      and place.fit is :whole
      and numbers.read(town, place.rest, place.marks) is [found]
      and found.house is not none
      and survives_respelling(town, trim(line), found.house_span()) {
    every district: Text {
      if is_settled(town, place.name, found, district)
          and town.numbering(district) is some(numbering)
          and is_certain_in(found, numbering) {
        result is :accepted(chosen)
          and chosen.address.district == district
          and chosen.address.block == found.block.value
      }
    }
  }

  // **Settled by its line.** A plain address with one line is accepted as that line's new address.
  claim if places.find(town, trim(line)) is [place]
      and place.fit is :whole
      and numbers.read(town, place.rest, place.marks) is [found]
      and is_certain_in(found, :lots)
      and survives_respelling(town, trim(line), found.house_span()) {
    every site: Site {
      if has_one_line(town, place.name, found.block.value, found.house?.value, site) {
        result is :accepted(chosen) and chosen.address.is_at(site)
      }
    }
  }

  // **Changes.** Every difference from what was typed is reported, as the kind that it is.
  claim if result is :accepted(chosen) {
    any place in places.find(town, trim(line)) {
      reports_changes(chosen, town.full_name(), line, place.name)
    }
  }

  typed = trim(line)
  matches = places.find(town, typed)
  outcome = judge(town, line, typed, matches)
  if outcome is :accepted(chosen) and chosen.address.standard == typed { return outcome }
  if review_by_respelling(town, typed, matches, outcome) is some(review) { return :review(review) }
  outcome
}

spec fn follows_from(town: Town, it: Reading, name: Str, found: Numbers) -> Bool {
  if it.meaning.fate is :renumbered(site) {
    renumbers(town, name, found.block.value, found.house?.value, site)
      and it.address.is_at(site)
      and it.address.has_dwelling(found.dwelling.value)
  } else {
    town.may_mean(name, it.address.district, it.address.block) and it.address.has_numbers(found)
  }
}

spec fn reports_changes(it: Reading, town_name: Str, line: Str, name: Str) -> Bool {
  opaque
  district_kind: changes.Kind = if it.meaning.fate is :renumbered(_) {
    :renumbered
  } else if name == it.address.district {
    :district
  } else {
    :former_name
  }

  changes.account_for(it.changes, line, it.address.standard)
    and (if it.address.standard == line and line == trim(line) { it.changes.is_empty() })
    and every change in it.changes { change.is_labeled(town_name, it.address, district_kind) }
}

spec fn may_stay_in(town: Town, name: Str, found: Numbers, district: Str) -> Bool {
  opaque
  town.may_mean(name, district, found.block.value)
    and is_unaffected(town, name, found.block.value, found.house?.value)
    and not is_old_lot_in(town, district, found.block.value, found.house?.value)
}

spec fn obeys_block_lines(town: Town, name: Str, found: Numbers, located: Address) -> Bool {
  opaque
  every district: Text {
    if may_stay_in(town, name, found, district) {
      every site in town.renumbering.lines(district, found.block.value, found.house?.value) {
        located.is_at(site)
      }
    }
  }
}

spec fn is_settled(town: Town, name: Str, found: Numbers, district: Str) -> Bool {
  opaque
  may_stay_in(town, name, found, district)
    and not leads_to_old_lot(town, name, found.block.value, found.house?.value)
    and every other: Text {
      if town.may_mean(name, other, found.block.value) { other == district }
    }
}

fn judge(town: Town, line: Str, typed: Str, matches: [Match]) -> Verdict {
  // What's accepted is a reading of the line, in a place that the table lists.
  claim if result is :accepted(chosen) {
    chosen.meaning.is_listed and chosen.meaning.has_one_site() and any place in matches {
      (chosen.address.standard == typed or place.fit is :whole)
        and any found in numbers.read(town, place.rest, place.marks) {
          meanings_of(town, place, found).has(chosen.meaning)
            and is_reading_of(chosen, town.full_name(), place, chosen.meaning, found)
        }
    }
  }

  // It's rewritten only if nothing else that's listed may be meant.
  claim if result is :accepted(chosen)
      and chosen.address.standard != typed
      and chosen.address.standard != join_voicing(typed) {
    every place in matches {
      every found in numbers.read(town, place.rest, place.marks) {
        if place.fit is not :inside_longer_name {
          all_lead_to(meanings_of(town, place, found), chosen.address)
        }
      }
    }
  }

  claim if result is :accepted(chosen) and chosen.address.standard != typed {
    every place in matches {
      every found in numbers.read(town, place.rest, place.marks) {
        every meaning in meanings_of(town, place, found) {
          if place.fit is not :inside_longer_name and meaning.is_listed and meaning.stays() {
            meaning.origin.district == chosen.address.district
          }
        }
      }
    }
  }

  claim if matches is [place]
      and place.fit is :whole
      and numbers.read(town, place.rest, place.marks) is [found] {
    every meaning in meanings_of(town, place, found) {
      if is_only_listed(meaning, meanings_of(town, place, found))
          and not meaning.lacks_house()
          and is_certain_in(found, meaning.origin.numbering) {
        result is :accepted(chosen) and chosen.address.is_at(meaning.site())
      }
    }
  }

  claim if result is :accepted(chosen) and every place in matches { place.text() == trim(line) } {
    any place in matches { reports_changes(chosen, town.full_name(), line, place.name) }
  }

  // These calls have been made, so a caller can rely on their claims.
  claim every place in matches {
    numbers.read(town, place.rest, place.marks) returns _
      and every found in numbers.read(town, place.rest, place.marks) {
        meanings_of(town, place, found) returns _
      }
  }

  readings = all_readings(town, line, matches)
  proof if matches is [place] and numbers.read(town, place.rest, place.marks) is [found] {
    only_holder_has_no_rival(
      town.full_name(),
      place,
      meanings_of(town, place, found),
      found,
      readings,
    )
  }

  if verdict.accepted_reading(typed, readings) is some(reading) { return :accepted(reading) }
  :review(
    verdict.review_of(town.full_name(), readings) else suggest_districts(town, typed, matches)
  )
}

spec fn all_lead_to(meant: [Meaning], located: Address) -> Bool {
  every it in meant {
    if it.is_listed { it.leads_to(located) }
  }
}

spec fn is_reading_of(
  it: Reading,
  town_name: Str,
  place: Match,
  meaning: Meaning,
  found: Numbers,
) -> Bool {
  it.meaning == meaning
    and it.address.is_at(meaning.site())
    and it.address.has_dwelling(found.dwelling.value)
    and it.address.is_written_in(town_name, meaning.site().numbering)
    and it.fit == place.fit
    and it.house_span == found.house_span()
    and it.is_certain == is_certain_in(found, meaning.origin.numbering)
}

// With no reading to offer, the candidates are the districts that may have been meant.
fn suggest_districts(town: Town, typed: Str, matches: [Match]) -> Review {
  matched = matches.filter(it => it.fit is :whole).map(it => it.name)
  districts = (matched + places.similar_names(town, typed)).flat_map(
    name => town.areas(name).map(it => it.district) + town.renumbering.districts(name)
  )
  Review {
    reason: if matches.is_empty() { :unknown_place } else { :unreadable_numbers },
    candidates: Set.of(districts.map(district => town.full_name() + district)).keys(),
  }
}

fn all_readings(town: Town, line: Str, matches: [Match]) -> List<Reading> {
  claim every place in matches {
    every found in numbers.read(town, place.rest, place.marks) {
      every meaning in meanings_of(town, place, found) {
        any it in result { is_reading_of(it, town.full_name(), place, meaning, found) }
      }
    }
  }

  claim every it in result {
    any place in matches {
      any found in numbers.read(town, place.rest, place.marks) {
        any meaning in meanings_of(town, place, found) {
          is_reading_of(it, town.full_name(), place, meaning, found)
        }
      }
    }
  }

  claim if every place in matches { place.text() == trim(line) } {
    every it in result {
      any place in matches { reports_changes(it, town.full_name(), line, place.name) }
    }
  }

  claim every place in matches {
    numbers.read(town, place.rest, place.marks) returns _
      and every found in numbers.read(town, place.rest, place.marks) {
        meanings_of(town, place, found) returns _
      }
  }

  matches.flat_map(
    place => readings_at(town, line, place, numbers.read(town, place.rest, place.marks))
  )
}

fn readings_at(town: Town, line: Str, place: Match, options: [Numbers]) -> List<Reading> {
  claim every found in options {
    every meaning in meanings_of(town, place, found) {
      any it in result { is_reading_of(it, town.full_name(), place, meaning, found) }
    }
  }

  claim every it in result {
    any found in options {
      any meaning in meanings_of(town, place, found) {
        is_reading_of(it, town.full_name(), place, meaning, found)
      }
    }
  }

  claim if place.text() == trim(line) and every found in options { found.text() == place.rest } {
    every it in result { reports_changes(it, town.full_name(), line, place.name) }
  }

  claim every found in options { meanings_of(town, place, found) returns _ }

  options.flat_map(found => {
    meanings_of(town, place, found).map(meaning => reading_in(town, line, place, meaning, found))
  })
}

fn meanings_of(town: Town, place: Match, found: Numbers) -> List<Meaning> {
  claim every located: Address {
    if all_lead_to(result, located) {
      every site in town.renumbering.lines(place.name, found.block.value, found.house?.value) {
        located.is_at(site)
      }
    }
  }

  claim every located: Address {
    if town.is_consistent() and all_lead_to(result, located) {
      obeys_block_lines(town, place.name, found, located)
    }
  }

  claim if town.is_consistent() {
    every district: Text {
      if may_stay_in(town, place.name, found, district) {
        any it in result {
          it.is_listed and it.stays() and it.origin.district == district
        }
      }
    }
  }

  claim if town.is_consistent() {
    every district: Text {
      if is_settled(town, place.name, found, district) {
        any it in result {
          is_only_listed(it, result)
            and it.fate is :kept
            and it.origin.district == district
            and it.origin.block == found.block.value
            and it.origin.house == found.house?.value
            and town.numbering(district) == it.origin.numbering
        }
      }
    }
  }

  meanings.of(town, place.name, found.block.value, found.house?.value)
}

fn reading_in(town: Town, line: Str, place: Match, meaning: Meaning, found: Numbers) -> Reading {
  proved require meaning.origin.house == found.house?.value
  claim is_reading_of(result, town.full_name(), place, meaning, found)
  claim if place.text() == trim(line) and found.text() == place.rest {
    reports_changes(result, town.full_name(), line, place.name)
  }

  site = meaning.site()
  standard = address.standard_parts(town.full_name(), site, found.dwelling.value)
  located = Address(standard, site, found.dwelling.value)

  // A standard form may have been cut into other parts, if a former name begins with the town's.
  typed = if located.standard == trim(line) { standard } else { address.typed_parts(place, found) }

  made = if meaning.fate is :renumbered(_) {
    changes.for_renumbering(line, typed, standard)
  } else {
    changes.between(
      line,
      typed,
      standard,
      if site.district == place.name { :district } else { :former_name },
    )
  }

  prove standard.spell(town.full_name(), located)
  proof if meaning.fate is :renumbered(_) {
    prove every it in made { it.is_labeled(town.full_name(), located, :renumbered) }
  } else if site.district == place.name {
    prove every it in made { it.is_labeled(town.full_name(), located, :district) }
  } else {
    prove every it in made { it.is_labeled(town.full_name(), located, :former_name) }
  }

  Reading {
    address: located,
    changes: made,
    fit: place.fit,
    meaning,
    is_certain: is_certain_in(found, meaning.origin.numbering),
    house_span: found.house_span(),
  }
}
