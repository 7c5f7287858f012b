// Decides, from all the ways that an address can be read, whether a clerk has to look at it.
import ./address { Address }
import ./changes { Change }
import ./characters { join_voicing }
import ./meanings { Meaning }
import ./numbers { Span }
import ./places { Fit }

pub data Reading {
  address: Address,
  changes: List<Change>,
  fit: Fit,
  meaning: Meaning,
  is_certain: Bool,  // of which numerals are numbers
  house_span: Span?,
}

pub type Reason =
  | unknown_place
  | unreadable_numbers
  | block_not_listed
  | not_renumbered
  | several_districts
  | several_addresses
  | unclear_numbers
  | missing_house

pub data Review { reason: Reason, candidates: List<Text> }

pub type Verdict = accepted(Reading) | review(Review)

fn Reading.is_plausible(self) -> Bool { @meaning.is_listed and @fit is not :inside_longer_name }

fn Reading.exists(self) -> Bool {
  @meaning.is_listed and @meaning.has_one_site() and not @meaning.lacks_house()
}

pub fn Reading.agrees_with(self, other: Reading) -> Bool {
  @meaning.has_one_site() and @address == other.address
}

fn Reading.is_safe(self) -> Bool { @exists() and @fit is :whole and @is_certain }

pub fn accepted_reading(typed: Str, readings: [Reading]) -> Reading? {
  claim if result is some(chosen) {
    readings.has(chosen)
      and chosen.meaning.is_listed
      and chosen.meaning.has_one_site()
      and not chosen.meaning.lacks_house()
  }

  // **Standard form.** An address that's already standard is accepted as it is.
  claim every it in readings {
    if it.meaning.is_listed
        and it.meaning.has_one_site()
        and not it.meaning.lacks_house()
        and it.address.standard == typed {
      result is some(chosen) and chosen.address.standard == typed
    }
  }

  // **Names.** No address is rewritten by a reading that cuts into a listed name, or is a guess.
  // It's no guess if it only joins voicing marks.
  claim if result is some(chosen) and chosen.address.standard != typed {
    chosen.fit is :whole and (chosen.is_certain or chosen.address.standard == join_voicing(typed))
  }

  // **Districts.** No address is rewritten into one district while another has its block too.
  claim if result is some(chosen) and chosen.address.standard != typed {
    every it in readings {
      if it.meaning.is_listed and it.fit is not :inside_longer_name {
        it.agrees_with(chosen)
          or (chosen.address.standard == join_voicing(typed)
            and it.is_another_cut_of(chosen.address))
      }
    }
  }

  // A block that only one reading has settles the address, if nothing else about it is in doubt.
  claim every it in readings {
    if it.meaning.is_listed
        and not it.meaning.lacks_house()
        and it.fit is :whole
        and it.is_certain
        and every other in readings { not other.meaning.is_listed or other.agrees_with(it) } {
      result is some(chosen) and chosen.address == it.address
    }
  }

  // This comes first, so that the candidate that a clerk picks is accepted when it's sent again.
  if readings.first_where(it => it.exists() and it.address.standard == typed) is some(unchanged) {
    return unchanged
  }

  safe =
    readings.first_where(it => it.is_safe()) else return standard_but_for_marks(typed, readings)
  has_rival = readings.any(it => it.is_plausible() and not it.agrees_with(safe))
  if has_rival { standard_but_for_marks(typed, readings) } else { safe }
}

// With separate voicing marks, a standard layout still shows which numerals are the building's. But
// it's no standard form, so it doesn't settle a doubt about the district.
fn standard_but_for_marks(typed: Str, readings: [Reading]) -> Reading? {
  joined = join_voicing(typed)
  found = try readings.first_where(
    it => it.exists() and it.fit is :whole and it.address.standard == joined
  )
  has_rival = readings.any(it => it.is_plausible() and not it.is_another_cut_of(found.address))
  if has_rival { none } else { found }
}

// Whether this differs from the address only in which numerals it gives to the building.
fn Reading.is_another_cut_of(self, located: Address) -> Bool {
  origin = @meaning.origin
  @meaning.leads_to(located) or (origin.district == located.district and not located.is_at(origin))
}

// Says why no reading was accepted. Returns none if there's no reading worth showing.
pub fn review_of(town: Str, readings: [Reading]) -> Review? {
  plausible = readings.filter(it => it.is_plausible())
  first = plausible.first_where(it => it.fit is not :may_be_another_town) else {
    unlisted = readings.filter(it => it.fit is :whole)
    if unlisted.is_empty() { return none }
    reason: Reason = if matches_no_line(unlisted) { :not_renumbered } else { :block_not_listed }
    return Review { reason, candidates: candidates(town, unlisted) }
  }

  reason: Reason = if matches_no_line(plausible) {
    :not_renumbered
  } else if plausible.any(it => it.meaning.origin.district != first.meaning.origin.district) {
    :several_districts
  } else if plausible.any(it => it.meaning.fate is :contested(_)) {
    :several_addresses
  } else if plausible.all(it => it.meaning.lacks_house()) {
    :missing_house
  } else {
    :unclear_numbers
  }

  Review { reason, candidates: candidates(town, plausible) }
}

// Offers a reading of another spelling beside the address's own.
pub fn review_beside(town: Str, readings: [Reading], rival: Reading) -> Review {
  plausible = readings.filter(it => it.is_plausible())
  Review { reason: :unclear_numbers, candidates: candidates(town, plausible + [rival]) }
}

// Whether a RENUMBER line was called for, and no reading that the table lists has one.
fn matches_no_line(readings: [Reading]) -> Bool {
  readings.any(it => it.meaning.fate is :unmatched(_))
    and not readings.any(
      it => it.meaning.is_listed and it.meaning.fate is :renumbered(_) | :contested(_)
    )
}

fn candidates(town: Str, readings: [Reading]) -> List<Text> {
  Set.of(readings.flat_map(it => it.candidates(town))).keys()
}

fn Reading.candidates(self, town: Str) -> List<Text> {
  match @meaning.fate {
    :kept | :renumbered(_) => [@address.standard]
    :contested(sites) | :unmatched(:addresses(sites)) =>
      sites.map(site => @address.standard_at(town, site))
    :unmatched(:districts(districts)) => districts.map(district => town + district)
  }
}
