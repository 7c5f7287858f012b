// Decides, from all the ways that an address can be read, whether a clerk has to look at it.
import ./address { Address }
import ./changes { Change }
import ./characters { join_voicing }
import ./places { Fit }

pub data Reading {
  address: Address,
  changes: List<Change>,
  fit: Fit,
  is_block_listed: Bool,
  lacks_house: Bool,
  is_certain: Bool,  // of which numerals are numbers
}

pub type Reason =
  | unknown_place
  | unreadable_numbers
  | block_not_listed
  | several_districts
  | unclear_numbers
  | missing_house

pub data Review { reason: Reason, candidates: List<Text> }

pub type Verdict = accepted(Reading) | review(Review)

fn Reading.is_plausible(self) -> Bool { @is_block_listed and @fit is not :inside_longer_name }

fn Reading.exists(self) -> Bool { @is_block_listed and not @lacks_house }

fn Reading.is_safe(self) -> Bool { @exists() and @fit is :whole and @is_certain }

pub fn accepted_reading(typed: Str, readings: [Reading]) -> Reading? {
  claim if result is some(chosen) {
    readings.has(chosen) and chosen.is_block_listed and not chosen.lacks_house
  }

  // **Standard form.** An address that's already standard is accepted as it is.
  claim every it in readings {
    if it.is_block_listed and not it.lacks_house and it.address.standard == typed {
      result is some(chosen) and chosen.address.standard == typed
    }
  }

  // **Names.** No address is rewritten by a reading that cuts into a listed name, or is a guess.
  // It's no guess if it only joins voicing marks.
  claim if result is some(chosen) and chosen.address.standard != typed {
    chosen.fit is :whole and (chosen.is_certain or chosen.address.standard == join_voicing(typed))
  }

  // **Districts.** No address is rewritten into one district while another has its block too.
  claim if result is some(chosen) and chosen.address.standard != typed {
    every it in readings {
      if it.is_block_listed and it.fit is not :inside_longer_name {
        it.address.district == chosen.address.district
      }
    }
  }

  // A block that only one reading has settles the address, if nothing else about it is in doubt.
  claim every it in readings {
    if it.is_block_listed
        and not it.lacks_house
        and it.fit is :whole
        and it.is_certain
        and every other in readings { not other.is_block_listed or other.address == it.address } {
      result is some(chosen) and chosen.address == it.address
    }
  }

  // This comes first, so that the candidate that a clerk picks is accepted when it's sent again.
  if readings.first_where(it => it.exists() and it.address.standard == typed) is some(unchanged) {
    return unchanged
  }

  safe =
    readings.first_where(it => it.is_safe()) else return standard_but_for_marks(typed, readings)
  has_rival = readings.any(it => it.is_plausible() and it.address != safe.address)
  if has_rival { standard_but_for_marks(typed, readings) } else { safe }
}

// With separate voicing marks, a standard layout still shows which numerals are the building's. But
// it's no standard form, so it doesn't settle a doubt about the district.
fn standard_but_for_marks(typed: Str, readings: [Reading]) -> Reading? {
  joined = join_voicing(typed)
  found = try readings.first_where(
    it => it.exists() and it.fit is :whole and it.address.standard == joined
  )
  has_rival =
    readings.any(it => it.is_plausible() and it.address.district != found.address.district)
  if has_rival { none } else { found }
}

// Says why no reading was accepted. Returns none if there's no reading worth showing.
pub fn review_of(readings: [Reading]) -> Review? {
  plausible = readings.filter(it => it.is_plausible())
  first = plausible.first_where(it => it.fit is not :may_be_another_town) else {
    unlisted = readings.filter(it => it.fit is :whole)
    if unlisted.is_empty() { return none }
    return Review { reason: :block_not_listed, candidates: standard_forms(unlisted) }
  }

  reason: Reason = if plausible.any(it => it.address.district != first.address.district) {
    :several_districts
  } else if plausible.all(it => it.lacks_house) {
    :missing_house
  } else {
    :unclear_numbers
  }

  Review { reason, candidates: standard_forms(plausible) }
}

fn standard_forms(readings: [Reading]) -> List<Text> {
  Set.of(readings.map(it => it.address.standard)).keys()
}
