// The standard form.
import ./blocks { Number }
import ./dwelling { Building }
import ./listing { Numbering }
import ./numbers { Numbers }
import ./places { Match }

pub data Address {
  standard: Text,
  district: Text,
  block: Number,
  house: Number?,
  building: Building?,
  apartment: Text?,
}

// An address's text, cut into its parts. Any of them may be empty.
pub data Parts { town: Text, district: Text, block: Text, house: Text, dwelling: Text }

pub fn Parts.joined(self) -> Text { "{@town}{@district}{@block}{@house}{@dwelling}" }

table markers(numbering: Numbering) -> (Str, Str) {
  :blocks => ("番", "号")
  :lots   => ("番地", "")
}

pub fn standard_parts(town: Str, district: Str, numbering: Numbering, found: Numbers) -> Parts {
  (block_marker, house_marker) = markers(numbering)
  building = found.dwelling.value.building.map(name => " {name}") else ""
  apartment = found.dwelling.value.apartment.map(number => " {number}号室") else ""
  Parts {
    town,
    district,
    block: "{found.block.value}{block_marker}",
    house: found.house.map(house => "{house.value}{house_marker}") else "",
    dwelling: building + apartment,
  }
}

pub fn typed_parts(place: Match, found: Numbers) -> Parts {
  Parts {
    town: place.typed_town,
    district: place.typed_name,
    block: found.block.text,
    house: found.house?.text else "",
    dwelling: found.dwelling.text,
  }
}

pub fn Address.new(parts: Parts, found: Numbers) -> Address {
  Address {
    standard: parts.joined(),
    district: parts.district,
    block: found.block.value,
    house: found.house?.value,
    building: found.dwelling.value.building,
    apartment: found.dwelling.value.apartment,
  }
}
