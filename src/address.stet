// The standard form.
import ./blocks { Number }
import ./dwelling { Building }
import ./listing { Numbering }
import ./numbers { Numbers }
import ./places { Match }

pub data Address {
  standard: Text,
  district: Text,
  block: Number,
  house: Number?,
  building: Building?,
  apartment: Text?,
}

// Whether the standard form spells out just the other fields, as README.md shows.
pub spec fn Address.is_written_in(self, town: Str, numbering: Numbering) -> Bool {
  opaque
  block = signed_decimal(@block) + if numbering is :lots { "番地" } else { "番" }
  house_marker = if numbering is :lots { "" } else { "号" }
  house = if @house is some(number) { signed_decimal(number) + house_marker } else { [] }
  @standard == town + @district + block + house + @written_dwelling()
}

pub spec fn Address.written_dwelling(self) -> [u8] {
  building = if @building is some(name) { " " + name } else { "" }
  apartment = if @apartment is some(number) { " " + number + "号室" } else { "" }
  building + apartment
}

pub spec fn Address.has_numbers(self, found: Numbers) -> Bool {
  @block == found.block.value
    and @house == found.house?.value
    and @building == found.dwelling.value.building
    and @apartment == found.dwelling.value.apartment
}

// An address's text, cut into its parts. Any of them may be empty.
pub data Parts { town: Text, district: Text, block: Text, house: Text, dwelling: Text }

pub spec fn Parts.text(self) -> [u8] { @town + @district + @block + @house + @dwelling }

pub fn Parts.joined(self) -> Text { "{@town}{@district}{@block}{@house}{@dwelling}" }

table markers(numbering: Numbering) -> (Str, Str) {
  :blocks => ("番", "号")
  :lots   => ("番地", "")
}

pub fn standard_parts(town: Str, district: Str, numbering: Numbering, found: Numbers) -> Parts {
  (block_marker, house_marker) = markers(numbering)
  building = found.dwelling.value.building.map(name => " {name}") else ""
  apartment = found.dwelling.value.apartment.map(number => " {number}号室") else ""
  Parts {
    town,
    district,
    block: "{found.block.value}{block_marker}",
    house: found.house.map(house => "{house.value}{house_marker}") else "",
    dwelling: building + apartment,
  }
}

pub fn typed_parts(place: Match, found: Numbers) -> Parts {
  Parts {
    town: place.typed_town,
    district: place.typed_name,
    block: found.block.text,
    house: found.house?.text else "",
    dwelling: found.dwelling.text,
  }
}

pub fn Address.new(parts: Parts, found: Numbers) -> Address {
  Address {
    standard: parts.joined(),
    district: parts.district,
    block: found.block.value,
    house: found.house?.value,
    building: found.dwelling.value.building,
    apartment: found.dwelling.value.apartment,
  }
}
