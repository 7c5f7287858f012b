// The standard form.
import ./blocks { Number }
import ./dwelling { Building, Dwelling }
import ./listing { Numbering }
import ./numbers { Numbers }
import ./places { Match }

// An address without its building and apartment. In a district of lots, the block is the lot and
// the house is its branch.
pub data Site { district: Text, numbering: Numbering, block: Number, house: Number? }

pub data Address {
  standard: Text,
  district: Text,
  block: Number,
  house: Number?,
  building: Building?,
  apartment: Text?,
}

// Whether the standard form spells out just the other fields, as README.md shows.
pub spec fn Address.is_written_in(self, town: Str, numbering: Numbering) -> Bool {
  opaque
  block = signed_decimal(@block) + if numbering is :lots { "番地" } else { "番" }
  house_marker = if numbering is :lots { "" } else { "号" }
  house = if @house is some(number) { signed_decimal(number) + house_marker } else { [] }
  @standard == town + @district + block + house + @written_dwelling()
}

pub spec fn Address.written_dwelling(self) -> [u8] {
  building = if @building is some(name) { " " + name } else { "" }
  apartment = if @apartment is some(number) { " " + number + "号室" } else { "" }
  building + apartment
}

pub fn Address.is_at(self, site: Site) -> Bool {
  @district == site.district and @block == site.block and @house == site.house
}

// The standard form of the same building and apartment at another site.
pub fn Address.standard_at(self, town: Str, site: Site) -> Text {
  standard_parts(town, site, Dwelling { building: @building, apartment: @apartment }).joined()
}

pub spec fn Address.has_numbers(self, found: Numbers) -> Bool {
  @block == found.block.value
    and @house == found.house?.value
    and @has_dwelling(found.dwelling.value)
}

pub spec fn Address.has_dwelling(self, home: Dwelling) -> Bool {
  @building == home.building and @apartment == home.apartment
}

// An address's text, cut into its parts. Any of them may be empty.
pub data Parts { town: Text, district: Text, block: Text, house: Text, dwelling: Text }

pub spec fn Parts.text(self) -> [u8] { @town + @district + @block + @house + @dwelling }

// Whether these are the parts of the address's standard form.
pub spec fn Parts.spell(self, town: Str, located: Address) -> Bool {
  @text() == located.standard and @town == town and @dwelling == located.written_dwelling()
}

pub fn Parts.joined(self) -> Text { "{@town}{@district}{@block}{@house}{@dwelling}" }

table markers(numbering: Numbering) -> (Str, Str) {
  :blocks => ("番", "号")
  :lots   => ("番地", "")
}

pub fn standard_parts(town: Str, site: Site, home: Dwelling) -> Parts {
  (block_marker, house_marker) = markers(site.numbering)
  building = home.building.map(name => " {name}") else ""
  apartment = home.apartment.map(number => " {number}号室") else ""
  Parts {
    town,
    district: site.district,
    block: "{site.block}{block_marker}",
    house: site.house.map(house => "{house}{house_marker}") else "",
    dwelling: building + apartment,
  }
}

pub fn typed_parts(place: Match, found: Numbers) -> Parts {
  Parts {
    town: place.typed_town,
    district: place.typed_name,
    block: found.block.text,
    house: found.house?.text else "",
    dwelling: found.dwelling.text,
  }
}

pub fn Address.new(parts: Parts, site: Site, home: Dwelling) -> Address {
  Address {
    standard: parts.joined(),
    district: site.district,
    block: site.block,
    house: site.house,
    building: home.building,
    apartment: home.apartment,
  }
}
