// The list of old and new addresses (旧新対照表), from a table's RENUMBER lines.
import server/store
import ./address { Site }
import ./blocks { Number }

const max_lot_candidates = 20

pub data OldAddress { name: Text, lot: Number, branch: Number? }

// What a name's lines come to, for an address that matches none of them.
data OldName {
  districts: List<Text> = [],
  lots: Map<Number, List<Site>> = Map(),  // different new addresses, up to one too many to show
}

// What a clerk is shown for such an address.
pub type Leads = addresses(List<Site>) | districts(List<Text>)

// Each name in it is a main name. It's saved as one value, since only a whole table ever changes.
pub type Renumbering {
  pub readonly main_names: Map<Text, Text>,
  by_address: Map<OldAddress, List<Site>> = Map(),
  by_name: Map<Text, OldName> = Map(),
}
  claim every from, _ in @by_address { @by_name.has(from.name) }

pub Renumbering is store.Row

pub fn Renumbering.new(take main_names: Map<Text, Text> = Map()) -> Renumbering {
  claim result.knows_its_lots()

  Renumbering { main_names }
}

// A district and a former name that match are one name, whose lines are kept under the district's
// spelling. Any other name is its own main name.
pub fn Renumbering.main_name(self, name: Str) -> Text { @main_names.get(name) else name }

pub fn Renumbering.old_address(self, name: Str, lot: Number, branch: Number?) -> OldAddress {
  OldAddress { name: @main_name(name), lot, branch }
}

pub spec fn Renumbering.sites_of(self, from: OldAddress) -> [Site] { @by_address.get(from) else [] }

// The new addresses in the lines that this name, lot and branch match.
pub spec fn Renumbering.lines(self, name: Str, lot: Number, branch: Number?) -> [Site] {
  @sites_of(@old_address(name, lot, branch))
}

// Whether `has_lot` is true of just the lots that have a line.
pub spec fn Renumbering.knows_its_lots(self) -> Bool {
  opaque
  every name: Text, lot: Number {
    (@by_name.get(name) is some(found) and found.lots.has(lot))
      == any branch: Number? { not @sites_of(OldAddress { name, lot, branch }).is_empty() }
  }
}

pub fn Renumbering.add(edit self, from: OldAddress, to: Site) {
  claim if (old self).knows_its_lots() { @knows_its_lots() }
  claim identical(@main_names, old @main_names)
  claim every other: OldAddress {
    @sites_of(other)
      == if other == from { (old self).sites_of(other) + [to] } else { (old self).sites_of(other) }
  }

  @by_address.get_or_insert(from, []).push(to)
  edit name = @by_name.get_or_insert(from.name, OldName {})
  name.districts.push_unique(to.district)
  edit sites = name.lots.get_or_insert(from.lot, [])
  if sites.size <= max_lot_candidates { sites.push_unique(to) }
}

pub fn Renumbering.new_addresses(self, name: Str, lot: Number, branch: Number?) -> List<Site> {
  claim result == @lines(name, lot, branch)

  @by_address.get(@old_address(name, lot, branch)) else []
}

pub fn Renumbering.has_name(self, name: Str) -> Bool { @by_name.has(@main_name(name)) }

// Whether the lot has a line, with any branch or none.
pub fn Renumbering.has_lot(self, name: Str, lot: Number) -> Bool {
  claim if @knows_its_lots() {
    result == any branch: Number? { not @lines(name, lot, branch).is_empty() }
  }

  @by_name.get(@main_name(name)) is some(found) and found.lots.has(lot)
}

pub fn Renumbering.districts(self, name: Str) -> List<Text> {
  @by_name.get(@main_name(name))?.districts else []
}

pub fn Renumbering.leads(self, name: Str, lot: Number) -> Leads {
  if @by_name.get(@main_name(name))?.lots.get(lot) is some(sites)
      and sites.size <= max_lot_candidates {
    :addresses(sites)
  } else {
    :districts(@districts(name))
  }
}

pub fn Renumbering.names(self) -> List<Text> { @by_name.keys() }

pub fn Renumbering.line_count(self) -> Int { @by_address.values().sum(it => it.size) }
