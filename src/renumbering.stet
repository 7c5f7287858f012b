// The list of old and new addresses (旧新対照表), from a table's RENUMBER lines.
import server/store
import ./address { Site }
import ./blocks { Number }

const max_lot_candidates = 20

pub data OldAddress { name: Text, lot: Number, branch: Number? }

// What a name's lines come to, for an address that matches none of them.
data OldName {
  districts: List<Text> = [],
  lots: Map<Number, List<Site>> = Map(),  // different new addresses, up to one too many to show
}

// What a clerk is shown for such an address.
pub type Leads = addresses(List<Site>) | districts(List<Text>)

// Each name in it is a main name.
pub type Renumbering {
  main_names: Map<Text, Text>,
  by_address: Map<OldAddress, List<Site>> = Map(),
  by_name: Map<Text, OldName> = Map(),
}

pub Renumbering is store.Row

pub fn Renumbering.new(take main_names: Map<Text, Text> = Map()) -> Renumbering {
  Renumbering { main_names }
}

// A district and a former name that match are one name, whose lines are kept under the district's
// spelling. Any other name is its own main name.
pub fn Renumbering.main_name(self, name: Str) -> Text { @main_names.get(name) else name }

pub fn Renumbering.add(edit self, from: OldAddress, to: Site) {
  @by_address.get_or_insert(from, []).push(to)
  edit name = @by_name.get_or_insert(from.name, OldName {})
  name.districts.push_unique(to.district)
  edit sites = name.lots.get_or_insert(from.lot, [])
  if sites.size <= max_lot_candidates { sites.push_unique(to) }
}

pub fn Renumbering.new_addresses(self, name: Str, lot: Number, branch: Number?) -> List<Site> {
  @by_address.get(OldAddress { name: @main_name(name), lot, branch }) else []
}

pub fn Renumbering.has_name(self, name: Str) -> Bool { @by_name.has(@main_name(name)) }

// Whether the lot has a line, with any branch or none.
pub fn Renumbering.has_lot(self, name: Str, lot: Number) -> Bool {
  @by_name.get(@main_name(name)) is some(found) and found.lots.has(lot)
}

pub fn Renumbering.districts(self, name: Str) -> List<Text> {
  @by_name.get(@main_name(name))?.districts else []
}

pub fn Renumbering.leads(self, name: Str, lot: Number) -> Leads {
  if @by_name.get(@main_name(name))?.lots.get(lot) is some(sites)
      and sites.size <= max_lot_candidates {
    :addresses(sites)
  } else {
    :districts(@districts(name))
  }
}

pub fn Renumbering.names(self) -> List<Text> { @by_name.keys() }

pub fn Renumbering.line_count(self) -> Int { @by_address.values().sum(it => it.size) }
