// The list of old and new addresses (旧新対照表), from a table's RENUMBER lines.
import ./blocks { Number }
import ./listing { Numbering }

pub data OldAddress { name: Text, lot: Number, branch: Number? }

// In a district of lots, the block is the lot and the house is its branch.
pub data NewAddress { district: Text, numbering: Numbering, block: Number, house: Number? }

// Each name in it is a main name.
pub type Renumbering {
  main_names: Map<Text, Text>,
  by_address: Map<OldAddress, List<NewAddress>> = Map(),
}

pub fn Renumbering.new(take main_names: Map<Text, Text> = Map()) -> Renumbering {
  Renumbering { main_names }
}

// A district and a former name that match are one name, whose lines are kept under the district's
// spelling. Any other name is its own main name.
pub fn Renumbering.main_name(self, name: Str) -> Text { @main_names.get(name) else name }

pub fn Renumbering.add(edit self, from: OldAddress, to: NewAddress) {
  @by_address.get_or_insert(from, []).push(to)
}

pub fn Renumbering.new_addresses(self, from: OldAddress) -> List<NewAddress> {
  @by_address.get(from) else []
}

pub fn Renumbering.line_count(self) -> Int { @by_address.values().sum(it => it.size) }
