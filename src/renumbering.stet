// The list of old and new addresses (旧新対照表), from a table's RENUMBER lines.
import server/store
import ./address { Site }
import ./blocks { Number }

pub data OldAddress { name: Text, lot: Number, branch: Number? }

// Each name in it is a main name.
pub type Renumbering {
  main_names: Map<Text, Text>,
  by_address: Map<OldAddress, List<Site>> = Map(),
}

pub Renumbering is store.Row

pub fn Renumbering.new(take main_names: Map<Text, Text> = Map()) -> Renumbering {
  Renumbering { main_names }
}

// A district and a former name that match are one name, whose lines are kept under the district's
// spelling. Any other name is its own main name.
pub fn Renumbering.main_name(self, name: Str) -> Text { @main_names.get(name) else name }

pub fn Renumbering.add(edit self, from: OldAddress, to: Site) {
  @by_address.get_or_insert(from, []).push(to)
}

pub fn Renumbering.new_addresses(self, name: Str, lot: Number, branch: Number?) -> List<Site> {
  @by_address.get(OldAddress { name: @main_name(name), lot, branch }) else []
}

pub fn Renumbering.names(self) -> List<Text> {
  Set.of(@by_address.keys().map(it => it.name)).keys()
}

pub fn Renumbering.line_count(self) -> Int { @by_address.values().sum(it => it.size) }
