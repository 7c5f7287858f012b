// The town's table, which is all that the server saves.
import server/saved_state
import server/store
import ./blocks { Blocks }
import ./listing { District, Listing, Numbering, Successor }
import ./names

// What a listed name stands for. A district that gave up some of its blocks is a former name too.
data Place { district: District?, successors: List<Successor> = [] }

// The blocks of one of today's districts that a name covers.
pub data Area { district: Text, numbering: Numbering, blocks: Blocks }

data PlaceIndexes { key: store.Index<Text> }

PlaceIndexes is store.Indexes<Text, Place> {
  fn add_keys(edit self, name: Text, _place: Place) {
    for key in names.listed_keys(name) { @key.add(key) }
  }
}

pub type Town {
  pub readonly name_parts: List<Text> = [],  // from the prefecture down
  places: store.Table<Text, Place, store.InMemory, PlaceIndexes> = store.Table(),
}

pub Town is store.Tables

pub Town is saved_state.Stored {
  // The only change is `load`, and a Listing has been checked already.
  fn rules(_before: Town, _after: Town, edit _tx: saved_state.Tx) {}
}

pub const database = saved_state.Database<Town>.new()

pub fn Town.new() -> Town { Town {} }

// Replaces the whole table.
pub fn Town.load(edit self, listed: Listing) {
  @name_parts = listed.town
  @places.clear()
  for name, district in listed.districts { @places.put(name, Place { district }) }
  for name, successors in listed.former_names {
    @places.put(name, Place { district: listed.districts.get(name), successors })
  }
}

pub fn Town.is_loaded(self) -> Bool { not @name_parts.is_empty() }

pub fn Town.full_name(self) -> Text { @name_parts.join("") }

pub fn Town.district(self, name: Str) -> District? { (try @places.get(name)).district }

// Returns everywhere that a name may mean today.
pub fn Town.areas(self, name: Str) -> List<Area> {
  place = @places.get(name) else return []
  var covered = place.successors
  if place.district is not none {
    covered.insert(0, Successor { district: name, blocks: none })
  }

  covered.map(it => {
    district = @district(it.district) else panic("a Listing has every successor's district")
    Area {
      district: it.district,
      numbering: district.numbering,
      blocks: it.blocks else district.blocks,
    }
  })
}

pub fn Town.names_with_key(self, key: Str) -> List<Text> {
  @places.all_with_key(it => it.key, key).keys()
}

pub fn Town.names_with_key_prefix(self, prefix: Str, limit: Int) -> List<Text> {
  @places.all_by(it => it.key).with_prefix(prefix).limit(limit).keys()
}
