// The town's table, which is all that the server saves.
import server/saved_state
import server/store
import ./listing { District, Listing }

// What a listed name stands for.
data Place { district: District }

pub type Town {
  pub readonly name_parts: List<Text> = [],  // from the prefecture down
  places: store.Table<Text, Place> = store.Table(),
}

pub Town is store.Tables

pub Town is saved_state.Stored {
  // The only change is `load`, and a Listing has been checked already.
  fn rules(_before: Town, _after: Town, edit _tx: saved_state.Tx) {}
}

pub const database = saved_state.Database<Town>.new()

// Replaces the whole table.
pub fn Town.load(edit self, listed: Listing) {
  @name_parts = listed.town
  @places.clear()
  for name, district in listed.districts { @places.put(name, Place { district }) }
}
