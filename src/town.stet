// The town's table, which is all that the server saves.
import server/saved_state
import server/store
import ./address { Site }
import ./blocks { Blocks }
import ./listing { District, Listing, Numbering, Successor }
import ./names
import ./renumbering { OldAddress, Renumbering }

// What a listed name stands for. A district that gave up some of its blocks is a former name too,
// and a name that has only RENUMBER lines is neither.
data Place { district: District?, successors: List<Successor> = [] }

// The blocks of one of today's districts that a name covers.
pub data Area { district: Text, numbering: Numbering, blocks: Blocks, is_whole: Bool }

data PlaceIndexes { key: store.Index<Text>, exposed: store.Index<Text> }

PlaceIndexes is store.Indexes<Text, Place> {
  fn add_keys(edit self, name: Text, _place: Place) {
    for key in names.listed_keys(name) { @key.add(key) }
    for numeral in names.exposed_numerals(name) { @exposed.add(numeral) }
  }
}

pub type Town {
  pub readonly name_parts: List<Text> = [],  // from the prefecture down
  places: store.Table<Text, Place, store.InMemory, PlaceIndexes> = store.Table(),
  pub readonly renumbering: Renumbering = Renumbering(),
}

pub Town is store.Tables

pub spec fn Town.has_block(self, district: Str, block: Int) -> Bool {
  @places.row(district) is some(place) and place.district is some(found) and found.blocks.has(block)
}

pub spec fn Town.numbering(self, district: Str) -> Numbering? {
  @places.row(district)?.district?.numbering
}

// Whether an address with this name and this block may be in the district.
pub spec fn Town.may_mean(self, name: Str, district: Str, block: Int) -> Bool {
  @has_block(district, block)
    and @places.row(name) is some(place)
    and (name == district or any it in place.successors { it.leads_to(district, block) })
}

// Whether a FORMER line carries this name and this block over to the district.
pub spec fn Town.renames(self, name: Str, district: Str, block: Int) -> Bool {
  @places.row(name) is some(place) and any it in place.successors { it.leads_to(district, block) }
}

// Whether the site is a lot that has RENUMBER lines.
pub spec fn Town.is_old_lot(self, site: Site) -> Bool {
  site.numbering is :lots
    and not @renumbering.lines(site.district, site.block, site.house).is_empty()
}

// Whether the town has this address today.
pub spec fn Town.is_current(self, site: Site) -> Bool {
  @places.row(site.district)?.district is some(district)
    and district.holds(site)
    and not @is_old_lot(site)
}

pub spec fn Town.is_consistent(self) -> Bool {
  @has_each_successor() and @has_each_new_address() and @renumbering.knows_its_lots()
}

pub spec fn Town.has_each_new_address(self) -> Bool {
  opaque
  every from: OldAddress {
    every site in @renumbering.sites_of(from) { @is_current(site) }
  }
}

// Whether each former name covers only districts and blocks that the town has.
pub spec fn Town.has_each_successor(self) -> Bool {
  opaque
  every name: Text {
    if @places.row(name) is some(place) {
      every successor in place.successors {
        @places.row(successor.district) is some(current)
          and current.district is some(district)
          and if successor.blocks is some(covered) { district.blocks.includes(covered) }
      }
    }
  }
}

pub Town is saved_state.Stored {
  fn rules(_before: Town, after: Town, edit _tx: saved_state.Tx) {
    proved require after.is_consistent()
  }
}

pub const database = saved_state.Database<Town>.new()

pub fn Town.new() -> Town {
  claim result.is_consistent()

  Town {}
}

// Replaces the whole table.
pub fn Town.load(edit self, listed: Listing) {
  claim @is_consistent() and @name_parts == listed.town
  claim every name: Text, district: Text, block: Int {
    @may_mean(name, district, block) == listed.may_mean(name, district, block)
      and @renames(name, district, block) == listed.renames(name, district, block)
  }

  claim identical(@renumbering, listed.renumbering)

  @name_parts = listed.town
  @renumbering = listed.renumbering
  @places.clear()
  for name in listed.renumbering.names() {
    invariant every other: Text { @records(other, none, []) }

    @places.put(name, Place { district: none })
  }

  for name, district in listed.districts {
    invariant every other: Text {
      @records(other, if _rest.has(other) { none } else { listed.districts.get(other) }, [])
    }

    @places.put(name, Place { district })
  }

  for name, successors in listed.former_names {
    invariant every other: Text {
      @records(
        other,
        listed.districts.get(other),
        if _rest.has(other) { [] } else { listed.former_names.get(other) else [] },
      )
    }

    @places.put(name, Place { district: listed.districts.get(name), successors })
  }
}

spec fn Town.records(self, name: Str, district: District?, successors: [Successor]) -> Bool {
  @places.row(name)?.district == district and (@places.row(name)?.successors else []) == successors
}

pub fn Town.is_loaded(self) -> Bool { not @name_parts.is_empty() }

pub fn Town.full_name(self) -> Text { @name_parts.join("") }

pub fn Town.district(self, name: Str) -> District? { (try @places.get(name)).district }

// Returns how a district is numbered, if there is one of that name and it has the block.
pub fn Town.numbering_at(self, name: Str, block: Int) -> Numbering? {
  claim result == if @has_block(name, block) { @numbering(name) } else { none }

  district = try @district(name)
  if district.blocks.has(block) { district.numbering } else { none }
}

// Returns everywhere that a name may mean today.
pub fn Town.areas(self, name: Str) -> List<Area> {
  claim if @is_consistent() {
    every district: Text, block: Int {
      @may_mean(name, district, block)
        == any area in result { area.district == district and area.blocks.has(block) }
    }
  }

  claim every area in result { @numbering(area.district) == area.numbering }

  claim every area in result {
    every block: Int {
      if area.district != name and (area.is_whole or area.blocks.has(block)) {
        @renames(name, area.district, block)
      }
    }
  }

  place = @places.get(name) else return []
  var covered = place.successors
  if place.district is not none {
    covered.insert(0, Successor { district: name, blocks: none })
  }

  covered.map(it => {
    district = @district(it.district) else panic("a Listing has every successor's district")
    Area {
      district: it.district,
      numbering: district.numbering,
      blocks: it.blocks else district.blocks,
      is_whole: it.blocks is none,
    }
  })
}

pub fn Town.names_with_key(self, key: Str) -> List<Text> {
  @places.all_with_key(it => it.key, key).keys()
}

pub fn Town.names_with_key_prefix(self, prefix: Str, limit: Int) -> List<Text> {
  @places.all_by(it => it.key).with_prefix(prefix).limit(limit).keys()
}

// Returns whether any listed name has this among its `names.exposed_numerals`.
pub fn Town.exposes(self, numeral: Char) -> Bool {
  @places.count_by(it => it.exposed, "{numeral}") > 0
}
