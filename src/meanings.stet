// Works out what a listed name and its numbers stand for today, by the table's RENUMBER lines.
import ./address { Address, Site }
import ./blocks { Number }
import ./renumbering { Leads }
import ./town { Area, Town }

pub type Fate =
  | kept
  | renumbered(Site)
  | contested(List<Site>)  // new addresses that compete with each other, or with a block's house
  | unmatched(Leads)

// One place that the typed numbers may belong to, and what has become of them there. For a RENUMBER
// line's own name, `origin` has that name as a district of lots.
pub data Meaning { origin: Site, is_listed: Bool, fate: Fate }

pub fn Meaning.has_one_site(self) -> Bool { @fate is :kept | :renumbered(_) }

pub fn Meaning.lacks_house(self) -> Bool { @origin.numbering is :blocks and @origin.house is none }

pub fn Meaning.leads_to(self, located: Address) -> Bool {
  @has_one_site() and located.is_at(@site())
}

// Whether the numbers stay in their district, as they do if a block's line leads back to itself.
pub spec fn Meaning.stays(self) -> Bool {
  @fate is :kept or @fate == :renumbered(Site { ..@origin, numbering: :blocks })
}

// The address of today, or else the old one if no single address has taken its place.
pub fn Meaning.site(self) -> Site {
  if @fate is :renumbered(new) { new } else { @origin }
}

// Whether this is the one new address that the table gives to exactly this lot and branch, under
// the name itself or else under a district that a FORMER line carries them over to.
pub spec fn renumbers(town: Town, name: Str, lot: Number, branch: Number?, site: Site) -> Bool {
  own = town.renumbering.lines(name, lot, branch)
  own == [site]
    or (own.is_empty() and any district: Text {
      town.renames(name, district, lot) and town.renumbering.lines(district, lot, branch) == [site]
    })
}

// Whether just one of the name's own lines matches, and the name is no district with such a block.
pub spec fn has_one_line(town: Town, name: Str, lot: Number, branch: Number?, site: Site) -> Bool {
  main_name = town.renumbering.main_name(name)
  town.renumbering.lines(name, lot, branch) == [site]
    and not (town.has_block(main_name, lot) and town.numbering(main_name) is some(:blocks))
}

// Whether the name's own RENUMBER lines, if it has any, leave this lot and branch to its other
// lines.
pub spec fn is_unaffected(town: Town, name: Str, lot: Number, branch: Number?) -> Bool {
  town.renumbering.lines(name, lot, branch).is_empty()
    and (town.has_block(town.renumbering.main_name(name), lot)
      or every other: Number? { town.renumbering.lines(name, lot, other).is_empty() })
}

// Whether a FORMER line carries this lot and branch over to a lot or a listed block, in a district
// that renumbers them.
pub spec fn leads_to_old_lot(town: Town, name: Str, lot: Number, branch: Number?) -> Bool {
  any district: Text {
    town.renames(name, district, lot)
      and (town.numbering(district) is some(:lots) or town.has_block(district, lot))
      and not town.renumbering.lines(district, lot, branch).is_empty()
  }
}

pub spec fn is_old_lot_in(town: Town, district: Str, lot: Number, branch: Number?) -> Bool {
  town.numbering(district) is some(:lots)
    and not town.renumbering.lines(district, lot, branch).is_empty()
}

// Whether this keeps the address from being accepted as anything but the site.
spec fn Meaning.heeds(self, site: Site) -> Bool {
  @is_listed and (@fate == :renumbered(site) or not @has_one_site())
}

spec fn is_carried(town: Town, it: Meaning) -> Bool {
  if is_old_lot_in(town, it.origin.district, it.origin.block, it.origin.house) {
    it.fate is not :kept
  } else {
    it.stays()
  }
}

pub fn of(town: Town, name: Str, lot: Number, branch: Number?) -> List<Meaning> {
  // What may be accepted is what the table says.
  claim every it in result {
    it.origin.block == lot
      and it.origin.house == branch
      and if it.fate is :kept {
        town.numbering(it.origin.district) == it.origin.numbering and not town.is_old_lot(it.origin)
      }
  }

  claim if town.is_consistent() {
    every it in result {
      if it.is_listed and it.fate is :kept { town.may_mean(name, it.origin.district, lot) }
    }
  }

  claim every it in result {
    if it.is_listed and it.fate is :renumbered(site) { renumbers(town, name, lot, branch, site) }
  }

  // Nothing that the table says is left out.
  claim every site in town.renumbering.lines(name, lot, branch) {
    any it in result { it.heeds(site) }
  }

  claim if town.is_consistent() and is_unaffected(town, name, lot, branch) {
    every district: Text {
      if town.may_mean(name, district, lot) {
        any it in result {
          it.is_listed and it.origin.district == district and is_carried(town, it)
        }
      }
    }
  }

  claim if town.is_consistent() and is_unaffected(town, name, lot, branch) {
    every district: Text {
      if town.may_mean(name, district, lot) {
        every site in town.renumbering.lines(district, lot, branch) {
          any it in result { it.heeds(site) }
        }
      }
    }
  }

  // Nothing else is listed, where one line or one district settles it.
  claim every site: Site {
    if has_one_line(town, name, lot, branch, site) {
      result is [it]
        and it.is_listed
        and it.origin.numbering is :lots
        and it.fate == :renumbered(site)
    }
  }

  claim if town.is_consistent()
      and is_unaffected(town, name, lot, branch)
      and not leads_to_old_lot(town, name, lot, branch) {
    every it in result {
      if it.is_listed { it.fate is :kept }
    }
  }

  areas = town.areas(name)
  carried = areas.flat_map(area => carried_over(town, area, lot, branch))
  prove every area in areas {
    if area.blocks.has(lot) {
      any it in carried {
        it.is_listed and it.origin.district == area.district and is_carried(town, it)
      }
    }
  }

  prove every area in areas {
    every site in town.renumbering.lines(area.district, lot, branch) {
      if area.blocks.has(lot) {
        any it in carried { it.heeds(site) }
      }
    }
  }

  if not town.renumbering.has_name(name) { return carried }

  main_name = town.renumbering.main_name(name)
  origin = Site { district: main_name, numbering: :lots, block: lot, house: branch }
  own_numbering = town.numbering_at(main_name, lot)
  matched = town.renumbering.new_addresses(name, lot, branch)
  if matched.is_empty() {
    // A FORMER line isn't trusted for a lot that has been renumbered in part.
    has_lot = town.renumbering.has_lot(name, lot)
    if own_numbering is not none or (not has_lot and carried.any(it => it.is_listed)) {
      return carried
    }

    return [
      Meaning { origin, is_listed: has_lot, fate: :unmatched(town.renumbering.leads(name, lot)) },
    ]
  }

  // A matching line overrides the name's FORMER lines, and its district if that has lots.
  as_block = Site { ..origin, numbering: :blocks }
  if own_numbering is some(:blocks) and matched != [as_block] {
    carried.filter(it => it.origin == as_block)
      + [Meaning { origin, is_listed: true, fate: :contested(matched) }]
  } else {
    [Meaning { origin, is_listed: true, fate: fate_of(matched) }]
  }
}

// Takes the numbers into a district that the name covers, whose own lots may be renumbered.
fn carried_over(town: Town, area: Area, lot: Number, branch: Number?) -> List<Meaning> {
  origin = Site { district: area.district, numbering: area.numbering, block: lot, house: branch }
  matched = town.renumbering.new_addresses(area.district, lot, branch)
  if area.numbering is :lots {
    // All of a district includes the old lots that it no longer lists.
    is_listed = area.blocks.has(lot) or (area.is_whole and not matched.is_empty())
    return [Meaning { origin, is_listed, fate: fate_of(matched) }]
  }

  as_block = Meaning { origin, is_listed: area.blocks.has(lot), fate: :kept }
  if matched.is_empty() or not as_block.is_listed { return [as_block] }

  old_lot = Site { ..origin, numbering: :lots }
  if matched == [origin] {
    [Meaning { origin: old_lot, is_listed: true, fate: :renumbered(origin) }]
  } else {
    [as_block, Meaning { origin: old_lot, is_listed: true, fate: :contested(matched) }]
  }
}

fn fate_of(matched: [Site]) -> Fate {
  match matched {
    [] => :kept
    [only] => :renumbered(only)
    else => :contested(matched)
  }
}
