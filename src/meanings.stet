// Works out what a listed name and its numbers stand for today, by the table's RENUMBER lines.
import ./address { Site }
import ./blocks { Number }
import ./renumbering { Leads }
import ./town { Area, Town }

pub type Fate =
  | kept
  | renumbered(Site)
  | contested(List<Site>)  // new addresses that compete with each other, or with a block's house
  | unmatched(Leads)

// One place that the typed numbers may belong to, and what has become of them there. For a RENUMBER
// line's own name, `origin` has that name as a district of lots.
pub data Meaning { origin: Site, is_listed: Bool, fate: Fate }

pub fn Meaning.has_one_site(self) -> Bool { @fate is :kept | :renumbered(_) }

// The address of today, or else the old one if no single address has taken its place.
pub fn Meaning.site(self) -> Site {
  if @fate is :renumbered(new) { new } else { @origin }
}

pub fn of(town: Town, name: Str, lot: Number, branch: Number?) -> List<Meaning> {
  carried = town.areas(name).map(area => carried_over(town, area, lot, branch))
  if not town.renumbering.has_name(name) { return carried }

  main_name = town.renumbering.main_name(name)
  origin = Site { district: main_name, numbering: :lots, block: lot, house: branch }
  own_numbering = town.numbering_at(main_name, lot)
  matched = town.renumbering.new_addresses(name, lot, branch)
  if matched.is_empty() {
    // A FORMER line isn't trusted for a lot that has been renumbered in part.
    has_lot = town.renumbering.has_lot(name, lot)
    if own_numbering is not none or (not has_lot and carried.any(it => it.is_listed)) {
      return carried
    }

    return [
      Meaning { origin, is_listed: has_lot, fate: :unmatched(town.renumbering.leads(name, lot)) },
    ]
  }

  // A matching line overrides the name's FORMER lines, and its district if that has lots.
  as_block = Site { ..origin, numbering: :blocks }
  if own_numbering is some(:blocks) and matched != [as_block] {
    carried.filter(it => it.origin == as_block)
      + [Meaning { origin, is_listed: true, fate: :contested(matched) }]
  } else {
    [Meaning { origin, is_listed: true, fate: fate_of(matched) }]
  }
}

// Takes the numbers into a district that the name covers, whose own lots may be renumbered.
fn carried_over(town: Town, area: Area, lot: Number, branch: Number?) -> Meaning {
  matched: List<Site> = match area.numbering {
    :lots => town.renumbering.new_addresses(area.district, lot, branch)
    :blocks => []
  }

  Meaning {
    origin: Site { district: area.district, numbering: area.numbering, block: lot, house: branch },
    // All of a district includes the old lots that it no longer lists.
    is_listed: area.blocks.has(lot) or (area.is_whole and not matched.is_empty()),
    fate: fate_of(matched),
  }
}

fn fate_of(matched: [Site]) -> Fate {
  match matched {
    [] => :kept
    [only] => :renumbered(only)
    else => :contested(matched)
  }
}
