// Lemmas for the claim that a block settles an address.
part of rewrite

// Where there's one name and one way to read its numbers, readings differ only in their district.
proof fn only_holder_has_no_rival(
  town_name: Str,
  place: Match,
  meant: [Meaning],
  found: Numbers,
  readings: [Reading],
) {
  require every meaning in meant {
    any it in readings { is_reading_of(it, town_name, place, meaning, found) }
  }

  require every it in readings {
    any meaning in meant { is_reading_of(it, town_name, place, meaning, found) }
  }

  claim every meaning in meant {
    if is_only_listed(meaning, meant) {
      any it in readings {
        is_reading_of(it, town_name, place, meaning, found)
          and every other in readings { not other.meaning.is_listed or other.agrees_with(it) }
      }
    }
  }
}

proof fn settled_block_has_only_holder(town: Town, name: Str, areas: [Area], block: Number) {
  require every district: Text {
    town.may_mean(name, district, block)
      == any area in areas { area.district == district and area.blocks.has(block) }
  }

  claim every district: Text {
    if is_settled(town, name, block, district) {
      any area in areas {
        area.district == district and is_only_holder(area, areas, block)
      }
    }
  }

  prove every area in areas {
    if area.blocks.has(block) { town.may_mean(name, area.district, block) }
  }
}
