// A lemma for the claims that a block or a RENUMBER line settles an address.
part of rewrite

// Where there's one name and one way to read its numbers, readings differ only in their meaning.
proof fn only_holder_has_no_rival(
  town_name: Str,
  place: Match,
  meant: [Meaning],
  found: Numbers,
  readings: [Reading],
) {
  require every meaning in meant {
    any it in readings { is_reading_of(it, town_name, place, meaning, found) }
  }

  require every it in readings {
    any meaning in meant { is_reading_of(it, town_name, place, meaning, found) }
  }

  claim every meaning in meant {
    if is_only_listed(meaning, meant) {
      any it in readings {
        is_reading_of(it, town_name, place, meaning, found)
          and every other in readings { not other.meaning.is_listed or other.agrees_with(it) }
      }
    }
  }
}

spec fn is_only_listed(meaning: Meaning, meant: [Meaning]) -> Bool {
  meaning.is_listed and meaning.has_one_site() and every other in meant {
    if other.is_listed { other == meaning }
  }
}
