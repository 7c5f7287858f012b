// Finds the names in a table that match each other, where that matters to its RENUMBER lines. It
// looks at the whole table, since such a line may come before its name's DISTRICT or FORMER line.
import ./names

pub data Spellings {
  // The first line, counted from 1, at which a name that's only in RENUMBER lines matches another.
  clash: Int? = none,
  // For a former name such as 五日市, the one district that it's another spelling of.
  districts: Map<Text, Text> = Map(),
}

data Name { first_line: Int, is_district: Bool = false, is_former: Bool = false }

pub fn survey(lines: [List<Str>]) -> Spellings {
  var found = Spellings {}
  if not lines.any(words => words is ["RENUMBER", ..]) { return found }

  listed = names_in(lines)
  var by_key = Map<Text, List<Text>>()
  for spelled, _ in listed {
    for key in names.bare_keys(spelled) { by_key.get_or_insert(key, []).push(spelled) }
  }

  var former_keys = Set<Text>()
  for spelled, name in listed {
    // A former name's second spelling is refused anyway, and thousands would take minutes here.
    if name.is_district or (name.is_former and not former_keys.add(names.bare_key(spelled))) {
      continue
    }

    others = matching(spelled, by_key)
    if name.is_former {
      if others.filter(it => listed[it].is_district) is [only] { found.districts[spelled] = only }
    } else if others.map(it => listed[it].first_line).min() is some(other_line) {
      later = max(name.first_line, other_line)
      found.clash = min(later, found.clash else later)
    }

    // The names are in the order of their first lines, so no other can clash any sooner.
    if found.clash is some(line) and line <= name.first_line { break }
  }

  found
}

fn names_in(lines: [List<Str>]) -> Map<Text, Name> {
  var listed = Map<Text, Name>()
  for index, words in lines {
    [kind, spelled, ..] = words else continue
    if kind is not "DISTRICT" | "FORMER" | "RENUMBER" { continue }
    edit name = listed.get_or_insert(spelled, Name { first_line: index + 1 })
    if kind == "DISTRICT" { name.is_district = true }
    if kind == "FORMER" { name.is_former = true }
  }

  listed
}

fn matching(name: Str, by_key: Map<Text, List<Text>>) -> List<Text> {
  Set.of(names.bare_keys(name).flat_map(key => by_key[key]))
    .keys()
    .filter(other => other != name and names.match_each_other(name, other))
}
