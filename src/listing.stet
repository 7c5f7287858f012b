// Reads and checks the table that a clerk sends. README.md describes its lines.
import unicode
import ./blocks { Blocks }

pub const max_name_chars = 40
const max_town_parts = 4

// A district numbers either its blocks and houses (住居表示) or its lots of land (地番).
pub type Numbering = blocks | lots

pub data District { numbering: Numbering, blocks: Blocks }

// Only `parse` makes one, so it's always whole and consistent.
pub type Listing {
  pub readonly town: List<Text> = [],  // from the prefecture down
  pub readonly districts: Map<Text, District> = Map(),
}

pub type Problem =
  | bad_line
  | bad_name
  | bad_numbering
  | bad_blocks
  | listed_twice
  | no_town
  | no_districts

// `line` counts from 1, and is none for a fault of the table as a whole.
pub data Invalid { problem: Problem, line: Int? = none }

pub fn parse(text: Str) -> Listing fails Invalid {
  var listing = Listing {}
  for index, line in text.trim_prefix("\u{feff}").lines() {
    listing.add_line(unicode.trim(line)) catch problem { fail Invalid { problem, line: index + 1 } }
  }

  if listing.town.is_empty() { fail Invalid { problem: :no_town } }
  if listing.districts.is_empty() { fail Invalid { problem: :no_districts } }
  listing
}

fn Listing.add_line(edit self, line: Str) {
  if line.is_empty() or line.starts_with("#") { return }
  words = unicode.words(line)
  match words {
    ["TOWN", _, ..] => @name_town(words[1..])
    ["DISTRICT", name, numbering, ranges] => @add_district(name, numbering, ranges)
    else => fail Problem.bad_line
  }
}

fn Listing.name_town(edit self, parts: [Str]) {
  if not @town.is_empty() { fail Problem.listed_twice }
  if parts.size > max_town_parts { fail Problem.bad_line }
  for name in parts {
    check_name(name)
    @town.push(name)
  }
}

fn Listing.add_district(edit self, name: Str, numbering: Str, ranges: Str) {
  check_name(name)
  if @districts.has(name) { fail Problem.listed_twice }
  @districts[name] = District {
    numbering: Numbering.from_name(numbering) else fail Problem.bad_numbering,
    blocks: blocks.parse(ranges) else fail Problem.bad_blocks,
  }
}

// A name can't end in a digit, since the standard form puts the block number right after it.
fn check_name(name: Str) {
  chars = name.char_list()
  ends_in_digit = chars.last() is some(last) and unicode.is_digit(last)
  if chars.size > max_name_chars or ends_in_digit or not chars.all(unicode.is_printable) {
    fail Problem.bad_name
  }
}
