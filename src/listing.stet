// Reads and checks the table that a clerk sends. README.md describes its lines.
import unicode
import ./address { Site }
import ./blocks { Blocks, Number }
import ./names
import ./renumbering { OldAddress, Renumbering }
import ./spellings

pub const max_name_chars = 40
const max_town_parts = 4
const max_districts_per_name = 200
const max_new_addresses = 200

// A district numbers either its blocks and houses (住居表示) or its lots of land (地番).
pub type Numbering = blocks | lots

pub data District { numbering: Numbering, blocks: Blocks }

// A district that a former name now covers. With `blocks`, it covers just those.
pub data Successor { district: Text, blocks: Blocks? }

// Only `parse` makes one, so it's always whole and consistent.
pub type Listing {
  pub readonly town: List<Text> = [],  // from the prefecture down
  pub readonly districts: Map<Text, District> = Map(),
  pub readonly former_names: Map<Text, List<Successor>> = Map(),
  pub readonly renumbering: Renumbering,
  former_keys: Set<Text> = Set(),
  districts_by_name: Map<Text, Set<Text>> = Map(),  // from both FORMER and RENUMBER lines
  new_lots: Set<OldAddress> = Set(),                // new addresses that can't be old ones too
}
  // A former name covers only districts and blocks that the town has.
  claim every _, successors in @former_names {
    every successor in successors {
      @districts.get(successor.district) is some(district)
        and if successor.blocks is some(covered) { district.blocks.includes(covered) }
    }
  }
  // A new address is one that the town has today.
  claim every from: OldAddress {
    every site in @renumbering.sites_of(from) {
      @districts.get(site.district) is some(district) and district.holds(site)
    }
  }
  // A new lot is never an old one too.
  claim every from: OldAddress {
    every site in @renumbering.sites_of(from) {
      if site.numbering is :lots {
        @new_lots.has(@renumbering.old_address(site.district, site.block, site.house))
      }
    }
  }
  claim every lot in @new_lots { @renumbering.sites_of(lot).is_empty() }
  claim @renumbering.knows_its_lots()

pub spec fn District.holds(self, site: Site) -> Bool {
  @numbering == site.numbering
    and @blocks.has(site.block)
    and (@numbering is :lots or site.house is not none)
}

// Whether an address with this name and this block may be in the district.
pub spec fn Listing.may_mean(self, name: Str, district: Str, block: Int) -> Bool {
  @has_block(district, block) and (name == district or @renames(name, district, block))
}

spec fn Listing.has_block(self, district: Str, block: Int) -> Bool {
  @districts.get(district) is some(found) and found.blocks.has(block)
}

pub spec fn Listing.renames(self, name: Str, district: Str, block: Int) -> Bool {
  @former_names.get(name) is some(successors)
    and any it in successors { it.leads_to(district, block) }
}

pub spec fn Successor.leads_to(self, district: Str, block: Int) -> Bool {
  @district == district and if @blocks is some(covered) { covered.has(block) }
}

// The same question as `Listing.may_mean`, put to the words of a table's lines.
pub spec fn lines_mean(lines: [List<Str>], name: Str, district: Str, block: Int) -> Bool {
  (any words in lines { line_has_block(words, district, block) })
    and (name == district or any words in lines { line_renames(words, name, district, block) })
}

spec fn line_has_block(words: [Str], district: Str, block: Int) -> Bool {
  words is ["DISTRICT", listed, _, ranges] and listed == district and blocks.lists(ranges, block)
}

spec fn line_renames(words: [Str], name: Str, district: Str, block: Int) -> Bool {
  match words {
    ["FORMER", former, current] => former == name and current == district
    ["FORMER", former, current, ranges] =>
      former == name and current == district and blocks.lists(ranges, block)
    else => false
  }
}

// Whether a RENUMBER line leads from the old address to the new. Only a name's spelling is looked
// up.
pub spec fn line_renumbers(
  words: [Str],
  spelled: Map<Text, Text>,
  from: OldAddress,
  to: (Text, Number, Number?),
) -> Bool {
  words is ["RENUMBER", name, old_numbers, district, new_numbers]
    and (spelled.get(name) else name) == from.name
    and writes(old_numbers, from.lot, from.branch)
    and district == to.0
    and writes(new_numbers, to.1, to.2)
}

spec fn writes(numbers: [u8], first: Number, second: Number?) -> Bool {
  (start, end) = numbers.cut('-')
  value_of_digits(start, 10) == first
    and if end is some(digits) {
      second is some(number) and value_of_digits(digits, 10) == number
    } else {
      second is none
    }
}

pub spec fn Listing.renumbers(self, from: OldAddress, to: (Text, Number, Number?)) -> Bool {
  any site in @renumbering.sites_of(from) { (site.district, site.block, site.house) == to }
}

pub type Problem =
  | bad_line
  | bad_name
  | bad_numbering
  | bad_blocks
  | listed_twice
  | unknown_district
  | blocks_outside_district
  | spelled_differently
  | too_many_districts
  | renumbered_twice
  | too_many_addresses
  | no_town
  | no_districts

// `line` counts from 1, and is none for a fault of the table as a whole.
pub data Invalid { problem: Problem, line: Int? = none }

pub fn parse(text: Str) -> Listing fails Invalid {
  // **The table.** A name means all that the clerk's lines say, and nothing else.
  claim if succeeds {
    every name: Text, district: Text, block: Int {
      result.may_mean(name, district, block)
        == lines_mean(words_by_line(text), name, district, block)
    }
  }

  claim if succeeds {
    every name: Text, district: Text, block: Int {
      result.renames(name, district, block)
        == any words in words_by_line(text) { line_renames(words, name, district, block) }
    }
  }

  // **New addresses.** An old address has just those that its lines give it.
  claim if succeeds {
    every from: OldAddress, to: (Text, Number, Number?) {
      result.renumbers(from, to) == any words in words_by_line(text) {
        line_renumbers(words, result.renumbering.main_names, from, to)
      }
    }
  }

  lines = words_by_line(text)
  spelled = spellings.survey(lines)
  var listing = Listing { renumbering: Renumbering(spelled.districts) }
  for index, words in lines {
    invariant every district: Text, block: Int {
      listing.has_block(district, block)
        == any done in lines[..index] { line_has_block(done, district, block) }
    }

    invariant every name: Text, district: Text, block: Int {
      listing.renames(name, district, block)
        == any done in lines[..index] { line_renames(done, name, district, block) }
    }

    invariant every from: OldAddress, to: (Text, Number, Number?) {
      listing.renumbers(from, to) == any done in lines[..index] {
        line_renumbers(done, listing.renumbering.main_names, from, to)
      }
    }

    listing.add_line(words) catch problem { fail Invalid { problem, line: index + 1 } }
    if spelled.clash == index + 1 {
      fail Invalid { problem: :spelled_differently, line: index + 1 }
    }
  }

  if listing.town.is_empty() { fail Invalid { problem: :no_town } }
  if listing.districts.is_empty() { fail Invalid { problem: :no_districts } }
  listing
}

fn words_by_line(text: Str) -> List<List<Str>> {
  text.trim_prefix("\u{feff}").lines().map(line => unicode.words(line))
}

fn Listing.add_line(edit self, words: [Str]) {
  claim if succeeds {
    every district: Text, block: Int {
      @has_block(district, block)
        == ((old self).has_block(district, block) or line_has_block(words, district, block))
    }
  }

  claim if succeeds {
    every name: Text, district: Text, block: Int {
      @renames(name, district, block)
        == ((old self).renames(name, district, block) or line_renames(words, name, district, block))
    }
  }

  claim identical(@renumbering.main_names, old @renumbering.main_names)
  claim if succeeds {
    every from: OldAddress, to: (Text, Number, Number?) {
      @renumbers(from, to)
        == ((old self).renumbers(from, to)
          or line_renumbers(words, @renumbering.main_names, from, to))
    }
  }

  if words.is_empty() or words[0].starts_with("#") { return }
  match words {
    ["TOWN", _, ..] => @name_town(words[1..])
    ["DISTRICT", name, numbering, ranges] => @add_district(name, numbering, ranges)
    ["FORMER", name, district] => @add_former_name(name, Successor { district, blocks: none })
    ["FORMER", name, district, ranges] => {
      @add_former_name(name, Successor { district, blocks: parse_blocks(ranges) })
    }
    ["RENUMBER", name, from, district, to] => @add_renumbering(name, from, district, to)
    else => fail Problem.bad_line
  }
}

fn Listing.name_town(edit self, parts: [Str]) {
  if not @town.is_empty() { fail Problem.listed_twice }
  if parts.size > max_town_parts { fail Problem.bad_line }
  for name in parts {
    check_name(name)
    @town.push(name)
  }
}

fn Listing.add_district(edit self, name: Str, numbering: Str, ranges: Str) {
  check_name(name)
  if @districts.has(name) { fail Problem.listed_twice }
  @districts[name] = District {
    numbering: Numbering.from_name(numbering) else fail Problem.bad_numbering,
    blocks: parse_blocks(ranges),
  }
}

fn Listing.add_former_name(edit self, name: Str, take successor: Successor) {
  check_name(name)
  district = @districts.get(successor.district) else fail Problem.unknown_district
  if successor.blocks is some(covered) and not district.blocks.covers(covered) {
    fail Problem.blocks_outside_district
  }

  // If one name's lines were spelled two ways, each spelling would seem to have fewer districts.
  if not @former_names.has(name) and not @former_keys.add(names.bare_key(name)) {
    fail Problem.spelled_differently
  }

  count_district(edit @districts_by_name, @renumbering.main_name(name), successor.district)
  edit successors = @former_names.get_or_insert(name, [])
  if successors.any(it => it.district == successor.district) { fail Problem.listed_twice }
  successors.push(successor)
}

fn Listing.add_renumbering(
  edit self,
  name: Str,
  old_numbers: Str,
  district: Str,
  new_numbers: Str,
) {
  check_name(name)
  (lot, branch) = parse_numbers(old_numbers)
  from = @renumbering.old_address(name, lot, branch)
  to = @new_address(district, new_numbers)

  earlier = @renumbering.new_addresses(name, lot, branch)
  if earlier.has(to) { fail Problem.listed_twice }
  if earlier.size >= max_new_addresses { fail Problem.too_many_addresses }
  count_district(edit @districts_by_name, from.name, district)

  // A lot's standard form doesn't show whether it's old or new, so it can't be both.
  if to.numbering is :lots {
    is_old = not @renumbering.new_addresses(district, to.block, to.house).is_empty()
    if is_old { fail Problem.renumbered_twice }
    @new_lots.add(@renumbering.old_address(district, to.block, to.house))
  }

  if @new_lots.has(from) { fail Problem.renumbered_twice }
  @renumbering.add(from, to)
}

fn Listing.new_address(self, district: Str, numbers: Str) -> Site {
  (block, house) = parse_numbers(numbers)
  listed = @districts.get(district) else fail Problem.unknown_district
  if listed.numbering is :blocks and house is none { fail Problem.bad_blocks }
  if not listed.blocks.has(block) { fail Problem.blocks_outside_district }
  Site { district, numbering: listed.numbering, block, house }
}

fn count_district(edit districts_by_name: Map<Text, Set<Text>>, name: Str, district: Str) {
  edit districts = districts_by_name.get_or_insert(name, Set())
  districts.add(district)
  if districts.size > max_districts_per_name { fail Problem.too_many_districts }
}

// Reads "12-5" or "12".
fn parse_numbers(text: Str) -> (Number, Number?) {
  claim if succeeds {
    every first: Number, second: Number? {
      writes(text, first, second) == (result == (first, second))
    }
  }

  (first, second) = text.cut('-')
  (parse_number(first), second.map(it => parse_number(it)))
}

fn parse_number(text: Str) -> Number { blocks.parse_number(text) else fail Problem.bad_blocks }

fn parse_blocks(ranges: Str) -> Blocks { blocks.parse(ranges) else fail Problem.bad_blocks }

// A name can't end in a digit, since the standard form puts the block number right after it.
fn check_name(name: Str) {
  chars = name.char_list()
  ends_in_digit = chars.last() is some(last) and unicode.is_digit(last)
  if chars.size > max_name_chars or ends_in_digit or chars.any(c => c.is_unsafe_to_print()) {
    fail Problem.bad_name
  }
}
