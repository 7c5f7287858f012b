// Reads what follows the district's name: a block number, a house number and a dwelling. In a
// district of lots, the block is the lot (地番) and the house is its branch (枝番).
import unicode
import ./blocks { Number }
import ./characters { after_link, first_is, skip_separator, trim_start }
import ./dashes { Mark }
import ./dwelling { Dwelling }
import ./lot_words
import ./numeral
import ./town { Town }
import ./markers

// A value, and the stretch of the address that it was read from.
pub data Typed<T> { value: T, text: Text }

// One reading.
pub data Numbers {
  block: Typed<Number>,
  house: Typed<Number>?,
  dwelling: Typed<Dwelling>,
  is_clear: Bool,  // from the text alone. doubts.stet has the other kinds of doubt.
}

// Where a part was typed. Both positions are in bytes from the address's end.
pub data Span { start: Int, end: Int }

// Returns whether this end of the address is exactly what follows the part.
pub fn Span.ends_just_before(self, rest: Str) -> Bool { @end == rest.size }

pub fn Numbers.house_span(self) -> Span? {
  house = try @house
  Span { start: house.text.size + @dwelling.text.size, end: @dwelling.text.size }
}

// All that was read.
pub spec fn Numbers.text(self) -> [u8] { @block.text + (@house?.text else "") + @dwelling.text }

// Returns every reading that the text has with dashes for its marks, or nothing if it's unreadable.
pub fn read(town: Town, text: Str, marks: [Mark]) -> List<Numbers> {
  claim every it in result { it.text() == text }

  if marks.is_empty() { return read_dashed(town, text) }
  read_dashed(town, dashes.write(text, marks)).map(it => it.quoting(text))
}

// Gives each part the stretch of `typed` that's in its place, character for character.
fn Numbers.quoting(self, typed: Str) -> Numbers {
  claim result.text() == typed

  block = typed.first_chars(@block.text.char_count())
  rest = typed.trim_prefix(block)
  house = @house.map(it => Typed { ..it, text: rest.first_chars(it.text.char_count()) })
  Numbers {
    ..self,
    block: Typed { ..@block, text: block },
    dwelling: Typed { ..@dwelling, text: rest.trim_prefix(house?.text else "") },
    house,
  }
}

fn read_dashed(town: Town, text: Str) -> List<Numbers> {
  claim every it in result { it.text() == text }

  readings = read_from_block(town, text)
  if not readings.any(describes_lot) { return readings }

  // Another cut of the numerals would only hide the word, by reading 十五先 as 五先 on lot 10. A
  // name that a space sets off has to stay, since it may be a standard form's, as in "2番3号
  // 1号甲".
  readings.filter(it => follows_only_spaces(it.dwelling.text) and not describes_lot(it))
}

fn follows_only_spaces(text: Str) -> Bool {
  first_is(text, c => c.is_space()) and after_link(text) is none
}

// Looks at the dwelling both as it was typed and as it would be written, since the apartment may
// move to or from the place after the word.
fn describes_lot(found: Numbers) -> Bool {
  home = found.dwelling.value
  building = home.building else return false
  lot_words.begins(skip_separator(found.dwelling.text))
    or lot_words.begins("{building} {home.apartment else ""}")
}

fn read_from_block(town: Town, text: Str) -> List<Numbers> {
  claim every it in result { it.text() == text }

  (run, after_run) = numeral.split_first(skip_separator(text))
  if run.is_empty() or markers.belongs_to_dwelling(run, after_run) { return [] }
  if mixes_styles(after_run) or numeral.starts_with_arabic(after_run) { return [] }

  if after_block_marker(after_run) is some(rest) {
    return read_after_block(town, typed_number(run, text, rest) else return [], rest)
  }

  if numeral.starts_with_arabic(run) or stands_apart(after_run) {
    return read_after_block(town, typed_number(run, text, after_run) else return [], after_run)
  }

  cuts_before_name(run, text, after_run)
    .flat_map(block => finish(town, block, none, text.trim_prefix(block.text), is_clear: false))
}

// What comes between a block and the numerals after it.
type Joint = nothing | spaces | link

// The numerals that follow a block, and what's around them.
data NextNumber {
  typed_block: Str,
  joint: Joint,
  run: Str,
  after_run: Str,
  after_marker: Str?,  // what follows the run's 号 or 番地, if it has one
}

// Finds the numerals that begin `text`, which is all that follows the block. Returns none if there
// are none, or if a marker such as 階 shows that they're the dwelling's.
fn next_number(typed_block: Str, text: Str) -> NextNumber? {
  claim if result is some(next) { text.ends_with(next.rest()) }

  (run, after_run) = numeral.split_first(skip_separator(text))
  if run.is_empty() or markers.belongs_to_dwelling(run, after_run) { return none }
  NextNumber {
    typed_block,
    joint: joint_at(text),
    run,
    after_run,
    after_marker: after_house_marker(typed_block, after_run),
  }
}

fn joint_at(text: Str) -> Joint {
  if numeral.starts_with_numeral(text) { return :nothing }
  if after_link(text) is none { :spaces } else { :link }
}

fn after_house_marker(typed_block: Str, after_run: Str) -> Str? {
  claim if result is some(rest) { after_run.ends_with(rest) }

  // "123-4番地" is a common way to write 123番地4.
  marked = trim_start(after_run)
  if marked.strip_prefix("番地") is some(rest) and not typed_block.contains("番") { return rest }
  marked.strip_prefix("号")
}

// What's left for the dwelling, if this is the house.
fn NextNumber.rest(self) -> Str { @after_marker else @after_run }

type Role =
  | house
  | start_of_dwelling
  | runs_into_name  // so that the house may have all of the numerals, some of them or none
  | malformed

fn NextNumber.role(self) -> Role {
  // This is no house number, but after a space it may begin a name, as in "5番地 21二号棟".
  if mixes_styles(@after_run) {
    return if @joint is :spaces { :start_of_dwelling } else { :malformed }
  }

  if @joint is :nothing and not @typed_block.contains("番") { return :start_of_dwelling }
  if @after_marker is not none or stands_apart(@after_run) { :house } else { @role_before_word() }
}

// The 三 in "5番地 三井ビル" or "5番地三井ビル" begins a name. In "五番地三井ビル" it only may.
fn NextNumber.role_before_word(self) -> Role {
  if @joint is :spaces { return :start_of_dwelling }
  if numeral.starts_with_arabic(@run) { return :house }
  changes_style = @joint is :nothing and @typed_block.chars.any(numeral.is_arabic)
  if changes_style { :start_of_dwelling } else { :runs_into_name }
}

// The last number of "5番地 101" or "5番地 101号" may be a branch, or begin the dwelling.
fn NextNumber.may_begin_dwelling(self) -> Bool {
  if @joint is not :spaces or @typed_block.ends_with("番") { return false }
  @after_marker is none
    or markers.looks_like_apartment(@run)
    or markers.may_be_part_of_word(@run, @after_run)
}

// "5-2 階" may be lot 5's second floor. Returns that floor without its spaces.
fn NextNumber.spaced_floor(self) -> Text? {
  end = trim_start(@after_run)
  if markers.is_floor_marker(end) { @run + end } else { none }
}

fn read_after_block(town: Town, block: Typed<Number>, text: Str) -> List<Numbers> {
  claim every it in result { it.text() == block.text + text }

  next = next_number(block.text, text) else return without_house(town, block, text)
  match next.role() {
    :house => with_house(town, block, next, text)
    :start_of_dwelling => without_house(town, block, text)
    :runs_into_name => with_each_cut(town, block, next, text)
    :malformed => []
  }
}

// Reads the number as the house. That's unclear if all of `text` may be the dwelling instead.
fn with_house(town: Town, block: Typed<Number>, next: NextNumber, text: Str) -> List<Numbers> {
  claim if text.ends_with(next.rest()) {
    every it in result { it.text() == block.text + text }
  }

  var homes = List<Dwelling>()
  if next.may_begin_dwelling() { homes.append(dwelling.read(town, text)) }
  if next.spaced_floor() is some(floor) { homes.append(dwelling.read(town, floor)) }
  rivals = with_dwellings(block, none, homes, text, is_clear: false)

  rest = next.rest()
  house = typed_number(next.run, text, rest) else return rivals
  finish(town, block, house, rest, is_clear: rivals.is_empty()) + rivals
}

fn with_each_cut(town: Town, block: Typed<Number>, next: NextNumber, text: Str) -> List<Numbers> {
  claim every it in result { it.text() == block.text + text }

  cut_readings = cuts_before_name(next.run, text, next.after_run)
    .flat_map(house => finish(town, block, house, text.trim_prefix(house.text), is_clear: false))
  cut_readings + finish(town, block, none, text, is_clear: false)
}

// A lone number that runs into a word may be part of a place that isn't listed, as in 3本松 or
// 三番町.
fn without_house(town: Town, block: Typed<Number>, rest: Str) -> List<Numbers> {
  claim every it in result { it.text() == block.text + rest }

  is_clear = if after_link(rest) is not none or numeral.starts_with_arabic(rest) {
    // "5-32階" may have swallowed a house number.
    (run, after_run) = numeral.split_first(skip_separator(rest))
    markers.after_room_marker(run, after_run) is not none
  } else {
    block.text.ends_with("番地")
      or not first_is(characters.join_voicing(rest), may_continue_place_name)
  }

  finish(town, block, none, rest, is_clear)
}

fn may_continue_place_name(c: Char) -> Bool {
  unicode.script(c) is :han | :hiragana
    or characters.is_private_kanji(c)
    or c is 'ツ' | 'ッ' | 'ノ' | 'ケ' | 'ヶ' | 'ヵ' | '○'
}

// Reads the rest of the address as the dwelling.
fn finish(
  town: Town,
  block: Typed<Number>,
  house: Typed<Number>?,
  rest: Str,
  is_clear: Bool,
) -> List<Numbers> {
  claim every it in result { it.text() == block.text + (house?.text else "") + rest }

  with_dwellings(block, house, dwelling.read(town, rest), rest, is_clear)
}

// Makes a reading for each dwelling that `rest` may stand for.
fn with_dwellings(
  block: Typed<Number>,
  house: Typed<Number>?,
  homes: [Dwelling],
  rest: Str,
  is_clear: Bool,
) -> List<Numbers> {
  claim every it in result { it.text() == block.text + (house?.text else "") + rest }

  homes.map(value => Numbers {
    block,
    house,
    dwelling: Typed { value, text: rest },
    is_clear: is_clear and value.is_certain,
  })
}

// Reads `run` as the number of the part of `text` that comes before `rest`.
fn typed_number(run: Str, text: Str, rest: Str) -> Typed<Number>? {
  claim if result is some(number) and text.ends_with(rest) { number.text + rest == text }

  Typed { value: try numeral.value(run), text: text.trim_suffix(rest) }
}

// Returns each number that may be meant where kanji run into a name: 43 or 4, for 四三井ビル.
fn cuts_before_name(run: Str, text: Str, after_run: Str) -> List<Typed<Number>> {
  claim every cut in result { text.starts_with(cut.text) }

  var cuts = List<Typed<Number>>(), kept = run
  for _ in 0..=dwelling.max_numerals_in_name {
    if typed_number(kept, text, run.trim_prefix(kept) + after_run) is some(cut) { cuts.push(cut) }
    _ = kept.next_back()
  }

  cuts
}

fn after_block_marker(text: Str) -> Str? {
  claim if result is some(rest) { text.ends_with(rest) }

  marked = trim_start(text)
  marked.strip_prefix("番地") else marked.strip_prefix("番")
}

// Returns whether a number goes on in the other style, as 2百 and 1〇 do, with no name to explain
// it.
fn mixes_styles(after_run: Str) -> Bool {
  (more, rest) = numeral.split_first(after_run)
  if more.is_empty() { return false }
  has_no_word = stands_apart(rest) or rest.starts_with("号") or numeral.starts_with_numeral(rest)
  has_no_word or numeral.digits(more) == "0"
}

fn stands_apart(after_run: Str) -> Bool {
  after_run.is_empty()
    or first_is(after_run, characters.is_gap)
    or after_link(after_run) is not none
}
