// Generated tables, against a slow model that's written from the rules in NOTES.md.
import random
import ./generators { any_of, Style, write_number }
import ./listing { Invalid, Problem }
import ./rewrite { rewrite }
import ./samples { town_of }

// 東 and 西 have lots, and 南 has blocks. Each lists 1 to 3.
const districts: List<Text> = ["東", "西", "南"]
const all_names: List<Text> = districts + ["宿", "里"]
const start = "TOWN 町\nDISTRICT 東 lots 1-3\nDISTRICT 西 lots 1-3\nDISTRICT 南 blocks 1-3\n"

// A branch of 0 stands for none.
data Spot { name: Text, lot: Int, branch: Int }

data Line { from: Spot, to: Spot }
data Former { name: Text, district: Text, only: Int? }
data Model { formers: List<Former> = [], lines: List<Line> = [] }

fn Spot.written(self) -> Text {
  "{@name} {@lot}" + if @branch == 0 { "" } else { "-{@branch}" }
}

fn Spot.standard(self) -> Text {
  if @branch == 0 {
    return "町{@name}{@lot}" + if @name == "南" { "番" } else { "番地" }
  }

  if @name == "南" { "町南{@lot}番{@branch}号" } else { "町{@name}{@lot}番地{@branch}" }
}

fn Line.written(self) -> Text { "RENUMBER {@from.written()} {@to.written()}\n" }

fn Model.written(self) -> Text {
  formers = @formers.map(it => "FORMER {it.name} {it.district} {it.only.map(n => "{n}") else ""}\n")
  start + formers.join("") + @lines.map(it => it.written()).join("")
}

fn Model.problem_with(self, line: Line) -> Problem? {
  lines = @lines + [line]
  if line.to.name == "南" and line.to.branch == 0 { return :bad_blocks }
  if line.to.lot > 3 { return :blocks_outside_district }
  if @lines.has(line) { return :listed_twice }
  is_twice = lines.any(one => one.to.name != "南" and lines.any(other => other.from == one.to))
  if is_twice { :renumbered_twice } else { none }
}

fn Model.matches(self, spot: Spot) -> List<Spot> {
  @lines.filter(it => it.from == spot).map(it => it.to)
}

// The addresses that stand in place of one in a district.
fn Model.today(self, spot: Spot) -> List<Spot> {
  if spot.name == "南" or @matches(spot).is_empty() { [spot] } else { @matches(spot) }
}

// What an address in a listed block or lot may mean. A block's numbers may also be an old lot's.
fn Model.meant(self, spot: Spot) -> List<Spot> {
  if spot.name == "南" { [spot] + @matches(spot) } else { @today(spot) }
}

// Returns "ok" or a reason, with the standard form or the candidates.
fn Model.answer(self, spot: Spot, is_standard: Bool, home: Str) -> (Text, Set<Text>) {
  matched = @matches(spot)
  is_own = districts.has(spot.name) and spot.lot <= 3
  is_real = is_own and if spot.name == "南" { spot.branch != 0 } else { matched.is_empty() }
  if is_standard and is_real { return ("ok", forms([spot], home)) }
  if not matched.is_empty() {
    all = forms(if is_own and spot.name == "南" { matched + [spot] } else { matched }, home)
    return (if all.size == 1 { "ok" } else { "several_addresses" }, all)
  }

  formers = @formers.filter(it => it.name == spot.name)
  covering = formers.filter(it => {
    there = Spot { ..spot, name: it.district }
    if it.only is some(lot) { lot == spot.lot } else { spot.lot <= 3 or @today(there) != [there] }
  })

  named = @lines.filter(it => it.from.name == spot.name)
  of_lot = named.filter(it => it.from.lot == spot.lot).map(it => it.to)
  if not named.is_empty() and not is_own and (covering.is_empty() or not of_lot.is_empty()) {
    if of_lot.is_empty() {
      return ("not_renumbered", Set.of(named.map(it => "町{it.to.name}")))
    }

    return ("not_renumbered", forms(of_lot, home))
  }

  own = districts.filter(it => it == spot.name)
  holders = Set.of(own.filter(_ => is_own) + covering.map(it => it.district)).keys()
  shown = if holders.is_empty() { own + formers.map(it => it.district) } else { holders }
  spots = shown.map(name => Spot { ..spot, name })
  found =
    forms(spots.flat_map(it => if holders.is_empty() { @today(it) } else { @meant(it) }), home)
  lacks_house = holders == ["南"] and spot.branch == 0 and found.size == 1
  reason: Text = if shown.is_empty() {
    "unknown_place"
  } else if holders.is_empty() {
    "block_not_listed"
  } else if lacks_house {
    "missing_house"
  } else if found.size == 1 {
    "ok"
  } else if holders.size > 1 {
    "several_districts"
  } else {
    "several_addresses"
  }

  (reason, found)
}

fn forms(spots: [Spot], home: Str) -> Set<Text> { Set.of(spots.map(it => it.standard() + home)) }

fn any_spot(edit rng: random.Rng, names: [Text]) -> Spot {
  Spot { name: any_of(edit rng, names), lot: 1 + rng.below(4), branch: rng.below(3) }
}

// Also checks that each line which the model leaves out is refused.
fn any_model(edit rng: random.Rng) -> Model {
  var model = Model {}
  for name in all_names {
    for district in districts.filter(_ => rng.below(4) == 0) {
      only: Int? = if rng.below(2) == 0 { 1 + rng.below(3) } else { none }
      model.formers.push(Former { name, district, only })
    }
  }

  for _ in 0..rng.below(40) {
    line = Line { from: any_spot(edit rng, all_names), to: any_spot(edit rng, districts) }
    if model.problem_with(line) is some(problem) {
      number = model.written().count("\n") + 1
      expect listing.parse(model.written() + line.written()) fails Invalid { problem, line: number }
    } else {
      model.lines.push(line)
    }
  }

  model
}

test "in any table, every name, lot and branch gets the model's answer" (seed: u64, style: Style) {
  var rng = random.new(seed)
  model = any_model(edit rng)
  town = town_of(model.written())
  home = any_of(edit rng, ["", " 桜荘", " 桜荘 101号室"])
  for name in all_names {
    for lot in 1..=4 {
      for branch in 0..=2 {
        spot = Spot { name, lot, branch }
        loose = "{name}{write_number(lot, style)}番地"
          + if branch == 0 { "" } else { "の{write_number(branch, style)}" }
        for (typed, is_standard) in [(loose, false), (spot.standard(), true)] {
          found: (Text, Set<Text>) = match rewrite(town, typed + home) {
            :accepted(reading) => ("ok", Set.of([reading.address.standard]))
            :review(review) => (review.reason.name, Set.of(review.candidates))
          }

          expect found == model.answer(spot, is_standard, home)
        }
      }
    }
  }
}
