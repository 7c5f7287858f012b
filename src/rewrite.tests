// What holds for any address: its standard form, its changes and its review. Narrower subjects,
// such as apartments and voicing marks, have files of their own.
import random
import ./answers { accepted, changes_of, expect_unchanged, leads_to, shown }
import ./generators {
  address_pieces, any_apartment, any_name, any_number, any_word, Block, in_any_style, jumble,
  name_words, outline, Plan, spaces_or_nothing, table_lines,
}
import ./samples { neighbors_town, overlapping_town, prefix, town_of }

test "one address, written a dozen ways" {
  typed = each(
    "三重県三重郡八千代町本町二丁目13番4号",
    "三重県　八千代町　本町２丁目１３番４号",
    "八千代町本町2丁目13-4",
    "本町二丁目十三番四号",
    "本町二丁目一三番四号",
    "本町弐丁目拾参番四号",
    "本町二丁目13番地の4",
    "本町二丁目十三ノ四",
    "本町２丁目１３ー４",
    "本町 2 丁目 13 番 4 号",
    "本町2丁目-13-4",
    " 本町2丁目13-4号 ",
  )
  expect shown(overlapping_town(), typed) == "本町二丁目13番4号"
}

test "old forms of the numerals are read" {
  town = neighbors_town()
  expect shown(town, "五日市壹阡貳佰參拾伍番地") == "大字五日市1235番地"
  expect shown(town, "三番町卅番廿一号") == "三番町30番21号"
}

// ## Reviews

test "an address that the table doesn't bear out goes to review" {
  town = overlapping_town()
  expect shown(town, "本町二丁目21-1") == "block_not_listed: 本町二丁目21番1号"
  expect shown(town, "本町二丁目25") == "missing_house: 本町二丁目25番"
  expect shown(town, "東京都港区六本木1-1") == "unknown_place: "
}

test "an address that begins with a postal code goes to review, with no candidates" {
  expect shown(neighbors_town(), "〒510-1234 本町1-2-3") == "unknown_place: "
}

test "an address that can't be read comes with the districts that it may mean" {
  town = overlapping_town()
  expect shown(town, each("七宿", "七宿3..4"))
    == "unreadable_numbers: 本町一丁目, 本町二丁目, 大字四日市"
  expect shown(town, "本町九丁目1-1")
    == "unreadable_numbers: 本町, 本町一丁目, 本町二丁目, 本町三番町"
  expect shown(town, "八千代町緑が岡1-1") == "unknown_place: 緑ケ丘"
  expect shown(town, each("", "\u{3000}", "大字山田1")) == "unknown_place: "
}

// ## Standard forms and changes

test "each part that changed is reported, and no other" {
  town = overlapping_town()
  expect changes_of(town, "{prefix}本町二丁目3番4号 桜荘 101号室").is_empty()
  expect changes_of(town, "{prefix}本町二丁目3番四号") == ["house:四号>4号"]
  expect changes_of(town, " 八千代町 本町２丁目３－４桜荘101　") == [
    "spacing: >",
    "town:八千代町>{prefix}",
    "district: 本町２丁目>本町二丁目",
    "block:３>3番",
    "house:－４>4号",
    "dwelling:桜荘101> 桜荘 101号室",
    "spacing:　>",
  ]
}

test "whatever is typed, its standard form is stable and its changes lead there" (seed: u64) {
  var rng = random.new(seed)
  town = overlapping_town()
  for _ in 0..50 {
    place = any_word(
      edit rng,
      "本町 本町2丁目3-4 _六本木三番四号 十余三 四日市5 八千代町四日市五番地 七宿",
    )
    typed = place + jumble(edit rng, address_pieces, 6)
    match rewrite(town, typed) {
      :accepted(reading) => {
        expect_unchanged(town, reading.address.standard)
        expect leads_to(typed, reading.changes, reading.address.standard)
        expect not outline((reading.address.building else "").replace(" ", "")).contains("0号室")
      }
      :review(review) => if review.reason is :unclear_numbers {
        // A lot's address is complete without a house number, so a clerk may pick any of these.
        for candidate in review.candidates.filter(it => it.contains("四日市")) {
          expect_unchanged(town, candidate)
        }
      }
    }
  }
}

const name_numerals = "1 21 109 2000 一 三 十 八十八 二〇一 壱 千 21二 Ⅱ"
const words_after_numerals = "井ビル 世紀 ノ瀬 の宮 番町 番館 番街 丁目ハイツ 号棟 号館 棟 階 F st"

// Returns a building's name as it's written in a standard form. Words follow each of its numerals.
fn any_building(edit rng: random.Rng) -> Text {
  words = List.filled_by(1 + rng.below(3), _ => {
    if rng.below(2) == 0 { return any_word(edit rng, name_words) }
    any_word(edit rng, name_numerals) + any_word(edit rng, words_after_numerals)
  })

  words.join(any_word(edit rng, "_ ・ - / & 第"))
}

test "a standard form that's written out from its parts comes back the same, in those parts" (
  seed: u64,
) {
  var rng = random.new(seed)
  town = town_of(
    "TOWN 三重県 三重郡 八千代町\nDISTRICT 三番町 blocks 1-99999999\nDISTRICT 十余三 lots 1-99999999"
  )
  for _ in 0..5 {
    (block, number) = (any_number(edit rng), any_number(edit rng))
    starts: List<(Text, Number?)> = [
      ("三番町{block}番{number}号", number),
      ("十余三{block}番地{number}", number),
      ("十余三{block}番地", none),
    ]

    name = any_building(edit rng)
    numbered = name + any_word(edit rng, name_numerals)
    door = "0".repeat(rng.below(2)) + "{any_number(edit rng) / 10}"
    ends: List<(Text, Text?, Text?)> = [
      ("", none, none),
      (" {door}号室", none, door),
      (" {name}", name, none),
      (" {name} {door}号室", name, door),
      (" {numbered} {door}号室", numbered, door),
    ]

    for (start, house_number) in starts {
      for (end, building, apartment) in ends {
        standard = prefix + start + end
        expect_unchanged(town, standard)
        found = accepted(town, standard).address
        expect found.district == start.first_chars(3)
        expect found.block == block and found.house == house_number
        expect found.building == building and found.apartment == apartment
      }
    }
  }
}

// ## Whole answers, worked out from a generated table and the parts that were typed

fn stretch(kind: changes.Kind, from: Str, to: Str) -> changes.Change {
  changes.Change { kind, from, to }
}

// Returns one way to type each part that follows the district, with that part's standard form.
fn any_ending(edit rng: random.Rng, block: Int, has_lots: Bool) -> List<changes.Change> {
  number = 1 + rng.below(99)
  joints: List<(Str, Str, Str)> = [
    ("番", "", "号"),
    ("番地", "", ""),
    ("番地", "の", ""),
    ("", "-", ""),
    ("", "ノ", "号"),
  ]
  (after_block, before_house, after_house) = joints[rng.below(joints.size)]
  (apartment, door) = any_apartment(edit rng)
  homes: List<(Text, Text)> = [
    ("", ""),
    ("－{door}", " {apartment}号室"),
    (" 第三ｺｰﾎﾟ{door}", " 第三コーポ {apartment}号室"),
    (" 三井ビル {door}号室", " 三井ビル {apartment}号室"),
    (" 桜荘({door}号室)山田様方", " 桜荘 山田様方 {apartment}号室"),
  ]

  (typed_home, home) = homes[rng.below(homes.size)]
  [
    stretch(
      :block,
      in_any_style(edit rng, block) + after_block,
      if has_lots { "{block}番地" } else { "{block}番" },
    ),
    stretch(
      :house,
      before_house + in_any_style(edit rng, number) + after_house,
      if has_lots { "{number}" } else { "{number}号" },
    ),
    stretch(:dwelling, typed_home, home),
    stretch(:spacing, spaces_or_nothing(edit rng), ""),
  ]
}

test "in any town, the table settles the district, and each change is reported as its kind" (
  plans: [Plan; 3],
  block: Block,
  seed: u64,
) {
  var rng = random.new(seed)
  town_parts = ["三重県", "三重郡", "四日市市", "八区"].last_items(1 + rng.below(4))
  town_name = town_parts.join("")
  first = 1 + rng.below(20)
  districts = List.filled_by(3, index => any_name(edit rng, first + index))
  former = any_name(edit rng, first + 3)
  lines = List.filled_by(3, at => table_lines(plans[at], districts[at].listed, former.listed))
  town = town_of("TOWN {town_parts.join(" ")}{lines.join("")}")

  for name in districts + [former] {
    holders = [0, 1, 2].filter(at => {
      if name == former {
        plans[at].covers(block)
      } else {
        name == districts[at] and block <= plans[at].last
      }
    })

    holder = holders.first() else 0
    typed_town = town_parts.last_items(rng.below(5)).join(spaces_or_nothing(edit rng))
    typed_name = if typed_town.is_empty() {
      name.typed
    } else {
      spaces_or_nothing(edit rng) + name.typed
    }

    stretches = [
      stretch(:spacing, spaces_or_nothing(edit rng), ""),
      stretch(:town, typed_town, town_name),
      stretch(
        if name == former { :former_name } else { :district },
        typed_name,
        districts[holder].listed,
      ),
    ] + any_ending(edit rng, block, plans[holder].has_lots)

    match rewrite(town, stretches.map(it => it.from).join("")) {
      :accepted(reading) => {
        expect holders.size == 1
        expect reading.address.standard == stretches.map(it => it.to).join("")
        expect reading.changes == stretches.filter(it => it.from != it.to)
      }
      :review(review) => if holders.is_empty() {
        expect review.reason == :block_not_listed
      } else {
        expect review.reason == :several_districts and review.candidates.size == holders.size
        for index, at in holders {
          expect review.candidates[index].starts_with("{town_name}{districts[at].listed}{block}番")
        }
      }
    }
  }
}
