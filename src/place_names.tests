// Whole answers for listed names that have numerals, or that begin with another name.
import random
import ./answers { accepted, expect_unchanged, forms_of, shown }
import ./generators { any_name, any_word, in_any_style, jumble, outline, Style, write_number }
import ./rewrite { rewrite }
import ./samples { overlapping_town, prefix, town_of }

test "the numerals of a listed name stay as they're listed" {
  town = overlapping_town()
  expect shown(town, "一番町一番一号") == "一番町1番1号"
  expect shown(town, "6本木六ノ六") == "六本木6番6号"
  expect shown(town, "本町三番町三番三号") == "本町三番町3番3号"
  expect shown(town, "北24条西3-2-1") == "北二十四条西3丁目2番1号"
  expect shown(town, "四日市千二百三十四番地の五 第三コーポ二〇一号")
    == "大字四日市1234番地5 第三コーポ 201号室"
  expect shown(town, "十余三10") == "十余三10番地"
}

test "a name's last numeral isn't taken for a number without a clerk" {
  town = overlapping_town()
  expect shown(town, "十余三十番地") == "several_districts: 十余30番地, 十余三10番地"
  expect shown(town, "十余三番地") == "unclear_numbers: 十余3番地"
}

test "a name's numeral isn't taken for a lot because it's typed in another style" {
  (listed, typed, expected) = each(
    ("本町五番タウン", "本町5番タウン109", "本町5番地 タウン 109号室"),
    ("本町六ケ丘", "本町6ガ丘109", "本町6番地 ガ丘 109号室"),
    ("本町3区", "本町三 区109", "本町3番地 区 109号室"),
    ("本町三番", "本町3番9", "本町3番地9"),
    ("本町三", "本町参十番地", "本町30番地"),
  )
  town = town_of("TOWN {prefix}\nDISTRICT 本町 lots 1-99\nDISTRICT {listed} lots 1-5")
  expect shown(town, typed) == "unclear_numbers: {expected}"
  expect_unchanged(town, prefix + expected)
  expect shown(town, "本町3番地9") == "本町3番地9"
}

// ## Generated names

const name_pieces = "本 町 一 三 参 十 千 番 番地 丁目 ノ 号 3区 大字"

test "however a town's names overlap, each keeps its numerals and its standard form" (seed: u64) {
  var rng = random.new(seed)
  listed = Set.of(List.filled_by(30, _ => jumble(edit rng, name_pieces, 3))).keys()
  town = town_of("TOWN 本町\n" + listed.map(name => "DISTRICT {name} lots 1-99999").join("\n"))
  for name in listed {
    lot = 1 + rng.below(30)
    expect_unchanged(town, "本町{name}{lot}番地")

    // The lot's kanji may spell a longer name, but never leave a shorter one.
    typed = "{name}{in_any_style(edit rng, lot)}番地"
    outcome = rewrite(town, "本町{typed}")
    if outcome is :accepted(reading) { expect reading.address.district.starts_with(name) }
    if not listed.any(other => other != name and may_reach_lot(other, name, typed)) {
      expect outcome is :accepted(_) and forms_of(outcome) == ["本町{name}{lot}番地"]
    }
  }
}

// Returns whether another name may match as far as the numerals that the typed lot is among. It may
// also begin where the town's name does.
fn may_reach_lot(other: Str, name: Str, typed: Str) -> Bool {
  rival = outline(other)
  ["", "本町"].any(start => {
    outline(start + typed).starts_with(rival)
      and rival.size >= outline(start + name).trim_suffix("0").size
  })
}

type Listed = district | district_of_other_lots | former_name

test "of any two short names, the longest that's typed is accepted, unless both can be read" {
  letters = ["三", "十", "町", "番", "ノ"]
  short = letters.map(letter => "本{letter}")
  all_names = ["本"] + short + short.flat_map(start => letters.map(letter => start + letter))

  var lots = Map<Text, Int>()
  for lot in 1..=99 {
    for style in Style.all { lots["{write_number(lot, style)}番地"] = lot }
  }

  role = each(Listed.all)
  for first in all_names {
    for second in all_names.filter(
      it => it != first and (it.starts_with(first) or first.starts_with(it))
    ) {
      line: Text = match role {
        :district => "DISTRICT {second} lots 1-99"
        :district_of_other_lots => "DISTRICT {second} lots 100"
        :former_name => "DISTRICT 新田 lots 1-99\nFORMER {second} 新田"
      }

      town = town_of("TOWN {prefix}\nDISTRICT {first} lots 1-99\n{line}")
      for number in "3 １３ 三 四 十 十三 三十 三十三".words() {
        for typed in ["{first}{number}番地", "{second}{number}番地"] {
          // 三十三 is 三三 in another style.
          spelled = [first, second].filter(
            name => typed.starts_with(name) or typed.starts_with(name.replace("三三", "三十三"))
          )
          longest = spelled.max_by(name => name.size) else panic("one of them was typed")
          readable = spelled.filter(name => {
            lots.has(typed.trim_prefix(name))
              and (name == first or role is not :district_of_other_lots)
          })

          if readable == [longest] {
            district: Text = if longest == second and role is :former_name {
              "新田"
            } else {
              longest
            }

            expect shown(town, typed) == "{district}{lots[typed.trim_prefix(longest)]}番地"
          } else {
            expect rewrite(town, typed) is :review(_)
          }
        }
      }
    }
  }
}

test "however a longer name is spelled, its numerals never give a shorter name its lot" (
  listed_style: Style,
  typed_style: Style,
  seed: u64,
) {
  var rng = random.new(seed)
  number = 1 + rng.below(30)
  endings = [
    "番 _番", "番町 番_町", "番タウン 番ﾀｳﾝ", "区 _区", "ケ丘 ガ丘 ｹ丘", "ツ谷 ﾂ谷", "ノ三 の三",
  ]
  for spellings in endings {
    listed = "本町{write_number(number, listed_style)}{spellings.cut(' ').0}"
    typed = "本町{write_number(number, typed_style)}{any_word(edit rng, spellings)}"
    town = town_of("TOWN {prefix}\nDISTRICT 本町 lots 1-99\nDISTRICT {listed} lots 101")
    expect rewrite(town, "{typed} 102") is :review(_)
    expect forms_of(rewrite(town, "{typed} 101")).has("{prefix}{listed}101番地")
  }
}

test "each part of the town's name may be spelled in any way that a district's may" (seed: u64) {
  var rng = random.new(seed)
  parts = List.filled_by(1 + rng.below(4), index => any_name(edit rng, 9 + 4 * index))
  listed = parts.map(it => it.listed.replace("大字", ""))
  typed = parts.last_items(rng.below(5)).map(it => it.typed.replace("大字", ""))
  town = town_of("TOWN {listed.join(" ")}\nDISTRICT 東 lots 1")
  spaced = typed.join("").char_list().map(c => if c is '町' | '丘' { " {c}" } else { "{c}" })
  expect accepted(town, "{spaced.join("")}東1").address.standard == "{listed.join("")}東1番地"
}
