// Whole answers where a number may be a 丁目's.
import random
import ./answers { changes_of, shown }
import ./generators { any_word, Plan, spaces_or_nothing, Style, table_lines, write_number }
import ./samples { overlapping_town, prefix, sample_town, town_of }
import ./town { Town }

test "a number that may be a lot or a 丁目 goes to review" {
  town = overlapping_town()
  expect shown(town, "本町2-3-4") == "several_districts: 本町2番地3 4号室, 本町二丁目3番4号"
  expect shown(town, "本町2-13-4号") == "several_districts: 本町2番地13 4号室, 本町二丁目13番4号"
  expect shown(town, "本町2-3") == "several_districts: 本町2番地3, 本町二丁目3番"
  expect shown(town, "本町2-30") == "本町2番地30"
}

// ## A 丁目 whose number follows the numerals of a name

fn chome_town(more_lines: Str = "") -> Town {
  sample_town("""
    DISTRICT 四十万三丁目 blocks 1-9
    DISTRICT 十余二 lots 1-900
    DISTRICT 十余二三丁目 blocks 1-9
    {more_lines}
    """)
}

test "a 丁目 in digits is found after a name that ends in a numeral" {
  town = chome_town()
  expect shown(town, each("四十万3丁目1-2", "四十万 ３丁目1番2号", "四十万3-1-2"))
    == "四十万三丁目1番2号"
  expect shown(town, "四十万3丁目10-2") == "block_not_listed: 四十万三丁目10番2号"
  expect shown(town, "十余二3丁目1-2") == "十余二三丁目1番2号"
  expect shown(town, "三重県三重郡四十万3丁目1-2") == "unknown_place: 四十万三丁目"
}

test "digits after a name that ends in a numeral go to review if they may be a lot or a 丁目" {
  town = chome_town()
  expect shown(town, "十余二3-1-102")
    == "several_districts: 十余二3番地1 102号室, 十余二三丁目1番102号"
  expect shown(town, "十余二3番地1") == "十余二3番地1"
  lot = each(12, 13, 23)
  expect shown(town, "十余二{lot}-1") == "十余二{lot}番地1"
}

test "a table may list a 丁目 in digits too, after a name that ends in a numeral" {
  expect changes_of(chome_town("FORMER 四十万3丁目 四十万三丁目"), "{prefix}四十万3丁目1番2号")
    == ["former_name:四十万3丁目>四十万三丁目"]
  expect shown(chome_town("DISTRICT 四十万3丁目 blocks 1"), "四十万3丁目1-2") == "四十万3丁目1番2号"
  expect shown(chome_town("FORMER 四十万3丁目 三番町"), "四十万3丁目1-2")
    == "several_districts: 三番町1番2号, 四十万三丁目1番2号"
}

test "a 丁目 in digits gets the same answer after a name's numerals as after any other name" (
  plans: [Plan; 3],
  listed_style: Style,
  seed: u64,
) {
  var rng = random.new(seed)
  chome = 1 + rng.below(30)
  kanji = write_number(chome, if listed_style is :narrow | :wide { :counted } else { listed_style })
  side = "北".repeat(rng.below(2))
  var roles: List<Text> = ["本町{kanji}丁目{side}", "東", "七宿"]
  rng.shuffle(edit roles)
  lines = "TOWN {prefix}"
    + table_lines(plans[0], "本町", "五軒家")
    + table_lines(plans[1], roles[0], roles[2])
    + table_lines(plans[2], roles[1], roles[2])
  plain_town = town_of(lines)

  for stem in ["四十万", "十余二", "八千", "五十", "一二三", "1区九", "八丁百"] {
    town = town_of(lines.replace("本町", stem))
    for number in [chome, chome + 10, chome % 10] {
      digits = write_number(number, if rng.below(2) == 0 { :narrow } else { :wide })
      marker = any_word(edit rng, "丁目{side} _丁_目{side} - の")
      end = "{spaces_or_nothing(edit rng)}{digits}{marker}{1 + rng.below(6)}-102"
      start = any_word(edit rng, "{prefix} 大字").repeat(rng.below(2))
      expected = shown(plain_town, "{start}本町{end}").replace("本町", stem)
      found = shown(town, start + stem + end)

      // Which districts are suggested depends on how the names begin.
      if expected.starts_with("unreadable_numbers") {
        expect found.starts_with("unreadable_numbers")
      } else {
        expect found == expected
      }
    }
  }
}
