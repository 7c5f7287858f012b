// Whole answers for buildings whose names could pass for something else.
import random
import unicode
import ./answers { accepted, expect_home, expect_unchanged, forms_of, shown }
import ./characters
import ./generators { any_place, any_word, jumble, Style, write_number }
import ./rewrite { rewrite }
import ./samples { prefix, sample_house, sample_town }

// ## Numerals in a name

test "a lot's building may begin with numerals in two styles" {
  standard = "大字五日市5番地 21二号棟 201号室"
  expect shown(sample_town(), "五日市5番地201号室 21二号棟") == standard
  expect_unchanged(sample_town(), prefix + standard)
}

test "a building's name may begin with a Roman numeral, but can't be just one" {
  expect_home(sample_town(), "本町1-2-3 Ⅱ番館101", "Ⅱ番館", "101")
  expect shown(sample_town(), "五日市5{each("-Ⅱ", "番地Ⅱ", "-Ⅱ号")}")
    == "unreadable_numbers: 大字五日市"
  expect shown(sample_town(), "五日市5-Ⅱ桜荘") == "unclear_numbers: 大字五日市5番地 Ⅱ桜荘"
}

test "a number that begins a building's name isn't taken for a branch or an apartment" {
  town = sample_town()
  expect_unchanged(town, "{prefix}{each("大字五日市5番地", sample_house)} 1号線ビル")
  expect shown(town, "五日市5番地 1号線ビル")
    == "unclear_numbers: 大字五日市5番地1 線ビル, 大字五日市5番地 線ビル 1号室, 大字五日市5番地 1号線ビル"
  expect shown(town, "本町1-2-3 一二三 ハイツ") == "unclear_numbers: {sample_house} ハイツ 123号室"
  expect_home(town, "本町1-2-3 {each("101号桜荘", "一〇一 桜荘")}", "桜荘", "101")
}

test "a number that may be a building's is read as it would be in a common address" {
  town = sample_town()
  expect_home(town, "{sample_house} 109 ビル", "ビル", "109")
  expect_home(town, "{sample_house} ハイツ丸八二号室", "ハイツ丸", "82")
  expect_home(town, "{sample_house} パレス2000", "パレス", "2000")
  expect shown(town, "五日市5番地21世紀ビル") == "大字五日市5番地21 世紀ビル"
  expect shown(town, "{sample_house} 桜荘一一〇二").starts_with("unclear_numbers")
}

test "a name that begins with a number and 号 is kept, or else is among the candidates" (
  style: Style,
  seed: u64,
) {
  var rng = random.new(seed)
  town = sample_town()
  for (most, words) in [(99, "倉庫 ビル 桜荘 ハイツ店 House"), (9_999, "線ビル 店 地ハイツ")] {
    name = "{write_number(1 + rng.below(most), style)}号{any_word(edit rng, words)}"
    (place, standard_place) = any_place(edit rng)
    for apartment in ["", " 201号室"] {
      standard = "{prefix}{standard_place} {characters.fold_width(name)}{apartment}"
      expect_unchanged(town, standard)
      expect forms_of(rewrite(town, "{place} {name}{apartment}")).has(standard)
    }
  }
}

test "a number that isn't surely an apartment after a name isn't surely one before it" {
  town = sample_town()
  for style in Style.all {
    for number in 1..=1_100 {
      typed = write_number(number, style)
      if rewrite(town, "本町1-2-3 {typed} 桜荘") is :accepted(reading) {
        expect accepted(town, "本町1-2-3 桜荘 {typed}").address == reading.address
      }
    }
  }
}

test "a name that's accepted after its apartment is read back after any lot or house" (seed: u64) {
  var rng = random.new(seed)
  town = sample_town()
  for _ in 0..20 {
    name = jumble(edit rng, "2 ２１ 二 十", 3)
      + jumble(edit rng, "号棟 号館 棟 階 F 番館 号 番 丁目 の ( 桜荘 線 室", 2)
    place = any_word(edit rng, "五日市5番地 五日市5番地4- 本町1-2-3-")
    if rewrite(town, "{place}201号室 {name}") is :accepted(reading) {
      expect_unchanged(town, reading.address.standard)
    }
  }
}

// ## Brackets and signs

test "a building's name may begin with a bracket, a sign or a character of the town's own" {
  town = sample_town()
  expect_unchanged(
    town,
    "{prefix}{sample_house} {each("【桜荘】", "@ホーム", "\u{e000}田荘")} 101号室",
  )
  for leftover in ["【101】", "【101号】", "&4", "&4番地", "@", "。桜荘"] {
    expect shown(town, "五日市5{leftover}") == "unreadable_numbers: 大字五日市"
  }

  expect shown(town, "五日市3\u{e000}田") == "unclear_numbers: 大字五日市3番地 \u{e000}田"
}

test "a name that has no standard form as it stands can be entered inside 「」" {
  town = sample_town()
  start = "{prefix}{each(sample_house, "大字五日市5番地", "大字五日市5番地4")}"
  for name in "109 ビル,一二三 ハイツ,7-ELEVEN,八千,パレス2000,メゾン-2,一番地ハイツ,+桜,甲,外2号館".split(
    ','
  ) {
    if rewrite(town, "{start} {name}") is :accepted(reading) {
      expect reading.address.building != name and reading.address.apartment is not none
    }

    for apartment in ["", " 101号室"] {
      standard = "{start} 「{name}」{apartment}"
      expect_unchanged(town, standard)
      expect accepted(town, standard).address.building == "「{name}」"
    }
  }
}

// ## Invisible characters

test "a zero-width space doesn't hide an apartment in a building's name" {
  typed = each("桜荘101\u{200b}号室", "桜荘101\u{200b}")
  expect shown(sample_town(), "五日市5 {typed}") == "unreadable_numbers: 大字五日市"
}

test "an invisible formatting character never gives an address another standard form" {
  town = sample_town()
  typed = "八千代町本町1-2-3 桜荘101号室"
  standard = accepted(town, typed).address.standard
  for code in 0..0xf_0000 {
    c = Char.of(u32(code)) else continue
    if unicode.category(c) is not :format { continue }
    for count in 0..=typed.char_count() {
      start = typed.first_chars(count)
      if rewrite(town, "{start}{c}{typed.trim_prefix(start)}") is :accepted(reading) {
        expect reading.address.standard == standard
      }
    }
  }
}
