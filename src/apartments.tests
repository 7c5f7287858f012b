// Whole answers for the ways to type an apartment.
import random
import ./answers { changes_of, expect_home, expect_unchanged, forms_of, shown }
import ./generators {
  address_pieces, any_apartment, any_place, any_word, jumble, maybe_bracketed, spaces_or_nothing,
  write_number,
}
import ./rewrite { rewrite }
import ./samples { overlapping_town, prefix, sample_house, sample_town }

const marks = "_ \u{3000} - － ‐ ― − ー ｰ ・ ･ 、 ､ , ， / \u{ff0f} # ＃"

const kana_buildings = "サンハイツ サン-ハイツ メゾン・ド・さくら 第三コーポ"
const other_buildings = "桜荘 サンタワー 三井ビル2号館 コーポ桜B メゾン21 ハイツ丸八 桜荘(東館)"

// ## Marks between a building and its apartment

test "the mark before an apartment isn't part of the building's name" {
  typed = each(
    "本町1-2-3 サンハイツ-101",
    "本町1-2-3 サンハイツ － １０１号",
    "本町1-2-3 サンハイツ・101",
    "本町1-2-3 サンハイツ、101",
    "{prefix}{sample_house} サンハイツ- 101号室",
  )
  expect_home(sample_town(), typed, "サンハイツ", "101")
  expect_home(sample_town(), "本町1-2-3 桜荘 - 101", "桜荘", "101")
  expect changes_of(overlapping_town(), "{prefix}{sample_house} サンハイツ- 101号室")
    == ["dwelling: サンハイツ- 101号室> サンハイツ 101号室"]
}

test "a long vowel stays in the building's name" {
  typed = each("サンタワー-101", "サンタワー101", "ｻﾝﾀﾜｰ101", "ｻﾝﾀﾜｰｰ101")
  expect_home(sample_town(), "本町1-2-3 {typed}", "サンタワー", "101")
}

test "a short number is an apartment after a dash, but only may be after a dot" {
  expect_home(sample_town(), "本町1-2-3 メゾン・ド・さくら-2", "メゾン・ド・さくら", "2")
  expect shown(sample_town(), "本町1-2-3 メゾン・21")
    == "unclear_numbers: {sample_house} メゾン 21号室, {sample_house} メゾン・2 1号室, {sample_house} メゾン・21"
}

test "one building and apartment get one standard form, whichever marks part them" (seed: u64) {
  var rng = random.new(seed)
  town = sample_town()
  for _ in 0..10 {
    name = any_word(edit rng, "{kana_buildings} {other_buildings}")
    gap = jumble(edit rng, marks, 3)
    (apartment, number) = any_apartment(edit rng)
    typed = number + any_word(edit rng, "号 号室").repeat(rng.below(2))

    is_long_vowel = kana_buildings.words().has(name) and gap.first_chars(1) is "ー" | "ｰ"
    building: Text = if is_long_vowel { "{name}ー" } else { name }
    (place, standard) = any_place(edit rng)
    expect_home(town, "{place} {name}{gap}{typed}", building, apartment, standard)
    expect_home(town, "本町1-2-3-{typed}{gap}{name}", name, apartment)
  }
}

test "whatever is typed, no mark is left between a building and its apartment" (seed: u64) {
  var rng = random.new(seed)
  town = sample_town()
  for _ in 0..20 {
    name = any_word(edit rng, "{kana_buildings} {other_buildings}")
      + jumble(edit rng, "{marks} {address_pieces}", 3)
    number = any_word(edit rng, "2 21 101 12345 二 三二〇一 101号 二〇一号室")
    for typed in ["本町1-2-3 {name}{number}", "本町1-2-3-{number} {name}"] {
      for standard in forms_of(rewrite(town, typed)) {
        (before, last_word) = standard.cut_last(' ')
        if last_word?.strip_suffix("号室")?.to_int() is none { continue }
        expect not marks.words().any(mark => mark != "ー" and before.ends_with(mark))
        expect_unchanged(town, standard)
      }
    }
  }
}

// ## Words and brackets around an apartment

test "words after an apartment join the building's name" {
  typed = each(
    "本町1-2-3 サンハイツ二〇一号室 山田様方",
    "本町1-2-3-201 サンハイツ 山田様方",
    "{prefix}{sample_house} サンハイツ二〇一号室 山田様方",
  )
  expect_home(sample_town(), typed, "サンハイツ 山田様方", "201")
  expect changes_of(overlapping_town(), "{prefix}{sample_house} 桜荘二〇一号室 山田様方")
    == ["dwelling: 桜荘二〇一号室 山田様方> 桜荘 山田様方 201号室"]
}

test "round brackets around an apartment are dropped, and others stay" {
  typed = each(
    "本町1-2-3（サンハイツ１０１号室）",
    "本町1-2-3 サンハイツ(101号室)",
    "{prefix}{sample_house} (サンハイツ101号室)",
  )
  expect_home(sample_town(), typed, "サンハイツ", "101")
  expect_home(sample_town(), "本町1-2-3 サンハイツ(東館)101号室", "サンハイツ(東館)", "101")
}

test "an address with two apartments goes to review" {
  expect shown(sample_town(), "本町1-2-3 サンハイツ101号室 102号室")
    == "unreadable_numbers: 本町一丁目, 本町二丁目"
}

test "an apartment whose start is in doubt goes to review, whatever follows it" {
  homes = [
    "コーポ第 山田様方 3201号室",
    "コーポ第三 山田様方 201号室",
    "コーポ第三二〇 山田様方 1号室",
  ]
  expect shown(sample_town(), "本町1-2-3 コーポ第三二〇一号室 山田様方")
    == "unclear_numbers: " + homes.map(home => "{sample_house} {home}").join(", ")
}

test "a number without 号室 in the middle stays in the building's name" {
  expect shown(sample_town(), "本町1-2-3 サンハイツ101 山田様方")
    == "{sample_house} サンハイツ101 山田様方"
}

test "a number with 号室 is the apartment, wherever it stands" (seed: u64) {
  var rng = random.new(seed)
  town = sample_town()
  for _ in 0..10 {
    words = List.filled_by(1 + rng.below(3), _ => any_word(edit rng, other_buildings))
    (apartment, number) = any_apartment(edit rng)
    var parts = copy words
    parts.insert(rng.below(words.size + 1), maybe_bracketed(edit rng, "{number}号室"))
    gap = jumble(edit rng, marks, 2)
    home =
      parts.map(part => if part.contains("号室") and part != parts[0] { gap + part } else { part })
    typed = maybe_bracketed(edit rng, home.join(" "))
    (place, standard) = any_place(edit rng)
    expect_home(town, "{place} {typed}", words.join(" "), apartment, standard)

    second = maybe_bracketed(edit rng, "{any_apartment(edit rng).1}号室")
    expect shown(town, "本町1-2-3 {typed}{gap}{second}").starts_with("unreadable_numbers")
  }
}

// ## 室 and 号 for 号室

test "an apartment marked with 室 or 号 isn't taken for a branch or a house" {
  (typed, expected) = each(
    ("五日市5-101室", "大字五日市5番地 101号室"),
    ("三番町2-101室", "missing_house: 三番町2番 101号室"),
    ("五日市5番地 101号", "unclear_numbers: 大字五日市5番地101, 大字五日市5番地 101号室"),
    ("五日市5番地 4号", "大字五日市5番地4"),
    ("五日市5-101室町ビル", "大字五日市5番地101 室町ビル"),
    ("五日市5番地 三室 ハイツ", "大字五日市5番地 三室 ハイツ"),
    ("五日市5-4-室", "unreadable_numbers: 大字五日市"),
  )
  expect shown(sample_town(), typed) == expected
}

test "an apartment with any marker is offered as one, and never accepted as anything else" (
  seed: u64,
) {
  var rng = random.new(seed)
  town = sample_town()
  for marker in ["号室", "号", "室"] {
    (place, standard_place) = any_place(edit rng)
    (apartment, number) = any_apartment(edit rng)
    door = number + spaces_or_nothing(edit rng) + marker
    name = any_word(edit rng, other_buildings)
    homes: List<(Text, Text)> = [
      (door, ""),
      ("{name} {door}", " {name}"),
      (door + jumble(edit rng, marks, 2) + name, " {name}"),
    ]

    for (home, building) in homes {
      standard = "{prefix}{standard_place}{building} {apartment}号室"
      outcome = rewrite(town, "{place} {home}")
      expect forms_of(outcome).has(standard)

      // 号 marks a branch too.
      may_be_branch = marker == "号" and place.ends_with("番地") and home.starts_with(door)
      expect (outcome is :review(_)) == may_be_branch
    }
  }
}

// ## Numbers that change their style

test "a number that changes its style partway isn't cut in two" {
  town = sample_town()
  expect shown(town, "本町1-2-3 桜荘１○１号室") == "unclear_numbers: {sample_house} 桜荘1○ 1号室"
  expect shown(town, "本町1-2-3 桜荘2百号室") == "unclear_numbers: {sample_house} 桜荘2 100号室"
  expect shown(town, "三番町2-1〇桜荘") == "unreadable_numbers: 三番町"
  expect_home(town, "本町1-2-3 コーポ第三5号室", "コーポ第三", "5")
  expect_home(town, "本町1-2-3 コーポ八十八101", "コーポ八十八", "101")
  expect_home(town, "本町1-2-3 メゾン21二〇一号室", "メゾン21", "201")
}

test "a number with some of its digits in kanji is read whole, or goes to review" {
  town = sample_town()
  for number in 10..=1_200 {
    for typed in mixed_spellings(number) {
      if rewrite(town, "本町1-2-3 桜荘{typed}号室") is :accepted(reading) {
        // One kanji before the digits is taken to end the name, as it does in ハイツ丸十2号室.
        ends_name = typed.first_chars(1) is "十" | "百" | "千"
          and reading.address.building == "桜荘{typed.first_chars(1)}"
        expect ends_name or reading.address.apartment == "{number}"
      }

      for text in ["三番町2-{typed}", "三番町2番{typed}号桜荘", "三番町2-{typed} 桜荘"] {
        if rewrite(town, text) is :accepted(reading) { expect reading.address.house == number }
      }
    }

    if number < 100
        and rewrite(town, "三番町2-{mixed_spellings(number)[0]}桜荘") is :accepted(reading) {
      expect reading.address.house == number
    }
  }
}

// Returns 2〇1 and 2百1, for 201.
fn mixed_spellings(number: Int) -> List<Text> {
  var counted = write_number(number, :counted)
  for digit in 1..=9 {
    counted = counted.replace(write_number(digit, :counted), "{digit}")
  }

  ["{number}".replace("0", "〇"), counted]
}
