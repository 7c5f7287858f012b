// Whole answers for what may follow a lot's number, other than a building.
import random
import unicode
import ./answers { expect_home, expect_unchanged, shown }
import ./generators {
  any_apartment, any_number, any_word, in_any_style, maybe_bracketed, name_words, some_spaces,
  spaces_or_nothing,
}
import ./rewrite { rewrite }
import ./samples { prefix, sample_house, sample_town }

// ## A number between spaces and a dash

test "a number that a dash joins to a word may be the building's, and not the lot's branch" {
  (typed, candidate) = each(
    ("{prefix}大字五日市5番地 2-B棟 101号室", "5番地2 B棟 101号室"),
    ("五日市5番地　７－ＥＬＥＶＥＮ", "5番地7 ELEVEN"),
    ("五日市5 7-ELEVEN", "5番地7 ELEVEN"),
    ("五日市5番地 3-桜荘", "5番地3 桜荘"),
  )
  expect shown(sample_town(), typed) == "unclear_numbers: 大字五日市{candidate}"
}

test "a branch is accepted if it's joined to its lot, or if its dash leads to a number" {
  town = sample_town()
  expect shown(town, each("五日市5番地3-桜荘", "五日市5 - 3 - 桜荘")) == "大字五日市5番地3 桜荘"
  expect shown(town, "五日市5番地 3-101") == "大字五日市5番地3 101号室"
  expect_unchanged(town, "{prefix}大字五日市5番地 {each("「7-ELEVEN」", "二ノ宮様方")}")
}

test "a number between spaces and a dash is a branch only if no word follows" (seed: u64) {
  var rng = random.new(seed)
  town = sample_town()
  for _ in 0..10 {
    number = any_number(edit rng)
    lot = in_any_style(edit rng, 5) + any_word(edit rng, "_ 番 番地 _番地")
    spaced = some_spaces(edit rng) + in_any_style(edit rng, number)
    dash = spaces_or_nothing(edit rng)
      + any_word(edit rng, "- － ‐ ― − ー ｰ")
      + spaces_or_nothing(edit rng)
    start = lot + spaced + dash
    branch = "大字五日市5番地{number}"

    word = any_word(edit rng, "{name_words} B棟 一番館 三井ビル Ⅱ番館")
    for home in [word, "{word} 101号室"] {
      :review(review) =
        rewrite(town, "{prefix}大字五日市{start}{home}") else panic("{start}{home} was accepted")
      expect review.reason == :unclear_numbers
      expect review.candidates.has("{prefix}{branch} {home}")
    }

    expect rewrite(town, "五日市{start}({word}101号室)") is :review(_)

    (apartment, door) = any_apartment(edit rng)
    for home in [door, "{door}号", maybe_bracketed(edit rng, "{door}号室")] {
      expect_home(town, "五日市{start}{home} 桜荘", "桜荘", apartment, branch)
    }

    // A block needs a house, so there the number can't be the building's.
    expect shown(town, "三番町5番{spaced}{dash}桜荘") == "三番町5番{number}号 桜荘"
  }
}

// ## Words that describe the lot

test "a word that describes the lot isn't a building" {
  town = sample_town()
  for words in ["先", "の甲", "の乙の2", "のイ", "外2筆"] {
    expect shown(town, "五日市5番地{words}") == "unreadable_numbers: 大字五日市"
  }

  expect shown(town, "本町1丁目2番3号先") == "unreadable_numbers: 本町一丁目"
}

test "a building's name may begin like a word that describes the lot" {
  town = sample_town()
  expect shown(town, "五日市5番地 甲南ハイツ101") == "大字五日市5番地 甲南ハイツ 101号室"
  expect shown(town, "五日市5番地のぞみ荘") == "大字五日市5番地 のぞみ荘"
  expect shown(town, "五日市5番地 内田様方") == "大字五日市5番地 内田様方"
  expect_unchanged(town, "{prefix}{sample_house} {each("「甲」 101号室", "イ 101号室", "1号甲")}")
}

test "a lot's description is unreadable after any number, unless it runs into a name" (seed: u64) {
  var rng = random.new(seed)
  town = sample_town()
  for _ in 0..10 {
    particle = any_word(edit rng, "の ノ ﾉ 之") + spaces_or_nothing(edit rng)
    word = if rng.below(3) == 0 {
      particle + any_word(edit rng, "イ ロ ハ ｲ ﾛ ﾊ")
    } else {
      particle.repeat(rng.below(2)) + any_word(edit rng, "先 地先 内 外 甲 乙 丙 丁")
    }

    place = any_word(
      edit rng,
      "五日市N番地 五日市5番地のN 五日市5_-_N 五日市N 三番町2-N 三番町2番N号",
    ).replace("N", in_any_style(edit rng, 1 + rng.below(99)))
    link = any_word(edit rng, "_ - － ー の ノ の_").repeat(rng.below(2))
    number = link + in_any_style(edit rng, 1 + rng.below(300))
    for end in ["", " 桜荘", "・101", number, "{number}筆", "{number}号室 山田様方"] {
      typed = place + spaces_or_nothing(edit rng) + word + end
      expect shown(town, typed).starts_with("unreadable_numbers")
    }

    expect shown(town, "{place} 101号室 {word}").starts_with("unreadable_numbers")

    name = word + any_word(edit rng, "南ハイツ 田様方 の浦荘 -A棟 ルミ荘")
    building = unicode.words(unicode.nfkc(name)).join(" ")
    expect_home(town, "本町1-2-3 {name}101", building, "101")
  }
}
