// Makes the text that generated tests type. This calls nothing of the program's, so that it can
// check the program's reader.
import random
import ./blocks { Number }
import ./samples { sample_house }

pub fn any_of(edit rng: random.Rng, choices: [Text]) -> Text { choices[rng.below(choices.size)] }

// Picks one of the words. An underscore stands for a space, and ~ for nothing.
pub fn any_word(edit rng: random.Rng, words: Str) -> Text {
  choices = words.words().list()
  choices[rng.below(choices.size)].replace("_", " ").replace("~", "")
}

// Joins from one to `most` of the words, each picked by `any_word`.
pub fn jumble(edit rng: random.Rng, words: Str, most: Int) -> Text {
  List.filled_by(1 + rng.below(most), _ => any_word(edit rng, words)).join("")
}

// Returns one space or two, each of either width.
pub fn some_spaces(edit rng: random.Rng) -> Text { jumble(edit rng, "_ \u{3000}", 2) }

pub fn spaces_or_nothing(edit rng: random.Rng) -> Text {
  some_spaces(edit rng).repeat(rng.below(2))
}

// Returns a table's line that lists the name as a district, a former name or a RENUMBER line's
// name. Some of the lines give it only this lot, or only this lot and branch.
pub fn any_line(edit rng: random.Rng, name: Str, lot: Int, branch: Int) -> Text {
  any_of(edit rng, [
    "DISTRICT {name} blocks 1-10\n",
    "DISTRICT {name} lots 1-200\n",
    "DISTRICT {name} lots {lot}\n",
    "FORMER {name} 三番町\n",
    "RENUMBER {name} {lot}-{branch} 三番町 1-1\n",
  ])
}

// ## Numerals

pub type Style = narrow | wide | positional | counted | formal

pub fn write_number(number: Int, style: Style) -> Text {
  match style {
    :narrow => "{number}"
    :wide => respell("{number}", "0123456789", "０１２３４５６７８９")
    :positional => respell("{number}", "0123456789", "〇一二三四五六七八九")
    :counted => if number == 0 { "〇" } else { counted(number) }
    :formal => respell(write_number(number, :counted), "〇一二三十万", "零壱弐参拾萬")
  }
}

pub fn in_any_style(edit rng: random.Rng, number: Int) -> Text {
  write_number(number, Style.all[rng.below(Style.all.size)])
}

pub fn is_numeral(c: Char) -> Bool {
  c is '0'..='9' | '０'..='９' or "〇一二三四五六七八九十百千万零壱弐参拾萬".contains("{c}")
}

fn counted(number: Int) -> Text {
  if number >= 10_000 {
    return "{counted(number / 10_000)}万{counted(number % 10_000)}"
  }

  for (scale, unit) in [(1_000, "千"), (100, "百"), (10, "十")] {
    if number >= 2 * scale {
      return "{counted(number / scale)}{unit}{counted(number % scale)}"
    }

    if number >= scale { return "{unit}{counted(number % scale)}" }
  }

  if number == 0 { "" } else { write_number(number, :positional) }
}

fn respell(text: Str, old_chars: Str, new_chars: Str) -> Text {
  var spelled: Text = text
  for index, c in old_chars.char_list() {
    spelled = spelled.replace("{c}", "{new_chars.char_list()[index]}")
  }

  spelled
}

// Drops each 大字, and writes 0 for each run of numerals.
pub fn outline(text: Str) -> Text {
  var written = ""
  for c in text.replace("大字", "").chars {
    if not is_numeral(c) {
      written.push_char(c)
    } else if not written.ends_with("0") {
      written.push('0')
    }
  }

  written
}

// ## Parts of an address

// A name such as 緑ケ丘三丁目, with one way to type it. No two numbers give the same name.
pub data Name { listed: Text, typed: Text }

pub fn any_name(edit rng: random.Rng, number: Int) -> Name {
  starts = ["緑ケ丘 緑ヶ丘 緑が丘 緑ｶﾞ丘", "上ノ原 上の原 上之原", "四ツ谷 4つ谷 ４ッ谷", "本町"]
  start = starts[rng.below(starts.size)]
  end = any_word(edit rng, "丁目 番町 条西 軒家")
  spellings = List.filled_by(2, _ => {
    "大字".repeat(rng.below(2)) + any_word(edit rng, start) + in_any_style(edit rng, number) + end
  })

  Name { listed: spellings[0], typed: spellings[rng.below(2)] }
}

// Returns a number of one to eight digits.
pub fn any_number(edit rng: random.Rng) -> Number { 1 + rng.below(10.pow(1 + rng.below(8)) - 1) }

// Returns a house, a branch or a lot of the sample town, as it's typed and in standard form.
pub fn any_place(edit rng: random.Rng) -> (Text, Text) {
  match rng.below(3) {
    0 => ("本町1-2-3", sample_house)
    1 => ("五日市5-4", "大字五日市5番地4")
    else => ("五日市五番地", "大字五日市5番地")
  }
}

// Each of these may begin a building's name.
pub const name_words =
  "桜荘 コーポ タワー のぞみ ノア 之江 室町 番町 棟方 階上 Fビル HOUSE 様方 𠮷田 (東館) 「桜」 ㈱桜"
    + " 【桜】 『桜』 〈桜〉 [A棟] <桜> “桜” \"桜\" @ホーム &Sビル ☆ハイツ ★桜 \u{e000}田荘 \u{f0000}"

// Returns an apartment's digits, and one way to type them.
pub fn any_apartment(edit rng: random.Rng) -> (Text, Text) {
  number = 100 * (1 + rng.below(9)) + rng.below(10)
  styles: List<Style> = [:narrow, :wide, :positional]
  ("{number}", write_number(number, styles[rng.below(styles.size)]))
}

pub fn maybe_bracketed(edit rng: random.Rng, text: Str) -> Text {
  if rng.below(2) == 0 { return text }
  any_word(edit rng, "( （") + text + any_word(edit rng, ") ）")
}

// Scraps of all that may follow a district's name, for `jumble`.
pub const address_pieces =
  "1 2 3 30 101 ２ ０ 一 三 十 二〇一 百 - - ー の ノ _ _ _ 番 番地 号 号室 号棟 丁目 階 F "
    + "第 桜荘 三井ビル ｺｰﾎﾟ タワー Ｂ 町 室 ＃ （ ﾞ Ⅱ ・ ､ / ｰ ) 「 」 101号室 先 甲 イ ハ ゛"

// ## Tables

pub type Block = Int where 1 <= it <= 6

// A district has the blocks up to `last`, and the town's one former name covers those in `covered`.
pub data Plan { has_lots: Bool, last: Block, covered: List<Block> }

pub fn table_lines(plan: Plan, district: Str, former: Str) -> Text {
  line = "\nDISTRICT {district} {if plan.has_lots { "lots" } else { "blocks" }} 1-{plan.last}"
  if plan.covered.is_empty() { return "{line}\nFORMER {former} {district}" }
  "{line}\nFORMER {former} {district} {plan.covered.map(it => "{min(it, plan.last)}").join(",")}"
}

pub fn Plan.covers(self, block: Int) -> Bool {
  block <= @last and (@covered.is_empty() or @covered.any(it => min(it, @last) == block))
}
