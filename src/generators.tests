// Makes the text that generated tests type. This calls nothing of the program's, so that it can
// check the program's reader.
import random

pub fn any_of(edit rng: random.Rng, choices: [Text]) -> Text { choices[rng.below(choices.size)] }

// Picks one of the words. An underscore stands for a space, and ~ for nothing.
pub fn any_word(edit rng: random.Rng, words: Str) -> Text {
  choices = words.words().list()
  choices[rng.below(choices.size)].replace("_", " ").replace("~", "")
}

// Joins from one to `most` of the words, each picked by `any_word`.
pub fn jumble(edit rng: random.Rng, words: Str, most: Int) -> Text {
  List.filled_by(1 + rng.below(most), _ => any_word(edit rng, words)).join("")
}

// Returns one space or two, each of either width.
pub fn some_spaces(edit rng: random.Rng) -> Text { jumble(edit rng, "_ \u{3000}", 2) }

pub fn spaces_or_nothing(edit rng: random.Rng) -> Text {
  some_spaces(edit rng).repeat(rng.below(2))
}

// Returns a table's line that lists the name as a district, a former name or a RENUMBER line's
// name. Some of the lines give it only this lot, or only this lot and branch.
pub fn any_line(edit rng: random.Rng, name: Str, lot: Int, branch: Int) -> Text {
  any_of(edit rng, [
    "DISTRICT {name} blocks 1-10\n",
    "DISTRICT {name} lots 1-200\n",
    "DISTRICT {name} lots {lot}\n",
    "FORMER {name} 三番町\n",
    "RENUMBER {name} {lot}-{branch} 三番町 1-1\n",
  ])
}

// ## Numerals

pub type Style = narrow | wide | positional | counted | formal

pub fn write_number(number: Int, style: Style) -> Text {
  match style {
    :narrow => "{number}"
    :wide => respell("{number}", "0123456789", "０１２３４５６７８９")
    :positional => respell("{number}", "0123456789", "〇一二三四五六七八九")
    :counted => if number == 0 { "〇" } else { counted(number) }
    :formal => respell(write_number(number, :counted), "〇一二三十万", "零壱弐参拾萬")
  }
}

pub fn in_any_style(edit rng: random.Rng, number: Int) -> Text {
  write_number(number, Style.all[rng.below(Style.all.size)])
}

pub fn is_numeral(c: Char) -> Bool {
  c is '0'..='9' | '０'..='９' or "〇一二三四五六七八九十百千万零壱弐参拾萬".contains("{c}")
}

fn counted(number: Int) -> Text {
  if number >= 10_000 {
    return "{counted(number / 10_000)}万{counted(number % 10_000)}"
  }

  for (scale, unit) in [(1_000, "千"), (100, "百"), (10, "十")] {
    if number >= 2 * scale {
      return "{counted(number / scale)}{unit}{counted(number % scale)}"
    }

    if number >= scale { return "{unit}{counted(number % scale)}" }
  }

  if number == 0 { "" } else { write_number(number, :positional) }
}

fn respell(text: Str, old_chars: Str, new_chars: Str) -> Text {
  var spelled: Text = text
  for index, c in old_chars.char_list() {
    spelled = spelled.replace("{c}", "{new_chars.char_list()[index]}")
  }

  spelled
}
