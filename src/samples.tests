// What several modules' tests share. The writers here call nothing of the program's.

pub type Style = narrow | wide | positional | counted | formal

pub fn write_number(number: Int, style: Style) -> Text {
  match style {
    :narrow => "{number}"
    :wide => respell("{number}", "0123456789", "０１２３４５６７８９")
    :positional => respell("{number}", "0123456789", "〇一二三四五六七八九")
    :counted => if number == 0 { "〇" } else { counted(number) }
    :formal => respell(write_number(number, :counted), "〇一二三十万", "零壱弐参拾萬")
  }
}

fn counted(number: Int) -> Text {
  if number >= 10_000 {
    return "{counted(number / 10_000)}万{counted(number % 10_000)}"
  }

  for (scale, unit) in [(1_000, "千"), (100, "百"), (10, "十")] {
    if number >= 2 * scale {
      return "{counted(number / scale)}{unit}{counted(number % scale)}"
    }

    if number >= scale { return "{unit}{counted(number % scale)}" }
  }

  if number == 0 { "" } else { write_number(number, :positional) }
}

fn respell(text: Str, old_chars: Str, new_chars: Str) -> Text {
  var spelled: Text = text
  for index, c in old_chars.char_list() {
    spelled = spelled.replace("{c}", "{new_chars.char_list()[index]}")
  }

  spelled
}
