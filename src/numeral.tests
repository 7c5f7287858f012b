import ./generators { Style, write_number }

test "each style is read" {
  expect value(each("123", "１２３", "1２3", "一二三", "百二十三", "壱百弐拾参", "百廿三")) == 123
  expect value(each("二〇一", "二○一", "二百一")) == 201
  expect value("一万二千卅") == 12_030
}

test "every number up to 12,000 reads back in every style" {
  style = each(Style.all)
  for number in 0..=12_000 { expect value(write_number(number, style)) == number }
}

test "any number reads back in any style" (number: Number, style: Style) {
  expect value(write_number(number, style)) == number
}

test "a number is written in each style of kanji" (number: Number) {
  styles: List<Style> = if number == 0 { [:positional] } else { [:positional, :counted, :formal] }
  expect in_kanji(number) == styles.map(style => write_number(number, style))
}

test "a malformed or oversized numeral has no value" {
  malformed = each(
    "",
    "十十",
    "十百",
    "二三十",
    "二十三四",
    "〇十",
    "二廿",
    "万",
    "一万二万",
    "2十",
    "三4",
    "3番",
  )
  expect value(malformed) is none
  expect value("100000000") is none
}

expect digits("０１０２") == "0102"
expect split_first("4三井ビル") == ("4", "三井ビル")
expect split_last("第三101") == ("第三", "101")
