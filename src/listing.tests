const start = "TOWN 八千代町\nDISTRICT 本町 blocks 1-9\n"

test "a table may have a byte order mark, comments, blank lines and wide spaces" {
  listing = parse("\u{feff}# 2027\r\nTOWN 三重県　八千代町\r\n\r\nDISTRICT　三沢 lots 1-30\r\n")
  expect listing.town == ["三重県", "八千代町"]
  expect listing.districts.get("三沢")?.numbering == :lots
}

test "a faulty line is refused with its number" {
  (line, problem) = each(
    ("STREET 本町", Problem.bad_line),
    ("DISTRICT 新町 blocks", Problem.bad_line),
    ("DISTRICT 新町 houses 1", Problem.bad_numbering),
    ("DISTRICT 新町 blocks 9-1", Problem.bad_blocks),
    ("DISTRICT 新町１ blocks 1", Problem.bad_name),
    ("DISTRICT 新\u{7}町 blocks 1", Problem.bad_name),
    ("DISTRICT 本町 lots 10", Problem.listed_twice),
    ("TOWN 三川町", Problem.listed_twice),
  )
  expect parse(start + line) fails Invalid { problem, line: 3 }
}

test "a name may have 40 characters, and a town's name four parts" {
  expect parse("{start}DISTRICT {"町".repeat(40)} lots 1").districts.size == 2
  expect parse("{start}DISTRICT {"町".repeat(41)} lots 1") fails Invalid { problem: :bad_name, .. }
  expect parse("TOWN a b c d e") fails Invalid { problem: :bad_line, .. }
}

test "a table needs a town and a district" {
  expect parse("DISTRICT 本町 blocks 1") fails Invalid { problem: :no_town, .. }
  expect parse("TOWN 八千代町") fails Invalid { problem: :no_districts, .. }
}
