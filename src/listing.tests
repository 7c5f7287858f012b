const start = "TOWN 八千代町\nDISTRICT 本町 blocks 1-9\n"

test "a table may have a byte order mark, comments, blank lines and wide spaces" {
  listing = parse("\u{feff}# 2027\r\nTOWN 三重県　八千代町\r\n\r\nDISTRICT　三沢 lots 1-30\r\n")
  expect listing.town == ["三重県", "八千代町"]
  expect listing.districts.get("三沢")?.numbering == :lots
}

test "a faulty line is refused with its number" {
  (line, problem) = each(
    ("STREET 本町", Problem.bad_line),
    ("DISTRICT 新町 blocks", Problem.bad_line),
    ("DISTRICT 新町 houses 1", Problem.bad_numbering),
    ("DISTRICT 新町 blocks 9-1", Problem.bad_blocks),
    ("DISTRICT 新町１ blocks 1", Problem.bad_name),
    ("DISTRICT 新\u{7}町 blocks 1", Problem.bad_name),
    ("DISTRICT 本町 lots 10", Problem.listed_twice),
    ("FORMER 宿場 新町", Problem.unknown_district),
    ("FORMER 宿場 本町 5-10", Problem.blocks_outside_district),
    ("TOWN 三川町", Problem.listed_twice),
  )
  expect parse(start + line) fails Invalid { problem, line: 3 }
}

test "a name may have 40 characters, and a town's name four parts" {
  expect parse("{start}DISTRICT {"町".repeat(40)} lots 1").districts.size == 2
  expect parse("{start}DISTRICT {"町".repeat(41)} lots 1") fails Invalid { problem: :bad_name, .. }
  expect parse("TOWN a b c d e") fails Invalid { problem: :bad_line, .. }
}

test "a table needs a town and a district" {
  expect parse("DISTRICT 本町 blocks 1") fails Invalid { problem: :no_town, .. }
  expect parse("TOWN 八千代町") fails Invalid { problem: :no_districts, .. }
}

test "a former name has one spelling, and one line for each district" {
  lines = "{start}DISTRICT 新町 lots 1\nFORMER 旭ケ丘 本町 1-3\n"
  expect parse(lines + "FORMER 旭ケ丘 新町").former_names.get("旭ケ丘")?.size == 2
  expect parse(lines + "FORMER 旭が丘 新町") fails Invalid {
    problem: :spelled_differently,
    line: 5,
  }

  expect parse(lines + "FORMER 旭ケ丘 本町 4") fails Invalid { problem: :listed_twice, line: 5 }
}

test "a former name may cover 200 districts" {
  lines = List.filled_by(201, n => "DISTRICT {n}区 lots 1\nFORMER 宿場 {n}区\n")
  expect parse(start + lines[..200].join("")).former_names.size == 1
  expect parse(start + lines.join("")) fails Invalid { problem: :too_many_districts, .. }
}

test "a name may have a character of the town's own (外字)" {
  expect parse(start + "DISTRICT \u{e000}沢 lots 1").districts.has("\u{e000}沢")
}
