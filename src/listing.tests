import ./samples { renumbered_table }

const start = "TOWN 八千代町\nDISTRICT 本町 blocks 1-9\n"

test "a table may have a byte order mark, comments, blank lines and wide spaces" {
  listing = parse("\u{feff}# 2027\r\nTOWN 三重県　八千代町\r\n\r\nDISTRICT　三沢 lots 1-30\r\n")
  expect listing.town == ["三重県", "八千代町"]
  expect listing.districts.get("三沢")?.numbering == :lots
}

test "a faulty line is refused with its number" {
  (line, problem) = each(
    ("STREET 本町", Problem.bad_line),
    ("DISTRICT 新町 blocks", Problem.bad_line),
    ("DISTRICT 新町 houses 1", Problem.bad_numbering),
    ("DISTRICT 新町 blocks 9-1", Problem.bad_blocks),
    ("DISTRICT 新町１ blocks 1", Problem.bad_name),
    ("DISTRICT 新\u{7}町 blocks 1", Problem.bad_name),
    ("DISTRICT 本町 lots 10", Problem.listed_twice),
    ("FORMER 宿場 新町", Problem.unknown_district),
    ("FORMER 宿場 本町 5-10", Problem.blocks_outside_district),
    ("TOWN 三川町", Problem.listed_twice),
  )
  expect parse(start + line) fails Invalid { problem, line: 3 }
}

test "a name may have 40 characters, and a town's name four parts" {
  expect parse("{start}DISTRICT {"町".repeat(40)} lots 1").districts.size == 2
  expect parse("{start}DISTRICT {"町".repeat(41)} lots 1") fails Invalid { problem: :bad_name, .. }
  expect parse("TOWN a b c d e") fails Invalid { problem: :bad_line, .. }
}

test "a table needs a town and a district" {
  expect parse("DISTRICT 本町 blocks 1") fails Invalid { problem: :no_town, .. }
  expect parse("TOWN 八千代町") fails Invalid { problem: :no_districts, .. }
}

test "a former name has one spelling, and one line for each district" {
  lines = "{start}DISTRICT 新町 lots 1\nFORMER 旭ケ丘 本町 1-3\n"
  expect parse(lines + "FORMER 旭ケ丘 新町").former_names.get("旭ケ丘")?.size == 2
  expect parse(lines + "FORMER 旭が丘 新町") fails Invalid {
    problem: :spelled_differently,
    line: 5,
  }

  expect parse(lines + "FORMER 旭ケ丘 本町 4") fails Invalid { problem: :listed_twice, line: 5 }
}

test "a former name may cover 200 districts" {
  lines = List.filled_by(201, n => "DISTRICT {n}区 lots 1\nFORMER 宿場 {n}区\n")
  expect parse(start + lines[..200].join("")).former_names.size == 1
  expect parse(start + lines.join("")) fails Invalid { problem: :too_many_districts, .. }
}

test "a name may have a character of the town's own (外字)" {
  expect parse(start + "DISTRICT \u{e000}沢 lots 1").districts.has("\u{e000}沢")
}

// ## RENUMBER lines

test "a faulty RENUMBER line is refused with its number" {
  (line, problem) = each(
    ("六地蔵 9 本町一丁目", Problem.bad_line),
    ("六地蔵9 9 本町一丁目 3-1", Problem.bad_name),
    ("六地蔵 9 本町一丁目 3", Problem.bad_blocks),
    ("六地蔵 9 本町一丁目 21-1", Problem.blocks_outside_district),
    ("六地蔵 9 大字五日市 3001", Problem.blocks_outside_district),
    ("六地蔵 9 栄町 1-1", Problem.unknown_district),
    ("六地蔵 9 五軒家 1-1", Problem.unknown_district),
    ("六地蔵 88 本町一丁目 5-2", Problem.listed_twice),
    ("六地蔵 088 本町一丁目 5-02", Problem.listed_twice),
    ("六地蔵 9 大字五日市 700-1", Problem.renumbered_twice),
    ("大字五日市 2900-3 三番町 1-1", Problem.renumbered_twice),
    ("大字五日市 5 大字五日市 5", Problem.renumbered_twice),
  )
  expect parse("{renumbered_table}\nRENUMBER {line}") fails Invalid { problem, line: 21 }
}

test "an address has one number or two, of up to eight digits" {
  numbers = each("1-", "-1", "1-2-3", "1,2", "+1", "一", "1番地", "100000000", "1-100000000")
  line = each("六地蔵 {numbers} 三番町 1-1", "六地蔵 9 大字五日市 {numbers}")
  expect parse("{renumbered_table}\nRENUMBER {line}") fails Invalid { problem: :bad_blocks, .. }
}

test "new addresses may be shared, and may be old ones in a district of blocks" {
  line = each(
    "六地蔵 99999999-99999999 本町一丁目 4-7",
    "六地蔵 9 三番町 14-2",
    "三番町 20-1 三番町 1-1",
    "六地蔵 9 大字五日市 700",
    "大字五日市 2900 大字五日市 701-1",
  )
  expect parse("{renumbered_table}\nRENUMBER {line}").renumbering.line_count() == 9
}

test "an old address may have 200 lines" {
  lines = List.filled_by(201, n => "RENUMBER 宿場 1 本町 1-{n}\n")
  expect parse(start + lines[..200].join("")).renumbering.line_count() == 200
  expect parse(start + lines.join("")) fails Invalid { problem: :too_many_addresses, line: 203 }
}

test "a name's FORMER and RENUMBER lines may lead to 200 districts between them" {
  lines = List.filled_by(200, n => {
    "DISTRICT {n}区 lots 1\n"
      + if n < 100 { "FORMER 宿場 {n}区\n" } else { "RENUMBER 宿場 {n} {n}区 1\n" }
  })

  full = start + lines.join("") + "RENUMBER 宿場 1 1区 1\nFORMER 宿場 199区\n"
  expect parse(full).renumbering.line_count() == 101
  expect parse(full + each("FORMER 宿場 本町", "RENUMBER 宿場 1 本町 1-1")) fails Invalid {
    problem: :too_many_districts,
    line: 405,
  }
}

test "a name that's only in RENUMBER lines can't match another, and the later line is at fault" {
  expect parse("{renumbered_table}\nRENUMBER 五日市 9 三番町 1-1") fails Invalid {
    problem: :spelled_differently,
    line: 21,
  }

  pair = each(("旭ケ丘", "旭が丘"), ("大字三沢", "3沢"), ("四十万三丁目", "四十万3丁目"))
  (one, other) = each(pair, (pair.1, pair.0))
  renumbers = "RENUMBER {one} 1 本町 1-1\n"
  lists =
    each("DISTRICT {other} lots 1\n", "FORMER {other} 本町\n", "RENUMBER {other} 2 本町 1-1\n")
  (first, second) = each((renumbers, lists), (lists, renumbers))
  expect parse(
    "{start}{first}RENUMBER 宿場 1 本町 1-1\n{second}RENUMBER 大字宿場 1 本町 1-1\nSTREET"
  ) fails Invalid { problem: :spelled_differently, line: 5 }
}

test "names that only look alike don't clash" {
  lines =
    "DISTRICT 十余二三丁目 lots 1\nRENUMBER 十余二13丁目 1 本町 1-1\nRENUMBER 十余二 1 本町 1-1"
  expect parse(start + lines).renumbering.line_count() == 2
}

test "a district and a former name that match share their RENUMBER lines, in any order" {
  (one, other) = each(("大字五日市", "五日市"), ("五日市", "大字五日市"))
  listed = "DISTRICT 大字五日市 lots 1-9\nFORMER 五日市 本町\n"
  line = "RENUMBER {one} 7 本町 1-1\n"
  lines = start + each(listed + line, line + listed)
  expect parse("{lines}RENUMBER {other} 8 本町 1-1").renumbering.line_count() == 2
  expect parse("{lines}RENUMBER {other} 7 本町 1-1") fails Invalid {
    problem: :listed_twice,
    line: 6,
  }

  expect parse("{lines}RENUMBER 宿場 1 大字五日市 7") fails Invalid {
    problem: :renumbered_twice,
    line: 6,
  }
}

test "thousands of spellings of one former name are refused quickly" {
  lines = List.filled_by(
    10_000,
    n => "FORMER 宿{n.to_radix(2, 14).replace("0", "ケ").replace("1", "ヶ")} 本町\n",
  )
  expect parse("{start}RENUMBER 里 1 本町 1-1\n{lines.join("")}") fails Invalid {
    problem: :spelled_differently,
    line: 5,
  }
}
