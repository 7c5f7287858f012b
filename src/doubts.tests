// Addresses that could pass for somebody else's, since a number in them can be read in two ways.
import random
import ./answers { round_trip, shown_round_trip }
import ./generators {
  any_line, any_word, in_any_style, is_numeral, some_spaces, Style, write_number,
}
import ./rewrite { rewrite }
import ./samples { neighbors_town, prefix }
import ./town { Town }

// The neighbors' town, in which 栄町2 may also be either a lot or a 丁目.
fn ambiguous_town(more_lines: Str = "") -> Town {
  neighbors_town("DISTRICT 栄町 lots 1-500\nDISTRICT 栄町二丁目 lots 1-500\n{more_lines}")
}

// ## Floors

test "a floor isn't the house or the branch, though a word follows it" {
  (typed, expected) = each(
    ("五日市5-2階東側", "unclear_numbers: 大字五日市5番地 2階東側"),
    ("五日市5番地2階東側", "unclear_numbers: 大字五日市5番地 2階東側"),
    ("五日市5-2F事務所", "unclear_numbers: 大字五日市5番地 2F事務所"),
    ("五日市５－２ｆ事務所", "unclear_numbers: 大字五日市5番地 2f事務所"),
    ("六地蔵88-2階山田様方", "unclear_numbers: 本町一丁目5番1号 2階山田様方"),
    ("本町1-2-32階A室", "missing_house: 本町一丁目2番 32階A室"),
  )
  expect shown_round_trip(ambiguous_town(), typed) == expected
}

test "a number that spaces part from a last 階 or F may be a floor" {
  town = ambiguous_town()
  expect shown_round_trip(town, each("五日市5 2 階", "五日市5-2 階"))
    == "unclear_numbers: 大字五日市5番地2 階, 大字五日市5番地 2階"
  expect shown_round_trip(town, "五日市5 2 F")
    == "unclear_numbers: 大字五日市5番地2 F, 大字五日市5番地 2F"
  expect shown_round_trip(town, "{prefix}大字五日市5番地2 F") == "大字五日市5番地2 F"
}

test "a floor may follow a lot or a house, and a building's name may begin with 階 or F" {
  (typed, standard) = each(
    ("五日市5 2階東側", "大字五日市5番地 2階東側"),
    ("本町1-2-3 2階A室", "本町一丁目2番3号 2階A室"),
    ("五日市5-2FUJIビル", "大字五日市5番地2 FUJIビル"),
    ("五日市5-2ＦＵＪＩビル", "大字五日市5番地2 FUJIビル"),
    ("五日市5-2Féeビル", "大字五日市5番地2 Féeビル"),
    ("五日市5-2 階上ハイツ", "大字五日市5番地2 階上ハイツ"),
    ("五日市5-2 F101", "大字五日市5番地2 F 101号室"),
    ("本町1-2-3号 F", "本町一丁目2番3号 F"),
  )
  expect shown_round_trip(ambiguous_town(), typed) == standard
}

test "any number that 階 or F follows directly is a floor" {
  (typed, expected) = each(
    ("五日市5Fビル", "unreadable_numbers: 大字五日市"),
    ("五日市5F事務所", "unreadable_numbers: 大字五日市"),
    ("五日市5 Fビル", "大字五日市5番地 Fビル"),
    ("本町1-2-3-2階東側", "本町一丁目2番3号 2階東側"),
    ("本町1-2-3F棟201", "missing_house: 本町一丁目2番 3F棟 201号室"),
    ("本町1-2-3 F棟201", "本町一丁目2番3号 F棟 201号室"),
  )
  expect shown_round_trip(neighbors_town(), typed) == expected
}

// Each of these may be followed by a house or a branch.
const before_houses =
  "五日市5- 五日市5番地 五日市五番地 五日市5番地の 五日市5. 五日市5_ 五日市5番地_ 六地蔵88-"
    + " 六地蔵88_ 本町1-2- 本町1_2_ 本町一ノ二ノ 三番町2番 三番町2番_ 五軒家2- 七宿9- 栄町2- 栄町2_ 栄町2-3-"

test "whatever follows my floor, it's never my house or my branch" (seed: u64) {
  var rng = random.new(seed)
  town = ambiguous_town()
  for _ in 0..30 {
    floor = any_word(edit rng, before_houses)
      + in_any_style(edit rng, [1, 2, 3, 12, 32][rng.below(5)])
      + any_word(edit rng, "階 階 F f Ｆ ｆ")
    words = any_word(
      edit rng,
      "東側 山田様方 事務所 ひがし ｵﾌｨｽ テナント 𠮷田方 \u{e000}田方 (東) Ω室 三井方",
    ) + any_word(edit rng, "~ 101 _201号室")
    expect round_trip(town, floor + words).status == round_trip(town, "{floor} {words}").status
    if rewrite(town, floor + words) is :accepted(reading) {
      expect reading.address.building is some(name) and name.first_chars(1).chars.all(is_numeral)
    }
  }
}

test "whichever spaces part my floor from its 階 or F, it's never my house or my branch" (
  seed: u64,
) {
  var rng = random.new(seed)
  town = ambiguous_town()
  for _ in 0..30 {
    typed = any_word(edit rng, before_houses)
      + in_any_style(edit rng, [1, 2, 3, 12, 32][rng.below(5)])
      + some_spaces(edit rng)
      + any_word(edit rng, "階 階 F f Ｆ ｆ 階_")
    expect rewrite(town, typed) is :review(_)
  }
}

// ## Two floors or rooms

test "the first of two floors or rooms isn't the lot's branch" {
  (typed, candidate) = each(
    ("五日市5番地 1・2階", "大字五日市5番地1 2階"),
    ("五日市5番地 1.5階", "大字五日市5番地1 5階"),
    ("五日市5 101・102号室", "大字五日市5番地101 102号室"),
    ("六地蔵88番地 1・2階", "本町二丁目6番2号 2階"),
    ("五日市5 3・101", "大字五日市5番地3 101号室"),
  )
  expect shown_round_trip(ambiguous_town(), typed) == "unclear_numbers: {candidate}"
}

test "two floors can be entered inside 「」" {
  expect shown_round_trip(neighbors_town(), "五日市5番地 「1・2階」")
    == "大字五日市5番地 「1・2階」"
}

test "two floors get the lot's new addresses as candidates, if no line has the first as a branch" {
  expect shown_round_trip(neighbors_town(), "六地蔵88 3・4階")
    == "not_renumbered: 本町一丁目5番1号 4階, 本町二丁目6番2号 4階, 本町二丁目7番3号 4階"
}

test "a dot may follow a branch that's joined to its lot, or any house" {
  town = ambiguous_town()
  expect shown_round_trip(town, each("五日市5・3・101", "五日市5番地3・101", "五日市5 3-101"))
    == "大字五日市5番地3 101号室"
  expect shown_round_trip(town, "三番町13 4・101") == "三番町13番4号 101号室"
}

test "a number between spaces and a dot is offered as a lot's branch, and accepted only as a house" (
  seed: u64,
) {
  var rng = random.new(seed)
  town = ambiguous_town("FORMER 九鬼 大字五日市\nRENUMBER 六地蔵 88-101 三番町 1-1")
  for _ in 0..30 {
    number = in_any_style(edit rng, [1, 2, 101][rng.below(3)])
    marker = any_word(edit rng, "~ 番 番地 _番地")
    spaces = some_spaces(edit rng)
    dot = any_word(edit rng, "・ ･ . ． _・ ._ _．_")
    next = in_any_style(edit rng, [2, 5, 102][rng.below(3)])
      + any_word(edit rng, "階 F 号室 号室_桜荘 号棟")

    lot = any_word(edit rng, "五日市5 五日市五 九鬼5 六地蔵88 栄町二丁目7 十余三5") + marker
    as_branch = round_trip(town, "{lot}-{number}-{next}")
    expect as_branch.status == "ok"
    found = round_trip(town, lot + spaces + number + dot + next)
    expect found.status == "unclear_numbers" and found.forms[..1] == as_branch.forms
    expect found.forms[1..].all(it => it.ends_with(" 101号室"))

    block = any_word(edit rng, "三番町13 五軒家13 本町1-2 七宿3") + marker
    house = in_any_style(edit rng, 1 + rng.below(99))
    expect round_trip(town, block + spaces + house + dot + next)
      == round_trip(town, "{block}-{house}-{next}")
  }
}

// ## Spaces after a 丁目's number

test "a space after a 丁目's number doesn't settle the district" {
  expect shown_round_trip(ambiguous_town(), each("栄町2 101番地", "栄町二　百一番地"))
    == "several_districts: 栄町2番地101, 栄町二丁目101番地"
  expect shown_round_trip(ambiguous_town("FORMER 本町 三番町"), "本町2 3の101")
    == "several_districts: 三番町2番3号 101号室, 本町二丁目3番101号"
}

test "spaces raise no doubt if no 丁目 has the address, or no house or branch would be accepted" {
  town = ambiguous_town()
  expect shown_round_trip(town, "栄町3 101番地") == "栄町3番地101"
  expect shown_round_trip(town, "栄町2 2F") == "栄町2番地 2F"
  expect shown_round_trip(town, "栄町2 501番地") == "栄町2番地501"
  expect shown_round_trip(
    ambiguous_town("DISTRICT 東 lots 1\nDISTRICT 東二丁目 lots 101"),
    "東2 101番地",
  ) == "block_not_listed: 東2番地101"
}

test "spaces after the address neither raise that doubt nor hide it" {
  town = ambiguous_town()
  expect shown_round_trip(town, "栄町2 一二三番地 ")
    == "several_districts: 栄町2番地123, 栄町二丁目123番地"
  expect shown_round_trip(town, "三番町壱番地３３ 三井ビル 703号室\u{3000} ")
    == "三番町1番33号 三井ビル 703号室"
}

test "spaces never get me a house or a branch that I wouldn't get with a dash" (seed: u64) {
  var rng = random.new(seed)
  listed =
    ["東", "東二丁目", "東十丁目", "東十二丁目"].filter(it => it == "東" or rng.below(3) != 0)
  town = ambiguous_town(listed.map(name => any_line(edit rng, name, lot: 2, branch: 3)).join(""))
  for _ in 0..100 {
    first = [2, 2, 3, 10][rng.below(4)]
    second = [2, 3, 101][rng.below(3)]
    start = any_word(edit rng, "東 東_ {prefix}東") + in_any_style(edit rng, first)
    end = in_any_style(edit rng, second)
      + any_word(edit rng, "~ 番地 _番地 号 _号 の501 ノ五〇一 _の_501 -501 ・501 _501号室 、 番")
      + any_word(edit rng, "~ ~ _桜荘 桜荘201")
    typed = start + some_spaces(edit rng) + end
    if rewrite(town, typed) is :accepted(reading)
        and reading.meaning.origin.block == first
        and reading.meaning.origin.house == second {
      expect round_trip(town, typed) == round_trip(town, "{start}-{end}")
    }
  }
}

// ## Names that begin with 室

test "a name's 室 isn't taken to make the house or the branch an apartment" {
  town = ambiguous_town()
  (typed, as_apartment, as_house) = each(
    ("五日市1234番5号室町ビル", "大字五日市1234番地 町ビル 5号室", "大字五日市1234番地5 室町ビル"),
    ("五日市5番4号室田様方", "大字五日市5番地 田様方 4号室", "大字五日市5番地4 室田様方"),
    ("六地蔵88番2号室町ビル", "本町一丁目5番1号 町ビル 2号室", "本町二丁目7番3号 室町ビル"),
    ("本町一丁目2番3号室町ビル", "本町一丁目2番 町ビル 3号室", "本町一丁目2番3号 室町ビル"),
    (
      "五日市5-101号室山田様方",
      "大字五日市5番地 山田様方 101号室",
      "大字五日市5番地101 室山田様方",
    ),
  )
  expect shown_round_trip(town, typed) == "unclear_numbers: {as_apartment}, {as_house}"
  expect shown_round_trip(town, "五日市5番4号室町ビル101号室")
    == "unclear_numbers: 大字五日市5番地4 室町ビル 101号室"
}

test "号室 marks an apartment if no kanji follows it, or its number is no house or branch" {
  (typed, standard) = each(
    ("五日市5番4号室 山田様方", "大字五日市5番地 山田様方 4号室"),
    ("五日市5番4号室さくら荘", "大字五日市5番地 さくら荘 4号室"),
    ("本町1-2-3 桜荘101号室山田様方", "本町一丁目2番3号 桜荘 山田様方 101号室"),
    ("本町1-2-3 室町荘3号室山田様方", "本町一丁目2番3号 室町荘 山田様方 3号室"),
    ("五日市5番地 101号室山田様方", "大字五日市5番地 山田様方 101号室"),
    ("六地蔵88-101号室山田様方", "本町一丁目5番1号 山田様方 101号室"),
  )
  expect shown_round_trip(ambiguous_town(), typed) == standard
}

test "leaving out the space after my house's 号 never loses me my address" (seed: u64) {
  var rng = random.new(seed)
  town = ambiguous_town()
  for _ in 0..30 {
    start = any_word(edit rng, "{before_houses} {prefix}三番町2番 五日市5番 六地蔵88番")
      + in_any_style(edit rng, [1, 2, 3, 12, 101][rng.below(5)])
      + any_word(edit rng, "号 号 _号")
    name = any_word(
      edit rng,
      "室町ビル 室田様方 室𠮷荘 室\u{e000}荘 室三郎方 室々荘 室\u{fa19}荘 町ビル 三室荘 コーポ室町",
    ) + any_word(edit rng, "~ ~ 201 _201号室 _2F")
    spaced = round_trip(town, "{start} {name}")
    if spaced.status == "ok" {
      expect round_trip(town, start + name).forms.has(spaced.forms[0])
    }
  }
}

// ## Buildings that are named after a listed place

test "an apartment doesn't take a numeral from a listed name in its building's" {
  (typed, candidates) = each(
    ("十余三5 コーポ十余三一号室", "十余三5番地 コーポ十余 31号室, 十余三5番地 コーポ十余三 1号室"),
    (
      "五日市5 コーポ十余三十二号室",
      "大字五日市5番地 コーポ十余 32号室, 大字五日市5番地 コーポ十余三 12号室",
    ),
    ("十余三5 コーポ十余三号室", "十余三5番地 コーポ十余 3号室"),
    ("十余三5 コーポ十余三二十一号室", "十余三5番地 コーポ十余三 21号室"),
  )
  expect shown_round_trip(ambiguous_town(), typed) == "unclear_numbers: {candidates}"
}

test "a listed name is offered whole at an old lot's new address" {
  expect shown_round_trip(neighbors_town(), "六地蔵88-1 コーポ十余三一号室")
    == "unclear_numbers: 本町二丁目6番2号 コーポ十余 31号室, 本町二丁目6番2号 コーポ十余三 1号室"
}

test "a listed name is offered whole, though its numerals begin no number or end in 室" {
  town = ambiguous_town("DISTRICT 東一二三四 lots 1\nFORMER 三室 栄町")
  expect shown_round_trip(town, "栄町5 コーポ東一二三四八百二十五")
    == "unclear_numbers: 栄町5番地 コーポ東一二三四八百二十五, 栄町5番地 コーポ東一二三四 825号室"
  expect shown_round_trip(town, "栄町5 コーポ三室")
    == "unclear_numbers: 栄町5番地 コーポ 3号室, 栄町5番地 コーポ三室"
  expect shown_round_trip(town, "{prefix}栄町5番地 コーポ三室") == "栄町5番地 コーポ三室"
}

test "an apartment is accepted if it leaves each listed name whole" {
  (typed, standard) = each(
    ("十余三5 コーポ十余三1号室", "十余三5番地 コーポ十余三 1号室"),
    ("十余三5 コーポ十余三 一号室", "十余三5番地 コーポ十余三 1号室"),
    ("十余三5-3号 コーポ十余三", "十余三5番地3 コーポ十余三"),
    ("十余三5 三号室 コーポ十余三", "十余三5番地 コーポ十余三 3号室"),
    ("十余三5 ハイツ丸八二号室", "十余三5番地 ハイツ丸 82号室"),
    ("十余三5 コーポ十余 三一号室", "十余三5番地 コーポ十余 31号室"),
    ("十余三5 コーポ十余3号室", "十余三5番地 コーポ十余 3号室"),
    ("{prefix}十余三5番地 コーポ十余 31号室", "十余三5番地 コーポ十余 31号室"),
  )
  expect shown_round_trip(ambiguous_town(), typed) == standard
}

test "wherever a listed name stands in my building's, it's accepted only with all its numerals" (
  seed: u64,
) {
  var rng = random.new(seed)
  name = any_word(
    edit rng,
    "十余二 四十万 丸八 一二三 八千 九十九 北二十四条西三 東一二三四 三室 東1号 緑ガ丘二 一号室町 二〇一",
  )
  town = ambiguous_town(any_line(edit rng, any_word(edit rng, "~ 大字") + name, lot: 2, branch: 3))
  for _ in 0..30 {
    place =
      any_word(edit rng, "五日市5_ 五日市5番地 五日市5-4_ 本町1-2-3_ 本町1-2-3- 六地蔵88_ 七宿9-1_")
    building = any_word(edit rng, "コーポ 桜荘_ メゾン・ 第2コーポ 二 ~") + name
    marker = any_word(edit rng, "号室 号室 _号室 号室_山田様方 号 室 ~")
    door = in_any_style(edit rng, [1, 2, 12, 21, 101][rng.below(5)]).repeat(rng.below(2))
    typed = place + building + door + marker
    found = round_trip(town, typed)

    // 5番地八千一 has no building. Its numerals are the branch, whatever they spell.
    is_branch = not place.contains("-") and building.chars.all(is_numeral)
    if found.status == "ok" and not is_branch { expect found.forms[0].contains(building) }
    expect round_trip(town, typed.replace("ガ", "カ゛")) == found
  }
}

test "the numerals after a listed name are offered as the apartment" (seed: u64) {
  var rng = random.new(seed)
  name = any_word(edit rng, "十余二 四十万 丸八 一二三 八千 北二十四条西三 東一二三四 緑ガ丘二")
  town = ambiguous_town(any_line(edit rng, name, lot: 2, branch: 3))
  for _ in 0..30 {
    number = 1 + rng.below(10.pow(1 + rng.below(4)))
    door = write_number(number, [Style.positional, :counted, :formal][rng.below(3)])
    home = "コーポ{name}{door}" + any_word(edit rng, "号室 _号室 号 室 ~")
    found = round_trip(town, "五日市5 {home}")
    expect found.status == "unclear_numbers"
    expect found.forms.has("大字五日市5番地 コーポ{name} {number}号室")
    expect round_trip(town, "七宿9-1 {home}").forms
      .has("本町二丁目9番1号 コーポ{name} {number}号室")
  }
}
