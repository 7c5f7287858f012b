// Whole answers for addresses that have dots and spaces between their numbers.
import ./rewrite { rewrite }
import ./samples { renumbered_table, town_of }
import ./town { Town }

const prefix = "三重県三重郡八千代町"

fn town_with(more_lines: Str = "") -> Town { town_of("{renumbered_table}\n{more_lines}") }

// Shows the standard form, or else the reason and the candidates, all without the town's name.
fn shown(typed: Str, town: Town = town_with()) -> Text {
  answer: Text = match rewrite(town, typed) {
    :accepted(reading) => reading.address.standard
    :review(review) => "{review.reason.name}: {review.candidates.join(", ")}"
  }

  answer.replace(prefix, "")
}

fn changes_of(typed: Str) -> List<Text> {
  :accepted(reading) = rewrite(town_with(), typed) else panic("{typed} went to review")
  reading.changes.map(change => "{change.kind.name}:{change.from}>{change.to}")
}

test "a dot after a block, a lot, a house or a branch counts as a dash" {
  expect shown("三番町十三・四 ｺｰﾎﾟ桜201") == "三番町13番4号 コーポ桜 201号室"
  expect shown("五日市5{each(".", "．", "・", " ･　")}101") == "大字五日市5番地101"
  expect shown(each("五日市5.3.101", "五日市5番地3・101", "五日市5番の3.101"))
    == "大字五日市5番地3 101号室"
  expect shown("七宿3・1") == "本町一丁目3番1号"
  expect shown("五軒家14・2") == "several_addresses: 三番町14番2号, 三番町20番1号"
}

test "the changes quote the dots that were typed" {
  expect changes_of("{prefix}三番町13 ・ 4．101")
    == ["block:13>13番", "house: ・ 4>4号", "dwelling:．101> 101号室"]
  expect changes_of("六地蔵1234.5")
    == ["town:>{prefix}", "renumbered:六地蔵1234.5>本町一丁目4番7号"]
}

test "a comma is no dash, and nor is a dot that isn't alone between two numbers" {
  numbers =
    each("1,234", "5..3", "5.-3", "5-.3", "5.", ".5", "5番.3", "5番地・3", "5・桜荘", "5-3号・101")
  expect shown("五日市{numbers}") == "unreadable_numbers: 大字五日市, 本町二丁目"
}

test "a dot inside or after a building's name is no dash" {
  expect shown("五日市5.3 Ver.2.5ビル") == "大字五日市5番地3 Ver.2.5ビル"
  expect shown("五日市5 第1・2ビル.101") == "大字五日市5番地 第1・2ビル. 101号室"
}

test "a dot that counts as a dash may join a number to a word, under rule 10" {
  expect shown("五日市5番地 3{each("-", ".", " ・ ")}一番館")
    == "unclear_numbers: 大字五日市5番地3 一番館"
}

// ## After a 丁目's number

const house = "本町一丁目2番3号"

test "a dot counts as a dash where 丁目 is left out" {
  expect shown(
    each("本町1・2・3", "本町１．２．３", "本町一・二・三", "本町1 ･ 2. 3", "本町1.2番3号")
  ) == house
  expect shown("本町1.2.3.101") == "{house} 101号室"
  expect shown("本町1.2.3.5") == "unclear_numbers: {house} 5号室"
  expect shown("本町1・2") == "missing_house: 本町一丁目2番"
  expect shown("本町1.2.3 Ver.2.5ビル") == "{house} Ver.2.5ビル"
  expect changes_of("本町1・2・3")
    == ["town:>{prefix}", "district:本町1>本町一丁目", "block:・2>2番", "house:・3>3号"]
}

test "a dot after a whole name, or after an apartment, is no dash" {
  typed = each("本町1丁目・2・3", "三番町.13.4", "十余三・10", "本町1.2.3.101.2F")
  expect shown(typed, town_with("DISTRICT 十余三 lots 1-99")).starts_with("unreadable_numbers")
}

test "a dot doesn't settle which of two names is meant" {
  (first, second, typed, expected) = each(
    ("十余三", "十余三丁目", "十余三・1・2", "十余三1番地2, 十余三丁目1番地2"),
    ("十余", "十余三", "十余三・10", "十余3番地10, 十余三10番地"),
    ("東", "東一丁目", "東1.2.101.2F", "東1番地2 2F 101号室, 東一丁目2番地101 2F"),
  )
  town = town_with("DISTRICT {first} lots 1-99\nDISTRICT {second} lots 1-99")
  expect shown(typed, town) == "several_districts: {expected}"
}

// ## Spaces

test "spaces count as a dash after a 丁目's number, a block or a lot" {
  expect shown(each("本町1 2 3", "本町1 2-3", "本町1-2　3", "本町一\u{3000} 二.三")) == house
  expect shown("本町1 2 3 101") == "{house} 101号室"
  expect shown("三番町13 4") == "三番町13番4号"
  expect shown("五日市1234 99") == "大字五日市1234番地99"
  expect shown("五日市5 012") == "大字五日市5番地12"
  expect shown("五軒家14 3") == "三番町14番3号"
  expect shown("七宿9 1") == "several_districts: 本町一丁目9番1号, 本町二丁目9番1号"
  expect shown("本町1 21 3") == "block_not_listed: 本町一丁目21番3号"
  expect shown("本町1 100 3") == "block_not_listed: 本町一丁目100番3号"
}

test "the changes quote the spaces that were typed" {
  expect changes_of("{prefix}本町1　2  3")
    == ["district:本町1>本町一丁目", "block:　2>2番", "house:  3>3号"]
  expect changes_of("六地蔵1234 5")
    == ["town:>{prefix}", "renumbered:六地蔵1234 5>本町一丁目4番7号"]
}

test "spaces are no dash after 番地, or before a branch that may be an apartment" {
  expect shown("五日市5 100") == "unclear_numbers: 大字五日市5番地100, 大字五日市5番地 100号室"
  expect shown("五日市5番地 3") == "unclear_numbers: 大字五日市5番地3, 大字五日市5番地 3号室"
  expect shown("本町2 101", town_with("DISTRICT 本町 lots 1-9"))
    == "unclear_numbers: 本町2番地101, 本町2番地 101号室"
}

test "spaces are no dash before a number that doesn't stand alone" {
  home = each("2F", "三井ビル", "3号室", "第1 2 ビル")
  expect shown("五日市5 {home}") == "大字五日市5番地 {home}"
  expect shown("本町1 2{each("番3号", "の3", ",3")}") == "unknown_place: 本町一丁目, 本町二丁目"
}

test "rule 10 holds where the spaces would count as a dash" {
  expect shown("五日市5 3{each("-", " - ", "・")}一番館")
    == "unclear_numbers: 大字五日市5番地3 一番館"
  expect shown("六地蔵1234 5-B棟") == "unclear_numbers: 本町一丁目4番7号 B棟"
  expect shown("本町1 2 3-B棟") == "{house} B棟"
}
