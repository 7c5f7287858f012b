// Whole answers for addresses that have dots and spaces between their numbers.
import random
import ./answers { changes_of, shown }
import ./characters
import ./generators { any_line, any_of, in_any_style, write_number }
import ./rewrite { rewrite }
import ./samples { neighbors_town, prefix, renumbered_town, sample_house }
import ./town { Town }

test "a dot after a block, a lot, a house or a branch counts as a dash" {
  town = renumbered_town()
  expect shown(town, "三番町十三・四 ｺｰﾎﾟ桜201") == "三番町13番4号 コーポ桜 201号室"
  expect shown(town, "五日市5{each(".", "．", "・", " ･　")}101") == "大字五日市5番地101"
  expect shown(town, each("五日市5.3.101", "五日市5番地3・101", "五日市5番の3.101"))
    == "大字五日市5番地3 101号室"
  expect shown(town, "七宿3・1") == "本町一丁目3番1号"
  expect shown(town, "五軒家14・2") == "several_addresses: 三番町14番2号, 三番町20番1号"
}

test "the changes quote the dots that were typed" {
  town = renumbered_town()
  expect changes_of(town, "{prefix}三番町13 ・ 4．101")
    == ["block:13>13番", "house: ・ 4>4号", "dwelling:．101> 101号室"]
  expect changes_of(town, "六地蔵1234.5")
    == ["town:>{prefix}", "renumbered:六地蔵1234.5>本町一丁目4番7号"]
}

test "a comma is no dash, and nor is a dot that isn't alone between two numbers" {
  numbers =
    each("1,234", "5..3", "5.-3", "5-.3", "5.", ".5", "5番.3", "5番地・3", "5・桜荘", "5-3号・101")
  expect shown(renumbered_town(), "五日市{numbers}") == "unreadable_numbers: 大字五日市, 本町二丁目"
}

test "a dot inside or after a building's name is no dash" {
  town = renumbered_town()
  expect shown(town, "五日市5.3 Ver.2.5ビル") == "大字五日市5番地3 Ver.2.5ビル"
  expect shown(town, "五日市5 第1・2ビル.101") == "大字五日市5番地 第1・2ビル. 101号室"
}

test "a dot that counts as a dash may join a number to a word, under rule 10" {
  expect shown(renumbered_town(), "五日市5番地 3{each("-", ".", " ・ ")}一番館")
    == "unclear_numbers: 大字五日市5番地3 一番館"
}

// ## After a 丁目's number

test "a dot counts as a dash where 丁目 is left out" {
  town = renumbered_town()
  expect shown(
    town,
    each("本町1・2・3", "本町１．２．３", "本町一・二・三", "本町1 ･ 2. 3", "本町1.2番3号"),
  ) == sample_house
  expect shown(town, "本町1.2.3.101") == "{sample_house} 101号室"
  expect shown(town, "本町1.2.3.5") == "unclear_numbers: {sample_house} 5号室"
  expect shown(town, "本町1・2") == "missing_house: 本町一丁目2番"
  expect shown(town, "本町1.2.3 Ver.2.5ビル") == "{sample_house} Ver.2.5ビル"
  expect changes_of(town, "本町1・2・3")
    == ["town:>{prefix}", "district:本町1>本町一丁目", "block:・2>2番", "house:・3>3号"]
}

test "a dot after a whole name, or after an apartment, is no dash" {
  typed = each("本町1丁目・2・3", "三番町.13.4", "十余三・10", "本町1.2.3.101.2F")
  expect shown(renumbered_town("DISTRICT 十余三 lots 1-99"), typed)
    .starts_with("unreadable_numbers")
}

test "a dot doesn't settle which of two names is meant" {
  (first, second, typed, expected) = each(
    ("十余三", "十余三丁目", "十余三・1・2", "十余三1番地2, 十余三丁目1番地2"),
    ("十余", "十余三", "十余三・10", "十余3番地10, 十余三10番地"),
    ("東", "東一丁目", "東1.2.101.2F", "東1番地2 2F 101号室, 東一丁目2番地101 2F"),
  )
  town = renumbered_town("DISTRICT {first} lots 1-99\nDISTRICT {second} lots 1-99")
  expect shown(town, typed) == "several_districts: {expected}"
}

// ## Spaces

test "spaces count as a dash after a 丁目's number, a block or a lot" {
  town = renumbered_town()
  expect shown(town, each("本町1 2 3", "本町1 2-3", "本町1-2　3", "本町一\u{3000} 二.三"))
    == sample_house
  expect shown(town, "本町1 2 3 101") == "{sample_house} 101号室"
  expect shown(town, "三番町13 4") == "三番町13番4号"
  expect shown(town, "五日市1234 99") == "大字五日市1234番地99"
  expect shown(town, "五軒家14 3") == "三番町14番3号"
  expect shown(town, "七宿9 1") == "several_districts: 本町一丁目9番1号, 本町二丁目9番1号"
  expect shown(town, "本町1 21 3") == "block_not_listed: 本町一丁目21番3号"
  expect shown(town, "本町1 100 3") == "block_not_listed: 本町一丁目100番3号"
}

test "the changes quote the spaces that were typed" {
  town = renumbered_town()
  expect changes_of(town, "{prefix}本町1　2  3")
    == ["district:本町1>本町一丁目", "block:　2>2番", "house:  3>3号"]
  expect changes_of(town, "六地蔵1234 5")
    == ["town:>{prefix}", "renumbered:六地蔵1234 5>本町一丁目4番7号"]
}

test "spaces are no dash after 番地, or before a branch that may be an apartment" {
  town = renumbered_town()
  expect shown(town, "五日市5 100")
    == "unclear_numbers: 大字五日市5番地100, 大字五日市5番地 100号室"
  expect shown(town, "五日市5番地 3") == "unclear_numbers: 大字五日市5番地3, 大字五日市5番地 3号室"
  expect shown(renumbered_town("DISTRICT 本町 lots 1-9"), "本町2 101")
    == "unclear_numbers: 本町2番地101, 本町2番地 101号室"
}

test "after spaces alone, a house or branch that's padded to three digits may be an apartment" {
  town = renumbered_town()
  expect shown(town, "五日市5 {each("012", "０１２", "〇一二")}")
    == "unclear_numbers: 大字五日市5番地12, 大字五日市5番地 012号室"
  expect shown(town, "五日市5 001") == "unclear_numbers: 大字五日市5番地1, 大字五日市5番地 001号室"
  expect shown(town, "三番町13 0004") == "unclear_numbers: 三番町13番4号, 三番町13番 0004号室"
  expect shown(town, "五日市5-012") == "大字五日市5番地12"
  expect shown(town, "五日市5 01") == "大字五日市5番地1"
  expect shown(town, "本町1 002 03") == sample_house
}

test "a padded branch matches its RENUMBER line, unless it may be an apartment" {
  town = neighbors_town()
  expect shown(town, each("六地蔵88 01", "六地蔵88-001")) == "本町二丁目6番2号"
  expect shown(town, "六地蔵88 001")
    == "unclear_numbers: 本町二丁目6番2号, 本町一丁目5番1号 001号室"
}

test "spaces are no dash before a number that doesn't stand alone" {
  town = renumbered_town()
  home = each("2F", "三井ビル", "3号室", "第1 2 ビル")
  expect shown(town, "五日市5 {home}") == "大字五日市5番地 {home}"
  expect shown(town, "本町1 2{each("番3号", "の3", ",3")}")
    == "unknown_place: 本町一丁目, 本町二丁目"
}

test "rule 10 holds where the spaces would count as a dash" {
  town = renumbered_town()
  expect shown(town, "五日市5 3{each("-", " - ", "・")}一番館")
    == "unclear_numbers: 大字五日市5番地3 一番館"
  expect shown(town, "六地蔵1234 5-B棟") == "unclear_numbers: 本町一丁目4番7号 B棟"
  expect shown(town, "本町1 2 3-B棟") == "{sample_house} B棟"
}

test "a space that counts as a dash doesn't join two numbers into one 丁目" {
  town = renumbered_town("DISTRICT 本町十丁目 blocks 1-9\nDISTRICT 本町十二丁目 blocks 1-9")
  expect shown(town, each("本町1 2 3", "本町一 二 三", "本町一 2 3")) == sample_house
  expect shown(town, each("本町十 2 3", "本町十 二 三", "本町十・2・3")) == "本町十丁目2番3号"
  expect shown(town, "本町十 2-3-101") == "本町十丁目2番3号 101号室"
  expect shown(town, "本町十 2 丁目3 4") == "本町十二丁目3番4号"

  // That's so even where the shorter name may be another town's.
  renamed = renumbered_town("DISTRICT 東十丁目 blocks 1\nFORMER 東十二丁目 三番町")
  expect shown(renamed, "三重郡東十 2-3-101") == shown(renamed, "三重郡東十-2-3-101")
}

test "a space after a name's last numeral may still come before its 丁目's number" {
  lines = "DISTRICT 十余二三丁目 blocks 1-9"
  expect shown(renumbered_town(lines), "十余二 3 1 2") == "十余二三丁目1番2号"
  town = renumbered_town("{lines}\nDISTRICT 十余 lots 1-9\nDISTRICT 十余二 lots 1-9")
  expect shown(town, "十余二 3-1-102")
    == "several_districts: 十余二3番地1 102号室, 十余二三丁目1番102号"
}

// ## Generated towns and addresses

// Returns a dash, a dot or perhaps just spaces.
fn any_joint(edit rng: random.Rng, allows_spaces: Bool) -> Text {
  spaces: List<Text> = [" ", "\u{3000}", " \u{3000}", "", "", ""]
  if allows_spaces and rng.below(2) == 0 { return any_of(edit rng, spaces[..3]) }
  mark = any_of(edit rng, ["・", "･", ".", "．", "-"])
  any_of(edit rng, spaces) + mark + any_of(edit rng, spaces)
}

test "whichever names compete, dots and spaces are answered as dashes are, but for a doubtful branch" (
  seed: u64,
) {
  var rng = random.new(seed)
  all_names: List<Text> = ["東", "東一", "東一丁目", "東二丁目", "東十丁目", "東十二丁目"]
  listed = all_names.filter(_ => rng.below(3) != 0)
  town = renumbered_town(listed.map(name => any_line(edit rng, name, lot: 1, branch: 2)).join(""))
  for _ in 0..100 {
    first = [1, 2, 10, 12][rng.below(4)]
    is_chome = listed.has("東{write_number(first, :counted)}丁目")
    if not is_chome and not listed.has("東") { continue }

    start = any_of(edit rng, ["", prefix, "三重郡"]) + "東" + in_any_style(edit rng, first)
    var typed = copy start, dashed = copy start, joints = List<Text>()
    last_place = if is_chome { 2 } else { 1 }
    for place in 0..=rng.below(last_place + 1) {
      number = [1, 2, 3, 12, 99, 101][rng.below(6)]
      written = in_any_style(edit rng, number)
      joint = any_joint(edit rng, allows_spaces: place < last_place and number < 100)
      joints.push(characters.trim(joint))
      typed += joint + written
      dashed += "-{written}"
    }

    end = any_of(edit rng, [
      "", "", " 101", "-5", " 2F", " ｺｰﾎﾟ桜201", " Ver.2.5ビル", "・桜荘", " 先",
    ])
    reason = if has_doubtful_branch(town, dashed + end, joints) { "unclear_numbers: " } else { "" }
    expect shown(town, typed + end) == reason + shown(town, dashed + end)
  }
}

// Returns whether the address has a branch, which was typed between spaces and a dot.
fn has_doubtful_branch(town: Town, dashed: Str, joints: [Text]) -> Bool {
  :accepted(reading) = rewrite(town, dashed) else return false
  origin = reading.meaning.origin
  from_branch = joints[if origin.district == "東" { 0 } else { 1 }..]
  origin.numbering is :lots and from_branch is ["", "・" | "･" | "." | "．", ..]
}
