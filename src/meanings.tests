// Whole answers for a table with RENUMBER lines.
import random
import ./answers { accepted, changes_of, expect_unchanged, leads_to, shown_round_trip }
import ./generators { address_pieces, any_word, jumble }
import ./rewrite { rewrite }
import ./samples { prefix, renumbered_town, sample_house, sample_town }

test "an old lot is accepted as its new address, with one change for its name and numbers" {
  town = renumbered_town()
  typed = "六地蔵千二百三十四番地の五 ｺｰﾎﾟ桜201"
  expect shown_round_trip(town, typed) == "本町一丁目4番7号 コーポ桜 201号室"
  found = accepted(town, typed).address
  expect found.district == "本町一丁目" and found.block == 4 and found.house == 7
  expect changes_of(town, typed) == [
    "town:>{prefix}",
    "renumbered:六地蔵千二百三十四番地の五>本町一丁目4番7号",
    "dwelling: ｺｰﾎﾟ桜201> コーポ桜 201号室",
  ]

  expect shown_round_trip(town, each("大字六地蔵１２３４－６", "三重県三重郡6地蔵1234番6号"))
    == "本町二丁目25番1号"
}

test "an old lot with several new addresses goes to review" {
  expect shown_round_trip(renumbered_town(), "六地蔵88番地 桜荘101")
    == "several_addresses: 本町一丁目5番1号 桜荘 101号室, 本町一丁目5番2号 桜荘 101号室"
  expect shown_round_trip(renumbered_town("RENUMBER 大字五日市 701 三番町 1-1"), "九鬼701")
    == "several_addresses: 大字五日市2900番地3, 三番町1番1号"
}

test "an old lot's numbers are in doubt just as they are in a district of lots" {
  town = renumbered_town()
  expect shown_round_trip(town, "六地蔵1234番地 5-B棟") == "unclear_numbers: 本町一丁目4番7号 B棟"
  expect shown_round_trip(town, "五軒家12番地 5-B棟") == "unclear_numbers: 三番町3番8号 B棟"
  expect shown_round_trip(town, "五日市700番地 1")
    == "unclear_numbers: 本町二丁目6番2号, 大字五日市700番地 1号室"
}

test "whatever follows an old lot, it's read as in a district of lots, and read back once moved" (
  seed: u64,
) {
  var rng = random.new(seed)
  start = "DISTRICT 宿 lots 5\n"
  (new_numbers, site) = [
    ("本町一丁目 2-3", sample_house),
    ("大字五日市 7-4", "大字五日市7番地4"),
    ("大字五日市 7", "大字五日市7番地"),
  ][rng.below(3)]
  before = sample_town(start)
  after = sample_town("{start}RENUMBER 宿 5 {new_numbers}\nRENUMBER 宿 5-3 {new_numbers}")
  for _ in 0..100 {
    typed = any_word(
      edit rng,
      "宿5 宿五番地 宿5-3 宿5番3号 宿5番地3_ 宿5-3-101号室_ 宿5番地101号室_",
    ) + jumble(edit rng, address_pieces, 5)
    :accepted(lot) = rewrite(before, typed) else {
      expect rewrite(after, typed) is :review(_)
      continue
    }

    moved = accepted(after, typed)
    expect_unchanged(after, moved.address.standard)
    expect leads_to(typed, moved.changes, moved.address.standard)
    if lot.address.house is none | some(3) {
      expect moved.address.standard.starts_with(prefix + site)
      expect moved.address.building == lot.address.building
      expect moved.address.apartment == lot.address.apartment
    } else {
      expect moved == lot
    }
  }
}

test "a matching line overrides its name's FORMER lines" {
  town = renumbered_town()
  expect shown_round_trip(town, "五軒家12番地5") == "三番町3番8号"
  expect shown_round_trip(town, "五軒家13-1") == "三番町13番1号"
  expect shown_round_trip(renumbered_town("RENUMBER 七宿 9-1 三番町 1-1"), "七宿9-1")
    == "三番町1番1号"
  expect shown_round_trip(renumbered_town("RENUMBER 九鬼 700-1 三番町 1-1"), "九鬼700-1")
    == "三番町1番1号"
}

test "a district's renumbered lot is no longer in standard form, but its other lots are" {
  town = renumbered_town()
  expect changes_of(town, "{prefix}大字五日市700番地1")
    == ["renumbered:大字五日市700番地1>本町二丁目6番2号"]
  expect shown_round_trip(town, "五日市701") == "大字五日市2900番地3"
  for lot in ["700番地2", "700番地", "701番地1", "2900番地3"] {
    expect changes_of(town, "{prefix}大字五日市{lot}").is_empty()
  }
}

test "a lot that a FORMER line carries over is renumbered" {
  town = renumbered_town()
  expect changes_of(town, "九鬼700-1")
    == ["town:>{prefix}", "renumbered:九鬼700-1>本町二丁目6番2号"]
  expect shown_round_trip(town, "九鬼700-2") == "大字五日市700番地2"
}

test "an address that a FORMER line carries over to a listed block may be an old lot there" {
  town = renumbered_town()
  expect shown_round_trip(town, "五軒家14-2") == "several_addresses: 三番町14番2号, 三番町20番1号"
  expect shown_round_trip(town, "五軒家14-3") == "三番町14番3号"

  extended = renumbered_town("RENUMBER 本町一丁目 9-1 三番町 1-1\nRENUMBER 三番町 2-2 三番町 2-2")
  expect shown_round_trip(extended, "七宿9-1")
    == "several_districts: 本町一丁目9番1号, 三番町1番1号, 本町二丁目9番1号"
  typed = each("五軒家2-2", "三番町2-2")
  expect shown_round_trip(extended, typed) == "三番町2番2号"
  expect accepted(extended, typed).changes.map(it => it.kind) == [:town, :renumbered]
}

test "a block's RENUMBER lines don't count for an address that isn't carried over to it" {
  (line, typed, expected) = each(
    ("三番町 31-2", "宿場31-2", "block_not_listed: 三番町31番2号"),
    ("本町一丁目 11-1", "七宿11-1", "本町二丁目11番1号"),
    ("三番町 12-5", "五軒家12-5", "三番町3番8号"),
  )
  expect shown_round_trip(renumbered_town("FORMER 宿場 三番町\nRENUMBER {line} 三番町 1-1"), typed)
    == expected
}

test "a lot is renumbered even if its district no longer lists it" {
  town = renumbered_town("RENUMBER 大字五日市 4000-1 三番町 1-1")
  expect shown_round_trip(town, each("五日市4000-1", "九鬼4000-1")) == "三番町1番1号"
  expect shown_round_trip(town, "九鬼4000-2") == "block_not_listed: 大字五日市4000番地2"
}

test "an old lot that may be a block goes to review, unless it's exactly in standard form" {
  town = renumbered_town()
  expect shown_round_trip(town, "三番町14-2") == "several_addresses: 三番町14番2号, 三番町20番1号"
  expect changes_of(town, "{prefix}三番町14番2号").is_empty()
  expect shown_round_trip(town, "{prefix}三番町14番2号 ハ゜レス")
    == "several_addresses: 三番町14番2号 パレス, 三番町20番1号 パレス"
  expect shown_round_trip(town, "三番町14-3") == "三番町14番3号"

  extended = renumbered_town("RENUMBER 三番町 31-2 三番町 1-1\nRENUMBER 三番町 2-2 三番町 2-2")
  expect shown_round_trip(extended, "{prefix}三番町31番2号") == "三番町1番1号"
  expect shown_round_trip(extended, "三番町2-2") == "三番町2番2号"
}

test "a standard layout shows that a building's number is no renumbered branch" {
  expect shown_round_trip(
    renumbered_town(),
    "{prefix}大字五日市700番地 1号線{each("ビル", "ヒ゛ル")}",
  ) == "大字五日市700番地 1号線ビル"
}

test "new addresses stand in place of an old one in any review" {
  town = renumbered_town("DISTRICT 東 lots 700\nFORMER 宿場 東\nFORMER 宿場 大字五日市 700")
  expect shown_round_trip(town, "宿場700-1 桜荘")
    == "several_districts: 東700番地1 桜荘, 本町二丁目6番2号 桜荘"
  expect shown_round_trip(town, "宿場701") == "block_not_listed: 東701番地, 大字五日市2900番地3"
}

test "a district and a former name that match have the same lots renumbered" {
  spellings: List<Text> = ["大字五日市", "五日市"]
  town =
    renumbered_town("FORMER 五日市 三番町\nRENUMBER {spellings[each(0..2)]} 9-1 本町一丁目 1-1")
  for name in spellings + ["九鬼"] {
    expect shown_round_trip(town, "{prefix}{name}9番地1") == "本町一丁目1番1号"
  }
}

test "two districts that match don't have the same lots renumbered" {
  town =
    renumbered_town("DISTRICT 三道 lots 1-9\nDISTRICT 参道 lots 1-9\nRENUMBER 三道 5 三番町 1-1")
  expect shown_round_trip(town, "三道5") == "三番町1番1号"
  expect shown_round_trip(town, "参道5") == "参道5番地"
  expect shown_round_trip(town, "3道5") == "several_districts: 三番町1番1号, 参道5番地"
}

// ## Addresses that match none of their name's lines

test "an address that matches no line is shown its lot's new addresses, or else the districts" {
  town = renumbered_town()
  expect shown_round_trip(town, each("六地蔵1234-7", "六地蔵1234番地"))
    == "not_renumbered: 本町一丁目4番7号, 本町二丁目25番1号"
  expect shown_round_trip(town, "六地蔵88-1 桜荘101")
    == "not_renumbered: 本町一丁目5番1号 桜荘 101号室, 本町一丁目5番2号 桜荘 101号室"
  expect shown_round_trip(town, each("六地蔵99-1", "六地蔵99-1 桜荘101"))
    == "not_renumbered: 本町一丁目, 本町二丁目"
  expect shown_round_trip(town, "五日市3001") == "not_renumbered: 本町二丁目, 大字五日市"
}

test "a FORMER line isn't trusted for a lot that has another branch's line" {
  town = renumbered_town()
  expect shown_round_trip(town, "五軒家12-6") == "not_renumbered: 三番町3番8号"
  expect shown_round_trip(town, "五軒家1234番地5") == "not_renumbered: 三番町"
  expect shown_round_trip(town, "五軒家13") == "missing_house: 三番町13番"
}

test "FORMER lines still count where the name's own district has the number" {
  (former, candidates) = each(
    ("大字五日市", "大字五日市9番地2, 三番町9番2号"),
    ("五日市", "三番町9番2号, 大字五日市9番地2"),
  )
  town = renumbered_town("FORMER {former} 三番町\nRENUMBER 大字五日市 9-1 本町一丁目 1-1")
  expect shown_round_trip(town, "五日市9-2") == "several_districts: {candidates}"
}

test "a lot's new addresses are shown if there are up to 20 different ones" {
  lines = List.filled_by(42, n => "RENUMBER 宿場 1-{n} 三番町 {1 + n / 2}-1\n")
  :review(review) =
    rewrite(renumbered_town(lines[..40].join("")), "宿場1") else panic("it was accepted")
  expect review.candidates == List.filled_by(20, n => "{prefix}三番町{1 + n}番1号")
  expect shown_round_trip(renumbered_town(lines[..each(41, 42)].join("")), "宿場1")
    == "not_renumbered: 三番町"
}

test "a 丁目 may be left out unless the name before it has a line for that lot" {
  town = renumbered_town("RENUMBER 本町 2-3 三番町 1-1")
  expect shown_round_trip(town, "本町1-3-4") == "本町一丁目3番4号"
  expect shown_round_trip(town, "本町二丁目3-4") == "本町二丁目3番4号"
  expect shown_round_trip(town, "本町2-3-104")
    == "several_districts: 三番町1番1号 104号室, 本町二丁目3番104号"
  expect shown_round_trip(town, "本町2-5-104")
    == "not_renumbered: 三番町1番1号 104号室, 本町二丁目5番104号"
}

test "an old name that can't be read comes with the districts that its lines lead to" {
  town = renumbered_town()
  expect shown_round_trip(town, each("六地蔵", "六地蔵88番地先"))
    == "unreadable_numbers: 本町一丁目, 本町二丁目"
  expect shown_round_trip(town, "六地藏88") == "unknown_place: 本町一丁目, 本町二丁目"
}
