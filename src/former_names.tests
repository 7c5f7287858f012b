// Whole answers for a table with FORMER lines.
import ./answers { accepted, changes_of, expect_unchanged, forms_of, shown }
import ./generators { Block, Style, write_number }
import ./rewrite { rewrite }
import ./samples { overlapping_town, prefix, town_of }

test "a former name is replaced, and the change says so" {
  town = overlapping_town()
  expect shown(town, "5軒家五ノ五") == "一番町5番5号"
  expect changes_of(town, "{prefix}五軒家5番5号") == ["former_name:五軒家>一番町"]
}

test "a standard form has no changes, even if it spells a former name" {
  town = town_of("TOWN 三重県 三重郡 八千代町\nDISTRICT 東 lots 1-9\nFORMER 八千代町東 東")
  expect_unchanged(town, "{prefix}東5番地")
  expect changes_of(town, "{prefix}東5番地 ") == ["spacing: >"]
}

// ## A name of several districts

test "a former name of several districts goes to review unless the block settles it" {
  town = overlapping_town()
  expect shown(town, "七宿7-1") == "本町一丁目7番1号"
  expect shown(town, "七宿8-1") == "several_districts: 本町一丁目8番1号, 本町二丁目8番1号"
  expect shown(town, "七宿11-1") == "本町二丁目11番1号"
  expect shown(town, "七宿20") == "several_districts: 本町二丁目20番, 大字四日市20番地"
  expect shown(town, "七宿100") == "大字四日市100番地"
  expect shown(town, "七宿25-1")
    == "block_not_listed: 本町一丁目25番1号, 本町二丁目25番1号, 大字四日市25番地1"
}

test "a district that gave up some blocks is a former name for those" {
  town = overlapping_town()
  expect shown(town, "六本木29-1") == "六本木29番1号"
  expect shown(town, "六本木30-1") == "several_districts: 六本木30番1号, 緑ケ丘30番1号"
  expect shown(town, "{prefix}六本木30番1号") == "六本木30番1号"
  expect shown(town, "{prefix}六本木31番1号") == "緑ケ丘31番1号"
}

test "a district and a former name that are spelled differently are still one name" {
  (district, former) = each(("大字五日市", "五日市"), ("緑ケ丘", "緑が丘"), ("三番町", "3番町"))
  town = town_of(
    "TOWN {prefix}\nDISTRICT {district} lots 1-9\nDISTRICT 東 lots 1-99\nFORMER {former} 東 9-10"
  )
  name = each(district, former)
  expect shown(town, "{name}8") == "{district}8番地"
  expect shown(town, "{name}10") == "東10番地"
  expect Set.of(forms_of(rewrite(town, "{name}9")))
    == Set.of(["{prefix}{district}9番地", "{prefix}東9番地"])
  expect_unchanged(town, "{prefix}{district}9番地")
}

test "a former name is settled exactly when one of its districts has the block" (
  ranges: [(Block, Block); 3],
  block: Block,
  style: Style,
) {
  districts = ["東町", "西町", "南町"]
  var lines = "TOWN {prefix}", holders = List<Text>()
  for index, (a, b) in ranges {
    lines += "\nDISTRICT {districts[index]} blocks 1-6"
    lines += "\nFORMER 三軒家 {districts[index]} {min(a, b)}-{max(a, b)}"
    if min(a, b) <= block <= max(a, b) { holders.push("{districts[index]}{block}番1号") }
  }

  expected: Text = match holders {
    [] => "block_not_listed: " + districts.map(name => "{name}{block}番1号").join(", ")
    [only] => only
    else => "several_districts: " + holders.join(", ")
  }

  expect shown(town_of(lines), "三軒家{write_number(block, style)}-1") == expected
}

// ## A former name in the town's place

test "only a former name may stand in the town's place" {
  town = overlapping_town()
  expect shown(town, "三重県三重郡九鬼村四日市5") == "大字四日市5番地"
  expect shown(town, "三重県三重郡一番町1-1") == "unknown_place: 一番町"
}

test "a former name in the town's place doesn't win over a district of the same name" {
  town = town_of(
    "TOWN 三重県 三重郡 八千代町\nDISTRICT 大字五日市 lots 1-9\nDISTRICT 東 lots 1-99\nFORMER 五日市 東 9-10"
  )
  expect shown(town, "三重県三重郡大字五日市9") == "several_districts: 大字五日市9番地, 東9番地"
  expect shown(town, "三重県三重郡大字五日市10") == "東10番地"
  expect shown(town, "三重県三重郡大字五日市8") == "block_not_listed: 東8番地"
}

test "a former name gets the same answer with a prefecture or a county before it" {
  spellings = "十余 大字十余 10余 十余三 十余三番町 十余三丁目".words().list()
  for district in spellings {
    for former in spellings.filter(it => it != district) {
      town = town_of(
        "TOWN 三重県 三重郡 八千代町\nDISTRICT {district} lots 1-30\nDISTRICT 東 lots 1-99\n"
          + "FORMER {former} 東 3-40"
      )
      for name in spellings {
        for number in "2 9 40 十番地 3-4-101 3-40".words() {
          outcome = rewrite(town, name + number)
          for start in ["三重県", "三重郡", "三重県 三重郡"] {
            typed = start + name + number
            if outcome is :accepted(reading) and reading.address.district == "東" {
              expect accepted(town, typed).address == reading.address
            } else {
              expect rewrite(town, typed) is :review(_)
            }
          }
        }
      }
    }
  }
}
