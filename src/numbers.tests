// Shows each reading as "block/house/building/apartment", with a "?" if it's unclear.
fn readings_of(text: Str) -> Text { read(Town(), text, dashes.find(text)).map(show).join(", ") }

fn show(found: Numbers) -> Text {
  house = found.house.map(it => "{it.value}") else ""
  home = found.dwelling.value
  doubt = if found.is_clear { "" } else { "?" }
  "{found.block.value}/{house}/{home.building else ""}/{home.apartment else ""}{doubt}"
}

test "a block and a house are read however they're joined" {
  expect readings_of(each("13-4", "１３－４", "13ー4", "13の4", "13.4", " 13 - 4", "-13-4"))
    == "13/4//"
  expect readings_of(each("13番4号", "13番地4", "13番地の4", "13 番 4 号", "13-4番地")) == "13/4//"
  expect readings_of(each("十三番四号", "一三ノ四", "拾参番地四", "13番地四")) == "13/4//"
}

test "a lot needs no branch" {
  expect readings_of(each("120", "120番地", "百二十番")) == "120///"
  expect readings_of(each("120コーポ桜", "百二十番地コーポ桜")) == "120//コーポ桜/"
}

test "a number that belongs to the building isn't the house's" {
  expect readings_of(each("3-4-101", "3番4-101号", "3番4号101")) == "3/4//101"
  expect readings_of(each("5番地101号室", "5-101号室")) == "5///101"
  expect readings_of(each("5-101号室 桜荘", "5-101 号室 桜荘", "5(101号室)桜荘")) == "5//桜荘/101"
  expect readings_of("5番地 3号棟201") == "5//3号棟/201"
  expect readings_of("5番地 21世紀ビル") == "5//21世紀ビル/"
  expect readings_of("5番地 3-桜荘") == "5/3/桜荘/"
}

test "a name that begins with a numeral is told from the number before it" {
  expect readings_of(each("3-4三井ビル", "三番四号三井ビル", "三ノ四 三井ビル")) == "3/4/三井ビル/"
  expect readings_of(each("5番地三井ビル", "五番地 三井ビル")) == "5//三井ビル/"
  expect readings_of("3-4のぞみ荘") == "3/4/のぞみ荘/"
}

test "where a number's end can't be seen, every reading is uncertain" {
  expect readings_of("三ノ四三井ビル").starts_with("3/43/井ビル/?, 3/4/三井ビル/?")
  expect readings_of("五番地三井ビル") == "5/3/井ビル/?, 5//三井ビル/?"
  expect readings_of("5番地 101") == "5/101//?, 5///101?"
  expect readings_of(each("5番地 101 桜荘", "5番地 101-桜荘")) == "5/101/桜荘/?, 5//桜荘/101?"
  expect readings_of("5番地 101・桜荘") == "5//桜荘/101?"
  expect readings_of("5番地32階") == "5//32階/?"
  expect readings_of("5番地32棟") == "5//32棟/?"
}

test "an unlisted place name isn't taken for a block" {
  name =
    each("三本松120", "3本松120", "三番町120", "一ノ瀬120", "3ツ木120", "2丁目3番4号", "1万2000")
  expect not read(Town(), name, dashes.find(name)).any(found => found.is_clear)
}

test "malformed numbers are unreadable" {
  expect readings_of(each("", "3-", "3..4", "3一4", "1,234", "十十番", "3-2十", "3-100000000"))
    == ""
  expect readings_of(each("3-2百", "3番2十号", "三10", "2千", "3番地 2十", "3番地 2十号")) == ""
}
