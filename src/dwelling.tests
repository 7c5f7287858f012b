// Shows each reading as "building/apartment", with a "?" if it's uncertain.
fn readings_of(text: Str) -> Text {
  read(Town(), text)
    .map(it => "{it.building else ""}/{it.apartment else ""}{if it.is_certain { "" } else { "?" }}")
    .join(", ")
}

test "an apartment is separated from its building" {
  expect readings_of(
    each("コーポ桜201", "　ｺｰﾎﾟ桜　２０１号", "コーポ桜二〇一", "コーポ桜二百一号室")
  ) == "コーポ桜/201"
  expect readings_of(each("-201 コーポ桜", " 201号室コーポ桜")) == "コーポ桜/201"
  expect readings_of(each("-201", "の二〇一", " 201 号室")) == "/201"
  expect readings_of(each("桜荘201室", "桜荘#201", "桜荘 ＃201")) == "桜荘/201"
  expect readings_of("桜タワー0201") == "桜タワー/0201"
  expect readings_of("コーポ桜Ｂ－２") == "コーポ桜B/2"
}

test "a building's name keeps its numerals" {
  name = each(
    "三井ビル",
    "第三コーポ",
    "コーポ第2",
    "ハイツ丸八",
    "一ノ瀬荘",
    "三番町ハイツ",
    "21世紀ビル",
    "3号棟",
    "桜ビル 2F",
  )
  expect readings_of(" {name}") == "{name}/"
  expect readings_of(" {name} 201") == "{name}/201"
}

test "a numeral that may belong to the name is read each way" {
  expect readings_of("三番町3番4号") == "三番町3番/4?"
  expect readings_of("メゾン21") == "メゾン/21?, メゾン2/1?, メゾン21/?"
  expect readings_of("コーポ第三二〇一号室") == "コーポ第/3201?, コーポ第三/201?, コーポ第三二〇/1?"
  expect readings_of("ハイツ丸八二〇一号").contains("ハイツ丸八/201?")
  expect readings_of("ハイツ一二三").contains("ハイツ一二三/?")
  expect readings_of("-21世紀ビル") == "世紀ビル/21?, 21世紀ビル/?"
}

test "a short or kanji number after a gap may belong to the name" {
  expect readings_of(
    each("メゾン-2", "メゾン・ 2", "メゾン・-2", "メゾン#2", "メゾン・2号", "メゾン/二号室")
  ) == "メゾン/2"
  number = each("・2", "､2", ",2", " /2", "-・2", "・二", "-二")
  expect readings_of("メゾン{number}") == "メゾン/2?, メゾン{characters.fold_width(number)}/?"
  expect readings_of("メゾン・12345") == "メゾン/12345"
}

test "marks stay unless they're between a name and an apartment" {
  name = each("サン-ハイツ", "メゾン・ド・桜", "サンハイツ-", "桜荘・")
  expect readings_of(name) == "{name}/"
  expect readings_of(each("-101 桜荘・", "-101、桜荘 -")) == "桜荘/101"
}

test "what follows an apartment joins the name, if it's words" {
  expect readings_of(
    each("桜荘101号室山田様方", "桜荘 101 号室、山田様方", "(桜荘101号室)山田様方")
  ) == "桜荘 山田様方/101"
  expect readings_of("桜荘101号室【山田様方】") == "桜荘 【山田様方】/101"
  expect readings_of("桜荘101号室 2F") == "桜荘 2F/101"
  expect readings_of(each("桜荘101号室、", "桜荘101号室 -")) == "桜荘/101"
  expect readings_of(
    "桜荘101号室{each("の2", " 102", "(102)", " 東館102", "。", " 102号室 山田様方")}"
  ) == ""
  expect readings_of(each("桜荘2 101号室 号室", "-101 桜荘102号室 山田様方")) == ""
}

test "round brackets go if they hold just the apartment, or all that's before it too" {
  expect readings_of(each("(101号室)", "-（ 101号室 ）")) == "/101"
  expect readings_of(
    each("((桜荘101号室))", "(桜荘(101号室))", "桜荘・(#101号室)", "(101号室 桜荘)")
  ) == "桜荘/101"
  expect readings_of("コーポ第三(二〇一号室)") == "コーポ第三/201"
  expect readings_of("(東館)桜荘101号室(山田様方)") == "(東館)桜荘 (山田様方)/101"
}

test "other brackets stay against what they enclose" {
  expect readings_of(each("桜荘(東館101号室)", "(桜荘(東館 101号室))")) == "桜荘(東館)/101"
  expect readings_of(each("桜荘(101号室 山田様方)", "桜荘101号室(山田様方)"))
    == "桜荘 (山田様方)/101"
  expect readings_of("「桜荘101号室」") == "「桜荘」/101"
  expect readings_of(each("桜荘「101号室」", "桜荘＜101号室＞山田様方")) == ""
  name = each("(桜荘101)", "桜荘(101号)", "桜荘A号室 山田様方")
  expect readings_of(name) == "{name}/"
}

test "a short number by itself may not be an apartment" {
  expect readings_of("-4") == "/4?"
  expect readings_of("-4号室") == "/4"
}

test "leftovers aren't a building" {
  expect readings_of(each("ノ", "-ノ30号")) == ""
  expect readings_of(
    each("-", "丁目3番4号", "番4号", ".4", "-2-101", "一4", "桜\u{1b}荘", "-101 桜荘202")
  ) == ""
}

test "a building's name may have 200 characters" {
  expect read(Town(), "桜".repeat(200)).size == 1
  expect read(Town(), "桜".repeat(201)).is_empty()
  expect read(Town(), "{"桜".repeat(195)}101号室山田様方").size == 1
  expect read(Town(), "{"桜".repeat(196)}101号室山田様方").is_empty()
}
