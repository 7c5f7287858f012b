import ./samples { overlapping_town, town_of }

// Shows each match as "listed name|the rest|fit".
fn matches_of(address: Str, town: Town = overlapping_town()) -> List<Text> {
  find(town, address).map(it => "{it.name}|{it.rest}|{it.fit.name}")
}

test "any part of the town's name may be left out" {
  prefix = each("", "八千代町", "三重県八千代町", "三重県　三重郡　八千代町　")
  expect matches_of("{prefix}六本木1-2") == ["六本木|1-2|whole"]
  expect matches_of("{prefix}八千代町東5") == ["八千代町東|5|whole"]
}

test "the town's name is found in a spelling of another length" {
  (listed, typed) = each(
    ("鎌ケ谷市", "鎌ｶﾞ谷市"),
    ("葛\u{e0100}城市", "葛城市"),
    ("葛城市", "葛\u{e0100}城市"),
    ("八千代町", "八千代 町"),
  )
  expect matches_of("{typed}本町1", town_of("TOWN {listed}\nDISTRICT 本町 lots 1"))
    == ["本町|1|whole"]
}

test "a name is found however it's spelled" {
  expect matches_of(each("緑が丘5", "緑ヶ丘5", "緑ｶﾞ丘5", "大字 緑ケ丘5")) == ["緑ケ丘|5|whole"]
  expect matches_of(each("四日市5", "大字4日市5")) == ["大字四日市|5|whole"]
  expect matches_of("北24条西三丁目5") == ["北二十四条西3丁目|5|whole"]
}

test "丁目 may be left out before a link" {
  expect matches_of("本町2-3-4") == ["本町|2-3-4|whole", "本町二丁目|-3-4|whole"]
  expect matches_of("本町21-4") == ["本町|21-4|whole"]
}

test "a name that would cut into a longer one is marked" {
  expect matches_of("本町三番町5") == ["本町|三番町5|inside_longer_name", "本町三番町|5|whole"]
  expect matches_of("十余三十番地") == ["十余|三十番地|may_cut_longer_name", "十余三|十番地|whole"]
  expect matches_of("十余3番地") == ["十余|3番地|whole"]
}

test "of two names that share a key, the one that was typed is found" {
  town = town_of("TOWN 町\nDISTRICT 三道 lots 1\nDISTRICT 参道 lots 2")
  expect matches_of(each("参道1", "参 道1"), town) == ["参道|1|whole"]
  expect matches_of("3道1", town).size == 2
}

test "a name's last numeral is protected even if an earlier one is typed in digits" {
  town = town_of("TOWN 町\nDISTRICT 二条西 lots 30\nDISTRICT 二条西三 lots 1")
  expect matches_of("2条西三十", town) == ["二条西|三十|may_cut_longer_name", "二条西三|十|whole"]
}

test "the numerals of the town's own name are protected" {
  town = town_of("TOWN 東三川町\nDISTRICT 東 lots 3\nDISTRICT 二条 lots 1")
  expect matches_of("東三川町2条1", town) == ["東|三川町2条1|inside_longer_name", "二条|1|whole"]
}

test "a numeral of the town's name is protected even if no district follows" {
  town = town_of("TOWN 十余三 村\nDISTRICT 十余 lots 1-99")
  expect matches_of("十余三番地", town) == ["十余|三番地|may_cut_longer_name"]
  expect matches_of("十余四番地", town) == ["十余|四番地|whole"]
  expect matches_of("十余3番地", town) == ["十余|3番地|whole"]
  expect matches_of("東3ガ町120", town_of("TOWN 東三ケ町\nDISTRICT 東 lots 3"))
    == ["東|3ガ町120|may_cut_longer_name"]
}
