// Addresses that could pass for somebody else's, since a number in them can be read in two ways.
import ./rewrite { rewrite }
import ./samples { town_of }
import ./town { Town }

const prefix = "三重県三重郡八千代町"

const readme_table: [u8] = embed "../sample-town.txt"

fn town_with(more_lines: Str = "") -> Town {
  town_of("""
    {readme_table.utf8_lossy()}
    DISTRICT 栄町 lots 1-500
    DISTRICT 栄町二丁目 lots 1-500
    DISTRICT 十余三 lots 1-500
    RENUMBER 六地蔵 88 本町一丁目 5-1
    RENUMBER 六地蔵 88-1 本町二丁目 6-2
    RENUMBER 六地蔵 88-2 本町二丁目 7-3
    {more_lines}
    """)
}

// An accepted address has the status "ok" and one form. Any other has its reason and candidates.
data Answer { status: Text, forms: List<Text> }

// Leaves out the town's name, and checks that what's accepted comes back the same.
fn answer(typed: Str, town: Town) -> Answer {
  match rewrite(town, typed) {
    :accepted(reading) => {
      standard = reading.address.standard
      expect rewrite(town, standard) is :accepted(again)
        and again.address == reading.address
        and again.changes.is_empty()
      Answer { status: "ok", forms: [standard.trim_prefix(prefix)] }
    }
    :review(review) => Answer {
      status: review.reason.name,
      forms: review.candidates.map(it => it.replace(prefix, "")),
    }
  }
}

fn shown(typed: Str, town: Town = town_with()) -> Text {
  found = answer(typed, town)
  "{found.status}: {found.forms.join(", ")}"
}

// ## Floors

test "a floor isn't the house or the branch, though a word follows it" {
  (typed, expected) = each(
    ("五日市5-2階東側", "unclear_numbers: 大字五日市5番地 2階東側"),
    ("五日市5番地2階東側", "unclear_numbers: 大字五日市5番地 2階東側"),
    ("五日市5-2F事務所", "unclear_numbers: 大字五日市5番地 2F事務所"),
    ("五日市５－２ｆ事務所", "unclear_numbers: 大字五日市5番地 2f事務所"),
    ("六地蔵88-2階山田様方", "unclear_numbers: 本町一丁目5番1号 2階山田様方"),
    ("本町1-2-32階A室", "missing_house: 本町一丁目2番 32階A室"),
  )
  expect shown(typed) == expected
}

test "a number that spaces part from a last 階 or F may be a floor" {
  expect shown(each("五日市5 2 階", "五日市5-2 階"))
    == "unclear_numbers: 大字五日市5番地2 階, 大字五日市5番地 2階"
  expect shown("五日市5 2 F") == "unclear_numbers: 大字五日市5番地2 F, 大字五日市5番地 2F"
  expect shown("{prefix}大字五日市5番地2 F") == "ok: 大字五日市5番地2 F"
}

test "a floor may follow a lot or a house, and a building's name may begin with 階 or F" {
  (typed, standard) = each(
    ("五日市5 2階東側", "大字五日市5番地 2階東側"),
    ("本町1-2-3 2階A室", "本町一丁目2番3号 2階A室"),
    ("五日市5-2FUJIビル", "大字五日市5番地2 FUJIビル"),
    ("五日市5-2ＦＵＪＩビル", "大字五日市5番地2 FUJIビル"),
    ("五日市5-2Féeビル", "大字五日市5番地2 Féeビル"),
    ("五日市5-2 階上ハイツ", "大字五日市5番地2 階上ハイツ"),
    ("五日市5-2 F101", "大字五日市5番地2 F 101号室"),
    ("本町1-2-3号 F", "本町一丁目2番3号 F"),
  )
  expect shown(typed) == "ok: {standard}"
}
