// How typed place names are compared with listed ones.
import unicode
import ./numeral

const village_prefix = "大字"

// Returns a key that's the same for each way of typing a name, such as 三ケ月町 and ３ヶ月 町. It's
// only for finding the name, and never appears in an address.
pub fn key(name: Str) -> Text {
  plain = unicode.nfkc(name)
  var spelled = ""
  var rest: Str = plain
  loop {
    (run, after_run) = numeral.split_first(rest)
    if run.is_empty() {
      c = rest.next_char() else return spelled
      if not c.is_space() and not unicode.is_default_ignorable(c) {
        spelled.push_char(usual_kana(c))
      }
    } else {
      // The space keeps two numbers from running together.
      spelled.add(if numeral.value(run) is some(number) { " {number}" } else { "{run}" })
      rest = after_run
    }
  }
}

table usual_kana(c: Char) -> Char {
  'ヶ' or 'ヵ' or 'が' or 'ガ' => 'ケ'
  'の' or '之'                 => 'ノ'
  'ッ' or 'つ'                 => 'ツ'
  else                         => c
}

// Returns the keys that a listed name is found by. People add and drop 大字 freely.
pub fn listed_keys(name: Str) -> List<Text> {
  bare = bare_key(name)
  [bare, village_prefix + bare]
}

pub fn bare_key(name: Str) -> Text { key(name).trim_prefix(village_prefix) }

pub fn numerals_in(name: Str) -> Text {
  var found = ""
  for c in unicode.nfkc(name).chars {
    if numeral.is_numeral(c) { found.push_char(c) }
  }

  found
}

expect key("三ケ月町二十一丁目") == key(each("３ヶ月 町21丁目", "三ｶﾞ月町二一丁目"))
expect key("葛\u{e0100}城") == key("葛城")
expect key("本町1 2丁目") != key("本町十二丁目")
