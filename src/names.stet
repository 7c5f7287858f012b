// How typed place names are compared with listed ones.
import unicode
import ./characters
import ./numeral

const village_prefix = "大字"

// Returns a key that's the same for each way of typing a name, such as 三ケ月町 and ３ヶ月 町. It's
// only for finding the name, and never appears in an address.
pub fn key(name: Str) -> Text {
  plain = if name.chars.any(characters.is_wide_mark) {
    unicode.nfkc(characters.join_voicing(name))
  } else {
    unicode.nfkc(name)
  }

  var spelled = ""
  var rest: Str = plain
  loop {
    (run, after_run) = numeral.split_first(rest)
    if run.is_empty() {
      c = rest.next_char() else return spelled
      if not is_ignored(c) { spelled.push_char(usual_kana(c)) }
    } else {
      // The space keeps two numbers from running together.
      spelled.add(if numeral.value(run) is some(number) { " {number}" } else { "{run}" })
      rest = after_run
    }
  }
}

fn is_ignored(c: Char) -> Bool { c.is_space() or unicode.is_default_ignorable(c) }

table usual_kana(c: Char) -> Char {
  'ヶ' or 'ヵ' or 'が' or 'ガ' => 'ケ'
  'の' or '之'                 => 'ノ'
  'ッ' or 'つ'                 => 'ツ'
  else                         => c
}

// Returns the keys that a listed name is found by. People add and drop 大字 freely.
pub fn listed_keys(name: Str) -> List<Text> {
  bare = bare_key(name)
  [bare, village_prefix + bare]
}

pub fn bare_key(name: Str) -> Text { key(name).trim_prefix(village_prefix) }

// The key of 四十万三丁目 has one number, and that of 四十万3丁目 has two. So where digits stand
// between kanji numerals and 丁, this returns the keys that the name has with those digits in
// kanji.
pub fn kanji_chome_keys(typed: Str) -> List<Text> {
  var rest = typed
  loop {
    (_, from_digits) = unicode.split_prefix_where(rest, c => not numeral.is_arabic(c))
    (digits, after) = numeral.split_first(from_digits)
    number = numeral.value(digits) else return []
    (before, _) = unicode.split_suffix_where(typed.trim_suffix(from_digits), is_ignored)
    if characters.last_is(before, numeral.is_kanji)
        and unicode.trim_where(after, is_ignored).starts_with("丁") {
      return Set.of(numeral.in_kanji(number).map(kanji => key("{before}{kanji}{after}"))).keys()
    }

    rest = after
  }
}

// Returns whether cutting one run of the listed name's numerals in two makes it match. 十余二三丁目
// can be 十余二3丁目, but not 十余二13丁目, although 十余二十三丁目 has its key.
pub fn matches_when_cut(listed: Str, typed: Str) -> Bool {
  wanted = bare_key(typed)
  unicode.char_indices(listed).any(((at, _)) => bare_key("{listed[..at]} {listed[at..]}") == wanted)
}

// Two names can match only if they share one of these keys.
pub fn bare_keys(name: Str) -> List<Text> {
  [bare_key(name)] + kanji_chome_keys(name).map(it => "{it.trim_prefix(village_prefix)}")
}

// Returns whether typing one of these listed names finds the other.
pub fn match_each_other(one: Str, other: Str) -> Bool {
  bare_key(one) == bare_key(other) or matches_when_cut(one, other) or matches_when_cut(other, one)
}

pub fn numerals_in(name: Str) -> Text {
  var found = ""
  for c in unicode.nfkc(name).chars {
    if numeral.is_numeral(c) { found.push_char(c) }
  }

  found
}

// Returns the numerals at which an apartment's number could end, such as the 三 of 十余三 or 三室.
// Most names have none, since a word follows each of their numbers. `namesakes.may_overlap` says
// why none may be left out.
pub fn exposed_numerals(name: Str) -> List<Text> {
  var found = List<Text>()
  var rest: Str = unicode.nfkc(name)
  while rest.next_char() is some(c) {
    is_covered = characters.first_is(rest, next => {
      numeral.is_numeral(next) or (characters.is_word_letter(next) and next is not '号' | '室')
    })

    if numeral.is_numeral(c) and not is_covered { found.push_unique("{c}") }
  }

  found
}

expect exposed_numerals("北二十四条東１号五-十余三") == ["1", "五", "三"]
expect key("三ケ月町二十一丁目") == key(each("３ヶ月 町21丁目", "三ｶﾞ月町二一丁目"))
expect key("葛\u{e0100}城") == key("葛城")
expect key("本町1 2丁目") != key("本町十二丁目")
