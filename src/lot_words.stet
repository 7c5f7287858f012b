// Words that describe a lot, as in 5番地先 (beside lot 5) and 5番地の甲. They stand where a
// building's name would, and the standard form can't express them.
import ./characters { first_is, is_particle, skip_separator, trim_start }
import ./numeral

const words: List<Text> = ["先", "地先", "内", "外", "甲", "乙", "丙", "丁"]
const words_after_particle: List<Text> = words + ["イ", "ロ", "ハ", "ｲ", "ﾛ", "ﾊ"]

// Returns whether the text begins with such a word, and not with a longer name such as 甲南ハイツ.
pub fn begins(text: Str) -> Bool {
  var rest = text
  if rest.next_char() is some(first) and is_particle(first) {
    begins_with_lone(trim_start(rest), words_after_particle)
  } else {
    begins_with_lone(text, words)
  }
}

fn begins_with_lone(text: Str, choices: [Text]) -> Bool {
  choices.any(word => text.strip_prefix(word) is some(after) and leaves_word_alone(after))
}

fn leaves_word_alone(after: Str) -> Bool {
  after.is_empty()
    or first_is(after, c => c.is_space())
    or numeral.starts_with_numeral(skip_separator(after))
}

expect begins(each("先", "地先 桜荘", "の乙の2", "ノイ", "甲-2", "外二筆"))
expect not begins(each("", "の", "イ", "甲南", "甲の家", "甲-A棟", "のイルミ荘", "「甲」"))
