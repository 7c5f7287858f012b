// Whole answers for kana whose voicing marks are typed separately, as in カ゛.
import random
import unicode
import ./answers { accepted, changes_of, expect_home, expect_unchanged, leads_to, shown }
import ./generators { address_pieces, any_word, jumble, spaces_or_nothing }
import ./rewrite { rewrite }
import ./samples { overlapping_town, prefix, sample_house, sample_town, town_of }

test "a separate voicing mark joins its kana in a building's name" {
  typed = "本町1-2-3 カ゛ーテ゛ン101".replace("゛", each("゛", "\u{3099}"))
  expect_home(sample_town(), typed, "\u{30ac}ー\u{30c7}ン", "101")
  expect changes_of(sample_town(), "{prefix}{sample_house} ハ゜レス 101号室")
    == ["dwelling: ハ゜レス 101号室> パレス 101号室"]
}

test "a voicing mark that makes no kana stays, and so does a kanji's variant form" {
  name = each("ア゛ート", "ア\u{3099}ート", "カ゜ーデン", "\u{fa19}田ビル")
  expect_unchanged(sample_town(), "{prefix}{sample_house} {name} 101号室")
  expect_home(sample_town(), "本町1-2-3 \u{fa19}田ヒ゛ル101", "\u{fa19}田ビル", "101")
}

test "an address with a separate voicing mark isn't standard, so rule 2 holds for it" {
  standard = "六本木30番1号 パレス"
  expect_unchanged(overlapping_town(), prefix + standard)
  expect shown(overlapping_town(), "{prefix}六本木30番1号 ハ゜レス")
    == "several_districts: {standard}, 緑ケ丘30番1号 パレス"
}

test "every kana, in either width, takes a voicing mark exactly when Unicode has one for the two" {
  town = sample_town()
  (mark, combining) =
    each(("゛", "\u{3099}"), ("\u{3099}", "\u{3099}"), ("゜", "\u{309a}"), ("\u{309a}", "\u{309a}"))
  for (first, last) in [('ぁ', 'ゖ'), ('ゝ', 'ゞ'), ('ァ', 'ヾ'), ('ｦ', 'ﾝ')] {
    for code in Int(first)..=Int(last) {
      kana = "{Char.of(u32(code)) else panic("these are all characters")}"
      voiced = unicode.nfkc(kana + combining)
      written = if voiced.char_count() == 1 { voiced } else { unicode.nfkc(kana) + mark }
      expect_home(town, "本町1-2-3 桜{kana}{mark}荘101", "桜{written}荘", "101")
    }
  }
}

test "an address gets the same answer whether its voicing marks are joined or separate" (
  seed: u64,
) {
  var rng = random.new(seed)
  town = town_of("""
    TOWN 茨城県 かすみがうら市
    DISTRICT 緑ケ丘 lots 1-9
    DISTRICT 緑ガ丘 lots 1-9
    DISTRICT つくば blocks 1-9
    DISTRICT ホ゜フ゜ラ台 lots 1-9
    FORMER ひばり つくば
    """)
  for _ in 0..30 {
    place = any_word(edit rng, "緑ガ丘 緑が丘 ひばり ポプラ台 かすみがうら市つくば つくばね")
      + any_word(edit rng, "5 5番地 5番3号 五ノ三 5-3-101")
    standard = "茨城県かすみがうら市{any_word(edit rng, "緑ガ丘5番地 つくば5番3号")} "
    name = jumble(
      edit rng,
      "ガーデン ゲストハウス ヅカ荘 のパ バー 1号線ビル いすゞ荘 ヴィラ {"ガ".repeat(100)}",
      2,
    )
    end = jumble(edit rng, address_pieces, 2).repeat(rng.below(2))
    for joined in [place + spaces_or_nothing(edit rng) + name + end, standard + name + end] {
      separate = with_separate_marks(edit rng, joined)
      match rewrite(town, joined) {
        :accepted(reading) => {
          expect accepted(town, separate).address == reading.address
          expect leads_to(separate, accepted(town, separate).changes, reading.address.standard)
        }
        :review(review) => expect rewrite(town, separate) == :review(review)
      }
    }
  }
}

// Writes each voiced kana as a kana and one of the marks for its sound.
fn with_separate_marks(edit rng: random.Rng, text: Str) -> Text {
  unicode.nfd(text)
    .replace("\u{3099}", any_word(edit rng, "\u{3099} ゛ ﾞ"))
    .replace("\u{309a}", any_word(edit rng, "\u{309a} ゜ ﾟ"))
}
