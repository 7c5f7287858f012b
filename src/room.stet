// Finds the number that 号室 marks as an apartment, wherever it stands.
import ./characters { last_is, trim_end }
import ./numeral

// Splits the text just after the first 号室 that follows a number. Returns none if there isn't one.
pub fn cut(text: Str) -> (Str, Str)? {
  var rest = text
  loop {
    (before, after) = rest.cut_text("号室")
    rest = try after
    if last_is(trim_end(before), numeral.is_numeral) { return (text.trim_suffix(rest), rest) }
  }
}

expect cut("A号室 二〇一 号室 102号室") == ("A号室 二〇一 号室", " 102号室")
expect cut(each("A号室", "101号", "号室101")) is none
