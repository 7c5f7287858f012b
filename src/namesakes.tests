import random
import ./generators { any_word, jumble }
import ./samples { sample_town, town_of }

test "a run isn't searched if a word follows its numerals in each listed name" {
  expect not may_overlap(sample_town(), "三一", "号室")
  expect may_overlap(sample_town("DISTRICT {each("十余三", "三室")} lots 1"), "三一", "号室")
}

test "the shortcut never skips a search that would find a name" (seed: u64) {
  var rng = random.new(seed)
  start = any_word(edit rng, "~ 東 十余 二条西")
  number = any_word(edit rng, "三 参 十 八千 二〇一 3 ２１")
  end = any_word(edit rng, "~ ~ 号 室 号室町 町 番町 -東 ・東 ー")
  name = start + number + end
  can_be_listed = not last_is(name, numeral.is_arabic)
  town = town_of("TOWN 町\nDISTRICT {name}{if can_be_listed { "" } else { "号" }} lots 1")
  for _ in 0..20 {
    more = if numeral.starts_with_arabic(number) { "~ ~ 1 ２" } else { "~ ~ 一 十" }
    before = any_word(edit rng, "~ コーポ") + start
    run = any_word(edit rng, more) + number + jumble(edit rng, more, 2)
    after = any_word(edit rng, "~ 号 室 号室 号室町 _号室 -東 ・東 ー _町")
    expect overlaps(town, before, run, after) == search(town, before, run, after)
  }
}
