// Says when a house number, or a lot's branch, is too doubtful to accept. There are three kinds of
// doubt, and a new one belongs with the first kind that knows enough to see it.
//
// 1. The text after the name shows it, as when the 101 of "5番地 101" may be an apartment.
//    `numbers.read` meets these as it cuts the text, and says so in `Numbers.is_clear`.
// 2. It depends on how the district is numbered. `is_certain_in` adds these for each reading.
// 3. It takes the whole table, since it's what a slightly different spelling would mean.
//    `review_by_respelling` looks for these once the address has been judged as it was typed.
//
// None of them counts against an address that's already in standard form.
part of rewrite

// ## Doubts that depend on the district's numbering

// A block needs a house, but a lot needs no branch, so its second number is more often in doubt.
fn is_certain_in(found: Numbers, numbering: Numbering) -> Bool {
  found.is_clear and not (numbering is :lots and branch_may_begin_dwelling(found))
}

// Returns whether only spaces come before the branch, and a dash joins it to a word, as in
// "5番地 7-ELEVEN", or a dot to another number, as in "5番地 1・2階".
fn branch_may_begin_dwelling(found: Numbers) -> Bool {
  found.house is some(branch)
    and first_is(branch.text, c => c.is_space())
    and trim_start(branch.text).chars.all(numeral.is_numeral)
    and (begins_with_dash_and_word(found.dwelling.text)
      or dashes.begins_with_dot(found.dwelling.text))
}

// Returns whether the text begins with a dash and a word, as "-B棟" and "-一番館" do. "-101" and
// "-(二〇一号室)" have a number there.
fn begins_with_dash_and_word(text: Str) -> Bool {
  var after = trim_start(text)
  if not characters.is_dash(after.next_char() else return false) { return false }
  (_, body) = unicode.split_prefix_where(after, c => characters.is_gap(c) or c is '(' | '（')
  (run, rest) = numeral.split_first(body)
  if run.is_empty() { return true }
  if numeral.starts_with_arabic(run) { return false }
  markers.starts_with_part_of_building(rest)
    or (first_is(rest, characters.is_word_letter)
      and markers.after_apartment_marker(run, rest) is none)
}

// ## Doubts that another spelling raises

// Returns the review that takes the place of `outcome`, which is the address's own verdict.
fn review_by_respelling(town: Town, typed: Str, matches: [Match], outcome: Verdict) -> Review? {
  claim if outcome is :accepted(chosen) and survives_respelling(town, typed, chosen.house_span) {
    result is none
  }

  if outcome is :accepted(chosen)
      and review_with_dash(town, typed, chosen.house_span) is some(review) {
    return review
  }

  rival = try house_before_room(town, typed)
  verdict.review_beside(town.full_name(), all_readings(town, typed, matches), rival)
}

spec fn survives_respelling(town: Town, typed: Str, house: Span?) -> Bool {
  review_with_dash(town, typed, house) is none and house_before_room(town, typed) is none
}

// The 2 of 栄町2 101番地 may be a 丁目's number, just as it may with a dash for the space. A dash
// only adds that reading, so it can't get the address accepted as another.
fn review_with_dash(town: Town, typed: Str, house: Span?) -> Review? {
  dashed = try dashes.write_for_spaces(typed, (try house).start)
  if judge_respelled(town, dashed) is :review(review) { review } else { none }
}

// Returns what 1234番5号室町ビル is accepted as with a space after its 号, if 5号 is then its
// house.
fn house_before_room(town: Town, typed: Str) -> Reading? {
  (start, name) = try room.cut_before_name(typed)
  spaced_name = " {name}"
  :accepted(reading) = judge_respelled(town, start + spaced_name) else return none
  house = try reading.house_span
  if house.ends_just_before(spaced_name) { reading } else { none }
}

fn judge_respelled(town: Town, text: Str) -> Verdict {
  judge(town, text, text, places.find(town, text))
}
