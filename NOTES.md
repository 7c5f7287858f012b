# Notes

## Rules that must always hold
1. A numeral that is part of a listed place name is never converted, in my building's name too.
2. A former name that now covers several districts goes to review, unless the block number settles it,
   or a `RENUMBER` line for the lot and branch does.
3. An address already in standard form, such as any that the server has returned as accepted, comes back
   exactly the same, with no changes.
4. No address is accepted into a district or a block that the town doesn't have.
5. Nothing in my address is changed without my being told, not even a dot or a space.
6. Addresses are judged by one whole table that a clerk loaded, and a confirmed table is never lost.
7. One building and apartment get one standard form, whichever marks I type between them.
8. An address gets the same standard form whether its voicing marks are joined or separate.
9. An accepted address never has a number followed by 号室 inside its building's name.
10. A number that only spaces part from my lot, and that a dash joins to a word, is never accepted as the
    lot's branch.
11. My address is renumbered only to the one new address that the table gives my exact lot and branch,
    never to a neighbor's. A lot that the table renumbers is never accepted under its old number.
12. A dot or a space that's read as a dash never joins my two numbers into one.
13. My floor is never accepted as my house or my lot's branch when I type 階 or F straight after it.

## Other rules

### The standard form
- An address with a former name, an unlisted block or a renumbered lot isn't in standard form, however
  it's laid out. Nor is one whose voicing marks would be joined, so where only a standard form is let off
  rules 1 and 2, those win over rule 8.
- A name can be both a district's and a former name, in any spelling, with one block under both. Such an
  address goes to review by rule 2, unless it's exactly in the district's standard form, where rule 3 wins.
- Rule 3 covers these buildings' names only inside 「」. As they stand, they go to review, or lose a number
  to the apartment or the branch:
  - one that's only a number, or begins with a number and a space or a dash, such as `八千`, `一二三 ハイツ`
    or `7-ELEVEN`
  - one whose end reads as an apartment, such as `パレス2000` or `メゾン-2`, if no apartment follows it
  - one that begins in a way that "Buildings" below refuses, such as `一番地ハイツ`, `+桜` or `外2号館`.

### Place names
- Place names match whatever their spaces, widths, numeral styles and separate voicing marks, with or
  without a leading 大字, and across ケ/ヶ/ヵ/が/ガ, ノ/の/之 and ツ/ッ/つ. But a name's last numeral has to be
  typed in kanji. Returning the listed `三番町` for a typed `3番町` isn't a conversion under rule 1.
- A numeral that spells a longer listed name, in any style, is never accepted as a block outside a
  standard form. If 本町 and 本町三番 are listed, `本町3番9` goes to review, but `本町3番地9` doesn't.
- If two districts' names match each other, as 三道 and 参道 do, one that's typed as it's listed is
  the one that's meant. Failing that, it's those whose numerals are typed as they're listed.
- The town's name may be left out. But if the prefecture or county is typed, what follows has to be
  the town's name or a former name that isn't a district's too, since a neighboring town may share a
  district's name. A district that matches there still counts against the former name, under rule 2.
- 丁目 may be left out, as in `本町2-3-4`. That goes to review if 本町 has a block or lot 2 as well, or a
  `RENUMBER` line for lot 2 with any branch.
- A 丁目's number may be typed in digits after kanji numerals, with or without spaces. It matches if
  writing just those digits in kanji spells a listed name, current or former. So `十余二3丁目` and
  `十余二3-1-2` match 十余二三丁目, but `十余二13丁目` doesn't. `十余二十三丁目` does, since 二十三 and 二三
  are one number in two styles.
- The districts suggested for an unreadable address come from at most 20 names that begin like it, and
  include those that the names' `RENUMBER` lines lead to.

### Dots and spaces for dashes
- A dot is ・ ･ . or ．. One dot between two numbers, with or without spaces, counts as a dash after a
  丁目's number whose 丁目 is left out, after a block or lot, and after a house or branch.
- Spaces alone count in the first two places, if a space, a dash, a dot or the address's end follows the
  second number. They don't before a house or branch of three digits or more, such as 101 or 012.
- Neither counts straight after 番, 番地 or 号, but the dot in `5番地3・101` does.
- The address then gets the answer that it would with dashes, unless that would break rule 1, or its branch
  is in doubt as the next section says.
- Any numeral after a dot is a number, so `本町1.2.3.2F` is accepted and `五日市5・三井ビル` is `unclear_numbers`.
- Where a number may be a lot, a 丁目 or a name's end, a dot that's a dash for one is a dash for all. So
  `十余三・10` is read as `十余三-10` if 十余 or 十余三丁目 is listed, and not if only 十余三 is.
- Spaces are judged for each. But if the number before them may be a listed 丁目, and the one after would be
  accepted as the shorter name's house or branch, the address gets the answer that it would with a dash.
  With 栄町 and 栄町二丁目 listed, `栄町2 101` and `栄町2 101番地` go to review, and `栄町2 2F` is on lot 2.
- A 丁目 that's left out isn't matched across a space that counts as a dash. So `十余二 3-1-2` doesn't match
  十余二三丁目 if 十余二丁目 is listed, or if 十余 is and 十余二 isn't.

### Houses and branches in doubt
- `5番地 101` and `5番地 101号` go to review, since the 101 may be a branch or an apartment.
- Under rule 10, `5番地 2-B棟`, `5 7-ELEVEN` and `5番地 3-一番館` are `unclear_numbers`, with the branch as a
  candidate, even with spaces around the dash. What begins with a digit is no word, so `5番地 3-101`,
  `5番地 2-1号棟` and `5番地 3-2F` are accepted.
- A number between spaces and a dot that joins it to another number is in the same doubt, since it may be
  the first of two floors or rooms. That's so for `5番地 1・2階` and even `5 3・101`. If no `RENUMBER` line
  has that branch, the reason may be `not_renumbered`.
- Neither of those two doubts applies to a block's house, or to a branch that's joined to its lot, as in
  `5番地3-桜荘` and `5番地1・2階`.
- Digits joined to 番地 are the branch even if they run into a name, unless they're a floor's. Kanji numbers
  that run straight into a name, as in `三ノ四三井ビル`, go to review.
- A floor is any number that 階 follows directly, or F in either case or width with no Latin letter after
  it. It's read alike with or without a space after it. So `五日市5-2階東側` and `五日市5Fビル` go to review,
  and `本町1-2-3-2階東側` is accepted. `五日市5-2FUJIビル` and `五日市5-2FA室` get the branch 2.
- Spaces between a house or branch and a 階 or F that ends the address send it to review, unless it's in
  standard form. If more follows, as in `五日市5-2 階東側`, that's taken for a name.
- If a kanji follows 号室 directly, the 室 may begin a name. Where a space after 号 would get the address
  accepted with that number as its house or branch, it's `unclear_numbers`, with that address among the
  candidates. So `五日市1234番5号室町ビル` and `五日市5-101号室山田様方` go to review. Otherwise the number
  is the apartment.
- A short number and 号 that run into a word, as in `1号倉庫`, may begin a building's name, and so may any
  number with 号線, 号店 or 号地. That's the name in a standard layout, and otherwise goes to review.

### Buildings
- A building's name keeps its numerals, the marks inside it, and a kanji's variant form, such as U+FA19.
  Its letters and digits become narrow, and its katakana wide. A kana and a voicing mark straight after it
  (U+3099, U+309A, ゛ or ゜) become the one voiced kana, if there is one.
- After any numerals, Roman ones included, a building's name has to begin with a letter, (, 「, ㈱ or ㈲,
  and not with 番地 or a lone 室. Other opening brackets, double quotes and @ & ☆ ★ may come before that.
- In either kind of district, an address is `unreadable_numbers` if its building's name would begin with a
  word that describes the lot. That's a lone 先, 地先, 内, 外, 甲, 乙, 丙 or 丁, with or without の before it,
  or a lone のイ, のロ or のハ. ノ and 之 count as の, and spaces may follow it. So `5番地3先` goes to review,
  but `5番地 3先` has a building 3先.
- Such a word is lone if what comes next is the name's end, a space, or a number, with or without a dash
  or の before it. Any numeral counts, so `内一色ハイツ` goes to review just as `外二筆` does.
- A building's name with an invisible formatting character, such as a zero-width space, goes to review.

### Apartments
- An apartment may come before its building, and keeps its leading zeros. Between the two, any run of
  spaces, dashes and the marks ・ 、 , / #, in either width, is dropped. A letter before the apartment is
  the building's, so `桜荘B-201` becomes `桜荘B 201号室`.
- A ー or ｰ straight after kana is the name's long vowel, and a hyphen never is. So `サンハイツー101` becomes
  `サンハイツー 101号室`, and `サンタワ-101` becomes `サンタワ 101号室`.
- A number followed by 号室 is the apartment wherever it stands, and words after it join the building's
  name. So `サンハイツ二〇一号室 山田様方` becomes `サンハイツ 山田様方 201号室`. Without 号室, a number in the
  middle stays in the name.
- What follows 号室 has to be words. `桜荘101号室の2` is `unreadable_numbers`, and so are words that end in
  what could only be another apartment, as in `桜荘101号室 東館102`.
- Round brackets are dropped from around that apartment, or around it and all of the building, as in
  `(桜荘101号室)山田様方`. Other brackets keep to what else they enclose, so `桜荘(東館101号室)` becomes
  `桜荘(東館) 101号室`. If they'd be left empty, as in `桜荘「101号室」`, that's `unreadable_numbers`.
- A lone 室 marks an apartment, as in `5-101室`. But 室町 and 三室 begin a name.
- Three or four Arabic digits joined to a building's name are its apartment, and so are three kanji digits
  with a 〇. A short number after 第, or a single kanji numeral, belongs to the name. Any other count, as
  in `メゾン21` or `桜荘一一〇二`, goes to review.
- A short number after a name and a space, a dash or # is an apartment. Straight after ・ 、 , or /, it goes
  to review unless it has 号室, 号 or 室. So does a kanji number with no 〇, after any of them, or before its
  building with no dash to link it to the house.
- A number of three digits or more between a house and a name is the apartment, so `2番3号 109 ビル`
  becomes `2番3号 ビル 109号室`. A short third number, as in `3-4-5`, goes to review.
- A number that changes its style, as `1〇1` does, goes to review. But one kanji before an apartment's
  digits ends the building's name, as in `コーポ第三5号室`.
- A kanji number of up to three digits before 号室 is all the apartment's, so `ハイツ丸八二号室` becomes
  `ハイツ丸 82号室`. But by rule 1, no apartment is accepted with a numeral of a listed name, current or
  former. With 十余三 listed, `コーポ十余三一号室` is `unclear_numbers`, and `コーポ十余三 1号室` is a candidate.
- That name may have any spelling that keeps its numerals as they're listed and has no spaces. So
  `コーポ十余参一号室` and `コーポ十余 三一号室` are apartment 31. The town's own name isn't looked for there,
  and nor is any name among the numerals of a lot, a block, a house or a branch.

### Renumbering
- A former name's block and house numbers carry over as they are, unless they're renumbered.
- An address matches a `RENUMBER` line if its name, lot and branch are the line's. No branch matches only
  no branch. The name is found as a former name is, and the numbers are read as in a district of lots,
  so those in doubt go to review.
- One match is accepted as the new address, with its building and apartment, whatever the name's `FORMER`
  lines say, and even if its district of lots still lists the lot.
- If the name is a district of blocks that has the block too, either may be meant. That's
  `several_addresses`, unless it's exactly in standard form, or the two are the same address.
- Where a `FORMER` line carries an address over to a district of lots, or to a listed block, that
  district's `RENUMBER` lines count as they do when its own name is typed. So `五軒家14-2` goes to review if
  `三番町14-2` does. A line with no ranges covers the renumbered lots that its district of lots no longer lists.
- If a name has `RENUMBER` lines and none matches, they're ignored where the name's own district has the
  number, or where a `FORMER` line covers it and that lot has no `RENUMBER` line under this name.
  Otherwise it's `not_renumbered`. The candidates are that lot's new addresses or, if there are none or
  over 20 different ones, just the districts that the name's `RENUMBER` lines lead to.
- In any review's candidates, new addresses stand in place of an old one, and keep the building and
  apartment.

### Tables
- A `RENUMBER` line's name may be spelled as a `DISTRICT` or `FORMER` line above or below it is. A district
  and a former name that match, as 大字五日市 and 五日市 do, share their `RENUMBER` lines. A former name that
  matches several districts keeps its own.
- Where two of a table's lines clash, the later is at fault.
- If two clerks load at once, the table that's saved last replaces the other.
