# Notes

## Rules that must always hold
1. A numeral that is part of a listed place name is never converted, in my building's name too.
2. A former name that now covers several districts goes to review, unless the block number settles it,
   or a `RENUMBER` line for the lot and branch does.
3. An address already in standard form comes back exactly the same.
4. No address is accepted into a district or a block that the town doesn't have.
5. Nothing in my address is changed without my being told.
6. Addresses are judged by one whole table that a clerk loaded, and a confirmed table is never lost.
7. One building and apartment get one standard form, whichever marks I type between them.
8. An accepted address, sent again in its standard form, comes back exactly the same, with no changes.
9. An accepted address never has a number followed by 号室 inside its building's name.
10. A number that only spaces part from my lot, and that a dash joins to a word, is never accepted as the
    lot's branch.
11. An address gets the same standard form whether its voicing marks are joined or separate.
12. My address is renumbered only to the one new address that the table gives my exact lot and branch,
    never to a neighbor's.
13. A lot that the table renumbers is never accepted under its old number.
14. A dot or a space that's read as a dash never joins my two numbers into one.
15. Every dot and space that's taken out of my address shows in its changes.
16. My floor is never accepted as my house or my lot's branch when I type 階 or F straight after it.

## Other rules
- The standard form is that of a resident's record: the town's full name, the district as the clerks
  listed it, and then narrow digits, as in `3番4号`.
- A name can be both a district's and a former name, with one block under both. Such an address goes
  to review by rule 2, unless it's exactly in the district's standard form, where rule 3 wins. That's so
  however the table spells the two, as with a district 大字五日市 and a former 五日市.
- A name always comes back as it's listed, so a typed `3番町` or `2丁目` becomes the listed `三番町` or
  `二丁目`. That isn't a conversion under rule 1.
- A former name's block and house numbers carry over as they are, unless they're renumbered.
- Loading a table takes a clerk's token. Sending addresses doesn't.
- An address with a former name, an unlisted block or a renumbered lot isn't in standard form, however
  it's laid out.
- Place names match whatever their spaces, widths, numeral styles and separate voicing marks, with or
  without a leading 大字, and across ケ/ヶ/ヵ/が/ガ, ノ/の/之 and ツ/ッ/つ. List any other spelling, such as 澤
  for 沢, as a former name.
- A numeral that spells a longer listed name, in any style, is never accepted as a block outside a
  standard form. If 本町 and 本町三番 are listed, `本町3番9` goes to review, but `本町3番地9` doesn't.
- A name's last numeral has to be typed in kanji, and a listed name can't end in a digit.
- If two districts' names match each other, as 三道 and 参道 do, one that's typed as it's listed is
  the one that's meant. Failing that, it's those whose numerals are typed as they're listed.
- Two former names that would match each other are refused as `spelled_differently`.
- The town's name may be left out. But if the prefecture or county is typed, what follows has to be
  the town's name or a former name that isn't a district's too, since a neighboring town may share a
  district's name. A district that matches there still counts against the former name, under rule 2.
- A postal code isn't read, so an address that begins with one goes to review.
- 丁目 may be left out, as in `本町2-3-4`. If 本町 has a block or lot 2 as well, that goes to review.
- A 丁目's number may be typed in digits after kanji numerals, with or without spaces. It matches if
  writing just those digits in kanji spells a listed name, current or former, and every rule for other
  丁目 then applies. So `十余二3丁目` and `十余二3-1-2` match 十余二三丁目, but `十余二13丁目` doesn't.
  `十余二十三丁目` does, since 二十三 and 二三 are one number in two styles.
- A building's name keeps its numerals. Its letters and digits become narrow, and its katakana wide.
- In a building's name, a kana and a voicing mark straight after it (U+3099, U+309A, ゛ or ゜) become the
  one voiced kana, as a `dwelling` change. If there's none, the mark stays. A kanji's variant form, such
  as U+FA19, stays exactly as typed.
- A spelling whose voicing marks would be joined isn't a standard form. So where only a standard form is
  let off rules 1 and 2, it goes to review, and those rules win over rule 11.
- After any numerals, Roman ones included, a building's name has to begin with a letter, (, 「, ㈱ or ㈲,
  and not with 番地 or a lone 室. Other opening brackets, double quotes and @ & ☆ ★ may come before that.
- In either kind of district, an address goes to review as `unreadable_numbers` if its building's name
  would begin with a word that describes the lot. That's a lone 先, 地先, 内, 外, 甲, 乙, 丙 or 丁, with or
  without の before it, or a lone のイ, のロ or のハ. ノ and 之 count as の, and spaces may follow it.
- Such a word is lone if what comes next is the name's end, a space, or a number, with or without a dash
  or の before it. Any numeral counts, so `内一色ハイツ` goes to review just as `外二筆` does.
- `5番地 3先` is accepted with a building 3先, whose name doesn't begin with 先. `5番地3先` goes to review.
- A building's name with an invisible formatting character, such as a zero-width space, goes to review.
- A short number and 号 that run into a word, as in `1号倉庫`, may begin a building's name, and so may any
  number with 号線, 号店 or 号地. That's the name in a standard layout, and otherwise goes to review.
- `5番地 101` and `5番地 101号` go to review, since the 101 may be a branch or an apartment.
- `5番地 2-B棟` goes to review as `unclear_numbers`, with the branch as a candidate, even with spaces
  around the dash. `5番地3-桜荘` and `5番地 3-101` don't, and nor does `2番 3-桜荘` in a district of blocks.
- What begins with a digit is a number and not a word under rule 10, so `5番地 2-1号棟` and `5番地 3-2F`
  are accepted with the branches 2 and 3. `5番地 3-一番館` goes to review.
- A floor is a number that 階 follows directly, or F in either case or width with no Latin letter after
  it. It's read alike with or without a space after it, wherever it stands. So `五日市5Fビル` is
  `unreadable_numbers`, and `本町1-2-3-2階東側` is accepted.
- A lone 室 marks an apartment, as in `5-101室`. But 室町 and 三室 begin a name.
- A number that changes its style, as `1〇1` does, goes to review. But one kanji before an apartment's
  digits ends the building's name, as in `コーポ第三5号室`.
- Three or four Arabic digits joined to a building's name are its apartment, even in `パレス2000`. So
  are three kanji digits with a 〇. Any other count, as in `メゾン21` or `桜荘一一〇二`, goes to review,
  and so does a short third number, as in `3-4-5`.
- A number of three digits or more between a house and a name is the apartment, so `2番3号 109 ビル`
  becomes `2番3号 ビル 109号室`.
- Digits joined to 番地 are the branch even if they run into a name, so `5番地21世紀ビル` has the branch 21.
  A floor's aren't, by rule 16.
- A kanji number of up to three digits before 号室 is all the apartment's, so `ハイツ丸八二号室` becomes
  `ハイツ丸 82号室`, unless 丸八 is listed.
- Rule 3 doesn't cover a building named like the leftovers of an address. `一番地ハイツ`, `一二三 ハイツ`
  and `八千` before an apartment go to review, even in a standard layout.
- A short number after 第, or a single kanji numeral, that's joined to the end of a building's name
  belongs to the name.
- A short number after a space, a dash or # is an apartment. Straight after ・ 、 , or /, it goes to
  review unless it has 号室, 号 or 室. So does a kanji number with no 〇, after any of them,
  or before its building with no dash to link it to the house.
- An apartment may come before its building, and keeps its leading zeros. A letter before it counts
  as part of the building, so `桜荘B-201` becomes `桜荘B 201号室`.
- What follows 号室 has to be words. `桜荘101号室の2` goes to review as `unreadable_numbers`, and so do
  words that end in what could only be another apartment, as in `桜荘101号室 東館102`.
- Brackets that stay around an apartment keep to what else they enclose, so `桜荘(東館101号室)` becomes
  `桜荘(東館) 101号室`. If they'd be left empty, as in `桜荘「101号室」`, that's `unreadable_numbers`.
- The brackets in `(桜荘101号室)山田様方` are around all of the building, and are dropped, although 山田様方
  then joins its name.
- Kanji numbers that run straight into a name, as in `三ノ四三井ビル`, go to review.
- The districts suggested for an unreadable address come from at most 20 names that begin like it.
- If two clerks load at once, the table that's saved last replaces the other.

### Dots and spaces for dashes
- A dot is ・ ･ . or ．. One dot between two numbers, with or without spaces, counts as a dash after a
  丁目's number whose 丁目 is left out, after a block or lot, and after a house or branch.
- Spaces alone count in the first two places, if a space, a dash, a dot or the address's end follows the
  second number. They don't before a house or branch of 100 or more, or one that's padded with zeros to
  three digits or more.
- The address then gets the answer that it would with dashes, unless that would break rule 1 or 10. So
  `五日市5 7-ELEVEN` goes to review.
- Nor is a number accepted as a branch if only spaces part it from the lot, or its 番 or 番地, and a dot
  joins it to another number. If no `RENUMBER` line has that branch, the reason may be `not_renumbered`.
- Any numeral after a dot is a number, so `本町1.2.3.2F` is accepted and `五日市5・三井ビル` is `unclear_numbers`.
- A dot or a space straight after 番, 番地 or 号 isn't between two numbers. The dot in `5番地3・101` is.
- Where a number may be a lot, a 丁目 or a name's end, a dot that's a dash for one is a dash for all. So
  `十余三・10` is read as `十余三-10` if 十余 or 十余三丁目 is listed, and not if only 十余三 is. Spaces are
  judged for each, so `本町2 101` is never accepted as a lot and its branch.
- A 丁目 that's left out isn't matched across a space that counts as a dash. So `十余二 3-1-2` doesn't match
  十余二三丁目 if 十余二丁目 is listed, or if 十余 is and 十余二 isn't. With 本町十丁目 and 本町十二丁目 listed,
  `本町十 2-3-101` is accepted as `本町十丁目2番3号 101号室`.

### Renumbering
- An address matches a `RENUMBER` line if its name, lot and branch are the line's. No branch matches only
  no branch. The name is found as a former name is, and the numbers are read as in a district of lots,
  so those in doubt go to review.
- One match is accepted as the new address, with its building and apartment, whatever the name's `FORMER`
  lines say. Several go to review as `several_addresses`.
- A matching address in a district of lots is renumbered even if the district still lists the lot. So is
  one that a `FORMER` line carries over to that district. A `FORMER` line with no ranges covers the
  renumbered lots that its district of lots no longer lists.
- If the name is a district of blocks that has the block too, either may be meant. That's
  `several_addresses`, unless it's exactly in standard form, or the two are the same address.
- Where a `FORMER` line carries an address over to a listed block, that district's `RENUMBER` lines count
  as they do when its own name is typed. So `五軒家14-2` goes to review if `三番町14-2` does.
- If a name has `RENUMBER` lines and none matches, they're ignored where the name's own district has the
  number, or where a `FORMER` line covers it and that lot has no `RENUMBER` line under this name.
  Otherwise it's `not_renumbered`. The candidates are that lot's new addresses or, if there are none or
  over 20 different ones, just the districts that the name's `RENUMBER` lines lead to.
- A lot with a `RENUMBER` line for any branch is one that its name has. So if 本町 has a line for lot 2,
  `本町2-3-4` goes to review, and if it has only others, that's 本町二丁目.
- In any review's candidates, new addresses stand in place of an old one, and keep the building and
  apartment. The districts suggested for a name include those that its `RENUMBER` lines lead to.
- A district and a former name that match, as 大字五日市 and 五日市 do, share their `RENUMBER` lines. A
  former name that matches several districts keeps its own.
- A `RENUMBER` line's name may be spelled as a `DISTRICT` or `FORMER` line above or below it is. If it's
  spelled as none is, it can't match any other listed name.
- Where two of a table's lines clash, the later is at fault.
- A table's limit is 2 MiB, however many `RENUMBER` lines it has.
