# Reviews

## 2027-01-08, of de03426

Each table is the sample town's, with any lines that are shown. Answers leave out the town's name.

### Bugs, worst first

**1. A space after a 丁目's number can put an address in the wrong district.** With:

    DISTRICT 栄町 lots 1-500
    DISTRICT 栄町二丁目 lots 1-500

- Input: `栄町2 101番地`, `栄町二 101番地` or `栄町二　百一番地`.
- Right answer: `review`, with `栄町二丁目101番地` among the candidates, since 番地 marks 101 as the lot.
  NOTES.md sends a 丁目 that's left out to review if the shorter name has that lot too, and says that
  "`本町2 101` is never accepted as a lot and its branch". `栄町2 101`, `栄町2-101番地` and `栄町2・101番地`
  all get `several_districts`.
- The program: `ok`, `栄町2番地101`, which is somebody else's lot.
- It also happens before の. With just `FORMER 本町 三番町`, `本町2 3の101` gives `ok`, `三番町2番3号 101号室`,
  while `本町2-3の101` goes to review with `本町二丁目3番101号` as a candidate. Both cases are older than
  the ticket on dots and spaces.

**2. Floors or rooms after 番地 and a space become the lot's branch.**

- Input: `五日市5番地 1・2階` (floors 1 and 2), `五日市5番地 1.5階` and `五日市5番地 101・102号室`.
- Right answer: `review`, as each got before the ticket, which says that "marks and spaces after 番 or
  番地" are read as before. Nothing shows that the first number is a branch: `五日市5番地 1` and
  `五日市5番地 1、2階` go to review.
- The program: `ok`, as `大字五日市5番地1 2階`, `大字五日市5番地1 5階` and `大字五日市5番地101 102号室`.
  NOTES.md allows that for a typed dash, as in `5番地 3-2F`, but a dot counts as one only after a branch.
- It can give a neighbor's new address, against rule 12. With the lines below, `六地蔵88番地 2階` gives
  `本町一丁目5番1号 2階`, but `六地蔵88番地 1・2階` gives `ok`, `本町二丁目6番2号 2階`.

      RENUMBER 六地蔵 88 本町一丁目 5-1
      RENUMBER 六地蔵 88-1 本町二丁目 6-2

**3. A table whose `END` has no final newline is dropped without a reply.**

- Input: `LOAD` with a good token, the sample town, and `END` with no newline. The client then closes
  its sending side, and reads.
- Right answer: the error `unfinished_line`, which README.md gives for "no final newline". An
  `ADDRESS` or `LOAD` line without one gets it.
- The program: closes the connection with no reply. The table isn't loaded, and the clerk isn't told.

### For the owner to decide

The rules allow these, or don't cover them. Each is accepted, so no clerk sees it.

| Typed | Accepted as | The doubt |
|-|-|-|
| `五日市5 3コーポ桜101` | `5番地 3コーポ桜 101号室` | The branch is lost, so a `RENUMBER` line for it is missed too. |
| `五日市5 2 階`, `五日市5 2 F` | `5番地2 階`, `5番地2 F` | A floor becomes a branch. These went to review before the ticket. |
| `五日市105・106番地` | `105番地106` | It may mean two lots. |
| `五日市5 101 102号室` | `5番地101 102号室` | Only a space comes before a branch of 100 or more. |
| `五日市12O番地`, with a letter O | `12番地 O番地` | A slip for lot 120 gives lot 12. |
| `本町1.2.3 桜荘.101` | `2番3号 桜荘. 101号室` | `桜荘・101` gives `桜荘`, so one home has two standard forms. |
| `本町1-2-3 桜荘101 090-1234-5678` | `2番3号 桜荘101 090-1234 5678号室` | A phone number's end becomes the apartment. |
| `五日市5 012` | `5番地12` | It may be an apartment, as NOTES.md asks. |
| `本町十 2-3-101`, with 十丁目 and 十二丁目 listed | `本町十丁目2番3号 101号室` | It used to be accepted in 十二丁目, as NOTES.md says. |

Also:
- With `RENUMBER 三番町 500-1 三番町 9-9`, `五軒家500-1` goes to review with only `三番町500番1号`, which
  doesn't exist. The clerk isn't shown the new address, since 500 is no listed block.
- The very large reply that README.md warns of is real: one line got 201,000 candidates, in 127 MB.
- With 40,000 districts whose names all match each other, one address ran for 10 seconds, and then its
  connection was reset. No real town has such a table.

### What else was tried

None of this found a bug in the built server:
- 300,000 addresses with dots and spaces, in four numeral styles and under competing names, against
  their spelling with dashes. They differed only under rule 10.
- 600,000 jumbled addresses. Each accepted one's changes led to its standard form, and that form came
  back unchanged.
- Wrong tokens, a table sent twice in one load, CRLF, bad UTF-8, and the longest and overlong lines.
- Two clerks loading 50,000 `RENUMBER` lines each during a stream, and twelve kills around loads. Each
  answer came from one whole table, and no confirmed table was lost.
- A table of 100,000 former names, which loaded in under a second.

## 2027-01-08, a second review, of 274fe98

This one looked at buildings' names that resemble an address, and at the saved table. The code hasn't
changed since the review above, so its bugs stand. Tables and answers are shown as they are there, and
六地蔵 has the two `RENUMBER` lines of its bug 2, for lots 88 and 88-1.

### Bugs, worst first

**1. A floor becomes the house or the branch if a word follows it directly.**

- Input: `五日市5-2階山田様方`, `五日市5-2階東側`, `五日市5-2F事務所` and `本町1-2-32階A室`, which is
  `本町1-2-3 2階A室` without its space.
- Right answer: `review`, as for `五日市5-2階`, `五日市5-2階 山田様方`, `五日市5-2F` and `本町1-2-32階`. What
  follows the floor does nothing to show that its number is a house or a branch.
- The program: `ok`, as `大字五日市5番地2 階山田様方`, `大字五日市5番地2 階東側`, `大字五日市5番地2 F事務所` and
  `本町一丁目2番32号 階A室`. Each has lost its floor, and the last is house 32 in place of house 3.
- `六地蔵88-2階山田様方` (second floor, lot 88) gives `ok`, `本町二丁目6番2号 階山田様方`, if the second line is
  for 88-2. That's a neighbor's new address, against rule 12.

**2. After 号, a name that begins with 室 loses that character, and the branch becomes an apartment.**

- Input: `五日市1234番5号室町ビル` and `五日市5番4号室田様方`.
- Right answer: `大字五日市1234番地5 室町ビル` and `大字五日市5番地4 室田様方`, or `review` with those among the
  candidates. NOTES.md says that "室町 and 三室 begin a name", and `五日市5-4室町ビル` and
  `五日市5番4号山田様方` keep their branch. README.md does make any number before 号室 the apartment, but
  here that accepts the wrong lot, even if 室町 is a listed district.
- The program: `ok`, as `大字五日市1234番地 町ビル 5号室` and `大字五日市5番地 田様方 4号室`. `六地蔵88番2号室町ビル`
  gets lot 88's new address, even if 88-2 has a line of its own.
- In a district of blocks, `本町一丁目2番3号室町ビル` gets `missing_house`, and its only candidate is
  `本町一丁目2番 町ビル 3号室`.

**3. A listed name's numeral is converted where a building is named after the place.** With:

    DISTRICT 十余三 lots 1-500

- Input: `十余三5 コーポ十余三一号室` and `十余三5 コーポ十余三十二号室`.
- Right answer: apartments 1 and 12 of `コーポ十余三`, or `review`. SPEC.md and rule 1 say that a numeral
  that's part of a listed place name is never converted. NOTES.md allows this cut for `ハイツ丸八二号室`,
  but 丸八 isn't listed, and it makes no exception to rule 1.
- The program: `ok`, as `十余三5番地 コーポ十余 31号室` and `十余三5番地 コーポ十余 32号室`.

**4. With a narrow kana or ガ, a number in a place's name is accepted as the lot.** With or without:

    DISTRICT 大字五日市字四ケ谷 lots 1-900

- Input: `五日市4ｹ谷101` and `五日市4ガ谷101`. `五日市4ﾂ谷101` and `五日市3ﾉ割101` go the same way.
- Right answer: `review`, as with ケ, ヶ, が, ツ and ノ. NOTES.md treats those spellings and widths as one.
- The program: `ok`, as `大字五日市4番地 ケ谷 101号室` and `大字五日市4番地 ガ谷 101号室`, for lot 101 of 四ケ谷.

**5. An overlong address with no final newline gets no reply.** This is like bug 3 of the first review.

- Input: `ADDRESS ` and 5,000 letters, after which the client closes its sending side.
- Right answer: `too_long` or `unfinished_line`. Either fault alone gets its error.
- The program: closes the connection with no reply.

### For the owner to decide

The rules allow these, or don't cover them. Each is accepted, so no clerk sees it.

| Typed | Accepted as | The doubt |
|-|-|-|
| `五日市5番地十二コーポ桜101` | `5番地 十二コーポ桜 101号室` | The branch 12 is lost. |
| `五日市五番地の弍`, or `ノニ` in katakana | `5番地 の弍`, `5番地 ノニ` | The branch 2 is lost. 弐 is a numeral, but 弍 and 丗 aren't. |
| `本町1-2-3 桜荘二◯一号室`, with U+25EF | `桜荘二◯ 1号室` | It's apartment 201, as it is with ○, U+25CB. |
| `本町1-2-3 桜荘101・102号室` | `桜荘101 102号室` | The first of two apartments joins the name. |
| `本町1-2-3 本町1-2-3` | `2番3号 本町1-2 3号室` | An address that's pasted twice gains an apartment. |
| `本町1-2-3 5101234` | `2番3号 5101234号室` | It's a postal code. |
| `五日市5番地他2筆`, `五日市5番地及び6番地` | `5番地 他2筆`, `5番地 及び6番地` | These are several lots. `外2筆` goes to review. |
| `栄12番地3`, with 栄 (blocks) and 大字栄 (lots) listed | `栄12番3号` | 番地 suggests 大字栄, whose `RENUMBER` line for 12-3 is passed over. |
| `堺町1-2-3号`, with 堺町 (lots) and 堺町一丁 listed | `堺町1番地2 3号室` | Only 丁目 may be left out, and not 丁. |

Also:
- `TOWN 三重県 三重郡 八千代町 #2027年版` loads, and the comment becomes part of every standard form.
- A blank line in a stream gets `unknown_command`, which ends the stream.
- If the saved file is cut short after a kill, the server can start with an earlier table, and only its
  log tells of the cut. After a clean stop, it refuses to start in that case.

### What else was tried

None of this found another bug:
- 135,000 addresses with awkward buildings, in both widths and with both kinds of separate voicing mark.
  Of their candidates, 18,000 were sent again, and each complete one came back the same.
- Tables saved by the builds of dcc7643, 410013f and 4e499a8, and then opened by this one.
- A saved file with a flipped bit, a data folder reached through a link or replaced while in use, and a
  second server on one folder.
- Sixty loads of 55,000 `RENUMBER` lines and then a restart. They took 147 MB of memory and 13 MB of disk.
- One stream of 1,500,000 addresses, which took 24 seconds and 8 MB, and streams of the costliest lines.
- A large table behind a wrong token, and a table over the limit. Each got its error.
