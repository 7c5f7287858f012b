# Reviews

## 2027-01-08, of de03426

Each table is the sample town's, with any lines that are shown. Answers leave out the town's name.

### Bugs, worst first

**1. A space after a 丁目's number can put an address in the wrong district.** With:

    DISTRICT 栄町 lots 1-500
    DISTRICT 栄町二丁目 lots 1-500

- Input: `栄町2 101番地`, `栄町二 101番地` or `栄町二　百一番地`.
- Right answer: `review`, with `栄町二丁目101番地` among the candidates, since 番地 marks 101 as the lot.
  NOTES.md sends a 丁目 that's left out to review if the shorter name has that lot too, and says that
  "`本町2 101` is never accepted as a lot and its branch". `栄町2 101`, `栄町2-101番地` and `栄町2・101番地`
  all get `several_districts`.
- The program: `ok`, `栄町2番地101`, which is somebody else's lot.
- It also happens before の. With just `FORMER 本町 三番町`, `本町2 3の101` gives `ok`, `三番町2番3号 101号室`,
  while `本町2-3の101` goes to review with `本町二丁目3番101号` as a candidate. Both cases are older than
  the ticket on dots and spaces.

**2. Floors or rooms after 番地 and a space become the lot's branch.**

- Input: `五日市5番地 1・2階` (floors 1 and 2), `五日市5番地 1.5階` and `五日市5番地 101・102号室`.
- Right answer: `review`, as each got before the ticket, which says that "marks and spaces after 番 or
  番地" are read as before. Nothing shows that the first number is a branch: `五日市5番地 1` and
  `五日市5番地 1、2階` go to review.
- The program: `ok`, as `大字五日市5番地1 2階`, `大字五日市5番地1 5階` and `大字五日市5番地101 102号室`.
  NOTES.md allows that for a typed dash, as in `5番地 3-2F`, but a dot counts as one only after a branch.
- It can give a neighbor's new address, against rule 12. With the lines below, `六地蔵88番地 2階` gives
  `本町一丁目5番1号 2階`, but `六地蔵88番地 1・2階` gives `ok`, `本町二丁目6番2号 2階`.

      RENUMBER 六地蔵 88 本町一丁目 5-1
      RENUMBER 六地蔵 88-1 本町二丁目 6-2

**3. A table whose `END` has no final newline is dropped without a reply.**

- Input: `LOAD` with a good token, the sample town, and `END` with no newline. The client then closes
  its sending side, and reads.
- Right answer: the error `unfinished_line`, which README.md gives for "no final newline". An
  `ADDRESS` or `LOAD` line without one gets it.
- The program: closes the connection with no reply. The table isn't loaded, and the clerk isn't told.

### For the owner to decide

The rules allow these, or don't cover them. Each is accepted, so no clerk sees it.

| Typed | Accepted as | The doubt |
|-|-|-|
| `五日市5 3コーポ桜101` | `5番地 3コーポ桜 101号室` | The branch is lost, so a `RENUMBER` line for it is missed too. |
| `五日市5 2 階`, `五日市5 2 F` | `5番地2 階`, `5番地2 F` | A floor becomes a branch. These went to review before the ticket. |
| `五日市105・106番地` | `105番地106` | It may mean two lots. |
| `五日市5 101 102号室` | `5番地101 102号室` | Only a space comes before a branch of 100 or more. |
| `五日市12O番地`, with a letter O | `12番地 O番地` | A slip for lot 120 gives lot 12. |
| `本町1.2.3 桜荘.101` | `2番3号 桜荘. 101号室` | `桜荘・101` gives `桜荘`, so one home has two standard forms. |
| `本町1-2-3 桜荘101 090-1234-5678` | `2番3号 桜荘101 090-1234 5678号室` | A phone number's end becomes the apartment. |
| `五日市5 012` | `5番地12` | It may be an apartment, as NOTES.md asks. |
| `本町十 2-3-101`, with 十丁目 and 十二丁目 listed | `本町十丁目2番3号 101号室` | It used to be accepted in 十二丁目, as NOTES.md says. |

Also:
- With `RENUMBER 三番町 500-1 三番町 9-9`, `五軒家500-1` goes to review with only `三番町500番1号`, which
  doesn't exist. The clerk isn't shown the new address, since 500 is no listed block.
- The very large reply that README.md warns of is real: one line got 201,000 candidates, in 127 MB.
- With 40,000 districts whose names all match each other, one address ran for 10 seconds, and then its
  connection was reset. No real town has such a table.

### What else was tried

None of this found a bug in the built server:
- 300,000 addresses with dots and spaces, in four numeral styles and under competing names, against
  their spelling with dashes. They differed only under rule 10.
- 600,000 jumbled addresses. Each accepted one's changes led to its standard form, and that form came
  back unchanged.
- Wrong tokens, a table sent twice in one load, CRLF, bad UTF-8, and the longest and overlong lines.
- Two clerks loading 50,000 `RENUMBER` lines each during a stream, and twelve kills around loads. Each
  answer came from one whole table, and no confirmed table was lost.
- A table of 100,000 former names, which loaded in under a second.
