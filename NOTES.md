# Notes

## Open questions
- **Which standard form?** SPEC.md names none. This program uses the form of a resident's record:
  the town's full name, the district as the clerks listed it, and then narrow digits, as in `3番4号`.

## Rules that must always hold
1. A numeral that is part of a listed place name is never converted.
2. A former name that now covers several districts goes to review, unless the block number settles it.
3. An address already in standard form comes back exactly the same.
4. No address is accepted into a district or a block that the town doesn't have.
5. Nothing in my address is changed without my being told.
6. Addresses are judged by one whole table that a clerk loaded, and a confirmed table is never lost.
