# Notes

## Open questions about the spec
- **Can a feature run out?** The spec gives a table "features", and no amounts. So a table with
  wheelchair space suits any number of guests who need it, and each of them takes one seat.
- **What if time runs out after a seating is proved impossible, but before the conflict is
  trimmed?** The command says both things, and lists the conflict as far as it got, marked as not
  fully trimmed. That has an exit code of its own.
- **What if the households don't fit the tables even with no requests?** The trimmed conflict is then
  empty, so the command says that no request is to blame.
- **Is the `#` in `guests: Guest # 1, Cy` a comment?** The spec leaves the layout open, and either
  guess could give a wrong chart. So a comment after other text is a mistake if it has a comma or
  begins with a digit, even when it was meant as a comment. So is a `#` in a list that lacks a space
  and isn't a name's last number, as in `ramp #note` or `Guest #A`.
- **Is `Ann & Bob` or `Gus +1` one guest, and is `Al Smith, Jr.` two?** A wrong count overfills a
  table or gives a false "impossible", so these are mistakes. That also refuses one guest who's listed
  as `Gus +1` or `Friend of Ann and Bob`. The alternative is to accept them with a warning.
- **Should more slips be refused?** These look just like good lines, so they're taken as written:
  `Lee, Ann` is two guests, names with only tabs between them are one, `ramp and shade` is one
  feature, `table 1-3` is one table, and `table 1: 1, 200` has one seat and a feature called 200.

## Rules that must always hold
1. A chart seats every guest once, and never splits a household.
2. A chart never puts more guests at a table than it has seats.
3. A chart honors every request.
4. We're only told that a seating is impossible if it really is.
5. The requests that are named as a conflict are ours, and really can't all be met.
6. Dropping any one request of a trimmed conflict makes the rest of it workable.
7. A search that runs out of time says so, and claims nothing that it hasn't established. It
   doesn't give up, on a seating or on trimming, while there's time left.
8. Every table, seat, guest and request in the file reaches the search as written, or else the file
   is refused.

## Other rules
- One line is one request, however many guests it names, so a conflict keeps or drops it whole.
- A conflict lists its requests in the file's order. It may not be the smallest one there is.
- A need for a feature that no table has is a conflict, and not a mistake in the file.
- A file with no guests is a mistake. So is a request that names an unknown guest or one guest twice,
  and a `together` or `apart` with only one guest. Mistakes in requests' names are only reported once
  the other lines are right.
- No two tables, and no two households, can have the same name. A table may have 0 seats.
- A table's seats have no comma, so `1,200` is a mistake, and so is a feature such as `200 seats`. A
  comma before the colon of a `table` or a `needs` line is a mistake too.
- A guest's name can't have `&`, `+` or the word "and". After a comma, it can't be just Jr, Sr, II,
  III, IV, Esq, MD or PhD.
- No list can have a semicolon, another script's comma, or a comma inside brackets or double quotes.
- Invisible characters aren't printed, apart from joiners and the like in non-ASCII words.
- Lines end with LF or CR LF. Any other line break between two parts of a line is a mistake.
- The same file always gets the same answer, unless time runs out.
- The search leans toward the emptiest table, but a chart needn't be balanced. A guest may be alone at
  a table, and empty tables are listed too.
- The time limit covers searching and trimming, but not reading the file.
- Charts, conflicts and timeouts go to standard output, and mistakes to standard error.
