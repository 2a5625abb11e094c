# Notes

## Open questions about the spec
None.

## Rules that must always hold
1. A chart seats every guest who's coming once. It never splits a household or overfills a table, and
   it honors every request among those guests, whatever an old chart says.
2. We're only told that a seating is impossible if it really is. An old chart is never the reason.
3. The requests that are named as a conflict are ours, and really can't all be met. If the conflict is
   trimmed, dropping any one of them makes the rest of it workable.
4. A search that runs out of time says so, and claims nothing that it hasn't established. It doesn't
   give up, on a seating, on trimming or on moving fewer guests, while there's time left.
5. Every table, seat, guest and request in the file reaches the search as written, or else the file is
   refused. Only declined guests, and what's asked for them, are left out. Such a guest never takes a
   seat, and is never the reason that no seating is possible.
6. When we're told "the fewest possible", no seating that works moves fewer guests.
7. The changes list exactly the guests who moved, are new or are gone, with their true tables and count.
8. An indented heading in an old chart, as printed, never puts its guests at the table above.
9. A name that the rules call a head count or a pair never gets a single seat.

## Other rules

### Answers
- The same files always get the same answer, unless time runs out. The time limit covers all of the
  searching and trimming, but not reading the files.
- Charts, conflicts and timeouts go to standard output, and mistakes to standard error.
- A fresh search leans toward the emptiest table, but a chart needn't be balanced. A guest may be alone
  at a table, and empty tables are listed too.
- A conflict lists whole lines, in the file's order, since one line is one request however many guests
  it names. It may not be the smallest conflict there is. If time runs out while it's being trimmed,
  it's listed as far as it got, and marked so.
- If the households don't fit the tables even with no requests, no request is blamed.
- "Bear in mind" ends with the seats of each table that the conflict's `at` lines name, once each, in
  the order of those lines.
- The changes list moved and new guests in the wedding file's order, and then departed ones in the old
  chart's. A guest or a table is spelled as on the line that lists it in the wedding file, if there is
  one, even a guest who has declined.
- A declined guest isn't shown in a chart or under "Bear in mind", and nor is a household with nobody
  left. A request lapses once all of its guests have declined, or all but one for `together` and
  `apart`. A conflict never lists a lapsed request or a `declined` line, even if time runs out.
- Invisible characters aren't printed, apart from joiners and the like in non-ASCII words. A control
  character in a name is printed as U+FFFD, and still matches that name in an old chart.

### Mistakes
- Mistakes are reported in three stages, each only once the one before has none: the wedding file's
  lines, then the names on its request and `declined` lines, and then the old chart. The old chart has to
  be readable even if no seating exists.
- In either file, lines end with LF or CR LF. Any other line break between two parts of a line is a
  mistake.
- A wedding file has a mistake if it has no guests, or two tables or two households of the same name. So
  does a request that names an unknown guest, an unknown table or one guest twice, and a `together` or
  `apart` that names only one guest. If a guest is declined twice, the later line is blamed. But a table
  may have 0 seats, and a need for a feature that no table has is a conflict, and not a mistake.
- A table's seats have no comma, so `1,200` is a mistake, and so is a feature such as `200 seats`. A
  comma before the colon of a `table`, `needs` or `at` line is a mistake too.
- A doubtful list is refused, with no warning in its place. No list can have a semicolon, another
  script's comma, or a comma inside brackets or double quotes. After a comma, a guest's name can't be
  just Jr, Sr, II, III, IV, Esq, MD or PhD. Slips that look just like good lines are taken as written:
  `table 1-3` is one table, and `table 1: 1, 200` has one seat and a feature called 200.
- A guest's name is a pair if it has `&`, `+`, their full-width forms, or an "and" that no letter,
  combining accent or digit touches. It's a head count if all that comes before its first space is
  digits, in any script. Either is a mistake on the line that lists the guest, even if they've declined.
- In an old chart, `Table` and `Changes:` need their capitals, and any kind of space indents a line. A
  row with a blank name or a second colon is a mistake, and so is a row above the first table. An
  indented heading's count is `N of N seat`, in lower case, at the start of what follows its colon. The
  numbers may have commas, and only the heading's own line is blamed.
- An old chart has no comments, and a doubtful name there isn't refused. So `Ann & Bob` is one guest,
  who's listed as gone, while Ann and Bob are new.
