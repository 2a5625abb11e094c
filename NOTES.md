# Notes

## Open questions about the spec
None.

## Rules that must always hold
1. A chart seats every guest who hasn't declined once, and never splits a household.
2. A chart never puts more guests at a table than it has seats.
3. A chart honors every request, among the guests who haven't declined.
4. We're only told that a seating is impossible if it really is.
5. The requests that are named as a conflict are ours, and really can't all be met.
6. Dropping any one request of a trimmed conflict makes the rest of it workable.
7. A search that runs out of time says so, and claims nothing that it hasn't established. It
   doesn't give up, on a seating, on trimming or on moving fewer guests, while there's time left.
8. Every table, seat, guest and request in the file reaches the search as written, or else the file
   is refused. Only declined guests, and what's asked for them, are left out.
9. When we're told "the fewest possible", no seating that works moves fewer guests.
10. The changes list exactly the guests who moved, are new or are gone, with their true tables and
    count.
11. The old chart never bends a household, a table's size or a request, and never makes a seating
    impossible.
12. A declined guest never takes a seat, and is never the reason that no seating is possible.
13. An indented heading in an old chart, as printed, never puts its guests at the table above.
14. A name that the rules call a head count or a pair never gets a single seat.

## Other rules
- If time runs out while a conflict is being trimmed, it's listed as far as it got, and marked so.
- If the households don't fit the tables even with no requests, no request is blamed.
- One line is one request, however many guests it names, so a conflict keeps or drops it whole.
- A conflict lists its requests in the file's order. It may not be the smallest one there is.
- A need for a feature that no table has is a conflict, and not a mistake in the file.
- A file with no guests is a mistake, and so is one where everyone has declined. So is a request that
  names an unknown guest, an unknown table or one guest twice, and a `together` or `apart` that names
  only one guest, even if the request has lapsed.
- Declining an unknown guest is a mistake. So is declining a guest twice, which blames the later line.
- Mistakes in the names on request and `declined` lines are only reported once the other lines are
  right.
- A declined guest counts in no total, and isn't shown in a chart or under "Bear in mind". The rest of
  their household keeps its label, even if only one is left. A household with nobody left isn't shown.
- A request that names a declined guest still binds its other guests. A conflict quotes the line whole.
- A request lapses once all of its guests have declined, or all but one for `together` and `apart`. A
  conflict never lists a lapsed request or a `declined` line, even if time runs out.
- "Bear in mind" ends with the seats of each table that the conflict's `at` lines name, once each, in
  the order of those lines.
- No two tables, and no two households, can have the same name. A table may have 0 seats.
- A table's seats have no comma, so `1,200` is a mistake, and so is a feature such as `200 seats`. A
  comma before the colon of a `table`, `needs` or `at` line is a mistake too.
- A doubtful list is refused, with no warning in its place. Slips that look just like good lines are
  taken as written: `ramp and shade` is one feature, `table 1-3` is one table, and `table 1: 1, 200`
  has one seat and a feature called 200.
- A guest's name is a pair if it has `&`, `+`, their full-width forms, or an "and" that no letter,
  combining accent or digit touches. It's a head count if all that comes before its first space is
  digits, in any script. Either is a mistake on the line that lists the guest, even if they've declined.
- After a comma, a guest's name can't be just Jr, Sr, II, III, IV, Esq, MD or PhD.
- No list can have a semicolon, another script's comma, or a comma inside brackets or double quotes.
- Invisible characters aren't printed, apart from joiners and the like in non-ASCII words.
- Lines end with LF or CR LF. Any other line break between two parts of a line is a mistake.
- The same files always get the same answer, unless time runs out.
- A fresh search leans toward the emptiest table, but a chart needn't be balanced. A guest may be alone
  at a table, and empty tables are listed too.
- The time limit covers all of the searching and trimming, but not reading the files.
- Charts, conflicts and timeouts go to standard output, and mistakes to standard error.
- With `--keep`, moved and new guests are listed in the wedding file's order, and then departed ones in
  the old chart's. Guests and tables are spelled as the wedding file spells them, where it has them.
- With `--keep`, a declined guest is listed as gone if the old chart has them, spelled as on their
  `household` or `guests` line. Otherwise they aren't listed.
- If no seating exists, `--keep` doesn't change the answer. But the old chart still has to be readable.
- In an old chart, `Table` and `Changes:` need their capitals, and any kind of space indents a line. A
  row with a blank name or a second colon is a mistake, and so is a row above the first table.
- An indented line in an old chart is a mistake if it would otherwise be a heading, and what follows its
  colon begins with `N of N seat`, in lower case. The numbers may have commas. Only that line is blamed.
- A doubtful name in an old chart isn't refused. So `Ann & Bob` there is one guest, who's listed as
  gone, while Ann and Bob are new. A chart has no comments either.
- An old chart's mistakes are only reported once the wedding file is right.
- A control character in a name is printed as U+FFFD, and still matches that name in an old chart.
