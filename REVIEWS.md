# Reviews

## 2027-01-06, at e83d53f

**Tried**
- 6,000 small weddings with declined guests, with and without `--keep`, against trying every seating.
  Every chart, conflict, count of moves and list of changes was right.
- About 8,000 weddings of 40 to 300 guests, many with a late change, and up to 5,000 guests in one.
  No chart broke a request, nothing crashed, and a cancellation alone never moved anyone.
- Names that look like keywords, accents, emoji, control characters, comments, huge tables and odd time
  limits. Files that were cut short, doubled, swapped, linked or piped back in, and a full disk.

### Bug: one late `apart` line makes `--keep` reshuffle the whole room

There are 120 couples at 30 full tables of 8. The only request is new: 30 hosts, who sit two to a table
at tables 1 to 15, should each have a table to host.

    for t in $(seq 30); do echo "table $t: 8"; for c in a b c d; do echo "household $t$c: M$t$c, W$t$c"; done; done > w.txt
    for t in $(seq 30); do echo "Table $t:"; for c in a b c d; do echo "  M$t$c, W$t$c"; done; done > old.txt
    echo "apart: $(for t in $(seq 15); do echo M${t}a; echo M${t}b; done | paste -sd,)" >> w.txt
    tmp/main w.txt --keep old.txt

**The right answer** moves 60 guests. One host couple has to leave each of 15 tables, and swap with a
couple from one of the other 15. README.md says that a few late changes are settled quickly, and leave
most guests in place even if time runs out.

**The program** takes the whole 30 seconds and moves every guest: `Changes: 240 guests moved. Time ran
out, so fewer may be possible.` With `--time-limit 5m`, it takes 2 min 24 s to find the 60. Given those
swaps as `at` lines, it takes under 0.01 s.

It isn't only this tidy room. With a limit of 3 s, 55 of about 1,860 generated late changes ended with
exit 6, nearly all in weddings with such a line of hosts, and all but three moved most of the room. One
that only took two seats from each of three tables, and still left 61 to spare, moved 231 of 251
guests at the default limit. It found a chart that moves 57 when given 5 minutes.

### For the owner to decide

These follow README.md or NOTES.md, but could hurt a user.

1. **A stray space before a heading in an old chart hides moves.** ` Table B: 2 of 4 seats` is read as
   a household's row, so the guests below it count as sitting at the table above. With Ann and Bob at A,
   Cy and Di at B, and 4 seats at each, all four are put at A under `0 guests moved, the fewest
   possible`. The only hint is `2 of 4 seats: gone, was at A`. Should such a row be refused?
2. **Other hand edits to a chart lose a guest's place.** After `Cy: vegan` or `Di # moved`, or with names
   on a heading's line or below `Changes:`, those guests count as new, and may be put anywhere. So do the
   guests who are missing from a chart that's cut short. They're listed as new, and the exit code is 0.
3. **Some pairs get one seat, with no warning:** `Eve (and guest)`, `Cy plus one`, `Ann/Bob`, a
   full-width `Ann ＆ Bob`, and two names with a tab between them. The real table is then overfull. The
   other way round, `Lee, Ann` and `Al Smith, DDS` get two seats.
4. **A feature can't run out, and is matched whole.** One table with `wheelchair space` takes any number
   of wheelchairs. A table with `1 wheelchair space` or `ramp and shade` doesn't meet `needs wheelchair
   space` or `needs ramp`, so the wedding is called impossible, though the answer does say that the
   feature is at no table.
5. **Some weddings get no final answer in time.** One of 202 guests in 202 seats, mostly in groups of up
   to 8, with 15 `needs` and `apart` lines, was undecided after 5 minutes. With 3,000 guests, 31 `needs
   ramp` lines for 30 seats weren't trimmed within 30 seconds, though README.md only warns of conflicts
   of hundreds of requests. Both said that time ran out.

## 2027-01-06, a second look, at 140cc68

**Tried**
- About 13,000 weddings of up to 30 tables, mostly without `--keep`: tight packing, mixed table sizes,
  groups of friends, scarce features, feuding families and a host for each table. Of these, 3,000 were
  built from a known seating, and none of those was called impossible.
- 4,000 late changes of kinds such as dropping, splitting, merging or renaming tables, and adding
  families. All but three were settled within 3 s, and those within 16 s.
- 1,645 weddings both with and without `--keep`. Every trimmed conflict was the same both ways.
- Long banquet tables, and 3,000 guests who are all pinned or all apart. Nothing crashed.
- 3,490 charts with odd names, fed back as the old chart. All were read back exactly, apart from the
  11 in item 3 below.

### Bug: a host for each table can stall a roomy wedding, even without `--keep`

README.md says that a few hundred guests usually take well under a second, and warns of large households
with hardly a spare seat. These two weddings have about 170 guests, no household of more than 4, many
spare seats and one request. The last review's bug also has a line of hosts, but it needs `--keep`, and
does give a chart.

**A seating exists, but none is found.** There are 173 guests for 192 seats, and 26 hosts for 26 tables.

    { for t in $(seq 26); do echo "table $t: $((t <= 5 ? 10 : t <= 13 ? 8 : 6))"; done
      for h in $(seq 14); do echo "guests: Host$h"; done
      for h in $(seq 15 26); do echo "household H$h: Host$h, Partner$h"; done
      for f in $(seq 29); do echo "household F$f: A$f, B$f, C$f"; done
      for f in $(seq 30 41); do echo "household F$f: A$f, B$f, C$f, D$f"; done
      echo "apart: $(seq -f Host%g 26 | paste -sd,)"; } > w.txt
    tmp/main w.txt

The right answer is a chart. Put each host at the table with their number, and the families of 4 at
tables 15 to 26. Tables 1 to 14 then have room for 32 families of 3, and there are only 29.

The program says `The search ran out of time` and exits with 3, even with `--time-limit 5m`. Given 26
more lines, from `at 1: Host1` to `at 26: Host26`, it prints a chart in under 0.01 s.

**No seating exists, and it takes minutes to say so.** There are 172 guests for 216 seats.

    { for t in $(seq 24); do echo "table $t: $((t % 2 ? 8 : 10))"; echo "guests: Host$t"; done
      for f in $(seq 37); do echo "household F$f: A$f, B$f, C$f, D$f"; done
      echo "apart: $(seq -f Host%g 24 | paste -sd,)"; } > w.txt
    tmp/main w.txt

The right answer names the `apart` line, and exits with 1. Every table has a host, so a table of 8 takes
one family and a table of 10 takes two. That's room for 36 families, and there are 37.

The program runs out of time after 30 s, and exits with 3. With a higher limit, it took 4 minutes in one
run and 6 in another to name the line. With 30 tables and 46 families, it had no answer after 8 minutes.
With one family fewer, or without the `apart` line, the wedding above is seated at once.

The second kind is the commoner. Of 3,000 generated weddings with a line of hosts and 5% to 30% of
their seats spare, 50 had no final answer after 1 s, all with tables of mixed sizes. The first kind
turned up once, in the 3,000 that were built from a known seating.

### For the owner to decide

1. **Renaming tables scatters their guests.** Ann, Bob, Cy and Di sit at table 1, and Ed, Flo, Gus and Hal
   at table 2. Rename the tables Rose and Lily, and `--keep` puts Bob, Di, Gus and Hal at Rose, under
   `8 guests moved, the fewest possible`. That follows README.md, but a couple who name their tables late
   lose their whole arrangement, unless they rename them in the old chart too. Should guests whose table
   is gone stay together where they can?
2. **A head count is read as a name.** `household Smith: 4` is one guest called 4, and `guests: Ann x2`
   is one guest too. Both fit at a table of 2, with no warning. Should a name that's only a number be
   refused?
3. **Damaged names can make a chart unusable with `--keep`.** If one name has a control character where
   another has U+FFFD, and they're otherwise alike, both are printed the same. That chart is then refused
   for listing a guest or a table twice. A real file is unlikely to have this.
