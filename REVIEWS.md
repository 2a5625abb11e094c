# Reviews

## 2027-01-06, at e83d53f

**Tried**
- 6,000 small weddings with declined guests, with and without `--keep`, against trying every seating.
  Every chart, conflict, count of moves and list of changes was right.
- About 8,000 weddings of 40 to 300 guests, many with a late change, and up to 5,000 guests in one.
  No chart broke a request, nothing crashed, and a cancellation alone never moved anyone.
- Names that look like keywords, accents, emoji, control characters, comments, huge tables and odd time
  limits. Files that were cut short, doubled, swapped, linked or piped back in, and a full disk.

### Bug: one late `apart` line makes `--keep` reshuffle the whole room

There are 120 couples at 30 full tables of 8. The only request is new: 30 hosts, who sit two to a table
at tables 1 to 15, should each have a table to host.

    for t in $(seq 30); do echo "table $t: 8"; for c in a b c d; do echo "household $t$c: M$t$c, W$t$c"; done; done > w.txt
    for t in $(seq 30); do echo "Table $t:"; for c in a b c d; do echo "  M$t$c, W$t$c"; done; done > old.txt
    echo "apart: $(for t in $(seq 15); do echo M${t}a; echo M${t}b; done | paste -sd,)" >> w.txt
    tmp/main w.txt --keep old.txt

**The right answer** moves 60 guests. One host couple has to leave each of 15 tables, and swap with a
couple from one of the other 15. README.md says that a few late changes are settled quickly, and leave
most guests in place even if time runs out.

**The program** takes the whole 30 seconds and moves every guest: `Changes: 240 guests moved. Time ran
out, so fewer may be possible.` With `--time-limit 5m`, it takes 2 min 24 s to find the 60. Given those
swaps as `at` lines, it takes under 0.01 s.

It isn't only this tidy room. With a limit of 3 s, 55 of about 1,860 generated late changes ended with
exit 6, nearly all in weddings with such a line of hosts, and all but three moved most of the room. One
that only took two seats from each of three tables, and still left 61 to spare, moved 231 of 251
guests at the default limit. It found a chart that moves 57 when given 5 minutes.

### For the owner to decide

These follow README.md or NOTES.md, but could hurt a user.

1. **A stray space before a heading in an old chart hides moves.** ` Table B: 2 of 4 seats` is read as
   a household's row, so the guests below it count as sitting at the table above. With Ann and Bob at A,
   Cy and Di at B, and 4 seats at each, all four are put at A under `0 guests moved, the fewest
   possible`. The only hint is `2 of 4 seats: gone, was at A`. Should such a row be refused?
2. **Other hand edits to a chart lose a guest's place.** After `Cy: vegan` or `Di # moved`, or with names
   on a heading's line or below `Changes:`, those guests count as new, and may be put anywhere. So do the
   guests who are missing from a chart that's cut short. They're listed as new, and the exit code is 0.
3. **Some pairs get one seat, with no warning:** `Eve (and guest)`, `Cy plus one`, `Ann/Bob`, a
   full-width `Ann ＆ Bob`, and two names with a tab between them. The real table is then overfull. The
   other way round, `Lee, Ann` and `Al Smith, DDS` get two seats.
4. **A feature can't run out, and is matched whole.** One table with `wheelchair space` takes any number
   of wheelchairs. A table with `1 wheelchair space` or `ramp and shade` doesn't meet `needs wheelchair
   space` or `needs ramp`, so the wedding is called impossible, though the answer does say that the
   feature is at no table.
5. **Some weddings get no final answer in time.** One of 202 guests in 202 seats, mostly in groups of up
   to 8, with 15 `needs` and `apart` lines, was undecided after 5 minutes. With 3,000 guests, 31 `needs
   ramp` lines for 30 seats weren't trimmed within 30 seconds, though README.md only warns of conflicts
   of hundreds of requests. Both said that time ran out.
